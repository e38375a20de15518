# Notes

## Open questions about the spec
- **Is a pin on a prefix, or on one declaration of it?** Here it's on the prefix, wherever it's declared, so nodes have no mark to store.
- **May a pinned declaration be lifted?** Here it may not, since that would remove it from its node.
- **Do two branches clash if they use one prefix differently, and neither is inside the other?** Here they do, so a prefix has one meaning in the whole of a tidy document.
- **Are two prefixes for one namespace "repeated"?** Here they aren't, and both are kept.

## Rules that must always hold
1. Each name means the namespace of the nearest declaration of its prefix, on its own node or above it.
2. No name changes its meaning, whether my document is tidied, or a branch is extracted or grafted.
3. A prefix that I pinned is never renamed or removed.
4. Tidying a second time changes nothing.
5. If I use a prefix that isn't declared, I'm told which and where, and my document is left as it was.
6. Nothing in my tree changes but its declarations and prefixes, and the branch that I graft.
