# Notes

## Open questions about the spec
- **Is a pin on a prefix, or on one declaration of it?** Here it's on the prefix, wherever it's declared, so nodes have no mark to store.
- **May a pinned declaration be lifted?** Here it may not, since that would remove it from its node.
- **Do two branches clash if they use one prefix differently, and neither is inside the other?** Here they do, so a prefix has one meaning in the whole of a tidy document.
- **Are two prefixes for one namespace "repeated"?** Here they aren't, and both are kept.
- **Should a branch whose root can't declare be refused, if it needs a declaration?** Here it is. So a text can't be extracted from under a declaration of a pinned prefix, since it might be using it, and nor can a fragment whose elements use a prefix from above. The text could go without it, and the elements could each be given it.
- **Should XML's default namespaces be lifted?** Under `Rules.xml()` they aren't, so siblings keep their repeated `xmlns`. They could be, wherever no name would be captured.
- **May a graft give a meaning to a pinned prefix that had none in the branch?** Here it does: a hidden `xs:string` takes whatever `xs` means where it lands. Refusing would stop every branch that doesn't declare all of the document's pins.
- **Should a graft rename prefixes that only clash inside the branch?** Here it does, even if one of the two declarations is unused. It could leave them for `tidy`.
- **Are the declarations of a node that can't declare read-only?** Here they aren't. They're renamed and removed like any others, and the call panics if the node refuses. They could be treated as pinned.

## Rules that must always hold
1. Each name means the namespace of the nearest declaration of its prefix, on its own node or above it.
2. No name changes its meaning, whether my document is tidied, or a branch is extracted or grafted.
3. A prefix that I pinned is never renamed or removed.
4. Tidying a second time changes nothing.
5. If I use a prefix that isn't declared, I'm told which and where, and my document is left as it was.
6. Nothing in my tree changes but its declarations and prefixes, and the branch that I graft.
7. A node that has nowhere to keep a declaration is never given one.
8. A declaration is lifted no higher than it has to be.
9. If my node doesn't take a change that it's given, the call panics, and doesn't return a tree that means something else.

## Other rules that a user would notice
- A namespace that loses a clash takes the first prefix that it gets to keep, leaving out any that's empty, pinned or built in. Otherwise it gets the old prefix plus the next free number from 2, or `ns2` and so on for the empty prefix.
- Prefixes and namespaces are compared byte for byte, and any text is allowed, even an empty one.
- A declaration that's made only once isn't moved. One that's lifted or carried goes after its new node's own.
- If no common ancestor can hold a declaration, each branch is lifted by itself.
- The same declaration twice on one node counts as one, and any call that edits the tree merges them, even if the prefix is pinned.
- Only the first problem is reported. Contradictory declarations come before undeclared prefixes, and each kind is in document order.
- A problem's path starts at the document's root. For a graft, it's where the node would have ended up.
- `extract` and `graft` don't mind an undeclared prefix outside the branch, and `scope_at` doesn't mind one anywhere.
- A branch with an undeclared prefix can't be grafted, even where the document declares that prefix.
- A graft keeps the branch's unused declarations, and only avoids the document's prefixes that are in scope where it lands. Tidying afterward settles the rest.
- While two prefixes are being swapped, the names that change briefly have spare prefixes such as `ns1`, which the node has to accept. A spare is never pinned or built in.
- A call that has nothing to change in a document calls none of its nodes' editing methods.
- A node may not rearrange its children when they're edited, as by merging two texts. If their number comes out wrong, or a name would change its meaning, the call panics.
