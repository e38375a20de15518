# Notes

## Open questions about the spec
None.

## Rules that must always hold
1. Each name means the namespace of the nearest declaration of its prefix, on its own node or above it.
2. No name changes its meaning, whether my document is tidied, restyled or gathered, or a branch is extracted or grafted.
3. A prefix that I pinned is never renamed or removed.
4. Tidying a second time changes nothing. After restyling, neither does tidying, or restyling with the same style. After gathering, neither does tidying, or gathering again.
5. If I use a prefix that isn't declared, I'm told which and where, and my document is left as it was.
6. Nothing in my tree changes but its declarations and prefixes, and the branch that I graft. Whenever a node's children have been edited, it finds them all there, in order, plus any branch that's grafted among them. Below the top 256 levels it may find none for a while, and so lose what it keeps about them.
7. A node that has nowhere to keep a declaration is never given one.
8. Except in gathering, a declaration is lifted no higher than it has to be.
9. If my node doesn't take a change that it's given, the call panics, and doesn't return a tree that means something else. So it does if a renamed node reports more names than before, or fewer, unless it lists each prefix just once, both before and after.
10. After restyling, all names in a namespace share one prefix, apart from pinned, built-in and empty ones. If my style has that namespace, every name in it has the style's prefix or a pinned one.
11. Restyling's list of changes is exact: applying it to the old names gives the new names, and each entry happened to some name.
12. After gathering, no declaration is left that could have been moved to the highest node above it that can declare.

## Other rules that a user would notice
- A pin is on a prefix, wherever it's declared, and not on one declaration of it.
- A pinned declaration is never lifted or gathered.
- Two branches clash if they use one prefix differently, even if neither is inside the other. So a prefix that isn't pinned or built in has one meaning in the whole of a tidy document.
- Two prefixes for one namespace aren't a repeat, and tidying keeps both. Only restyling merges them.
- A branch whose root can't declare is refused if it needs a declaration. So a text can't be extracted from under a declaration of a pinned prefix, and nor can a fragment whose elements use a prefix from above.
- Under `Rules.xml()`, only gathering moves a default namespace, so otherwise siblings keep their repeated `xmlns`.
- A graft may give a meaning to a pinned prefix that had none in the branch: a hidden `xs:string` takes whatever `xs` means where it lands.
- A graft renames prefixes that only clash inside the branch, even if one of the two declarations is unused.
- The declarations of a node that can't declare are renamed and removed like any others, and the call panics if the node refuses.
- Except in restyling, a namespace that loses a clash takes the first prefix that it gets to keep, leaving out any that's empty, pinned or built in. Otherwise it gets the old prefix plus the next free number from 2, or `ns2` and so on for the empty prefix.
- Prefixes and namespaces are compared byte for byte, and any text is allowed, even an empty one.
- Only gathering moves a declaration that's made just once. One that's lifted or carried goes after its new node's own. But a node that ends up with the declarations that it had keeps their order.
- If no common ancestor can hold a declaration, each branch is lifted by itself.
- A doubled declaration, which is the same one twice on a node, counts as one. Any call that edits a document, or extracts or grafts a branch, merges the two there, even if the prefix is pinned. A graft doesn't merge them on the document's own nodes.
- Only the first problem is reported. Contradictory declarations come before undeclared prefixes, and each kind is in document order.
- A problem's path starts at the document's root. For a graft, it's where the node would have ended up.
- `extract` and `graft` don't mind an undeclared prefix outside the branch, and `scope_at` doesn't mind one anywhere.
- A branch with an undeclared prefix can't be grafted, even where the document declares that prefix.
- A graft keeps the branch's unused declarations, and only avoids the document's prefixes that are in scope where it lands. Tidying afterward settles the rest.
- While two prefixes are being swapped, the names that change briefly have spare prefixes such as `ns1`, which the node has to accept. A spare is never pinned or built in.
- A call that has nothing to change in a document calls none of its nodes' editing methods.
- A node may not rearrange its children when they're edited, as by merging two texts. If their number comes out wrong, or a name would change its meaning, the call panics.

### Restyling
- A style's prefixes are kept from other namespaces even if the style's namespace isn't in the document.
- Outside the style's namespaces, no name is given a pinned, built-in or empty prefix. One that loses the empty prefix in a clash takes its namespace's shared prefix, or `ns2` and so on if there's none.
- That holds even if the shared prefix has to be made up. So in `(_=X _ (_=Y _) (a=Z a) (a=Y a))`, both of Y's names get a2.
- A namespace in the style doesn't count in a clash over the empty prefix, since it's leaving that prefix. So with the style s=S, `(_=S _ (_=O _))` leaves O's name as it is.
- To choose a shared prefix, each declaration that's in use gives its prefix to its namespace, in document order, unless that namespace already has one, or the prefix is taken or in the style. Then each namespace that's still without one, in the same order, gets its first old prefix plus the lowest number from 2 that makes a prefix that isn't taken, in the style, pinned or built in. Declarations of pinned, built-in and empty prefixes don't count.
- A declaration that's renamed to a pinned prefix stays on its node, unless it repeats what's in scope, and then it's dropped. That includes repeating a pinned declaration on the same node, which keeps its place.
- A clash with a pin may be anywhere in the document, even outside the name's scope. The path is that of the first such declaration.
- A declaration that was only moved or removed isn't a change.
- The same pair twice in a style counts once. A bad style's problem names the prefix of the first pair that makes it bad.

### Gathering
- If the root can't declare, these rules hold for each highest node that can, and only its own branch counts.
- A declaration above such a node, on one that can't declare, stays there. Like a built-in meaning, it only holds back a declaration that would capture one of its names.
- If branches have different default namespaces, the most common one wins, or the first in a tie. Under XML's rules, `(s=S s (_=A _) (_=B _) (_=B _))` becomes `(s=S _=B s (_=A _) (_) (_))`. The same goes for any built-in prefix.
- Gathering never adds a declaration such as `xmlns=""` so that it can move others. So one name in no namespace, with no `xmlns` above it, keeps the default namespace on each of 500 records beside it.
- Declarations that become one on the root take the place of the first that's moved. One that has to stay doesn't count, for the order or for which default namespace is the most common.
- A declaration that tidying takes from the root as unused, and that's then moved back from below, counts as moved. So `(a=X b=Y b (a=X a))` becomes `(b=Y a=X b (a))`, though the root ends up with the declarations that it had.
