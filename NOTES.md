# Notes

## Open questions about the spec
None.

## Rules that must always hold
1. Each name means the namespace of the nearest declaration of its prefix, on its own node or above it. No call changes that meaning.
2. A prefix that I pinned is never renamed, and its declarations are never moved or removed.
3. Tidying, restyling with the same style, or gathering a second time changes nothing. Nor does tidying after any of them.
4. If I use a prefix that isn't declared, I'm told which and where, and my document is left as it was.
5. Nothing in my tree changes but its declarations and prefixes, and the branch that I graft. In the top 256 levels, a node whose children have been edited finds them all there, in order, plus any branch that's grafted among them.
6. A node that has nowhere to keep a declaration is never given one.
7. Except in gathering, a declaration is lifted no higher than it has to be. After gathering, none is left that could have been moved to the highest node above it that can declare.
8. If my node doesn't take a change that it's given, the call panics, and doesn't return a tree that means something else. So it does if a renamed node reports more names than before, or fewer, unless it lists each prefix just once, both before and after.
9. After restyling, all names in a namespace share one prefix, apart from pinned, built-in and empty ones. If my style has that namespace, every name in it has the style's prefix or a pinned one.
10. Restyling's list of changes is exact: applying it to the old names gives the new names, and each entry happened to some name.

## Other rules that a user would notice
In the examples, a node is in brackets, `a=X` declares a prefix, `a` is a name that uses it, and `_` is the empty prefix.

### Every call
- Prefixes and namespaces are compared byte for byte, and any text is allowed, even an empty one.
- A pin is on a prefix, wherever it's declared, and not on one declaration of it.
- A built-in prefix may be declared for another namespace, and then only a style renames that declaration, and only gathering moves it. So under `Rules.xml()`, tidying leaves siblings their repeated `xmlns`.
- A doubled declaration, which is the same one twice on a node, counts as one. Any call that edits a document, or extracts or grafts a branch, merges the two there, even if the prefix is pinned. But a graft doesn't merge them on the document's own nodes.
- A node that ends up with the declarations that it had keeps their order. Otherwise, one that's lifted or carried goes after its new node's own.
- The declarations of a node that can't declare are renamed and removed like any others.
- Only the first problem is reported. Contradictory declarations come before undeclared prefixes, and each kind is in document order.
- A problem's path starts at the document's root. For a graft, it's where the node would have ended up.

### Tidying
- Two branches clash if they use one prefix differently, even if neither is inside the other.
- A namespace that loses a clash takes the first prefix that it gets to keep, leaving out any that's empty, pinned or built in. Otherwise it gets the old prefix plus the next free number from 2, or `ns2` and so on for the empty prefix.
- No name is renamed without need, so two prefixes for one namespace both stay. Only restyling merges them.
- A declaration that's made just once isn't lifted. If no common ancestor can hold a repeated one, each branch is lifted by itself.

### Extracting, grafting and scopes
- `extract` and `graft` only look at the branch and its ancestors, and don't mind an undeclared prefix outside the branch. `scope_at` doesn't mind one anywhere.
- An extracted branch takes along each pinned prefix that's in scope, even if no name uses it.
- A branch whose root can't declare is refused if it needs a declaration. So a text can't be extracted from under a pinned declaration, or grafted under a pinned default namespace. Nor can a fragment be extracted whose elements use a prefix from above.
- A branch with an undeclared prefix can't be grafted, even where the document declares that prefix.
- A graft only avoids the document's prefixes that are in scope where it lands. It drops the branch's declarations that repeat those, unless they're pinned.
- A graft keeps the branch's unused declarations. It also renames prefixes that only clash inside the branch, as tidying would, even if one of the two declarations is unused.
- A pinned prefix that had no meaning may gain one from a graft or a style: a hidden `xs:string` takes whatever `xs` means where it lands.

### Restyling
- A style is bad if it has one prefix for two namespaces, two prefixes for one namespace, an empty or built-in prefix, or the namespace that a prefix is built in for. The same pair twice counts once. The problem names the prefix of the first pair that makes it bad.
- A bad style is reported first, then the document's own problems, and then a clash with a pin.
- A style's prefixes are kept from other namespaces even if the style's namespace isn't in the document.
- A style gives a prefix to a default namespace too, unless the empty prefix is pinned. That namespace then doesn't count in a clash over the empty prefix. So with the style s=S, `(_=S _ (_=O _))` leaves O's name as it is.
- Outside the style's namespaces, pinned, built-in and empty prefixes are treated as in tidying, and no name is given one. A name that loses the empty prefix in a clash takes its namespace's shared prefix, even a made-up one, or `ns2` and so on if there's none. So in `(_=X _ (_=Y _) (a=Z a) (a=Y a))`, both of Y's names get a2.
- To choose a shared prefix, each declaration that's in use gives its prefix to its namespace, in document order, unless that namespace already has one, or the prefix is taken or in the style. Then each namespace that's still without one, in the same order, gets its first old prefix plus the lowest number from 2 that makes a prefix that isn't taken, in the style, pinned or built in. Declarations of pinned, built-in and empty prefixes don't count.
- A style may name a pinned prefix, so xsd can become a pinned xs. A declaration that's renamed so stays on its node, unless it repeats what's in scope, and then it's dropped. That includes repeating a pinned declaration on the same node, which keeps its place.
- If a name has to take a pinned prefix that's declared for another namespace, that's a clash, even outside the name's scope. The path is that of the first such declaration.
- Each change is listed once, in document order of the first name that had it. They have to be applied all at once, since two prefixes may have swapped. A declaration that was only moved or removed isn't a change.

### Gathering
- The root's own declarations come first, as tidying leaves them. The moved ones follow, once each, in document order of the tidied document. One that has to stay doesn't count for that order.
- A declaration that tidying takes from the root as unused, and that's then moved back from below, counts as moved. So `(a=X b=Y b (a=X a))` becomes `(b=Y a=X b (a))`, though the root ends up with the declarations that it had.
- Moving renames nothing, so two prefixes for one namespace both go to the root.
- A default namespace stays if the root or another node above it has a different one, or if it would capture a name that's in no namespace. Of those that could be moved, the root gets the one that's declared most often, or the first in a tie. So under XML's rules, `(s=S s (_=A _) (_=B _) (_=B _))` becomes `(s=S _=B s (_=A _) (_) (_))`. The same goes for any built-in prefix.
- Gathering never adds a declaration such as `xmlns=""` so that it can move others, and tidying first drops one that's redundant. So one name in no namespace, with no `xmlns` above it, keeps the default namespace on each of 500 records beside it.
- If the root can't declare, as a document node can't, the whole document is still tidied. Then each highest node that can declare gathers its own branch by these rules, and only that branch counts.
- A declaration above such a node stays there. Like a built-in meaning, it only holds back a declaration that would capture one of its names.

### Editing a node
- A call that has nothing to change in a document calls none of its nodes' editing methods.
- While two prefixes are being swapped, the names that change briefly have spare prefixes such as `ns1`, which the node has to accept. A spare is never pinned or built in.
- A node may reorder its names, but may not rearrange its children, as by merging two texts, or change its answer to `can_declare`. The call panics if it sees that. It can't see children trade places when they have the same declarations and prefixes, and a graft doesn't read its ancestors' other children.
- A name that's lost or gained causes no panic while another name on its node has the same prefix, if any of these is so:
  - The node lists each prefix once. One whose names all have different prefixes looks like such a node, so when a and b both become m, it can drop one of them.
  - The node loses one name and gains another.
  - The node isn't being renamed, as when it's above a graft, or only its declarations are being moved.
