# Reviews

## 2027-01-07, at d4a9100
**No bug found.** Trees are written as in tests/sample.tests: `a=X` declares, `a` uses, `_` is the empty prefix, and `!` marks a node that can't declare.

### What was tried
All of it was run from a separate project that added the package, as the README says.
- 60,000 random documents went through tidying, its three steps, restyling, gathering, extracting and grafting. A checker that shares no code with the package compared each name's meaning, the pins, the problems and the list of changes. For gathering it tried each namespace on the root, and compared the whole answer. The documents had pins, built-in prefixes, ties, doubled and contradictory declarations, undeclared prefixes, prefixes like the made-up ones, and declarations on nodes that can't declare.
- Tidying, restyling and gathering 200,000 nodes that were wide, deep or comb-shaped, and 200,000 prefixes on one node. Extracting and grafting a whole branch that's 200,000 deep. No call took a second. Gathering took 1.1 to 2.6 times as long as tidying, in single runs.
- Nodes that sort their declarations, or can only declare if they have children. A document grafted into itself twice. Empty, negative and huge paths. The README's example, and the demo.

### For the owner to decide
These follow README.md or NOTES.md, but could hurt a user. The worst is first.
1. **A name in an attribute's value can change its meaning without warning, even if it has no prefix.** Under `Rules.xml()`, tidying a schema with `xmlns="urn:mine"` and `<xs:element type="Order"/>` removes the `xmlns`. Gathering `<s:list xmlns:s="urn:s"><s:ref type="Plain"/><item xmlns="urn:o"/></s:list>` puts `Plain` in urn:o. Pinning `""` prevents both, but the README's examples only show pinning a prefix that's written out, such as xs.
2. **Gathering does nothing more than tidying if the root can't declare, and doesn't say so.** That's so for every tree that has an XML document node above its top element. `(! (!) (s=S s (w=W w) (_=O _) (_=O _)))` is left as it is. Should the declarations go to the top element?
3. **One element in no namespace keeps every default namespace beside it from being gathered, and giving it `xmlns=""` doesn't help.** `(s=S s (_= _) (_=O _) (_=O _))` becomes `(s=S s (_) (_=O _) (_=O _))`, where `(s=S _=O s (_= _) (_) (_))` would mean the same and add nothing. Tidying drops the `xmlns=""` first. This bears on the second open question in NOTES.md.
4. **Two mistakes in `rename_prefixes` get past the check.** If it doesn't skip attributes that have no prefix, restyling a default namespace moves them into it. If it drops one of two names with the same prefix, that name is lost. Neither call panics.
5. **A branch that doesn't declare a pinned prefix takes the document's meaning for it.** With xs pinned, `(b=B b)` is grafted into `(xs=OTHER s=S s)` without complaint, so a hidden `xs:string` in it now means OTHER's.
6. **A pin can stop a plain text from being moved.** With xs pinned, extracting /0 from `(xs=D s=S s (!))` fails with `cannot_declare`. With `""` pinned, as 1 calls for, so does grafting `(!)` into `(_=O _)`.
7. **After gathering very many prefixes, each extract or graft is slow,** since it reads all of the root's. With 8,000 records and a prefix for each, extracting them one by one took 3 ms before gathering and 7.6 s after, and 8,000 grafts into the gathered document took 29 s. Twice the records take four times as long.
