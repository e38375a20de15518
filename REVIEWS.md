# Reviews

## 2027-01-07, at d4a9100
**No bug found.** Trees are written as in tests/sample.tests: `a=X` declares, `a` uses, `_` is the empty prefix, and `!` marks a node that can't declare.

### What was tried
All of it was run from a separate project that added the package, as the README says.
- 60,000 random documents went through tidying, its three steps, restyling, gathering, extracting and grafting. A checker that shares no code with the package compared each name's meaning, the pins, the problems and the list of changes. For gathering it tried each namespace on the root, and compared the whole answer. The documents had pins, built-in prefixes, ties, doubled and contradictory declarations, undeclared prefixes, prefixes like the made-up ones, and declarations on nodes that can't declare.
- Tidying, restyling and gathering 200,000 nodes that were wide, deep or comb-shaped, and 200,000 prefixes on one node. Extracting and grafting a whole branch that's 200,000 deep. No call took a second. Gathering took 1.1 to 2.6 times as long as tidying, in single runs.
- Nodes that sort their declarations, or can only declare if they have children. A document grafted into itself twice. Empty, negative and huge paths. The README's example, and the demo.

### For the owner to decide
These follow README.md or NOTES.md, but could hurt a user. The worst is first.
1. **A name in an attribute's value can change its meaning without warning, even if it has no prefix.** Under `Rules.xml()`, tidying a schema with `xmlns="urn:mine"` and `<xs:element type="Order"/>` removes the `xmlns`. Gathering `<s:list xmlns:s="urn:s"><s:ref type="Plain"/><item xmlns="urn:o"/></s:list>` puts `Plain` in urn:o. Pinning `""` prevents both, but the README's examples only show pinning a prefix that's written out, such as xs.
2. **Gathering does nothing more than tidying if the root can't declare, and doesn't say so.** That's so for every tree that has an XML document node above its top element. `(! (!) (s=S s (w=W w) (_=O _) (_=O _)))` is left as it is. Should the declarations go to the top element?
3. **One element in no namespace keeps every default namespace beside it from being gathered, and giving it `xmlns=""` doesn't help.** `(s=S s (_= _) (_=O _) (_=O _))` becomes `(s=S s (_) (_=O _) (_=O _))`, where `(s=S _=O s (_= _) (_) (_))` would mean the same and add nothing. Tidying drops the `xmlns=""` first. This bears on the second open question in NOTES.md.
4. **Two mistakes in `rename_prefixes` get past the check.** If it doesn't skip attributes that have no prefix, restyling a default namespace moves them into it. If it drops one of two names with the same prefix, that name is lost. Neither call panics.
5. **A branch that doesn't declare a pinned prefix takes the document's meaning for it.** With xs pinned, `(b=B b)` is grafted into `(xs=OTHER s=S s)` without complaint, so a hidden `xs:string` in it now means OTHER's.
6. **A pin can stop a plain text from being moved.** With xs pinned, extracting /0 from `(xs=D s=S s (!))` fails with `cannot_declare`. With `""` pinned, as 1 calls for, so does grafting `(!)` into `(_=O _)`.
7. **After gathering very many prefixes, each extract or graft is slow,** since it reads all of the root's. With 8,000 records and a prefix for each, extracting them one by one took 3 ms before gathering and 7.6 s after, and 8,000 grafts into the gathered document took 29 s. Twice the records take four times as long.

## 2027-01-07, at 833e723
**One bug found.** This review looked where the one above didn't, and writes trees the same way.

### The bug: a node silently loses what it keeps about its children
**Input.** Take the README's `Tag`, and give it an `id: Int` and `captions: Map<Int, Text>`, which has a caption for a child's id. It forgets the caption of a child that's been removed:

```stet
fn edit_children(edit self, change: fn(edit List<Tag>)) {
  change(edit @inner)
  ids = Set.of(@inner.map(child => child.id))
  @captions.retain((id, _) => ids.has(id))
}
```

Tidy `(a=X z=Z a (a))`, whose root has the caption "Emma" for its child.

**The right answer** is `(a=X a (a))` with its caption. Tidying removes no child, and rule 6 of NOTES.md says that nothing changes but declarations and prefixes. The node does all that `Node` and NOTES.md ask: it calls `change` once on its children, and doesn't rearrange them. Called directly to insert a child, it keeps the caption. README.md says that the check can't notice a change to the rest of a node, but nothing tells a user that such a node isn't allowed.

**What happened.** The call returns normally. The child is still there, and its caption is gone.
- So it is with `gather`, `restyle` and `extract`, in a grafted branch, and on a node above a graft.
- It also happens to a node that had nothing to change: in `(a=X a (a (a)) (z=Z a))`, /0 loses its caption.
- An element that keeps the text after each child, in a list that it sizes to fit, loses all of that text. A menu that clears a selection that's out of range loses its selection.
- A query's group that must have an operand can't be tidied. If it checks that after `change`, it panics on `(a=X z=Z (! a))`. If its list's type says `where it.size >= 1`, the caller doesn't compile.

### What else was tried
All of it was run from a separate project that added the package, and none of it failed.
- 3,000 random XML documents each went through 12 steps in a row of tidying, gathering, restyling and grafting, often of a branch extracted from the same document. Python's XML parser read each result, and compared every element's and attribute's full name, the values and the text. They had `xmlns=""`, pins, non-ASCII prefixes, and values that look like names.
- The demo's `Markup`, 2,000,000 deep, was tidied, extracted, grafted into its own deepest element and gathered, in 12 s in all. 200,000 grafts into one document took 0.8 s.
- Nodes that can't be copied, and nodes that share `Frozen` children with an earlier version. A visitor that fails in `each_name`.
- An importer's `stet release`, and its tests as JavaScript on a tree that's 50,000 deep.

### For the owner to decide
These follow README.md or NOTES.md, but could hurt a user. The worst is first.
1. **Tidying after a graft can rename the document's own prefix, and not the branch's.** Graft `(a=Y a)` at /0 of `(r=R r (a=X a))`, and tidy. That gives `(r=R r (a=Y a) (a2=X a2))`, so a query for `a:` now finds the newcomer. Neither call lists the rename.
2. **`Rules.xml()` doesn't reserve `xmlns`.** A style that gives it to urn:a is accepted, and turns `<r xmlns:a="urn:a" a:id="7"/>` into `<r xmlns:xmlns="urn:a" xmlns:id="7"/>`, which XML forbids.
3. **Pinning `""`, which the review above offers against its first gap, also stops default namespaces from being gathered.** `(s=S s (_=O _) (_=O _))` is then left as it is, so a user can't have both.
4. **Moving a branch within its document leaves a repeat of each pinned declaration above it.** With xs pinned, cut /0 out of `(xs=D xs (a=D a))`, graft it back and gather. That gives `(xs=D a=D xs (xs=D a))`, and no call will remove the second xs.
