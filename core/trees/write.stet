// Writes an outline back to the user's tree, and then reads it back to see that it was kept.
part of trees

// Makes a tree that was read as `original` match `outline`. A tree that already matches isn't
// edited, and nor are the declarations and names of a node that does.
pub fn write_outline<T: Node>(edit tree: T, original: Outline, outline: Outline, rules: Rules) {
  claim mirrors(outline, tree) and has_nothing_doubled(outline, tree)
  claim if mirrors(outline, old tree)
      and has_nothing_doubled(outline, old tree)
      and keeps_order(outline, old tree) {
    identical(tree, old tree)
  }

  if matches(tree, outline, in_order: true) { return }

  edit_nodes(edit tree, original, outline, rules)
  read_back(tree, original, outline)
}

fn edit_nodes<T: Node>(edit tree: T, original: Outline, outline: Outline, rules: Rules) {
  reserved = rules.reserved()
  var number = root
  edit_each(edit tree, (edit node) => {
    // Once the wrong node had been made to match, no read-back could show it.
    if not is_as_read(node, original, number) {
      panic("editing a node moved its children, or changed their declarations or prefixes")
    }

    write_prefixes(edit node, original.used[number], outline.used[number], reserved)
    write_declarations(edit node, outline.declared[number])
    number += 1
  })
}

// This comes after all of the edits, since a careless edit to one node can undo another.
fn read_back<T: Node>(tree: T, original: Outline, outline: Outline) {
  claim mirrors(outline, tree) and has_nothing_doubled(outline, tree)

  if not matches(tree, outline, in_order: false) {
    panic("a node didn't keep the declarations, prefixes or children that it was given")
  }

  check_name_counts(tree, original, outline)
}

// A set of prefixes doesn't show a name that's gained or lost beside another with its prefix.
fn check_name_counts<T: Node>(tree: T, original: Outline, outline: Outline) {
  var nodes: List<read T> = [tree, tree]
  for number in root..outline.parents.size {
    if number > root {
      nodes.push(nodes[outline.parents[number]].children()[outline.positions[number]])
    }

    if original.used[number] != outline.used[number] {
      check_name_count(original.used[number], nodes[number].prefixes())
    }
  }
}

// A node that lists each prefix once has fewer to list if two of them were merged.
fn check_name_count(before: [Text], after: [Text]) {
  if after.size == before.size { return }
  if after.size > before.size or lists_a_prefix_twice(before) or lists_a_prefix_twice(after) {
    panic("a node gained or lost a name when it was renamed")
  }
}

fn lists_a_prefix_twice(prefixes: [Text]) -> Bool { Set.of(prefixes).size < prefixes.size }

fn matches<T: Node>(tree: T, outline: Outline, in_order: Bool) -> Bool {
  claim result
    == (mirrors(outline, tree)
      and has_nothing_doubled(outline, tree)
      and (not in_order or keeps_order(outline, tree)))

  if outline.parents.size == root { return false }

  var nodes: List<read T> = [tree, tree]
  for number in root..outline.parents.size {
    invariant nodes.size == max(number, root + 1) and are_nodes(outline, tree, nodes)
    invariant every done in root..number { is_match(outline, done, nodes[done], in_order) }

    if number > root {
      nodes.push(nodes[outline.parents[number]].children()[outline.positions[number]])
    }

    proof is_at_its_path(outline, tree, nodes, number)
    if not node_matches(nodes[number], outline, number, in_order) { return false }
  }

  true
}

fn node_matches<T: Node>(node: T, outline: Outline, number: Size, in_order: Bool) -> Bool {
  require number < outline.parents.size
  claim result == is_match(outline, number, node, in_order)

  matches_but_for_declarations(node, outline, number, in_order)
    and declares_exactly(node, outline.declared[number])
}

// Unlike a node that has been written, this one may make the same declaration twice.
fn is_as_read<T: Node>(node: T, original: Outline, number: Size) -> Bool {
  if not matches_but_for_declarations(node, original, number, in_order: false) { return false }
  if declares_exactly(node, original.declared[number]) { return true }
  declared = bindings_of(node) catch _ { return false }
  declared == original.declared[number]
}

fn matches_but_for_declarations<T: Node>(
  node: T,
  outline: Outline,
  number: Size,
  in_order: Bool,
) -> Bool {
  found = node.prefixes()
  wanted = outline.used[number]
  (found == wanted or (not in_order and Set.of(found) == Set.of(wanted)))
    and node.children().size == outline.child_counts[number]
    and node.can_declare() == outline.can_declare[number]
}

fn declares_exactly<T: Node>(node: T, declared: Bindings) -> Bool {
  claim result == (declares(node, declared) and documents.declares_each_once(node))

  // Most nodes have one declaration or none, or are to have none, and then there's no map to build.
  declarations = node.declarations()
  proof if declares(node, declared) { declares_nothing(node, declared) }
  if declarations.is_empty() or declared.is_empty() {
    return declarations.is_empty() and declared.is_empty()
  }

  if declarations is [only] {
    return declared.size == 1 and declared.get(only.prefix) == only.namespace
  }

  var found = Bindings()
  for at, declaration in declarations {
    invariant every each in declarations[..at] { found.get(each.prefix) == each.namespace }
    invariant every prefix, _ in found {
      any each in declarations[..at] { each.prefix == prefix }
    }

    invariant every later in 0..at {
      every earlier in 0..later { declarations[earlier].prefix != declarations[later].prefix }
    }

    if found.put(declaration.prefix, declaration.namespace) is not none { return false }
  }

  prove declares(node, found)
  found == declared
}

fn write_declarations<T: Node>(edit node: T, declared: Bindings) {
  if declares_exactly(node, declared) { return }
  node.set_declarations(declared.map((prefix, namespace) => Declaration { prefix, namespace }))
}

// `current` and `wanted` pair up by position, so both have to come from outlines, and not the node.
//
// A node may list its prefixes in a new order, or each only once, so all that can be read back is
// the set of them and their number. That only shows a missed name if no other name is taking over
// its prefix. So when one is, as in a swap, the names that change get there by way of spares.
fn write_prefixes<T: Node>(edit node: T, current: [Text], wanted: [Text], reserved: Set<Text>) {
  if current == wanted { return }

  if hands_over_a_prefix(current, wanted) {
    spares = spare_prefixes(current, wanted, reserved)
    rename(edit node, current, spares)
    halfway = node.prefixes()
    if Set.of(halfway) != Set.of(spares) {
      panic("a node's rename_prefixes didn't rename the names that its prefixes reports")
    }

    check_name_count(current, halfway)
    rename(edit node, spares, wanted)
  } else {
    rename(edit node, current, wanted)
  }
}

fn hands_over_a_prefix(current: [Text], wanted: [Text]) -> Bool {
  if current.size < 2 { return false }
  targets = Set.of(wanted)
  any at, prefix in current { prefix != wanted[at] and targets.has(prefix) }
}

// Replaces each prefix that's to change with one that's in neither list, and isn't reserved.
fn spare_prefixes(current: [Text], wanted: [Text], reserved: Set<Text>) -> List<Text> {
  taken = Set.of(current + wanted)
  var spares = Map<Text, Text>(), number = 0
  for at, prefix in current {
    if prefix == wanted[at] { spares[prefix] = prefix }
    while not spares.has(prefix) {
      number += 1
      spare = "ns{number}"
      if not taken.has(spare) and not reserved.has(spare) { spares[prefix] = spare }
    }
  }

  current.map(prefix => spares[prefix])
}

fn rename<T: Node>(edit node: T, current: [Text], wanted: [Text]) {
  var renames = Map<Text, Text>()
  for at, prefix in current { renames[prefix] = wanted[at] }
  node.rename_prefixes(prefix => renames.get(prefix) else prefix)
}

// A node only keeps its children while they're edited if that's done inside its `edit_children`,
// which takes a nested call for each level. JavaScript's stack has room for this many. Further
// down, a node is detached from its children until they're done, so that a tree may have any depth.
const levels_in_place = 256

// Edits each node, in document order.
fn edit_each<T: Node>(edit tree: T, change: fn(edit T), depth: Size = 0) {
  if depth == levels_in_place { return edit_each_detached(edit tree, change) }

  change(edit tree)

  // allow(may-not-terminate): each call is one level deeper, and they stop at `levels_in_place`.
  edit_in_place(edit tree, (edit children) => {
    for edit child in children { edit_each(edit child, change, depth + 1) }
  })
}

// The children of one node, which are taken out of it while they're being edited.
type Level<T: Owned> { siblings: List<T>, done: Size = 0 }

fn edit_each_detached<T: Node>(edit tree: T, change: fn(edit T)) {
  change(edit tree)

  var level = Level { siblings: take_children(edit tree) }, above = List<Level<T>>()
  loop {
    if edit level.siblings.get(level.done) is some(node) {
      change(edit node)
      below = Level { siblings: take_children(edit node) }
      above.push(replace(edit level, below))
    } else {
      parents = above.pop() else break
      finished = replace(edit level, parents)
      restore_children(edit level.siblings[level.done], finished.siblings)
      level.done += 1
    }
  }

  restore_children(edit tree, level.siblings)
}

// Makes a branch match its outline, and inserts it at a path that `surroundings_of_gap` accepted.
// It fails if the parent turns out to be a node that can't have children.
pub fn insert<T: Node>(
  edit document: T,
  path: [Int],
  take branch: T,
  original: Outline,
  outline: Outline,
  rules: Rules,
) fails Problem {
  claim if succeeds { stands_for(outline, document, path, rules) }
  claim if fails problem { problem == Problem { path, reason: :no_such_place } }
  claim documents.keeps_ancestors(old document, document, path, if succeeds { 1 } else { 0 })

  var adapted = branch
  edit_nodes(edit adapted, original, outline, rules)
  if not try_insert(edit document, path, adapted) { fail Problem { path, reason: :no_such_place } }

  (inserted, surroundings) = locate(document, path, rules.built_in) catch _ { ancestor_changed() }
  if surroundings != outline.declared[outside] { ancestor_changed() }

  read_back(inserted, original, outline)
  proof mirror_stands_for(outline, inserted, document, path, rules)
}

// Returns false if the parent refuses the branch. The ancestors have been edited even then.
fn try_insert<T: Node>(edit document: T, path: [Int], take branch: T) -> Bool {
  claim documents.keeps_ancestors(old document, document, path, if result { 1 } else { 0 })

  var wanted = ancestors_of(document, path), waiting: T? = branch
  edit_at(edit document, path[..path.size - 1], (edit parent) => {
    parent.edit_children((edit children) => {
      if waiting.take() is some(child) { children.insert(path[path.size - 1], child) }
    })
  })

  is_inserted = waiting is none
  if is_inserted { wanted[path.size - 1].child_count += 1 }
  if ancestors_of(document, path) != wanted { ancestor_changed() }
  is_inserted
}

// What a node above a graft reports about itself.
type Ancestor { declared: Bindings, used: Set<Text>, can_declare: Bool, child_count: Int }

// Reads each node above a gap that `surroundings_of_gap` accepted, starting with the root.
fn ancestors_of<T: Node>(document: T, path: [Int]) -> List<Ancestor> {
  claim result.size == path.size and every depth in 0..path.size {
    node_at(document, path[..depth]) is some(node) and result[depth].describes(node)
  }

  var node: read T = document, ancestors = List<Ancestor>()
  for depth in 0..path.size {
    invariant node_at(document, path[..max(depth - 1, 0)]) is some(found) and identical(node, found)
    invariant ancestors.size == depth and every done in 0..depth {
      node_at(document, path[..done]) is some(found) and ancestors[done].describes(found)
    }

    if depth > 0 {
      node = node.children().get(path[depth - 1]) else ancestor_changed()
    }

    declared = bindings_of(node) catch _ { ancestor_changed() }
    ancestors.push(Ancestor {
      declared,
      used: Set.of(node.prefixes()),
      can_declare: node.can_declare(),
      child_count: node.children().size,
    })
  }

  ancestors
}

spec fn Ancestor.describes<T: Node>(self, node: T) -> Bool {
  declares(node, @declared)
    and node.can_declare() == @can_declare
    and node.children().size == @child_count
    and every prefix: Text { node.prefixes().has(prefix) == @used.has(prefix) }
}

fn ancestor_changed() -> never {
  panic("a node above a graft didn't keep its declarations, prefixes or children")
}

fn edit_at<T: Node>(edit tree: T, path: [Int], change: fn(edit T), depth: Size = 0) {
  index = path.first() else return change(edit tree)
  if depth == levels_in_place { return edit_at_detached(edit tree, path, change) }

  // allow(may-not-terminate): each call is one level deeper, and they stop at `levels_in_place`.
  edit_in_place(edit tree, (edit children) => {
    edit_at(edit children[index], path[1..], change, depth + 1)
  })
}

fn edit_at_detached<T: Node>(edit tree: T, path: [Int], change: fn(edit T)) {
  require not path.is_empty()

  last = path[path.size - 1]
  steps = path[..path.size - 1]

  var siblings = take_children(edit tree), above = List<List<T>>()
  for index in steps {
    below = take_children(edit siblings[index])
    above.push(replace(edit siblings, below))
  }

  change(edit siblings[last])
  while above.pop() is some(parents) {
    finished = replace(edit siblings, parents)
    restore_children(edit siblings[steps[above.size]], finished)
  }

  restore_children(edit tree, siblings)
}

fn edit_in_place<T: Node>(edit node: T, change: fn(edit List<T>)) {
  count = node.children().size
  var lent_count = 0
  node.edit_children((edit children) => {
    lent_count += children.size
    change(edit children)
  })

  if lent_count != count { children_disagree() }
}

fn take_children<T: Node>(edit node: T) -> List<T> {
  count = node.children().size
  var taken = List<T>()
  node.edit_children((edit children) => { taken = children.take() })
  if taken.size != count or not node.children().is_empty() { children_disagree() }
  taken
}

fn restore_children<T: Node>(edit node: T, take taken: List<T>) {
  var rest = taken
  node.edit_children((edit children) => { children = rest.take() })
}

fn children_disagree() -> never { panic("a node's children and edit_children disagree") }
