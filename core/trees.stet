// Connects the user's own trees to outlines. Nothing here recurses, so a tree may have any depth.

part proofs/mirroring, proofs/changes, proofs/tidy_trees

import ../prefixes { Declaration, Name, Node, Problem, Rules }
import ./documents {
  declared_on, has_name, has_problem, is_ambiguous, is_well_formed, namespace_above, namespace_at,
  node_at,
}
import ./outline as outlines { Bindings, Outline, is_open, meaning, outside, root }
import ./tidiness

// Copies a tree's declarations and prefixes, and checks that every name resolves. `base` is the
// tree's own path in a larger document, which a problem's path starts with.
pub fn read_outline<T: Node>(tree: T, take surroundings: Bindings, base: [Int] = []) -> Outline
    fails Problem {
  claim if succeeds {
    mirrors(result, tree)
      and identical(result.declared[outside], old surroundings)
      and keeps_order(result, tree)
      and result.resolves_all()
      and is_well_formed(tree, old surroundings)
  }

  claim if fails problem {
    base.is_prefix_of(problem.path)
      and has_problem(tree, old surroundings, problem.path[base.size..], problem.reason)
  }

  outline = copy_outline(tree, surroundings, base)
  proof mirrors_every_path(outline, tree)
  if outline.first_undeclared() is some((node, at)) {
    proof mirrors_meaning(outline, tree, node, outline.used[node][at])
    prove (base + outline.path_of(node))[base.size..] == outline.path_of(node)
    fail Problem { path: base + outline.path_to(node), reason: :undeclared(outline.used[node][at]) }
  }

  outline
}

fn copy_outline<T: Node>(tree: T, take surroundings: Bindings, base: [Int]) -> Outline
    fails Problem {
  claim if succeeds {
    mirrors(result, tree)
      and keeps_order(result, tree)
      and identical(result.declared[outside], old surroundings)
  }

  claim if fails Problem { path, reason } {
    base.is_prefix_of(path)
      and reason is :ambiguous(prefix)
      and node_at(tree, path[base.size..]) is some(node)
      and is_ambiguous(node, prefix)
  }

  var outline = Outline.new(surroundings)
  add_node(edit outline, outside, tree) catch Contradiction { prefix } {
    fail Problem { path: base, reason: :ambiguous(prefix) }
  }

  // `nodes` is indexed by number, so its first item only fills the place of the surroundings.
  var nodes: List<read T> = [tree, tree], parent: Size = root
  while parent != outside {
    invariant identical(outline.declared[outside], old surroundings)
    invariant are_nodes(outline, tree, nodes)
      and nodes.size == outline.parents.size
      and is_open(outline.parents, parent)
    invariant every number in root..nodes.size {
      describes(outline, number, nodes[number]) and nodes[number].prefixes() == outline.used[number]
    }

    // A node has all of its children once the walk has left it.
    invariant every number in root..nodes.size {
      outline.child_counts[number] == nodes[number].children().size
        or (outline.child_counts[number] < nodes[number].children().size
          and number <= parent
          and is_open(outline.parents, number))
    }

    position = outline.child_counts[parent]
    if nodes[parent].children().get(position) is some(node) {
      add_node(edit outline, parent, node) catch Contradiction { prefix } {
        proof is_at_its_path(outline, tree, nodes, parent)
        path = outline.path_to(parent) + [position]
        prove (base + path)[base.size..] == path
          and path[..path.size - 1] == outline.path_of(parent)
        fail Problem { path: base + path, reason: :ambiguous(prefix) }
      }

      parent = nodes.size
      nodes.push(node)
    } else {
      parent = outline.parents[parent]
    }
  }

  proof all_are_at_their_paths(outline, tree, nodes)
  outline
}

fn add_node<T: Node>(edit outline: Outline, parent: Size, node: T) fails Contradiction {
  _ = outline.add(parent, bindings_of(node), node.prefixes(), node.can_declare())
}

// Makes a tree match its outline. A tree that already matches isn't edited, and nor are the
// declarations and names of a node that does.
pub fn write_outline<T: Node>(edit tree: T, outline: Outline) {
  claim mirrors(outline, tree) and has_no_duplicates(outline, tree)
  claim if mirrors(outline, old tree)
      and has_no_duplicates(outline, old tree)
      and keeps_order(outline, old tree) {
    identical(tree, old tree)
  }

  if matches(tree, outline, in_order: true) { return }

  edit_nodes(edit tree, outline)
  read_back(tree, outline)
}

fn edit_nodes<T: Node>(edit tree: T, outline: Outline) {
  var number = root
  edit_each(edit tree, (edit node) => {
    // Names are matched by position, so they go first, before an edit can reorder them.
    write_prefixes(edit node, outline.used[number])
    write_declarations(edit node, outline.declared[number])
    number += 1
  })
}

// This comes after all of the edits, since a careless edit to one node can undo another.
fn read_back<T: Node>(tree: T, outline: Outline) {
  claim mirrors(outline, tree) and has_no_duplicates(outline, tree)

  if not matches(tree, outline, in_order: false) {
    panic("a node didn't keep the declarations, prefixes or children that it was given")
  }
}

fn matches<T: Node>(tree: T, outline: Outline, in_order: Bool) -> Bool {
  claim result
    == (mirrors(outline, tree)
      and has_no_duplicates(outline, tree)
      and (not in_order or keeps_order(outline, tree)))

  if outline.parents.size == root { return false }

  var nodes: List<read T> = [tree, tree]
  for number in root..outline.parents.size {
    invariant nodes.size == max(number, root + 1) and are_nodes(outline, tree, nodes)
    invariant every done in root..number { is_match(outline, done, nodes[done], in_order) }

    if number > root {
      nodes.push(nodes[outline.parents[number]].children()[outline.positions[number]])
    }

    proof is_at_its_path(outline, tree, nodes, number)
    if not node_matches(nodes[number], outline, number, in_order) { return false }
  }

  proof all_are_at_their_paths(outline, tree, nodes)
  true
}

fn node_matches<T: Node>(node: T, outline: Outline, number: Size, in_order: Bool) -> Bool {
  require number < outline.parents.size
  claim result == is_match(outline, number, node, in_order)

  found = node.prefixes()
  wanted = outline.used[number]
  (found == wanted or (not in_order and Set.of(found) == Set.of(wanted)))
    and node.children().size == outline.child_counts[number]
    and node.can_declare() == outline.can_declare[number]
    and declares_exactly(node, outline.declared[number])
}

fn declares_exactly<T: Node>(node: T, declared: Bindings) -> Bool {
  claim result == (declares(node, declared) and documents.declares_each_once(node))

  var found = Bindings()
  declarations = node.declarations()
  for at, declaration in declarations {
    invariant every each in declarations[..at] { found.get(each.prefix) == each.namespace }
    invariant every prefix, _ in found {
      any each in declarations[..at] { each.prefix == prefix }
    }

    invariant every later in 0..at {
      every earlier in 0..later { declarations[earlier].prefix != declarations[later].prefix }
    }

    if found.put(declaration.prefix, declaration.namespace) is not none { return false }
  }

  prove declares(node, found)
  found == declared
}

fn write_declarations<T: Node>(edit node: T, declared: Bindings) {
  if declares_exactly(node, declared) { return }
  node.set_declarations(declared.map((prefix, namespace) => Declaration { prefix, namespace }))
}

// A node may list its prefixes in a new order, or each only once, so all that can be read back is
// the set of them. That only shows a missed name if no other name is taking over its prefix. So
// when one is, as in a swap, the names get there by way of spare prefixes.
fn write_prefixes<T: Node>(edit node: T, wanted: [Text]) {
  current = node.prefixes()
  if current == wanted { return }

  if hands_over_a_prefix(current, wanted) {
    spares = spare_prefixes(current, wanted)
    rename(edit node, current, spares)
    if Set.of(node.prefixes()) != Set.of(spares) {
      panic("a node's rename_prefixes didn't rename the names that its prefixes reports")
    }

    rename(edit node, spares, wanted)
  } else {
    rename(edit node, current, wanted)
  }
}

fn hands_over_a_prefix(current: [Text], wanted: [Text]) -> Bool {
  if current.size < 2 { return false }
  targets = Set.of(wanted)
  any at, prefix in current { prefix != wanted[at] and targets.has(prefix) }
}

// Replaces each of the current prefixes with one that's in neither list.
fn spare_prefixes(current: [Text], wanted: [Text]) -> List<Text> {
  taken = Set.of(current + wanted)
  var spares = Map<Text, Text>(), number = 0
  for prefix in current {
    while not spares.has(prefix) {
      number += 1
      spare = "ns{number}"
      if not taken.has(spare) { spares[prefix] = spare }
    }
  }

  current.map(prefix => spares[prefix])
}

fn rename<T: Node>(edit node: T, current: [Text], wanted: [Text]) {
  var renames = Map<Text, Text>()
  for at, prefix in current { renames[prefix] = wanted[at] }
  node.rename_prefixes(prefix => renames.get(prefix) else prefix)
}

pub fn names_in<T: Node>(tree: T, surroundings: Bindings) -> List<Name> fails Problem {
  claim if succeeds {
    is_well_formed(tree, surroundings) and documents.are_names_of(result, tree, surroundings)
  }

  claim if fails Problem { path, reason } { has_problem(tree, surroundings, path, reason) }

  outline = read_outline(tree, surroundings)
  sources = outline.resolve().sources
  var names = List<Name>(), path = List<Int>()
  for number in root..outline.parents.size {
    invariant path == outline.path_of(number - 1)
    invariant every name in names { is_name_in(outline, name) }
    invariant every done in root..number { lists_names_of(outline, done, names) }

    if number > root { outline.advance(edit path, number) }
    proof outlines.path_leads_back(outline, number)
    for at, prefix in outline.used[number] {
      invariant every name in names { is_name_in(outline, name) }
      invariant every done in root..number { lists_names_of(outline, done, names) }
      invariant every listed in outline.used[number][..at] {
        any name in names { name.path == path and name.prefix == listed }
      }

      names.push(Name {
        path,
        prefix,
        namespace: outline.namespace_of(sources[number][at], prefix),
      })
    }
  }

  proof mirrors_every_path(outline, tree)
  names
}

pub fn each_name<T: Node, E>(tree: T, surroundings: Bindings, visit: fn(T, [Int], Str, Str) fails E)
    fails Problem | E {
  outline = read_outline(tree, surroundings)
  sources = outline.resolve().sources
  var nodes: List<read T> = [tree, tree], path = List<Int>()
  for number in root..outline.parents.size {
    if number > root {
      nodes.push(nodes[outline.parents[number]].children()[outline.positions[number]])
      outline.advance(edit path, number)
    }

    for at, prefix in outline.used[number] {
      visit(nodes[number], path, prefix, outline.namespace_of(sources[number][at], prefix))
    }
  }
}

// Returns the node at a path, and what's in scope around it.
pub fn locate<T: Node>(document: T, path: [Int], take built_in: Bindings) -> (read T, Bindings)
    fails Problem {
  claim if succeeds {
    node_at(document, path) is some(found) and identical(result.0, found) and every prefix: Text {
      result.1.get(prefix) == namespace_above(document, old built_in, path, prefix)
    }
  }

  claim if fails problem { documents.blocks_the_way(problem, document, path) }

  var node: read T = document, scope = built_in
  for depth, index in path {
    invariant node_at(document, path[..depth]) is some(found) and identical(node, found)
    invariant every prefix: Text {
      scope.get(prefix) == namespace_above(document, old built_in, path[..depth], prefix)
    }

    prove path[..depth + 1][..depth] == path[..depth]
    proof if node_at(document, path[..depth + 1]) is none {
      documents.nothing_is_below_nowhere(document, path, depth + 1)
    }

    scope = scope_inside(node, path[..depth], scope)
    node = node.children().get(index) else fail Problem { path, reason: :no_such_place }
  }

  (node, scope)
}

pub fn scope_inside<T: Node>(node: T, path: [Int], take surroundings: Bindings) -> Bindings
    fails Problem {
  claim if succeeds {
    every prefix: Text {
      result.get(prefix) == (declared_on(node, prefix) else (old surroundings).get(prefix))
    }
  }

  claim if fails problem {
    problem.path == path and problem.reason is :ambiguous(prefix) and is_ambiguous(node, prefix)
  }

  declared = bindings_of(node) catch Contradiction { prefix } {
    fail Problem { path, reason: :ambiguous(prefix) }
  }

  var scope = surroundings
  outlines.declare_all(edit scope, declared)
  scope
}

data Contradiction { prefix: Text }

fn bindings_of<T: Node>(node: T) -> Bindings fails Contradiction {
  claim if fails Contradiction { prefix } { is_ambiguous(node, prefix) }
  claim if succeeds { declares(node, result) }

  var bindings = Bindings()
  declarations = node.declarations()
  for at, declaration in declarations {
    invariant every each in declarations[..at] { bindings.get(each.prefix) == each.namespace }
    invariant every prefix, _ in bindings {
      any each in declarations[..at] { each.prefix == prefix }
    }

    if bindings.get_or_insert(declaration.prefix, declaration.namespace) != declaration.namespace {
      fail Contradiction { prefix: declaration.prefix }
    }
  }

  bindings
}

// The children of one node, which are taken out of it while they're being edited.
type Level<T: Owned> { siblings: List<T>, done: Size = 0 }

// Edits each node, in document order.
fn edit_each<T: Node>(edit tree: T, change: fn(edit T)) {
  change(edit tree)

  var level = Level { siblings: take_children(edit tree) }, above = List<Level<T>>()
  loop {
    if edit level.siblings.get(level.done) is some(node) {
      change(edit node)
      below = Level { siblings: take_children(edit node) }
      above.push(replace(edit level, below))
    } else {
      parents = above.pop() else break
      finished = replace(edit level, parents)
      restore_children(edit level.siblings[level.done], finished.siblings)
      level.done += 1
    }
  }

  restore_children(edit tree, level.siblings)
}

// Returns what would be in scope around a branch that was inserted at `path`.
pub fn surroundings_of_gap<T: Node>(document: T, path: [Int], built_in: Bindings) -> Bindings
    fails Problem {
  claim if succeeds {
    not path.is_empty() and every prefix: Text {
      result.get(prefix) == namespace_above(document, built_in, path, prefix)
    }
  }

  claim if fails problem { documents.blocks_the_gap(problem, document, path) }

  index = path.last() else fail Problem { path, reason: :no_such_place }
  parent_path = path[..path.size - 1]
  (parent, surroundings) = locate(
    document, parent_path, built_in,
  ) catch Problem { reason: :no_such_place, .. } {
    fail Problem { path, reason: :no_such_place }
  }

  if not 0 <= index <= parent.children().size { fail Problem { path, reason: :no_such_place } }
  scope_inside(parent, parent_path, surroundings)
}

// Makes a branch match its outline, and inserts it at a path that `surroundings_of_gap` accepted.
// It fails if the parent turns out to be a node that can't have children.
pub fn insert<T: Node>(
  edit document: T,
  path: [Int],
  take branch: T,
  outline: Outline,
  rules: Rules,
) fails Problem {
  claim if succeeds { stands_for(outline, document, path, rules) }
  claim if fails problem { problem == Problem { path, reason: :no_such_place } }

  var adapted = branch
  edit_nodes(edit adapted, outline)
  if not try_insert(edit document, path, adapted) { fail Problem { path, reason: :no_such_place } }

  (inserted, surroundings) = locate(document, path, rules.built_in) catch _ {
    panic("a node didn't keep the children that it was given")
  }

  if surroundings != outline.declared[outside] {
    panic("a node's edit_children changed its declarations")
  }

  read_back(inserted, outline)
  proof mirror_stands_for(outline, inserted, document, path, rules)
}

fn try_insert<T: Node>(edit document: T, path: [Int], take branch: T) -> Bool {
  var waiting: T? = branch
  edit_at(edit document, path[..path.size - 1], (edit parent) => {
    count = parent.children().size
    parent.edit_children((edit children) => {
      if waiting.take() is some(child) { children.insert(path[path.size - 1], child) }
    })

    if waiting is none and parent.children().size != count + 1 { children_disagree() }
  })

  waiting is none
}

fn edit_at<T: Node>(edit tree: T, path: [Int], change: fn(edit T)) {
  last = path.last() else return change(edit tree)
  steps = path[..path.size - 1]

  var siblings = take_children(edit tree), above = List<List<T>>()
  for index in steps {
    below = take_children(edit siblings[index])
    above.push(replace(edit siblings, below))
  }

  change(edit siblings[last])
  while above.pop() is some(parents) {
    finished = replace(edit siblings, parents)
    restore_children(edit siblings[steps[above.size]], finished)
  }

  restore_children(edit tree, siblings)
}

fn take_children<T: Node>(edit node: T) -> List<T> {
  count = node.children().size
  var taken = List<T>()
  node.edit_children((edit children) => { taken = children.take() })
  if taken.size != count or not node.children().is_empty() { children_disagree() }
  taken
}

fn restore_children<T: Node>(edit node: T, take taken: List<T>) {
  var rest = taken
  node.edit_children((edit children) => { children = rest.take() })
}

fn children_disagree() -> never { panic("a node's children and edit_children disagree") }
