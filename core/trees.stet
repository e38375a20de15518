// Connects the user's own trees to outlines. Nothing here recurses, so a tree may have any depth.

import ../prefixes { Declaration, Node, Problem }
import ./outline as outlines { Bindings, Outline, outside, root }

// Copies a tree's declarations and prefixes, and checks that every name resolves. `base` is the
// tree's own path in a larger document, which a problem's path starts with.
pub fn read_outline<T: Node>(tree: T, take surroundings: Bindings, base: [Int] = []) -> Outline
    fails Problem {
  var outline = Outline.new(surroundings), ancestors: List<Size> = [outside]
  walk(tree, (node, path) => {
    invariant ancestors.is_sorted()
    invariant every ancestor in ancestors { outlines.is_open(outline.parents, ancestor) }

    ancestors.truncate(path.size + 1)
    declared = bindings_of(node) catch Contradiction { prefix } {
      fail Problem { path: base + path, reason: :ambiguous(prefix) }
    }

    ancestors.push(outline.add(ancestors[path.size], declared, node.prefixes(), node.can_declare()))
  })

  if outline.first_undeclared() is some((node, at)) {
    fail Problem { path: base + outline.path_to(node), reason: :undeclared(outline.used[node][at]) }
  }

  outline
}

// Makes a tree match its outline. A node that already matches isn't edited.
pub fn write_outline<T: Node>(edit tree: T, outline: Outline) {
  var number = root
  edit_each(edit tree, (edit node) => {
    // Names are matched by position, so they go first, before an edit can reorder them.
    write_prefixes(edit node, outline.used[number])
    write_declarations(edit node, outline.declared[number])
    number += 1
  })
}

// The node is read back, since a declaration that it dropped would change what names mean.
fn write_declarations<T: Node>(edit node: T, declared: Bindings) {
  if declares_exactly(node, declared) { return }
  node.set_declarations(declared.map((prefix, namespace) => Declaration { prefix, namespace }))
  if not declares_exactly(node, declared) {
    panic("a node didn't keep what its set_declarations was given")
  }
}

// A node may list its prefixes in a new order, or each only once, so all that can be read back is
// the set of them. That only shows a missed name if no other name is taking over its prefix. So
// when one is, as in a swap, the names get there by way of spare prefixes.
fn write_prefixes<T: Node>(edit node: T, wanted: [Text]) {
  current = node.prefixes()
  if current == wanted { return }

  if hands_over_a_prefix(current, wanted) {
    spares = spare_prefixes(current, wanted)
    rename(edit node, current, spares)
    rename(edit node, spares, wanted)
  } else {
    rename(edit node, current, wanted)
  }
}

fn hands_over_a_prefix(current: [Text], wanted: [Text]) -> Bool {
  if current.size < 2 { return false }
  targets = Set.of(wanted)
  any at, prefix in current { prefix != wanted[at] and targets.has(prefix) }
}

// Replaces each of the current prefixes with one that's in neither list.
fn spare_prefixes(current: [Text], wanted: [Text]) -> List<Text> {
  taken = Set.of(current + wanted)
  var spares = Map<Text, Text>(), number = 0
  for prefix in current {
    while not spares.has(prefix) {
      number += 1
      spare = "ns{number}"
      if not taken.has(spare) { spares[prefix] = spare }
    }
  }

  current.map(prefix => spares[prefix])
}

fn rename<T: Node>(edit node: T, current: [Text], wanted: [Text]) {
  var renames = Map<Text, Text>()
  for at, prefix in current { renames[prefix] = wanted[at] }
  node.rename_prefixes(prefix => renames.get(prefix) else prefix)
  if Set.of(node.prefixes()) != Set.of(wanted) {
    panic("a node's rename_prefixes didn't rename the names that its prefixes reports")
  }
}

fn declares_exactly<T: Node>(node: T, declared: Bindings) -> Bool {
  declarations = node.declarations()
  declarations.size == declared.size
    and Map.of(declarations, each => (each.prefix, each.namespace)) == declared
}

pub fn each_name<T: Node, E>(tree: T, surroundings: Bindings, visit: fn(T, [Int], Str, Str) fails E)
    fails Problem | E {
  outline = read_outline(tree, surroundings)
  sources = outline.resolve().sources
  var number = root
  walk(tree, (node, path) => {
    for at, prefix in outline.used[number] {
      source = sources[number][at] else panic("read_outline refuses an undeclared prefix")
      visit(node, path, prefix, outline.declared[source][prefix])
    }

    number += 1
  })
}

// Returns the node at a path, and what's in scope around it.
pub fn locate<T: Node>(document: T, path: [Int], take built_in: Bindings) -> (read T, Bindings)
    fails Problem {
  var node: read T = document, scope = built_in
  for depth, index in path {
    scope = scope_inside(node, path[..depth], scope)
    node = node.children().get(index) else fail Problem { path, reason: :no_such_place }
  }

  (node, scope)
}

pub fn scope_inside<T: Node>(node: T, path: [Int], take surroundings: Bindings) -> Bindings
    fails Problem {
  declared = bindings_of(node) catch Contradiction { prefix } {
    fail Problem { path, reason: :ambiguous(prefix) }
  }

  var scope = surroundings
  outlines.declare_all(edit scope, declared)
  scope
}

data Contradiction { prefix: Text }

fn bindings_of<T: Node>(node: T) -> Bindings fails Contradiction {
  var bindings = Bindings()
  for declaration in node.declarations() {
    if bindings.get_or_insert(declaration.prefix, declaration.namespace) != declaration.namespace {
      fail Contradiction { prefix: declaration.prefix }
    }
  }

  bindings
}

// Visits each node with its path, in document order.
fn walk<T: Node, E>(tree: T, visit: fn(T, [Int]) fails E) fails E {
  visit(tree, [])

  // Each level has the children of one ancestor, and `path` says which of them is next.
  var levels: List<[T]> = [tree.children()], path: List<Int> = [0]
  while levels.last() is some(siblings) {
    if siblings.get(path[path.size - 1]) is some(node) {
      visit(node, path)
      levels.push(node.children())
      path.push(0)
    } else {
      levels.pop()
      path.pop()
      if not path.is_empty() { path[path.size - 1] += 1 }
    }
  }
}

// The children of one node, which are taken out of it while they're being edited.
type Level<T: Owned> { siblings: List<T>, done: Size = 0 }

// Edits each node, in document order.
fn edit_each<T: Node>(edit tree: T, change: fn(edit T)) {
  change(edit tree)

  var level = Level { siblings: take_children(edit tree) }, above = List<Level<T>>()
  loop {
    if edit level.siblings.get(level.done) is some(node) {
      change(edit node)
      below = Level { siblings: take_children(edit node) }
      above.push(replace(edit level, below))
    } else {
      parents = above.pop() else break
      finished = replace(edit level, parents)
      restore_children(edit level.siblings[level.done], finished.siblings)
      level.done += 1
    }
  }

  restore_children(edit tree, level.siblings)
}

// Returns what would be in scope around a branch that was inserted at `path`.
pub fn surroundings_of_gap<T: Node>(document: T, path: [Int], built_in: Bindings) -> Bindings
    fails Problem {
  index = path.last() else fail Problem { path, reason: :no_such_place }
  parent_path = path[..path.size - 1]
  (parent, surroundings) = locate(
    document, parent_path, built_in,
  ) catch Problem { reason: :no_such_place, .. } {
    fail Problem { path, reason: :no_such_place }
  }

  if not 0 <= index <= parent.children().size { fail Problem { path, reason: :no_such_place } }
  scope_inside(parent, parent_path, surroundings)
}

// Inserts a branch at a path that `surroundings_of_gap` accepted. It fails if the parent turns out
// to be a node that can't have children.
pub fn insert<T: Node>(edit document: T, path: [Int], take branch: T) fails Problem {
  var waiting: T? = branch
  edit_at(edit document, path[..path.size - 1], (edit parent) => {
    parent.edit_children((edit children) => {
      if waiting.take() is some(child) { children.insert(path[path.size - 1], child) }
    })
  })

  if waiting is not none { fail Problem { path, reason: :no_such_place } }
}

fn edit_at<T: Node>(edit tree: T, path: [Int], change: fn(edit T)) {
  last = path.last() else return change(edit tree)
  steps = path[..path.size - 1]

  var siblings = take_children(edit tree), above = List<List<T>>()
  for index in steps {
    below = take_children(edit siblings[index])
    above.push(replace(edit siblings, below))
  }

  change(edit siblings[last])
  while above.pop() is some(parents) {
    finished = replace(edit siblings, parents)
    restore_children(edit siblings[steps[above.size]], finished)
  }

  restore_children(edit tree, siblings)
}

fn take_children<T: Node>(edit node: T) -> List<T> {
  count = node.children().size
  var taken = List<T>()
  node.edit_children((edit children) => { taken = children.take() })
  if taken.size != count { panic("a node's children and edit_children disagree") }
  taken
}

fn restore_children<T: Node>(edit node: T, take taken: List<T>) {
  var rest = taken
  node.edit_children((edit children) => { children = rest.take() })
}
