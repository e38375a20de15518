// Walks a tree of any depth to edit its nodes: each of them, or the one at a path.
part of trees

// A node only keeps its children while they're edited if that's done inside its `edit_children`,
// which takes a nested call for each level. JavaScript's stack has room for this many. Further
// down, a node is detached from its children until they're done, so that a tree may have any depth.
const levels_in_place = 256

// Edits each node, in document order.
fn edit_each<T: Node>(edit tree: T, change: fn(edit T), depth: Size = 0) {
  if depth == levels_in_place { return edit_each_detached(edit tree, change) }

  change(edit tree)

  // allow(may-not-terminate): each call is one level deeper, and they stop at `levels_in_place`.
  edit_in_place(edit tree, (edit children) => {
    for edit child in children { edit_each(edit child, change, depth + 1) }
  })
}

// The children of one node, which are taken out of it while they're being edited.
type Level<T: Owned> { siblings: List<T>, done: Size = 0 }

fn edit_each_detached<T: Node>(edit tree: T, change: fn(edit T)) {
  change(edit tree)

  var level = Level { siblings: take_children(edit tree) }, above = List<Level<T>>()
  loop {
    if edit level.siblings.get(level.done) is some(node) {
      change(edit node)
      below = Level { siblings: take_children(edit node) }
      above.push(replace(edit level, below))
    } else {
      parents = above.pop() else break
      finished = replace(edit level, parents)
      restore_children(edit level.siblings[level.done], finished.siblings)
      level.done += 1
    }
  }

  restore_children(edit tree, level.siblings)
}

fn edit_at<T: Node>(edit tree: T, path: [Int], change: fn(edit T), depth: Size = 0) {
  index = path.first() else return change(edit tree)
  if depth == levels_in_place { return edit_at_detached(edit tree, path, change) }

  // allow(may-not-terminate): each call is one level deeper, and they stop at `levels_in_place`.
  edit_in_place(edit tree, (edit children) => {
    edit_at(edit children[index], path[1..], change, depth + 1)
  })
}

fn edit_at_detached<T: Node>(edit tree: T, path: [Int], change: fn(edit T)) {
  require not path.is_empty()

  last = path[path.size - 1]
  steps = path[..path.size - 1]

  var siblings = take_children(edit tree), above = List<List<T>>()
  for index in steps {
    below = take_children(edit siblings[index])
    above.push(replace(edit siblings, below))
  }

  change(edit siblings[last])
  while above.pop() is some(parents) {
    finished = replace(edit siblings, parents)
    restore_children(edit siblings[steps[above.size]], finished)
  }

  restore_children(edit tree, siblings)
}

fn edit_in_place<T: Node>(edit node: T, change: fn(edit List<T>)) {
  count = node.children().size
  var lent_count = 0
  node.edit_children((edit children) => {
    lent_count += children.size
    change(edit children)
  })

  if lent_count != count { children_disagree() }
}

fn take_children<T: Node>(edit node: T) -> List<T> {
  count = node.children().size
  var taken = List<T>()
  node.edit_children((edit children) => { taken = children.take() })
  if taken.size != count or not node.children().is_empty() { children_disagree() }
  taken
}

fn restore_children<T: Node>(edit node: T, take taken: List<T>) {
  var rest = taken
  node.edit_children((edit children) => { children = rest.take() })
}

fn children_disagree() -> never { panic("a node's children and edit_children disagree") }
