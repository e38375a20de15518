// Connects the user's own trees to outlines. Nothing here recurses, so a tree may have any depth.

import ../prefixes { Node, Problem }
import ./outline as outlines { Bindings, Outline, outside, root }

// Copies a tree's declarations and prefixes, and checks that every name resolves.
pub fn read_outline<T: Node>(tree: T, take surroundings: Bindings) -> Outline fails Problem {
  var outline = Outline.new(surroundings), ancestors: List<Size> = [outside]
  walk(tree, (node, path) => {
    ancestors.truncate(path.size + 1)
    ancestors.push(outline.add(ancestors[path.size], bindings_of(node, path), node.prefixes()))
  })

  if outline.first_undeclared() is some((node, at)) {
    fail Problem { path: outline.path_to(node), reason: :undeclared(outline.used[node][at]) }
  }

  outline
}

pub fn each_name<T: Node, E>(tree: T, surroundings: Bindings, visit: fn(T, [Int], Str, Str) fails E)
    fails Problem | E {
  outline = read_outline(tree, surroundings)
  sources = outline.resolve().sources
  var number = root
  walk(tree, (node, path) => {
    for at, prefix in outline.used[number] {
      source = sources[number][at] else panic("read_outline refuses an undeclared prefix")
      visit(node, path, prefix, outline.declared[source][prefix])
    }

    number += 1
  })
}

fn bindings_of<T: Node>(node: T, path: [Int]) -> Bindings fails Problem {
  var bindings = Bindings()
  for declaration in node.declarations() {
    if bindings.get_or_insert(declaration.prefix, declaration.namespace) != declaration.namespace {
      fail Problem { path, reason: :ambiguous(declaration.prefix) }
    }
  }

  bindings
}

// Visits each node with its path, in document order.
fn walk<T: Node, E>(tree: T, visit: fn(T, [Int]) fails E) fails E {
  visit(tree, [])

  // Each level has the children of one ancestor, and `path` says which of them is next.
  var levels: List<[T]> = [tree.children()], path: List<Int> = [0]
  while levels.last() is some(siblings) {
    if siblings.get(path[path.size - 1]) is some(node) {
      visit(node, path)
      levels.push(node.children())
      path.push(0)
    } else {
      levels.pop()
      path.pop()
      if not path.is_empty() { path[path.size - 1] += 1 }
    }
  }
}
