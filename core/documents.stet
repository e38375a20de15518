// Says what a user's own tree means. The claims on the package's calls are written in these terms,
// which know nothing of outlines, and are never compiled. `around` is what's in scope around a
// tree.

import ../prefixes { Name, Node, Problem, Reason }

pub spec fn node_at<T: Node>(tree: T, path: [Int]) -> T? {
  index = path.last() else return tree
  (try node_at(tree, path[..path.size - 1])).children().get(index)
}

// The namespace that a node itself declares for a prefix.
pub spec fn declared_on<T: Node>(node: T, prefix: Text) -> Text? {
  node.declarations().first_where(each => each.prefix == prefix)?.namespace
}

// The namespace of the nearest declaration of a prefix, on the node at `path` or above it.
pub spec fn namespace_at<T: Node>(
  tree: T,
  around: Map<Text, Text>,
  path: [Int],
  prefix: Text,
) -> Text? {
  decreases path.size

  if declared_on(try node_at(tree, path), prefix) is some(namespace) { return namespace }
  if path.is_empty() {
    around.get(prefix)
  } else {
    namespace_at(tree, around, path[..path.size - 1], prefix)
  }
}

// The same, without the node's own declarations. There needn't be a node at `path` yet.
pub spec fn namespace_above<T: Node>(
  tree: T,
  around: Map<Text, Text>,
  path: [Int],
  prefix: Text,
) -> Text? {
  if path.is_empty() {
    around.get(prefix)
  } else {
    namespace_at(tree, around, path[..path.size - 1], prefix)
  }
}

pub spec fn has_name<T: Node>(tree: T, path: [Int], prefix: Text) -> Bool {
  node_at(tree, path) is some(node) and node.prefixes().has(prefix)
}

pub spec fn is_ambiguous<T: Node>(node: T, prefix: Text) -> Bool {
  any each in node.declarations() {
    each.prefix == prefix and declared_on(node, prefix) != each.namespace
  }
}

pub spec fn declares_each_once<T: Node>(node: T) -> Bool {
  declarations = node.declarations()
  every later in 0..declarations.size {
    every earlier in 0..later { declarations[earlier].prefix != declarations[later].prefix }
  }
}

// The node at `path` really has the problem that's given as the reason.
pub spec fn has_problem<T: Node>(
  tree: T,
  around: Map<Text, Text>,
  path: [Int],
  reason: Reason,
) -> Bool {
  match reason {
    :undeclared(prefix) =>
      has_name(tree, path, prefix) and namespace_at(tree, around, path, prefix) is none
    :ambiguous(prefix) => node_at(tree, path) is some(node) and is_ambiguous(node, prefix)
    :cannot_declare(_) | :no_such_place => false
  }
}

// Every name resolves, and no node contradicts itself.
pub spec fn is_well_formed<T: Node>(tree: T, around: Map<Text, Text>) -> Bool {
  every path: List<Int> {
    every prefix: Text {
      (not has_name(tree, path, prefix) or namespace_at(tree, around, path, prefix) is not none)
        and not (node_at(tree, path) is some(node) and is_ambiguous(node, prefix))
    }
  }
}

// The list has each of the tree's names with its namespace, and nothing else.
pub spec fn are_names_of<T: Node>(names: [Name], tree: T, around: Map<Text, Text>) -> Bool {
  (every name in names {
    has_name(tree, name.path, name.prefix)
      and namespace_at(tree, around, name.path, name.prefix) == name.namespace
  })
    and every path: List<Int> {
      every prefix: Text {
        if has_name(tree, path, prefix) {
          any name in names { name.path == path and name.prefix == prefix }
        }
      }
    }
}

// Either the path leads nowhere, or a node on it contradicts itself.
pub spec fn blocks_the_way<T: Node>(problem: Problem, tree: T, path: [Int]) -> Bool {
  match problem.reason {
    :no_such_place => problem.path == path and node_at(tree, path) is none
    :ambiguous(prefix) => problem.path.is_prefix_of(path)
      and node_at(tree, problem.path) is some(node)
      and is_ambiguous(node, prefix)
    :undeclared(_) | :cannot_declare(_) => false
  }
}

pub proof fn nothing_is_below_nowhere<T: Node>(tree: T, path: [Int], depth: Int) {
  require 0 <= depth <= path.size and node_at(tree, path[..depth]) is none
  claim node_at(tree, path) is none
  decreases path.size - depth

  if depth < path.size {
    prove path[..depth + 1][..depth] == path[..depth]
    nothing_is_below_nowhere(tree, path, depth + 1)
  }
}
