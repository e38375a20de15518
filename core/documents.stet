// Says what a user's own tree means. The claims on the package's calls are written in these terms,
// which know nothing of outlines, and are never compiled. `around` is what's in scope around a
// tree.

import ../prefixes { Node, Reason }

pub spec fn node_at<T: Node>(tree: T, path: [Int]) -> T? {
  index = path.last() else return tree
  (try node_at(tree, path[..path.size - 1])).children().get(index)
}

// The namespace that a node itself declares for a prefix.
pub spec fn declared_on<T: Node>(node: T, prefix: Text) -> Text? {
  node.declarations().first_where(each => each.prefix == prefix)?.namespace
}

// The namespace of the nearest declaration of a prefix, on the node at `path` or above it.
pub spec fn namespace_at<T: Node>(
  tree: T,
  around: Map<Text, Text>,
  path: [Int],
  prefix: Text,
) -> Text? {
  decreases path.size

  if declared_on(try node_at(tree, path), prefix) is some(namespace) { return namespace }
  if path.is_empty() {
    around.get(prefix)
  } else {
    namespace_at(tree, around, path[..path.size - 1], prefix)
  }
}

pub spec fn has_name<T: Node>(tree: T, path: [Int], prefix: Text) -> Bool {
  node_at(tree, path) is some(node) and node.prefixes().has(prefix)
}

pub spec fn is_ambiguous<T: Node>(node: T, prefix: Text) -> Bool {
  any each in node.declarations() {
    each.prefix == prefix and declared_on(node, prefix) != each.namespace
  }
}

// The node at `path` really has the problem that's given as the reason.
pub spec fn has_problem<T: Node>(
  tree: T,
  around: Map<Text, Text>,
  path: [Int],
  reason: Reason,
) -> Bool {
  match reason {
    :undeclared(prefix) =>
      has_name(tree, path, prefix) and namespace_at(tree, around, path, prefix) is none
    :ambiguous(prefix) => node_at(tree, path) is some(node) and is_ambiguous(node, prefix)
    :cannot_declare(_) | :no_such_place => false
  }
}

// Every name resolves, and no node contradicts itself.
pub spec fn is_well_formed<T: Node>(tree: T, around: Map<Text, Text>) -> Bool {
  every path: List<Int> {
    every prefix: Text {
      (not has_name(tree, path, prefix) or namespace_at(tree, around, path, prefix) is not none)
        and not (node_at(tree, path) is some(node) and is_ambiguous(node, prefix))
    }
  }
}
