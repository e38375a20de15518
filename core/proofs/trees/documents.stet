// Lemmas about a user's own tree, which need no outline.
part of trees

pub proof fn nothing_is_below_nowhere<T: Node>(tree: T, path: [Int], depth: Int) {
  require 0 <= depth <= path.size and node_at(tree, path[..depth]) is none
  claim node_at(tree, path) is none
  decreases path.size - depth

  if depth < path.size { nothing_is_below_nowhere(tree, path, depth + 1) }
}

// A branch has the same nodes and meanings by itself, given what's in scope around it.
pub proof fn branch_stands_alone<T: Node>(
  tree: T,
  around: Map<Text, Text>,
  base: [Int],
  branch: T,
  scope: Map<Text, Text>,
  path: [Int],
) {
  require node_at(tree, base) is some(found) and identical(branch, found)
  require every prefix: Text {
    scope.get(prefix) == namespace_above(tree, around, base, prefix)
  }

  claim identical(node_at(tree, base + path), node_at(branch, path))
  claim every prefix: Text {
    namespace_at(tree, around, base + path, prefix) == namespace_at(branch, scope, path, prefix)
  }

  decreases path.size

  if not path.is_empty() {
    branch_stands_alone(tree, around, base, branch, scope, path[..path.size - 1])
  }
}

pub proof fn harmless_twice_is_harmless<T: Node>(before: T, halfway: T, after: T, rules: Rules) {
  require documents.is_harmless(before, halfway, rules)
    and documents.is_harmless(halfway, after, rules)
  claim documents.is_harmless(before, after, rules)

  prove every path: List<Int> { documents.is_faithful_node(before, path, after, path, rules) }
}
