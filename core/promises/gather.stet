// Says what it means for a user's own tree to be gathered. It doesn't say which declarations can be
// moved, but what would happen if one were.
part of documents

pub spec fn is_gathered<T: Node>(tree: T, rules: Rules) -> Bool {
  every source: List<Int> {
    every prefix: Text { not could_move(tree, rules, source, prefix) }
  }
}

// A node declares the prefix, which isn't pinned. The highest node above it that can declare could
// take that declaration without contradicting itself, and then every name would mean what it does
// now.
pub spec fn could_move<T: Node>(tree: T, rules: Rules, source: [Int], prefix: Text) -> Bool {
  not rules.pinned.has(prefix)
    and declared_at(tree, source, prefix) is some(namespace)
    and top_at(tree, source) is some(top)
    and top != source
    and (declared_at(tree, top, prefix) else namespace) == namespace
    and every path: List<Int> {
      if has_name(tree, path, prefix) {
        namespace_once_moved(tree, rules, source, top, path, prefix)
          == namespace_at(tree, rules.built_in, path, prefix)
      }
    }
}

// The path of the highest node that can declare, at `path` or above it.
pub spec fn top_at<T: Node>(tree: T, path: [Int]) -> [Int]? {
  decreases path.size

  if not path.is_empty() and top_at(tree, path[..path.size - 1]) is some(top) { return top }
  if (try node_at(tree, path)).can_declare() { path } else { none }
}

// What the prefix would mean at `path`, if its declaration at `source` were at `top` instead.
pub spec fn namespace_once_moved<T: Node>(
  tree: T,
  rules: Rules,
  source: [Int],
  top: [Int],
  path: [Int],
  prefix: Text,
) -> Text? {
  decreases path.size

  if path == top { return declared_at(tree, source, prefix) }
  if path != source and declared_at(tree, path, prefix) is some(namespace) { return namespace }
  if path.is_empty() { return rules.built_in.get(prefix) }
  namespace_once_moved(tree, rules, source, top, path[..path.size - 1], prefix)
}
