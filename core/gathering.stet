// Says what it means for a user's own tree to be gathered. Like documents.stet, it's only for
// claims. It doesn't say which declarations can be moved, but what would happen if one were.

import ../prefixes { Node, Rules }
import ./documents { declared_at, has_name, namespace_at }

pub spec fn is_gathered<T: Node>(tree: T, rules: Rules) -> Bool {
  every source: List<Int> {
    every prefix: Text { not could_move(tree, rules, source, prefix) }
  }
}

// A node below the root declares the prefix, which isn't pinned. The root could take that
// declaration without contradicting itself, and then every name would mean what it does now.
pub spec fn could_move<T: Node>(tree: T, rules: Rules, source: [Int], prefix: Text) -> Bool {
  not source.is_empty()
    and not rules.pinned.has(prefix)
    and tree.can_declare()
    and declared_at(tree, source, prefix) is some(namespace)
    and (declared_at(tree, [], prefix) else namespace) == namespace
    and every path: List<Int> {
      if has_name(tree, path, prefix) {
        namespace_once_moved(tree, source, path, prefix)
          == namespace_at(tree, rules.built_in, path, prefix)
      }
    }
}

// What the prefix would mean at `path`, if its declaration at `source` were on the root instead.
pub spec fn namespace_once_moved<T: Node>(
  tree: T,
  source: [Int],
  path: [Int],
  prefix: Text,
) -> Text? {
  decreases path.size

  if path.is_empty() { return declared_at(tree, source, prefix) }
  if path != source and declared_at(tree, path, prefix) is some(namespace) { return namespace }
  namespace_once_moved(tree, source, path[..path.size - 1], prefix)
}
