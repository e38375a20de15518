// Says what restyling promises of a user's own tree. Like documents.stet, it's only for claims.

import ../prefixes { Declaration, Node, Rules }
import ./documents { has_name, namespace_at }

// Some name has this prefix for this namespace.
pub spec fn has_name_for<T: Node>(tree: T, rules: Rules, prefix: Text, namespace: Text) -> Bool {
  any path: List<Int> {
    has_name(tree, path, prefix) and namespace_at(tree, rules.built_in, path, prefix) == namespace
  }
}

pub spec fn is_in_style<T: Node>(tree: T, style: [Declaration], rules: Rules) -> Bool {
  follows_style(tree, style, rules) and shares_prefixes(tree, rules)
}

// Unless it's pinned, a name has one of the style's prefixes just when it's in that pair's
// namespace.
pub spec fn follows_style<T: Node>(tree: T, style: [Declaration], rules: Rules) -> Bool {
  every prefix: Text {
    every namespace: Text {
      if has_name_for(tree, rules, prefix, namespace) and not rules.pinned.has(prefix) {
        every pair in style { (pair.prefix == prefix) == (pair.namespace == namespace) }
      }
    }
  }
}

// All names in a namespace have the same prefix, apart from pinned, built-in and empty ones.
pub spec fn shares_prefixes<T: Node>(tree: T, rules: Rules) -> Bool {
  every namespace: Text {
    every first: Text {
      every second: Text {
        if has_name_for(tree, rules, first, namespace)
            and has_name_for(tree, rules, second, namespace) {
          first == second or is_special(first, rules) or is_special(second, rules)
        }
      }
    }
  }
}

pub spec fn is_special(prefix: Text, rules: Rules) -> Bool {
  rules.pinned.has(prefix) or rules.built_in.has(prefix) or prefix.is_empty()
}
