// Says what restyling promises of a user's own tree. Like documents.stet, it's only for claims.

import ../prefixes { Change, Declaration, Node, Rules }
import ./documents { has_name, namespace_at }

// Some name has this prefix for this namespace.
pub spec fn has_name_for<T: Node>(tree: T, rules: Rules, prefix: Text, namespace: Text) -> Bool {
  any path: List<Int> {
    has_name(tree, path, prefix) and namespace_at(tree, rules.built_in, path, prefix) == namespace
  }
}

pub spec fn is_in_style<T: Node>(tree: T, style: [Declaration], rules: Rules) -> Bool {
  follows_style(tree, style, rules) and shares_prefixes(tree, rules)
}

// Unless it's pinned, a name has one of the style's prefixes just when it's in that pair's
// namespace.
pub spec fn follows_style<T: Node>(tree: T, style: [Declaration], rules: Rules) -> Bool {
  every prefix: Text {
    every namespace: Text {
      if has_name_for(tree, rules, prefix, namespace) and not rules.pinned.has(prefix) {
        every pair in style { (pair.prefix == prefix) == (pair.namespace == namespace) }
      }
    }
  }
}

// All names in a namespace have the same prefix, apart from pinned, built-in and empty ones.
pub spec fn shares_prefixes<T: Node>(tree: T, rules: Rules) -> Bool {
  every namespace: Text {
    every first: Text {
      every second: Text {
        if has_name_for(tree, rules, first, namespace)
            and has_name_for(tree, rules, second, namespace) {
          first == second or is_special(first, rules) or is_special(second, rules)
        }
      }
    }
  }
}

pub spec fn is_special(prefix: Text, rules: Rules) -> Bool {
  rules.pinned.has(prefix) or rules.built_in.has(prefix) or prefix.is_empty()
}

// The prefix that a name has once a list of changes is applied to it.
pub spec fn changed_prefix(changes: [Change], prefix: Text, namespace: Text) -> Text {
  changes.first_where(each => each.old_prefix == prefix and each.namespace == namespace)?.new_prefix
    else prefix
}

// Applying the changes to each node's old names gives its new ones, and each change really
// happened.
pub spec fn are_changes<T: Node>(changes: [Change], before: T, after: T, rules: Rules) -> Bool {
  (every path: List<Int> { are_changes_at(changes, before, after, path, rules) })
    and are_distinct_renames(changes)
    and every change in changes {
      has_name_for(before, rules, change.old_prefix, change.namespace)
    }
}

pub spec fn are_changes_at<T: Node>(
  changes: [Change],
  before: T,
  after: T,
  path: [Int],
  rules: Rules,
) -> Bool {
  (every prefix: Text {
    if has_name(before, path, prefix) {
      namespace_at(before, rules.built_in, path, prefix) is some(namespace)
        and has_name(after, path, changed_prefix(changes, prefix, namespace))
        and namespace_at(after, rules.built_in, path, changed_prefix(changes, prefix, namespace))
          == namespace
    }
  })
    and every new_prefix: Text {
      if has_name(after, path, new_prefix) {
        any prefix: Text {
          has_name(before, path, prefix)
            and namespace_at(before, rules.built_in, path, prefix) is some(namespace)
            and changed_prefix(changes, prefix, namespace) == new_prefix
        }
      }
    }
}

// Each change gives a different prefix, and no two are about the same names.
pub spec fn are_distinct_renames(changes: [Change]) -> Bool {
  every at, change in changes {
    change.new_prefix != change.old_prefix and every earlier in 0..at {
      changes[earlier].old_prefix != change.old_prefix
        or changes[earlier].namespace != change.namespace
    }
  }
}
