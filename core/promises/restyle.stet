// Says what restyling promises of a user's own tree.
part of documents

// Some name has this prefix for this namespace.
pub spec fn has_name_for<T: Node>(tree: T, rules: Rules, prefix: Text, namespace: Text) -> Bool {
  any path: List<Int> {
    has_name(tree, path, prefix) and namespace_at(tree, rules.built_in, path, prefix) == namespace
  }
}

pub spec fn is_in_style<T: Node>(tree: T, style: [Declaration], rules: Rules) -> Bool {
  follows_style(tree, style, rules) and shares_prefixes(tree, rules)
}

// Unless it's pinned, a name has one of the style's prefixes just when it's in that pair's
// namespace.
pub spec fn follows_style<T: Node>(tree: T, style: [Declaration], rules: Rules) -> Bool {
  every prefix: Text {
    every namespace: Text {
      if has_name_for(tree, rules, prefix, namespace) and not rules.pinned.has(prefix) {
        every pair in style { (pair.prefix == prefix) == (pair.namespace == namespace) }
      }
    }
  }
}

// All names in a namespace have the same prefix, apart from pinned, built-in and empty ones.
pub spec fn shares_prefixes<T: Node>(tree: T, rules: Rules) -> Bool {
  every namespace: Text {
    every first: Text {
      every second: Text {
        if has_name_for(tree, rules, first, namespace)
            and has_name_for(tree, rules, second, namespace) {
          first == second or is_special(first, rules) or is_special(second, rules)
        }
      }
    }
  }
}

pub spec fn is_special(prefix: Text, rules: Rules) -> Bool {
  rules.pinned.has(prefix) or rules.built_in.has(prefix) or prefix.is_empty()
}

// The prefix that a name has once a list of changes is applied to it.
pub spec fn changed_prefix(changes: [Change], prefix: Text, namespace: Text) -> Text {
  changes.first_where(each => each.old_prefix == prefix and each.namespace == namespace)?.new_prefix
    else prefix
}

// Applying the changes to each node's old names gives its new ones, and each change really
// happened.
pub spec fn are_changes<T: Node>(changes: [Change], before: T, after: T, rules: Rules) -> Bool {
  (every path: List<Int> { are_changes_at(changes, before, after, path, rules) })
    and are_distinct_renames(changes)
    and every change in changes {
      has_name_for(before, rules, change.old_prefix, change.namespace)
    }
}

pub spec fn are_changes_at<T: Node>(
  changes: [Change],
  before: T,
  after: T,
  path: [Int],
  rules: Rules,
) -> Bool {
  (every prefix: Text {
    if has_name(before, path, prefix) {
      namespace_at(before, rules.built_in, path, prefix) is some(namespace)
        and has_name(after, path, changed_prefix(changes, prefix, namespace))
        and namespace_at(after, rules.built_in, path, changed_prefix(changes, prefix, namespace))
          == namespace
    }
  })
    and every new_prefix: Text {
      if has_name(after, path, new_prefix) {
        any prefix: Text {
          has_name(before, path, prefix)
            and namespace_at(before, rules.built_in, path, prefix) is some(namespace)
            and changed_prefix(changes, prefix, namespace) == new_prefix
        }
      }
    }
}

// Each change gives a different prefix, and no two are about the same names.
pub spec fn are_distinct_renames(changes: [Change]) -> Bool {
  every at, change in changes {
    change.new_prefix != change.old_prefix and every earlier in 0..at {
      changes[earlier].old_prefix != change.old_prefix
        or changes[earlier].namespace != change.namespace
    }
  }
}

// The problem is real, and there's none of a kind that's reported before it.
pub spec fn stops_restyling<T: Node>(
  problem: Problem,
  tree: T,
  style: [Declaration],
  rules: Rules,
) -> Bool {
  match problem.reason {
    :bad_style(prefix) => problem.path.is_empty() and is_at_fault(style, rules.built_in, prefix)
    :pin_clash(prefix) => is_good(style, rules.built_in)
      and is_well_formed(tree, rules.built_in)
      and clashes_with_pin(tree, style, rules, problem.path, prefix)
    else => is_good(style, rules.built_in)
      and has_problem(tree, rules.built_in, problem.path, problem.reason)
  }
}

pub spec fn can_be_restyled<T: Node>(tree: T, style: [Declaration], rules: Rules) -> Bool {
  is_good(style, rules.built_in)
    and is_well_formed(tree, rules.built_in)
    and has_no_pin_clash(tree, style, rules)
}

pub spec fn has_no_pin_clash<T: Node>(tree: T, style: [Declaration], rules: Rules) -> Bool {
  every path: List<Int> {
    every prefix: Text { not clashes_with_pin(tree, style, rules, path, prefix) }
  }
}

// The node declares a pinned prefix for one namespace, and a name would have to take it for
// another.
pub spec fn clashes_with_pin<T: Node>(
  tree: T,
  style: [Declaration],
  rules: Rules,
  path: [Int],
  prefix: Text,
) -> Bool {
  rules.pinned.has(prefix)
    and declared_at(tree, path, prefix) is some(namespace)
    and any pair in style {
      pair.prefix == prefix and pair.namespace != namespace and any own: Text {
        not rules.pinned.has(own) and has_name_for(tree, rules, own, pair.namespace)
      }
    }
}
