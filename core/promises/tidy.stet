// Says what it means for a user's own tree to be tidy.
part of documents

pub spec fn is_tidy<T: Node>(tree: T, rules: Rules) -> Bool {
  has_nothing_unused(tree, rules)
    and has_no_clashes(tree, rules)
    and has_no_repeats(tree, rules)
    and has_nothing_doubled(tree)
}

pub spec fn has_nothing_unused<T: Node>(tree: T, rules: Rules) -> Bool {
  every path: List<Int> {
    every prefix: Text {
      if is_unpinned(tree, rules, path, prefix) { is_used(tree, path, prefix) }
    }
  }
}

pub spec fn has_no_clashes<T: Node>(tree: T, rules: Rules) -> Bool {
  every prefix: Text {
    rules.pinned.has(prefix) or rules.built_in.has(prefix) or has_one_meaning(tree, rules, prefix)
  }
}

// No declaration repeats what's in scope, and no two could be merged without capturing a name.
pub spec fn has_no_repeats<T: Node>(tree: T, rules: Rules) -> Bool {
  every path: List<Int> {
    every prefix: Text {
      if is_unpinned(tree, rules, path, prefix) {
        declared_at(tree, path, prefix) != namespace_above(tree, rules.built_in, path, prefix)
          and not (has_one_meaning(tree, rules, prefix) and shares_a_holder(tree, path, prefix))
      }
    }
  }
}

// No node makes the same declaration twice.
pub spec fn has_nothing_doubled<T: Node>(tree: T) -> Bool {
  every path: List<Int> {
    if node_at(tree, path) is some(node) { declares_each_once(node) }
  }
}

// The node declares the prefix, which isn't pinned.
pub spec fn is_unpinned<T: Node>(tree: T, rules: Rules, path: [Int], prefix: Text) -> Bool {
  declared_at(tree, path, prefix) is not none and not rules.pinned.has(prefix)
}

pub spec fn is_used<T: Node>(tree: T, source: [Int], prefix: Text) -> Bool {
  any path: List<Int> {
    has_name(tree, path, prefix) and refers_to(tree, path, prefix, source)
  }
}

// The nearest declaration of the prefix, looking up from `path`, is the one at `source`.
pub spec fn refers_to<T: Node>(tree: T, path: [Int], prefix: Text, source: [Int]) -> Bool {
  decreases path.size

  if declared_at(tree, path, prefix) is not none { return path == source }
  not path.is_empty() and refers_to(tree, path[..path.size - 1], prefix, source)
}

// All of a prefix's declarations agree, with each other and with any built-in meaning.
pub spec fn has_one_meaning<T: Node>(tree: T, rules: Rules, prefix: Text) -> Bool {
  every path: List<Int> {
    if declared_at(tree, path, prefix) is some(namespace) {
      (rules.built_in.get(prefix) else namespace) == namespace and every other: List<Int> {
        (declared_at(tree, other, prefix) else namespace) == namespace
      }
    }
  }
}

// Another node declares the prefix too, and some node that can declare has both in its branch.
pub spec fn shares_a_holder<T: Node>(tree: T, path: [Int], prefix: Text) -> Bool {
  any other: List<Int> {
    other != path and declared_at(tree, other, prefix) is not none and any holder: List<Int> {
      holder.is_prefix_of(path)
        and holder.is_prefix_of(other)
        and node_at(tree, holder) is some(node)
        and node.can_declare()
    }
  }
}
