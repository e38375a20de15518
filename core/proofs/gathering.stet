// The terms and lemmas that only the proofs in gather.stet use.
part of outline

spec fn Outline.offers(self, prefix: Text, namespace: Text, pinned: Set<Text>) -> Bool {
  any node in root + 1..@parents.size {
    @is_movable(node, prefix, pinned) and @declared[node].get(prefix) == namespace
  }
}

spec fn Outline.lists_movable(self, node: Int, listed: [(Text, Text)], pinned: Set<Text>) -> Bool {
  every prefix, namespace in @declared[node] {
    if @is_movable(node, prefix, pinned) { listed.has((prefix, namespace)) }
  }
}

// The set has each of these prefixes that has its built-in meaning on this node.
spec fn Outline.are_noted(self, node: Int, prefixes: [Text], noted: Set<Text>) -> Bool {
  every prefix in prefixes {
    if declarer(@parents, @declared, node, prefix) == outside { noted.has(prefix) }
  }
}

// The root has gained one of each prefix's movable declarations, and nothing else has changed.
spec fn Outline.copies_to_root(self, earlier: Outline, pinned: Set<Text>) -> Bool {
  @parents.size > root
    and @parents == earlier.parents
    and @can_declare == earlier.can_declare
    and identical(@used, earlier.used)
    and (every node in 0..@parents.size {
      node == root or identical(@declared[node], earlier.declared[node])
    })
    and (every prefix: Text {
      @declared[root].get(prefix) == earlier.declared[root].get(prefix)
        or (@declared[root].get(prefix) is some(added) and earlier.offers(prefix, added, pinned))
    })
    and every node in root + 1..@parents.size {
      every prefix, _ in earlier.declared[node] {
        if earlier.is_movable(node, prefix, pinned) { @declared[root].has(prefix) }
      }
    }
}

pub proof fn root_declares_for_all(outline: Outline, node: Int, prefix: Text) {
  require root <= node < outline.parents.size
  claim if outline.declared[root].has(prefix) { outline.is_declared_over(node, prefix) }
  decreases node

  if node > root {
    root_declares_for_all(outline, outline.parents[node], prefix)
  }
}

// A copy doesn't replace any of the root's own declarations.
proof fn root_keeps_its_own(before: Outline, copied: Outline, pinned: Set<Text>) {
  require copied.copies_to_root(before, pinned)
  claim every prefix, namespace in before.declared[root] {
    copied.declared[root].get(prefix) == namespace
  }

  prove every node in root..before.parents.size {
    every prefix, _ in before.declared[root] { before.is_declared_over(node, prefix) }
  } by {
    root_declares_for_all(before, node, prefix)
  }
}

// A copy only holds where the tree didn't declare its prefix.
proof fn copy_is_last_resort(
  before: Outline,
  copied: Outline,
  pinned: Set<Text>,
  node: Int,
  prefix: Text,
) {
  require copied.copies_to_root(before, pinned) and root <= node < before.parents.size
  claim declarer(copied.parents, copied.declared, node, prefix)
    == if copied.declared[root].has(prefix) and not before.is_declared_over(node, prefix) {
      root
    } else {
      declarer(before.parents, before.declared, node, prefix)
    }

  decreases node

  if node > root {
    copy_is_last_resort(before, copied, pinned, before.parents[node], prefix)
  }
}

proof fn copying_keeps_meanings(before: Outline, copied: Outline, pinned: Set<Text>) {
  require copied.copies_to_root(before, pinned)
  claim copied.keeps_meanings(before)

  root_keeps_its_own(before, copied, pinned)
  prove every node in root..before.parents.size {
    every prefix in before.used[node] {
      if meaning(before.parents, before.declared, node, prefix) is some(namespace) {
        meaning(copied.parents, copied.declared, node, prefix) == namespace
      }
    }
  } by {
    copy_is_last_resort(before, copied, pinned, node, prefix)
  }
}
