// The terms and lemmas that only the proofs about gathering use.
part of outline

spec fn Outline.offers(self, prefix: Text, namespace: Text, pinned: Set<Text>) -> Bool {
  any node in root + 1..@parents.size {
    @is_movable(node, prefix, pinned) and @declared[node].get(prefix) == namespace
  }
}

spec fn Outline.lists_movable(self, node: Int, listed: [(Text, Text)], pinned: Set<Text>) -> Bool {
  every prefix, namespace in @declared[node] {
    if @is_movable(node, prefix, pinned) { listed.has((prefix, namespace)) }
  }
}

// The set has each of these prefixes that has its built-in meaning on this node.
spec fn Outline.are_noted(self, node: Int, prefixes: [Text], noted: Set<Text>) -> Bool {
  every prefix in prefixes {
    if declarer(@parents, @declared, node, prefix) == outside { noted.has(prefix) }
  }
}

// The root has gained one of each prefix's movable declarations, and nothing else has changed.
spec fn Outline.copies_to_root(self, earlier: Outline, pinned: Set<Text>) -> Bool {
  @parents.size > root
    and @parents == earlier.parents
    and @can_declare == earlier.can_declare
    and identical(@used, earlier.used)
    and (every node in 0..@parents.size {
      node == root or identical(@declared[node], earlier.declared[node])
    })
    and (every prefix: Text {
      @declared[root].get(prefix) == earlier.declared[root].get(prefix)
        or (@declared[root].get(prefix) is some(added) and earlier.offers(prefix, added, pinned))
    })
    and every node in root + 1..@parents.size {
      every prefix, _ in earlier.declared[node] {
        if earlier.is_movable(node, prefix, pinned) { @declared[root].has(prefix) }
      }
    }
}

pub proof fn root_declares_for_all(outline: Outline, node: Int, prefix: Text) {
  require root <= node < outline.parents.size
  claim if outline.declared[root].has(prefix) { outline.is_declared_over(node, prefix) }
  decreases node

  if node > root {
    root_declares_for_all(outline, outline.parents[node], prefix)
  }
}

// A copy doesn't replace any of the root's own declarations.
proof fn root_keeps_its_own(before: Outline, copied: Outline, pinned: Set<Text>) {
  require copied.copies_to_root(before, pinned)
  claim every prefix, namespace in before.declared[root] {
    copied.declared[root].get(prefix) == namespace
  }

  prove every node in root..before.parents.size {
    every prefix, _ in before.declared[root] { before.is_declared_over(node, prefix) }
  } by {
    root_declares_for_all(before, node, prefix)
  }
}

// A copy only holds where the tree didn't declare its prefix.
proof fn copy_is_last_resort(
  before: Outline,
  copied: Outline,
  pinned: Set<Text>,
  node: Int,
  prefix: Text,
) {
  require copied.copies_to_root(before, pinned) and root <= node < before.parents.size
  claim declarer(copied.parents, copied.declared, node, prefix)
    == if copied.declared[root].has(prefix) and not before.is_declared_over(node, prefix) {
      root
    } else {
      declarer(before.parents, before.declared, node, prefix)
    }

  decreases node

  if node > root {
    copy_is_last_resort(before, copied, pinned, before.parents[node], prefix)
  }
}

proof fn copying_keeps_meanings(before: Outline, copied: Outline, pinned: Set<Text>) {
  require copied.copies_to_root(before, pinned)
  claim copied.keeps_meanings(before)

  root_keeps_its_own(before, copied, pinned)
  prove every node in root..before.parents.size {
    every prefix in before.used[node] {
      if meaning(before.parents, before.declared, node, prefix) is some(namespace) {
        meaning(copied.parents, copied.declared, node, prefix) == namespace
      }
    }
  } by {
    copy_is_last_resort(before, copied, pinned, node, prefix)
  }
}

proof fn copying_hides_repeats(before: Outline, copied: Outline, pinned: Set<Text>) {
  require copied.copies_to_root(before, pinned)
  claim copied.has_same_clashes(before)
  claim every prefix: Text { pinned.has(prefix) or copied.hides_repeats(prefix) }

  root_keeps_its_own(before, copied, pinned)
  prove every node in root + 1..before.parents.size {
    every prefix, _ in copied.declared[node] {
      pinned.has(prefix)
        or declarer(copied.parents, copied.declared, copied.parents[node], prefix) is not none
    }
  } by {
    copy_is_last_resort(before, copied, pinned, before.parents[node], prefix)
    if before.is_used(outside, prefix) {
      outside_declares_for_all(before, before.parents[node], prefix)
    }
  }
}

pub proof fn outside_declares_for_all(outline: Outline, node: Int, prefix: Text) {
  require 0 <= node < outline.parents.size and outline.declared[outside].has(prefix)
  claim declarer(outline.parents, outline.declared, node, prefix) is not none
  decreases node

  if node > outside {
    outside_declares_for_all(outline, outline.parents[node], prefix)
  }
}

// Below the root, the declarations that are gone are just those that it now makes for them.
spec fn Outline.moves_prefix(self, earlier: Outline, prefix: Text) -> Bool {
  @parents == earlier.parents
    and @parents.size > root
    and @declared[outside].get(prefix) == earlier.declared[outside].get(prefix)
    and (if earlier.declared[root].has(prefix) { @declared[root].has(prefix) })
    and every node in root + 1..@parents.size {
      @declared[node].has(prefix)
        == (earlier.declared[node].has(prefix)
          and (earlier.is_declared_over(@parents[node], prefix)
            or earlier.declared[node].get(prefix) != @declared[root].get(prefix)))
    }
}

proof fn prefix_is_moved(
  before: Outline,
  copied: Outline,
  after: Outline,
  pinned: Set<Text>,
  prefix: Text,
) {
  require copied.copies_to_root(before, pinned) and after.drops_just_redundant(copied, pinned)
  require after.keeps_surroundings(copied) and before.has_no_repeats(pinned)
  require not pinned.has(prefix)
  claim after.declared[root].get(prefix) == copied.declared[root].get(prefix)
  claim after.moves_prefix(before, prefix)

  root_keeps_its_own(before, copied, pinned)
  prove every node in root + 1..before.parents.size {
    if before.is_movable(node, prefix, pinned) {
      before.declared[node].get(prefix) != before.declared[outside].get(prefix)
    }
  } by {
    prove not before.is_redundant(node, prefix)
    if before.declared[outside].has(prefix) {
      outside_declares_for_all(before, before.parents[node], prefix)
    }
  }

  prove every node in root + 1..before.parents.size {
    if before.declared[node].has(prefix) {
      copied.is_redundant(node, prefix)
        == (not before.is_declared_over(before.parents[node], prefix)
          and before.declared[node].get(prefix) == copied.declared[root].get(prefix))
    }
  } by {
    prove not before.is_redundant(node, prefix)
    copy_is_last_resort(before, copied, pinned, before.parents[node], prefix)
  }
}

// A name refers to the declaration that it did, or to the root's if that one was moved.
proof fn names_follow_the_move(before: Outline, after: Outline, node: Int, prefix: Text) {
  require after.moves_prefix(before, prefix) and root <= node < before.parents.size

  spec was = declarer(before.parents, before.declared, node, prefix)
  claim declarer(after.parents, after.declared, node, prefix)
    == if was is some(source) and source != outside and after.declared[source].has(prefix) {
      was
    } else if after.declared[root].has(prefix) {
      root
    } else {
      was
    }

  decreases node

  if node > root {
    names_follow_the_move(before, after, before.parents[node], prefix)
  }
}

proof fn moving_leaves_nothing_unused(
  before: Outline,
  copied: Outline,
  after: Outline,
  pinned: Set<Text>,
) {
  require copied.copies_to_root(before, pinned) and after.drops_just_redundant(copied, pinned)
  require after.keeps_surroundings(copied) and identical(after.used, before.used)
  require before.has_nothing_unused(pinned) and before.has_no_repeats(pinned)
  claim after.has_nothing_unused(pinned)

  prove every top in root..after.parents.size {
    every prefix, _ in after.declared[top] { pinned.has(prefix) or after.is_used(top, prefix) }
  } by {
    if not pinned.has(prefix) {
      prefix_is_moved(before, copied, after, pinned, prefix)
      prove every source in root..before.parents.size {
        if before.declared[source].has(prefix) {
          after.is_used(if after.declared[source].has(prefix) { source } else { root }, prefix)
        }
      } by {
        use_follows_the_move(before, after, source, prefix)
      }
    }
  }
}

proof fn use_follows_the_move(before: Outline, after: Outline, source: Int, prefix: Text) {
  require after.moves_prefix(before, prefix) and identical(after.used, before.used)
  require root <= source < before.parents.size and before.is_used(source, prefix)
  claim after.is_used(if after.declared[source].has(prefix) { source } else { root }, prefix)

  prove every node in root..before.parents.size {
    if declarer(before.parents, before.declared, node, prefix) == source {
      declarer(after.parents, after.declared, node, prefix)
        == if after.declared[source].has(prefix) { source } else { root }
    }
  } by {
    names_follow_the_move(before, after, node, prefix)
  }
}

proof fn moving_leaves_nothing_movable(
  before: Outline,
  copied: Outline,
  after: Outline,
  pinned: Set<Text>,
) {
  require copied.copies_to_root(before, pinned) and after.drops_just_redundant(copied, pinned)
  require after.keeps_surroundings(copied) and identical(after.used, before.used)
  require before.has_no_repeats(pinned)
  claim after.has_nothing_movable(pinned)

  prove every node in root + 1..after.parents.size {
    every prefix, _ in after.declared[node] { not after.is_movable(node, prefix, pinned) }
  } by {
    if not pinned.has(prefix) {
      prefix_is_moved(before, copied, after, pinned, prefix)
      if not after.declared[root].has(prefix) {
        prove not before.is_movable(node, prefix, pinned)
        prove every other in root..before.parents.size {
          declarer(after.parents, after.declared, other, prefix)
            == declarer(before.parents, before.declared, other, prefix)
        } by {
          names_follow_the_move(before, after, other, prefix)
        }
      }
    }
  }
}
