// Shows that gathering keeps an outline's meanings, and leaves it tidy, with nothing to move.
part of outline

spec fn Outline.are_tops(self, tops: [Size?]) -> Bool {
  tops.size == @parents.size and every node in 0..@parents.size { tops[node] == @top_of(node) }
}

spec fn Outline.offers(self, top: Int, prefix: Text, namespace: Text, pinned: Set<Text>) -> Bool {
  any node in root..@parents.size {
    @is_movable(node, prefix, pinned)
      and @top_of(@parents[node]) == top
      and @declared[node].get(prefix) == namespace
  }
}

spec fn Outline.offers_all(self, moves: [Move], pinned: Set<Text>) -> Bool {
  every move in moves {
    @top_of(move.top) == move.top and @offers(move.top, move.prefix, move.namespace, pinned)
  }
}

spec fn Outline.lists_movable(self, node: Int, moves: [Move], pinned: Set<Text>) -> Bool {
  every prefix, namespace in @declared[node] {
    if @is_movable(node, prefix, pinned) and @top_of(@parents[node]) is some(top) {
      moves.has(Move { top, prefix, namespace })
    }
  }
}

// The set has this node's top with each of these prefixes that the node takes from above that.
spec fn Outline.are_noted(self, node: Int, prefixes: [Text], noted: Set<(Int, Text)>) -> Bool {
  every prefix in prefixes {
    if @top_of(node) is some(top) and @is_from_above(node, prefix) { noted.has((top, prefix)) }
  }
}

// Each top has gained one of each prefix's movable declarations, and nothing else has changed.
spec fn Outline.copies_to_tops(self, earlier: Outline, pinned: Set<Text>) -> Bool {
  @parents == earlier.parents
    and @can_declare == earlier.can_declare
    and identical(@used, earlier.used)
    and (every node in 0..@parents.size {
      earlier.top_of(node) == node or identical(@declared[node], earlier.declared[node])
    })
    and (every node in 0..@parents.size {
      every prefix: Text {
        @declared[node].get(prefix) == earlier.declared[node].get(prefix)
          or (@declared[node].get(prefix) is some(added)
            and earlier.offers(node, prefix, added, pinned))
      }
    })
    and every node in root..@parents.size {
      every prefix, _ in earlier.declared[node] {
        if earlier.is_movable(node, prefix, pinned)
            and earlier.top_of(@parents[node]) is some(top) {
          @declared[top].has(prefix)
        }
      }
    }
}

pub proof fn top_is_highest(outline: Outline, node: Int) {
  claim if outline.top_of(node) is some(top) {
    outline.top_of(top) == top and outline.top_of(outline.parents[top]) is none
  }

  decreases node

  if root <= node < outline.parents.size { top_is_highest(outline, outline.parents[node]) }
}

// A node takes a prefix from its own top's branch, or else from wherever that top's parent does.
pub proof fn sources_stay_in_branches(outline: Outline, node: Int, prefix: Text) {
  require 0 <= node < outline.parents.size

  spec nearest = declarer(outline.parents, outline.declared, node, prefix)
  claim if nearest is some(source) and outline.is_declared_over(node, prefix) {
    outline.top_of(source) == outline.top_of(node)
  }

  claim if outline.top_of(node) is some(top) and not outline.is_declared_over(node, prefix) {
    not outline.declared[top].has(prefix)
      and nearest == declarer(outline.parents, outline.declared, outline.parents[top], prefix)
  }

  decreases node

  if node > outside {
    sources_stay_in_branches(outline, outline.parents[node], prefix)
  }
}

// If one name in a branch takes a prefix from above, it's declared there for the whole branch.
pub proof fn above_declares_for_all(outline: Outline, top: Int, prefix: Text) {
  require outline.relies_on(top, prefix)
  claim root <= top < outline.parents.size and not outline.declared[top].has(prefix)
  claim declarer(outline.parents, outline.declared, outline.parents[top], prefix) is not none

  prove every node in root..outline.parents.size {
    if outline.top_of(node) == top and outline.is_from_above(node, prefix) {
      not outline.declared[top].has(prefix)
        and declarer(outline.parents, outline.declared, outline.parents[top], prefix) is not none
    }
  } by {
    sources_stay_in_branches(outline, node, prefix)
  }
}

proof fn holder_has_a_top(outline: Outline, holder: Int, node: Int) {
  require outline.holds(holder, node)
  claim outline.top_of(node) is some(top) and top <= holder
  decreases node

  if node > holder { holder_has_a_top(outline, holder, outline.parents[node]) }
}

// A copy doesn't replace any of a top's own declarations.
proof fn tops_keep_their_own(before: Outline, copied: Outline, pinned: Set<Text>) {
  require copied.copies_to_tops(before, pinned)
  claim every node in 0..before.parents.size {
    every prefix, namespace in before.declared[node] {
      copied.declared[node].get(prefix) == namespace
    }
  }

  prove every node in root..before.parents.size {
    every prefix, _ in before.declared[node] {
      if before.is_movable(node, prefix, pinned)
          and before.top_of(before.parents[node]) is some(top) {
        not before.declared[top].has(prefix)
      }
    }
  } by {
    sources_stay_in_branches(before, before.parents[node], prefix)
  }
}

// A copy only holds where its top's branch didn't declare its prefix.
proof fn copy_is_last_resort(
  before: Outline,
  copied: Outline,
  pinned: Set<Text>,
  node: Int,
  prefix: Text,
) {
  require copied.copies_to_tops(before, pinned) and 0 <= node < before.parents.size
  claim declarer(copied.parents, copied.declared, node, prefix)
    == if before.top_of(node) is some(top)
        and copied.declared[top].has(prefix)
        and not before.is_declared_over(node, prefix) {
          top
        } else {
          declarer(before.parents, before.declared, node, prefix)
        }

  decreases node

  if node > outside {
    copy_is_last_resort(before, copied, pinned, before.parents[node], prefix)
    sources_stay_in_branches(before, before.parents[node], prefix)
  }
}

proof fn copying_keeps_meanings(before: Outline, copied: Outline, pinned: Set<Text>) {
  require copied.copies_to_tops(before, pinned)
  claim copied.keeps_meanings(before)

  tops_keep_their_own(before, copied, pinned)
  prove every node in root..before.parents.size {
    every prefix in before.used[node] {
      if meaning(before.parents, before.declared, node, prefix) is some(namespace) {
        meaning(copied.parents, copied.declared, node, prefix) == namespace
      }
    }
  } by {
    copy_is_last_resort(before, copied, pinned, node, prefix)
    sources_stay_in_branches(before, node, prefix)
  }
}

proof fn copying_hides_repeats(before: Outline, copied: Outline, pinned: Set<Text>) {
  require copied.copies_to_tops(before, pinned)
  claim copied.has_same_clashes(before)
  claim every prefix: Text { pinned.has(prefix) or copied.hides_repeats(prefix) }

  tops_keep_their_own(before, copied, pinned)
  prove every node in root..before.parents.size {
    every holder in root..node {
      if copied.holds(holder, node) { before.top_of(before.parents[node]) is not none }
    }
  } by {
    holder_has_a_top(before, holder, node)
  }

  prove every node in root..before.parents.size {
    every prefix, _ in copied.declared[node] {
      if not pinned.has(prefix) and before.top_of(before.parents[node]) is not none {
        declarer(copied.parents, copied.declared, copied.parents[node], prefix) is not none
      }
    }
  } by {
    copy_is_last_resort(before, copied, pinned, before.parents[node], prefix)
    sources_stay_in_branches(before, before.parents[node], prefix)
    if before.top_of(before.parents[node]) is some(top) and before.relies_on(top, prefix) {
      above_declares_for_all(before, top, prefix)
    }
  }
}

// The declarations that are gone are just those that a top now makes for them.
spec fn Outline.moves_prefix(self, earlier: Outline, prefix: Text) -> Bool {
  @parents == earlier.parents
    and @declared[outside].get(prefix) == earlier.declared[outside].get(prefix)
    and every node in root..@parents.size { @moves_on(earlier, node, prefix) }
}

spec fn Outline.moves_on(self, earlier: Outline, node: Int, prefix: Text) -> Bool {
  had = earlier.declared[node].has(prefix)
  top = earlier.top_of(node) else return @declared[node].has(prefix) == had
  if top == node { return @declared[node].has(prefix) or not had }
  @declared[node].has(prefix)
    == (had
      and (earlier.is_declared_over(@parents[node], prefix)
        or earlier.declared[node].get(prefix) != @declared[top].get(prefix)))
}

// Copying makes a declaration redundant just if its top is given the same, and no other is between.
proof fn copy_makes_redundant(
  before: Outline,
  copied: Outline,
  pinned: Set<Text>,
  node: Int,
  prefix: Text,
) {
  require copied.copies_to_tops(before, pinned) and before.has_no_repeats(pinned)
  require root <= node < before.parents.size and not pinned.has(prefix)
  require copied.declared[node].has(prefix)
  claim copied.is_redundant(node, prefix)
    == (before.top_of(before.parents[node]) is some(top)
      and not before.is_declared_over(before.parents[node], prefix)
      and before.declared[node].get(prefix) == copied.declared[top].get(prefix))

  tops_keep_their_own(before, copied, pinned)
  copy_is_last_resort(before, copied, pinned, before.parents[node], prefix)
  sources_stay_in_branches(before, before.parents[node], prefix)
  if before.declared[node].has(prefix) {
    prove not before.is_redundant(node, prefix)
  } else {
    prove every source in root..before.parents.size {
      if before.is_movable(source, prefix, pinned)
          and before.top_of(before.parents[source]) == node {
        before.declared[source].get(prefix)
          != meaning(before.parents, before.declared, before.parents[node], prefix)
      }
    } by {
      prove not before.is_redundant(source, prefix)
      sources_stay_in_branches(before, before.parents[source], prefix)
    }
  }
}

proof fn prefix_is_moved(
  before: Outline,
  copied: Outline,
  after: Outline,
  pinned: Set<Text>,
  prefix: Text,
) {
  require copied.copies_to_tops(before, pinned) and after.drops_just_redundant(copied, pinned)
  require after.keeps_surroundings(copied) and before.has_no_repeats(pinned)
  require not pinned.has(prefix)
  claim every top in root..before.parents.size {
    if before.top_of(before.parents[top]) is none {
      after.declared[top].get(prefix) == copied.declared[top].get(prefix)
    }
  }

  claim after.moves_prefix(before, prefix)

  prove every top in root..before.parents.size {
    if before.top_of(before.parents[top]) is none {
      after.declared[top].get(prefix) == copied.declared[top].get(prefix)
    }
  } by {
    if copied.declared[top].has(prefix) {
      copy_makes_redundant(before, copied, pinned, top, prefix)
    }
  }

  prove every node in root..before.parents.size { after.moves_on(before, node, prefix) } by {
    top_is_highest(before, node)
    if copied.declared[node].has(prefix) {
      copy_makes_redundant(before, copied, pinned, node, prefix)
    }
  }
}

// A name refers to the declaration that it did, or to its top's if that one was moved.
proof fn names_follow_the_move(before: Outline, after: Outline, node: Int, prefix: Text) {
  require after.moves_prefix(before, prefix) and 0 <= node < before.parents.size

  spec was = declarer(before.parents, before.declared, node, prefix)
  claim declarer(after.parents, after.declared, node, prefix)
    == if was is some(source)
        and before.top_of(source) is not none
        and after.declared[source].has(prefix) {
          was
        } else if before.top_of(node) is some(top) and after.declared[top].has(prefix) {
          top
        } else {
          was
        }

  decreases node

  if node > outside {
    names_follow_the_move(before, after, before.parents[node], prefix)
    sources_stay_in_branches(before, before.parents[node], prefix)
  }
}

proof fn moving_leaves_nothing_unused(
  before: Outline,
  copied: Outline,
  after: Outline,
  pinned: Set<Text>,
) {
  require copied.copies_to_tops(before, pinned) and after.drops_just_redundant(copied, pinned)
  require after.keeps_surroundings(copied) and identical(after.used, before.used)
  require before.has_nothing_unused(pinned) and before.has_no_repeats(pinned)
  claim after.has_nothing_unused(pinned)

  prove every node in root..after.parents.size {
    every prefix, _ in after.declared[node] { pinned.has(prefix) or after.is_used(node, prefix) }
  } by {
    if not pinned.has(prefix) {
      prefix_is_moved(before, copied, after, pinned, prefix)
      prove every top in root..before.parents.size {
        if before.relies_on(top, prefix) { not after.declared[top].has(prefix) }
      } by {
        above_declares_for_all(before, top, prefix)
      }

      if before.declared[node].has(prefix) {
        use_follows_the_move(before, after, node, node, prefix)
      } else {
        prove every source in root..before.parents.size {
          if before.is_movable(source, prefix, pinned)
              and before.top_of(before.parents[source]) == node
              and before.declared[source].get(prefix) == after.declared[node].get(prefix) {
            after.is_used(node, prefix)
          }
        } by {
          // The copy takes over the names of the declaration that it was made from.
          use_follows_the_move(before, after, source, node, prefix)
        }
      }
    }
  }
}

// `home` is where the declaration on `source` ends up.
proof fn use_follows_the_move(
  before: Outline,
  after: Outline,
  source: Int,
  home: Int,
  prefix: Text,
) {
  require after.moves_prefix(before, prefix) and identical(after.used, before.used)
  require every top in root..before.parents.size {
    if before.relies_on(top, prefix) { not after.declared[top].has(prefix) }
  }

  require root <= source < before.parents.size and before.is_used(source, prefix)
  require if after.declared[source].has(prefix) {
    home == source
  } else {
    before.top_of(source) == home and after.declared[home].has(prefix)
  }

  claim after.is_used(home, prefix)

  prove every node in root..before.parents.size {
    if before.used[node].has(prefix)
        and declarer(before.parents, before.declared, node, prefix) == source {
      declarer(after.parents, after.declared, node, prefix) == home
    }
  } by {
    names_follow_the_move(before, after, node, prefix)
    sources_stay_in_branches(before, node, prefix)
  }
}

proof fn moving_leaves_nothing_movable(
  before: Outline,
  copied: Outline,
  after: Outline,
  pinned: Set<Text>,
) {
  require copied.copies_to_tops(before, pinned) and after.drops_just_redundant(copied, pinned)
  require after.keeps_surroundings(copied) and identical(after.used, before.used)
  require after.can_declare == before.can_declare and before.has_no_repeats(pinned)
  claim after.is_gathered(pinned)

  prove every node in root..after.parents.size {
    every prefix, _ in after.declared[node] { not after.is_movable(node, prefix, pinned) }
  } by {
    if not pinned.has(prefix) and before.top_of(before.parents[node]) is some(top) {
      prefix_is_moved(before, copied, after, pinned, prefix)
      top_is_highest(before, before.parents[node])
      sources_stay_in_branches(after, before.parents[node], prefix)
      if not after.declared[top].has(prefix) {
        prove not before.is_movable(node, prefix, pinned)
        prove every other in root..before.parents.size {
          if before.top_of(other) == top {
            declarer(after.parents, after.declared, other, prefix)
              == declarer(before.parents, before.declared, other, prefix)
          }
        } by {
          names_follow_the_move(before, after, other, prefix)
        }
      }
    }
  }
}
