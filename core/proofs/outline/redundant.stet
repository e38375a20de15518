// Shows that removing redundant declarations keeps every meaning, and that it leaves no repeat once
// lifting or gathering has put a copy above each.
part of outline

spec fn Outline.is_without_redundant(
  self,
  node: Int,
  stays: pure fn(Text) -> Bool,
  kept: Bindings,
) -> Bool {
  every prefix: Text {
    kept.get(prefix)
      == if not stays(prefix) and @is_redundant(node, prefix) {
        none
      } else {
        @declared[node].get(prefix)
      }
  }
}

spec fn Outline.drops_just_redundant(self, earlier: Outline, pinned: Set<Text>) -> Bool {
  @parents == earlier.parents and every node in root..@parents.size {
    earlier.is_without_redundant(node, prefix => pinned.has(prefix), @declared[node])
  }
}

spec fn only_drops_redundant(
  parents: [Size],
  before: [Bindings],
  node: Int,
  after: Bindings,
) -> Bool {
  every prefix: Text {
    after.get(prefix) == before[node].get(prefix)
      or (not after.has(prefix)
        and before[node].get(prefix) == meaning(parents, before, parents[node], prefix))
  }
}

proof fn dropping_keeps_meaning(
  parents: [Size],
  before: [Bindings],
  after: [Bindings],
  node: Int,
  prefix: Text,
) {
  require is_tree(parents) and before.size == parents.size and after.size == parents.size
  require 0 <= node < parents.size and identical(after[outside], before[outside])
  require every other in root..parents.size {
    only_drops_redundant(parents, before, other, after[other])
  }

  claim meaning(parents, after, node, prefix) == meaning(parents, before, node, prefix)
  decreases node

  if parents[node] < node {
    dropping_keeps_meaning(parents, before, after, parents[node], prefix)
  }
}

proof fn dropping_keeps_clashes(
  parents: [Size],
  before: [Bindings],
  after: [Bindings],
  prefix: Text,
) {
  require before.size == parents.size and after.size == parents.size
  require every node in 0..parents.size {
    meaning(parents, after, node, prefix) == meaning(parents, before, node, prefix)
  }

  claim has_one_meaning(after, prefix) == has_one_meaning(before, prefix)
}

// Any declaration that could be merged with an earlier one has another above it.
spec fn Outline.hides_repeats(self, prefix: Text) -> Bool {
  every node in root..@parents.size {
    if @declared[node].has(prefix) and @shares_a_holder(node, prefix) {
      declarer(@parents, @declared, @parents[node], prefix) is not none
    }
  }
}

proof fn no_repeat_is_left(copied: Outline, after: Outline, pinned: Set<Text>) {
  require after.drops_just_redundant(copied, pinned) and after.has_same_clashes(copied)
  require after.can_declare == copied.can_declare
  require every node in 0..after.parents.size {
    every prefix: Text {
      meaning(after.parents, after.declared, node, prefix)
        == meaning(after.parents, copied.declared, node, prefix)
    }
  }

  require every prefix: Text {
    if not pinned.has(prefix) and has_one_meaning(copied.declared, prefix) {
      copied.hides_repeats(prefix)
    }
  }

  claim after.has_no_repeats(pinned)
}
