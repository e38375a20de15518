// Shows that lifting's copies capture no name, and that each repeat ends up under one.
part of outline

// The list has just the nodes that hold this one, highest first.
spec fn Outline.are_holders(self, node: Int, open: [Size]) -> Bool {
  open.is_sorted()
    and (every holder in open { @holds(holder, node) })
    and every holder in root..@parents.size {
      if @holds(holder, node) { open.has(holder) }
    }
}

// The last node before this one, in document order, that declares the prefix.
spec fn previous_declarer(declared: [Bindings], node: Int, prefix: Text) -> Int? {
  claim match result {
    some(found) => root <= found < node <= declared.size
      and declared[found].has(prefix)
      and every between in found + 1..node { not declared[between].has(prefix) }
    none => node > declared.size
      or every earlier in root..node { not declared[earlier].has(prefix) }
  }

  decreases node

  if not root < node <= declared.size { return none }
  if declared[node - 1].has(prefix) {
    node - 1
  } else {
    previous_declarer(declared, node - 1, prefix)
  }
}

spec fn Outline.are_homes(self, copies: [(Size, Text)], liftable: Bindings) -> Bool {
  every (holder, prefix) in copies { liftable.has(prefix) and @is_home_for(holder, prefix) }
}

// If one copy could stand for this node's declaration and the one before, the list has such a copy.
spec fn Outline.is_paired(self, node: Int, prefix: Text, copies: [(Size, Text)]) -> Bool {
  if @declared[node].has(prefix) and previous_declarer(@declared, node, prefix) is some(previous) {
    (every holder in root..@parents.size { not @holds_both(holder, previous, node) })
      or any (holder, its_prefix) in copies {
        its_prefix == prefix and @holds_both(holder, previous, node)
      }
  } else {
    true
  }
}

// Nothing is removed, and only a prefix that has one meaning is added.
spec fn Outline.only_copies(self, earlier: Outline) -> Bool {
  @parents == earlier.parents and every node in 0..@parents.size {
    every prefix: Text {
      @declared[node].get(prefix) == earlier.declared[node].get(prefix)
        or (@declared[node].has(prefix) and has_one_meaning(earlier.declared, prefix))
    }
  }
}

spec fn has_all_liftable(
  liftable: Bindings,
  bindings: Bindings,
  declared: [Bindings],
  pinned: Set<Text>,
) -> Bool {
  every prefix, _ in bindings {
    liftable.has(prefix) or pinned.has(prefix) or not has_one_meaning(declared, prefix)
  }
}

spec fn only_adds(added: Bindings, before: [Bindings], after: [Bindings]) -> Bool {
  after.size == before.size and every node in 0..after.size {
    every prefix: Text {
      after[node].get(prefix) == before[node].get(prefix)
        or (added.has(prefix) and after[node].get(prefix) == added.get(prefix))
    }
  }
}

proof fn adding_keeps_meaning(
  added: Bindings,
  parents: [Size],
  before: [Bindings],
  after: [Bindings],
  node: Int,
  prefix: Text,
) {
  require is_tree(parents) and before.size == parents.size and 0 <= node < parents.size
  require only_adds(added, before, after)
  require every bindings in before { agrees_with(added, bindings) }
  claim if meaning(parents, before, node, prefix) is some(namespace) {
    meaning(parents, after, node, prefix) == namespace
  }

  decreases node

  if parents[node] < node {
    adding_keeps_meaning(added, parents, before, after, parents[node], prefix)
  }
}

proof fn copies_hide_repeats(
  before: Outline,
  after: Outline,
  copies: [(Size, Text)],
  prefix: Text,
) {
  require after.lifts_no_higher(before) and after.can_declare == before.can_declare
  require every node in root..before.parents.size { before.is_paired(node, prefix, copies) }
  require every (holder, its_prefix) in copies {
    holder < after.parents.size and after.declared[holder].has(its_prefix)
  }

  claim after.hides_repeats(prefix)

  spec parents = before.parents
  prove every node in root..parents.size {
    every first in root..node {
      every holder in root..parents.size {
        if after.declared[node].has(prefix)
            and after.declared[first].has(prefix)
            and after.holds_both(holder, first, node) {
          declarer(parents, after.declared, parents[node], prefix) is not none
        }
      }
    }
  } by {
    early = before.original_of(first, prefix)
    late = before.original_of(node, prefix)
    within_is_transitive(parents, early, first, holder)
    within_is_transitive(parents, late, node, holder)
    if early >= node {
      between_is_within(parents, first, node, early)
      declared_above(parents, after.declared, parents[node], first, prefix)
    } else {
      cut_is_covered(before, after, copies, prefix, holder, early, node, late)
    }
  }
}

// Somewhere from `first` to `second`, one declaration is before `cut` and the next isn't. The copy
// that they share is above `cut`.
proof fn cut_is_covered(
  before: Outline,
  after: Outline,
  copies: [(Size, Text)],
  prefix: Text,
  holder: Int,
  first: Int,
  cut: Int,
  second: Int,
) {
  require after.parents == before.parents
  require every node in root..before.parents.size { before.is_paired(node, prefix, copies) }
  require every (home, its_prefix) in copies {
    home < after.parents.size and after.declared[home].has(its_prefix)
  }

  require root <= first < cut <= second < before.parents.size
    and before.holds_both(holder, first, second)
  require before.declared[first].has(prefix) and before.declared[second].has(prefix)
  claim declarer(after.parents, after.declared, after.parents[cut], prefix) is not none
  decreases second

  spec parents = before.parents
  if previous_declarer(before.declared, second, prefix) is some(previous) {
    between_is_within(parents, holder, previous, second)
    if previous >= cut {
      cut_is_covered(before, after, copies, prefix, holder, first, cut, previous)
    } else {
      prove every (home, its_prefix) in copies {
        if its_prefix == prefix and before.holds_both(home, previous, second) {
          declarer(parents, after.declared, parents[cut], prefix) is not none
        }
      } by {
        between_is_within(parents, home, cut, second)
        declared_above(parents, after.declared, parents[cut], home, prefix)
      }
    }
  }
}
