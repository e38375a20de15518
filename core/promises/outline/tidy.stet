// Says what it means for an outline to be tidy, and how far a declaration may be lifted.
part of outline

pub spec fn Outline.is_tidy(self, pinned: Set<Text>, reserved: Set<Text>) -> Bool {
  @has_nothing_unused(pinned) and @has_no_clashes(reserved) and @has_no_repeats(pinned)
}

pub spec fn Outline.has_nothing_unused(self, pinned: Set<Text>) -> Bool {
  every node in root..@parents.size {
    every prefix, _ in @declared[node] { pinned.has(prefix) or @is_used(node, prefix) }
  }
}

pub spec fn Outline.has_no_clashes(self, reserved: Set<Text>) -> Bool {
  every prefix: Text { reserved.has(prefix) or has_one_meaning(@declared, prefix) }
}

// All of a prefix's declarations are for the same namespace.
pub spec fn has_one_meaning(declared: [Bindings], prefix: Text) -> Bool {
  every first in declared {
    every second in declared {
      if first.has(prefix) and second.has(prefix) { first.get(prefix) == second.get(prefix) }
    }
  }
}

// Apart from the pinned ones, no declaration could be dropped, and no two could be merged.
pub spec fn Outline.has_no_repeats(self, pinned: Set<Text>) -> Bool {
  every node in root..@parents.size {
    every prefix, _ in @declared[node] {
      pinned.has(prefix) or not (@is_redundant(node, prefix) or @could_merge(node, prefix))
    }
  }
}

pub spec fn Outline.is_redundant(self, node: Int, prefix: Text) -> Bool {
  @declared[node].get(prefix) == meaning(@parents, @declared, @parents[node], prefix)
}

// One declaration could stand for this node's and an earlier one, and it would capture no name.
pub spec fn Outline.could_merge(self, node: Int, prefix: Text) -> Bool {
  has_one_meaning(@declared, prefix) and @shares_a_holder(node, prefix)
}

pub spec fn Outline.shares_a_holder(self, node: Int, prefix: Text) -> Bool {
  any first in root..node {
    @declared[first].has(prefix)
      and any holder in root..@parents.size { @holds_both(holder, first, node) }
  }
}

pub spec fn Outline.has_same_clashes(self, earlier: Outline) -> Bool {
  every prefix: Text {
    has_one_meaning(@declared, prefix) == has_one_meaning(earlier.declared, prefix)
  }
}

// Each new declaration is on the nearest common ancestor of two that were there before, and its
// prefix had only one meaning.
pub spec fn Outline.lifts_no_higher(self, earlier: Outline) -> Bool {
  @parents == earlier.parents and every node in root..@parents.size {
    every prefix, _ in @declared[node] {
      earlier.declared[node].has(prefix)
        or (has_one_meaning(earlier.declared, prefix) and earlier.is_home_for(node, prefix))
    }
  }
}

pub spec fn Outline.is_home_for(self, holder: Int, prefix: Text) -> Bool {
  any second in root..@parents.size {
    any first in root..second {
      @declared[first].has(prefix)
        and @declared[second].has(prefix)
        and @is_nearest_holder(holder, first, second)
    }
  }
}

// Of two ancestors, the one with the higher number is the nearer.
pub spec fn Outline.is_nearest_holder(self, holder: Int, first: Int, second: Int) -> Bool {
  @holds_both(holder, first, second)
    and every lower in holder + 1..@parents.size { not @holds_both(lower, first, second) }
}

pub spec fn Outline.holds_both(self, holder: Int, first: Int, second: Int) -> Bool {
  @holds(holder, first) and @holds(holder, second)
}

// `holder` can make a declaration that would be in scope on the node.
pub spec fn Outline.holds(self, holder: Int, node: Int) -> Bool {
  root <= holder < @parents.size and @can_declare[holder] and is_within(@parents, node, holder)
}
