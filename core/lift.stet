// Lifts repeated declarations to a common ancestor. The ancestor is given a copy, which makes those
// below it redundant, and then they're removed. Neither step can change a meaning, whichever
// ancestor is chosen.
part of outline

pub fn Outline.lift_repeated(edit self, pinned: Set<Text>) {
  claim @keeps_meanings(old self) and @keeps_surroundings(old self)
  claim @keeps_pins(old self, pinned) and @keeps_bare_nodes(old self)
  claim @lifts_no_higher(old self)

  @copy_to_ancestors(pinned)
  @remove_redundant(pinned)
}

fn Outline.copy_to_ancestors(edit self, pinned: Set<Text>) {
  claim @keeps_meanings(old self) and @keeps_surroundings(old self)
  claim @keeps_pins(old self, pinned) and @keeps_bare_nodes(old self)
  claim @lifts_no_higher(old self)

  liftable = liftable_bindings(@declared, pinned)
  spec before = @declared
  for (ancestor, prefix) in @common_ancestors(liftable) {
    // A copy can't capture a name, since it agrees with every other declaration of its prefix.
    invariant only_adds(liftable, before, @declared) and @keeps_bare_nodes(old self)
    invariant @lifts_no_higher(old self)

    @declared[ancestor][prefix] = liftable[prefix]
  }

  prove every node in 0..@parents.size {
    every prefix in @used[node] {
      if meaning(@parents, before, node, prefix) is some(namespace) {
        meaning(@parents, @declared, node, prefix) == namespace
      }
    }
  } by {
    adding_keeps_meaning(liftable, @parents, before, @declared, node, prefix)
  }
}

// Returns the prefixes that aren't pinned and have only one meaning.
fn liftable_bindings(declared: [Bindings], pinned: Set<Text>) -> Bindings {
  claim every prefix, _ in result { not pinned.has(prefix) }
  claim every bindings in declared { agrees_with(result, bindings) }

  var meanings = Bindings()
  for bindings in declared {
    for prefix, namespace in bindings {
      if not pinned.has(prefix) { meanings[prefix] = namespace }
    }
  }

  for node, bindings in declared {
    invariant every done in 0..node { agrees_with(meanings, declared[done]) }

    remove_contradicted(edit meanings, bindings)
  }

  meanings
}

fn remove_contradicted(edit meanings: Bindings, bindings: Bindings) {
  claim agrees_with(meanings, bindings)
  claim every prefix, namespace in meanings { (old meanings).get(prefix) == namespace }

  for prefix, namespace in bindings {
    if meanings.get(prefix) != namespace { meanings.swap_remove(prefix) }
  }
}

// Each time that a liftable prefix is declared again, this lists the nearest node that can declare
// it for both that declaration and the one before.
fn Outline.common_ancestors(self, liftable: Bindings) -> List<(Size, Text)> {
  claim every (ancestor, prefix) in result { @is_home_for(ancestor, prefix) }

  var open = List<Size>(), latest = Map<Text, Size>(), found = List<(Size, Text)>()
  for node in root..@parents.size {
    invariant @are_holders(node - 1, open)
    invariant every prefix, previous in latest {
      root <= previous < node and @declared[previous].has(prefix)
    }

    invariant every (ancestor, prefix) in found { @is_home_for(ancestor, prefix) }

    @step_to(node, edit open)
    bindings = @declared[node]
    for prefix, _ in bindings {
      invariant every its_prefix, previous in latest {
        root <= previous <= node
          and @declared[previous].has(its_prefix)
          and (previous < node or not _rest.has(its_prefix))
      }

      invariant every (ancestor, its_prefix) in found { @is_home_for(ancestor, its_prefix) }

      if not liftable.has(prefix) { continue }
      previous = latest.put(prefix, node) else continue
      if @nearest_holder(previous, node, open) is some(ancestor) { found.push((ancestor, prefix)) }
    }
  }

  found
}

// Turns the holders of the node before this one into its own.
fn Outline.step_to(self, node: Size, edit open: List<Size>) {
  proved require root <= node < @parents.size and @are_holders(node - 1, open)
  claim @are_holders(node, open)

  while open.last() is some(last) and last > @parents[node] {
    invariant open.size <= (old open).size and open == (old open)[..open.size]
    invariant every at in open.size..(old open).size { (old open)[at] > @parents[node] }

    open.pop()
  }

  prove every top in 0..=@parents[node] {
    is_within(@parents, node - 1, top) == is_within(@parents, @parents[node], top)
  } by {
    branch_is_run(@parents, node - 1, top)
    branch_is_run(@parents, node, top)
    branch_is_run(@parents, @parents[node], top)
  }

  if @can_declare[node] { open.push(node) }
}

fn Outline.nearest_holder(self, first: Size, second: Size, open: [Size]) -> Size? {
  proved require root <= first < second < @parents.size and @are_holders(second, open)
  claim match result {
    some(ancestor) => @is_nearest_holder(ancestor, first, second)
    none => every top in root..@parents.size { not @holds_both(top, first, second) }
  }

  // A branch is a run of numbers, so an open node that starts no later than `first` contains it.
  prove every top in open {
    if top <= first { is_within(@parents, first, top) }
  } by {
    between_is_within(@parents, top, first, second)
  }

  shared_count = open.partition_point(ancestor => ancestor <= first)
  if shared_count == 0 { none } else { open[shared_count - 1] }
}

// Removes each declaration that says what was already so on its node's parent.
fn Outline.remove_redundant(edit self, pinned: Set<Text>) {
  claim @keeps_meanings(old self) and @keeps_surroundings(old self)
  claim @keeps_pins(old self, pinned) and @keeps_bare_nodes(old self)
  claim only_removes((old self).declared, @declared)

  hidden = @resolve().hidden
  var declared: List<Bindings> = [@declared[outside]]
  for node in root..@declared.size {
    invariant declared.size == node and identical(declared[outside], @declared[outside])
    invariant every done in root..node {
      only_drops_redundant(@parents, @declared, done, declared[done]) and every prefix: Text {
        if pinned.has(prefix) { declared[done].get(prefix) == @declared[done].get(prefix) }
      }
    }

    declared.push(@declared[node].filter((prefix, namespace) => {
      outer = hidden[node].get(prefix) else return true
      pinned.has(prefix) or @declared[outer][prefix] != namespace
    }))
  }

  prove every node in 0..@parents.size {
    every prefix in @used[node] {
      meaning(@parents, declared, node, prefix) == meaning(@parents, @declared, node, prefix)
    }
  } by {
    dropping_keeps_meaning(@parents, @declared, declared, node, prefix)
  }

  @declared = declared
}

// Each new declaration is on the nearest common ancestor of two that were there before.
pub spec fn Outline.lifts_no_higher(self, earlier: Outline) -> Bool {
  @parents == earlier.parents and every node in root..@parents.size {
    every prefix, _ in @declared[node] {
      earlier.declared[node].has(prefix) or earlier.is_home_for(node, prefix)
    }
  }
}

pub spec fn Outline.is_home_for(self, top: Int, prefix: Text) -> Bool {
  any second in root..@parents.size {
    any first in root..second {
      @declared[first].has(prefix)
        and @declared[second].has(prefix)
        and @is_nearest_holder(top, first, second)
    }
  }
}

// Of two ancestors, the one with the higher number is the nearer.
pub spec fn Outline.is_nearest_holder(self, top: Int, first: Int, second: Int) -> Bool {
  @holds_both(top, first, second)
    and every lower in top + 1..@parents.size { not @holds_both(lower, first, second) }
}

pub spec fn Outline.holds_both(self, top: Int, first: Int, second: Int) -> Bool {
  @holds(top, first) and @holds(top, second)
}

// `top` can make a declaration that would be in scope on the node.
pub spec fn Outline.holds(self, top: Int, node: Int) -> Bool {
  root <= top < @parents.size and @can_declare[top] and is_within(@parents, node, top)
}
