// Lifts repeated declarations to a common ancestor. The ancestor is given a copy, which makes those
// below it redundant, and then they're removed. Neither step can change a meaning, whichever
// ancestor is chosen.
part of outline

pub fn Outline.lift_repeated(edit self, pinned: Set<Text>) {
  claim @keeps_meanings(old self) and @keeps_surroundings(old self)
  claim @keeps_pins(old self, pinned) and @keeps_bare_nodes(old self)
  claim @lifts_no_higher(old self) and @has_no_repeats(pinned)
  claim if (old self).has_no_repeats(pinned) { identical(self, old self) }
  claim @has_same_clashes(old self) and identical(@used, (old self).used)

  @copy_to_ancestors(pinned)
  spec copied = self
  @remove_redundant(pinned)
  proof no_repeat_is_left(copied, self, pinned)
}

fn Outline.copy_to_ancestors(edit self, pinned: Set<Text>) {
  claim @keeps_meanings(old self) and @keeps_surroundings(old self)
  claim @keeps_pins(old self, pinned) and @keeps_bare_nodes(old self)
  claim @lifts_no_higher(old self) and @only_copies(old self)
  claim @has_same_clashes(old self)

  claim every prefix: Text {
    if not pinned.has(prefix) and has_one_meaning(@declared, prefix) { @hides_repeats(prefix) }
  }

  claim if (old self).has_no_repeats(pinned) { identical(self, old self) }

  liftable = liftable_bindings(@declared, pinned)
  copies = @common_ancestors(liftable)
  prove if @has_no_repeats(pinned) { copies.is_empty() }

  spec before = @declared
  for at, (ancestor, prefix) in copies {
    // A copy can't capture a name, since it agrees with every other declaration of its prefix.
    invariant only_adds(liftable, before, @declared) and @keeps_bare_nodes(old self)
    invariant @lifts_no_higher(old self)
    invariant every (holder, its_prefix) in copies[..at] { @declared[holder].has(its_prefix) }

    @declared[ancestor][prefix] = liftable[prefix]
  }

  prove every prefix, _ in liftable { @hides_repeats(prefix) } by {
    copies_hide_repeats(old self, self, copies, prefix)
  }

  prove every node in 0..@parents.size {
    every prefix in @used[node] {
      if meaning(@parents, before, node, prefix) is some(namespace) {
        meaning(@parents, @declared, node, prefix) == namespace
      }
    }
  } by {
    adding_keeps_meaning(liftable, @parents, before, @declared, node, prefix)
  }
}

// Returns the prefixes that aren't pinned and have only one meaning.
fn liftable_bindings(declared: [Bindings], pinned: Set<Text>) -> Bindings {
  claim every prefix, _ in result { not pinned.has(prefix) }
  claim every bindings in declared { agrees_with(result, bindings) }
  claim every bindings in declared { has_all_liftable(result, bindings, declared, pinned) }

  var meanings = Bindings()
  for bindings in declared {
    invariant every prefix, namespace in meanings {
      not pinned.has(prefix) and any source in declared { source.get(prefix) == namespace }
    }

    for prefix, namespace in bindings {
      if not pinned.has(prefix) { meanings[prefix] = namespace }
    }
  }

  for node, bindings in declared {
    invariant every done in 0..node { agrees_with(meanings, declared[done]) }

    remove_contradicted(edit meanings, bindings)
  }

  meanings
}

fn remove_contradicted(edit meanings: Bindings, bindings: Bindings) {
  claim agrees_with(meanings, bindings)
  claim every prefix, namespace in meanings { (old meanings).get(prefix) == namespace }
  claim every prefix, namespace in old meanings {
    meanings.has(prefix) or (bindings.has(prefix) and bindings.get(prefix) != namespace)
  }

  for prefix, namespace in bindings {
    if meanings.get(prefix) != namespace { meanings.swap_remove(prefix) }
  }
}

// Each time that a liftable prefix is declared again, this lists the nearest node that can declare
// it for both that declaration and the one before.
fn Outline.common_ancestors(self, liftable: Bindings) -> List<(Size, Text)> {
  claim @are_homes(result, liftable)

  claim every node in root..@parents.size {
    every prefix, _ in liftable { @is_paired(node, prefix, result) }
  }

  var open = List<Size>(), latest = Map<Text, Size>(), found = List<(Size, Text)>()
  for node in root..@parents.size {
    invariant @are_holders(node - 1, open)
    invariant every prefix, _ in liftable {
      latest.get(prefix) == previous_declarer(@declared, node, prefix)
    }

    invariant every done in root..node {
      every prefix, _ in liftable { @is_paired(done, prefix, found) }
    }

    @step_to(node, edit open)
    @pair_with_previous(node, liftable, open, edit latest, edit found)
  }

  found
}

// Does that for one node. `open` has its holders, and `latest` has each prefix's last declaration.
fn Outline.pair_with_previous(
  self,
  node: Size,
  liftable: Bindings,
  open: [Size],
  edit latest: Map<Text, Size>,
  edit found: List<(Size, Text)>,
) {
  require root <= node < @parents.size
  spec is_ready = @are_holders(node, open) and every prefix, _ in liftable {
    (old latest).get(prefix) == previous_declarer(@declared, node, prefix)
  }

  claim (old found).is_prefix_of(found)
  claim if is_ready {
    @are_homes(found[(old found).size..], liftable) and every prefix, _ in liftable {
      latest.get(prefix) == previous_declarer(@declared, node + 1, prefix)
        and @is_paired(node, prefix, found)
    }
  }

  bindings = @declared[node]
  for prefix, _ in bindings {
    invariant (old found).is_prefix_of(found)
    invariant if is_ready {
      @are_homes(found[(old found).size..], liftable) and every other, _ in liftable {
        if _rest.has(other) {
          latest.get(other) == previous_declarer(@declared, node, other)
        } else {
          latest.get(other) == previous_declarer(@declared, node + 1, other)
            and @is_paired(node, other, found)
        }
      }
    }

    if not liftable.has(prefix) { continue }
    previous = latest.put(prefix, node) else continue
    if @nearest_holder(previous, node, open) is some(ancestor) { found.push((ancestor, prefix)) }
  }
}

// Turns the holders of the node before this one into its own. A node's holders are those that can
// declare, among itself and its ancestors.
fn Outline.step_to(self, node: Size, edit open: List<Size>) {
  require root <= node < @parents.size
  claim if @are_holders(node - 1, old open) { @are_holders(node, open) }

  while open.last() is some(last) and last > @parents[node] {
    invariant open.size <= (old open).size and open == (old open)[..open.size]
    invariant every at in open.size..(old open).size { (old open)[at] > @parents[node] }

    open.pop()
  }

  prove every ancestor in 0..=@parents[node] {
    is_within(@parents, node - 1, ancestor) == is_within(@parents, @parents[node], ancestor)
  } by {
    branch_is_run(@parents, node - 1, ancestor)
  }

  if @can_declare[node] { open.push(node) }
}

fn Outline.nearest_holder(self, first: Size, second: Size, open: [Size]) -> Size? {
  claim if root <= first < second < @parents.size and @are_holders(second, open) {
    match result {
      some(ancestor) => @is_nearest_holder(ancestor, first, second)
      none => every holder in root..@parents.size { not @holds_both(holder, first, second) }
    }
  }

  // A branch is a run of numbers, so an open node that starts no later than `first` contains it.
  prove every holder in open {
    if holder <= first <= second and @holds(holder, second) { is_within(@parents, first, holder) }
  } by {
    between_is_within(@parents, holder, first, second)
  }

  shared_count = open.partition_point(ancestor => ancestor <= first)
  if shared_count == 0 { none } else { open[shared_count - 1] }
}
