// Lifts repeated declarations to a common ancestor. The ancestor is given a copy, which makes those
// below it redundant, and then they're removed. Neither step can change a meaning, whichever
// ancestor is chosen.
part of outline

pub fn Outline.lift_repeated(edit self, pinned: Set<Text>) {
  claim @keeps_meanings(old self) and @keeps_surroundings(old self)
  claim @keeps_pins(old self, pinned) and @keeps_bare_nodes(old self)

  @copy_to_ancestors(pinned)
  @remove_redundant(pinned)
}

fn Outline.copy_to_ancestors(edit self, pinned: Set<Text>) {
  claim @keeps_meanings(old self) and @keeps_surroundings(old self)
  claim @keeps_pins(old self, pinned) and @keeps_bare_nodes(old self)

  liftable = liftable_bindings(@declared, pinned)
  spec before = @declared
  for (ancestor, prefix) in @common_ancestors(liftable) {
    // A copy can't capture a name, since it agrees with every other declaration of its prefix.
    invariant only_adds(liftable, before, @declared) and @keeps_bare_nodes(old self)

    @declared[ancestor][prefix] = liftable[prefix]
  }

  prove every node in 0..@parents.size {
    every prefix in @used[node] {
      if meaning(@parents, before, node, prefix) is some(namespace) {
        meaning(@parents, @declared, node, prefix) == namespace
      }
    }
  } by {
    adding_keeps_meaning(liftable, @parents, before, @declared, node, prefix)
  }
}

// Returns the prefixes that aren't pinned and have only one meaning.
fn liftable_bindings(declared: [Bindings], pinned: Set<Text>) -> Bindings {
  claim every prefix, _ in result { not pinned.has(prefix) }
  claim every bindings in declared { agrees_with(result, bindings) }

  var meanings = Bindings()
  for bindings in declared {
    for prefix, namespace in bindings {
      if not pinned.has(prefix) { meanings[prefix] = namespace }
    }
  }

  for node, bindings in declared {
    invariant every done in 0..node { agrees_with(meanings, declared[done]) }

    remove_contradicted(edit meanings, bindings)
  }

  meanings
}

fn remove_contradicted(edit meanings: Bindings, bindings: Bindings) {
  claim agrees_with(meanings, bindings)
  claim every prefix, namespace in meanings { (old meanings).get(prefix) == namespace }

  for prefix, namespace in bindings {
    if meanings.get(prefix) != namespace { meanings.swap_remove(prefix) }
  }
}

// Each time that a liftable prefix is declared again, this lists the nearest node that can declare
// it for all of its declarations so far.
fn Outline.common_ancestors(self, liftable: Bindings) -> List<(Size, Text)> {
  claim every (ancestor, _) in result {
    root <= ancestor < @parents.size and @can_declare[ancestor]
  }

  // `open` has those of the current node and its ancestors that can declare, from the top down.
  var open = List<Size>(), homes = Map<Text, Size>(), found = List<(Size, Text)>()
  for node in root..@parents.size {
    invariant every ancestor in open { root <= ancestor < node and @can_declare[ancestor] }

    while open.last() is some(last) and last > @parents[node] { open.pop() }
    if @can_declare[node] { open.push(node) }

    for prefix, _ in @declared[node] {
      if not liftable.has(prefix) { continue }
      home = homes.put(prefix, node) else continue

      // A branch is a run of numbers, so an open node that starts no later than `home` contains it.
      shared_count = open.partition_point(ancestor => ancestor <= home)
      if shared_count > 0 {
        homes[prefix] = open[shared_count - 1]
        found.push((open[shared_count - 1], prefix))
      }
    }
  }

  found
}

// Removes each declaration that says what was already so on its node's parent.
fn Outline.remove_redundant(edit self, pinned: Set<Text>) {
  claim @keeps_meanings(old self) and @keeps_surroundings(old self)
  claim @keeps_pins(old self, pinned) and @keeps_bare_nodes(old self)

  hidden = @resolve().hidden
  var declared: List<Bindings> = [@declared[outside]]
  for node in root..@declared.size {
    invariant declared.size == node and identical(declared[outside], @declared[outside])
    invariant every done in root..node {
      only_drops_redundant(@parents, @declared, done, declared[done]) and every prefix: Text {
        if pinned.has(prefix) { declared[done].get(prefix) == @declared[done].get(prefix) }
      }
    }

    declared.push(@declared[node].filter((prefix, namespace) => {
      outer = hidden[node].get(prefix) else return true
      pinned.has(prefix) or @declared[outer][prefix] != namespace
    }))
  }

  prove every node in 0..@parents.size {
    every prefix in @used[node] {
      meaning(@parents, declared, node, prefix) == meaning(@parents, @declared, node, prefix)
    }
  } by {
    dropping_keeps_meaning(@parents, @declared, declared, node, prefix)
  }

  @declared = declared
}

spec fn agrees_with(meanings: Bindings, bindings: Bindings) -> Bool {
  every prefix, namespace in bindings {
    if meanings.has(prefix) { meanings.get(prefix) == namespace }
  }
}

spec fn only_adds(added: Bindings, before: [Bindings], after: [Bindings]) -> Bool {
  after.size == before.size and every node in 0..after.size {
    every prefix: Text {
      after[node].get(prefix) == before[node].get(prefix)
        or (added.has(prefix) and after[node].get(prefix) == added.get(prefix))
    }
  }
}

spec fn only_drops_redundant(
  parents: [Size],
  before: [Bindings],
  node: Int,
  after: Bindings,
) -> Bool {
  every prefix: Text {
    after.get(prefix) == before[node].get(prefix)
      or (not after.has(prefix)
        and before[node].get(prefix) == meaning(parents, before, parents[node], prefix))
  }
}

proof fn adding_keeps_meaning(
  added: Bindings,
  parents: [Size],
  before: [Bindings],
  after: [Bindings],
  node: Int,
  prefix: Text,
) {
  require is_tree(parents) and before.size == parents.size and 0 <= node < parents.size
  require only_adds(added, before, after)
  require every bindings in before { agrees_with(added, bindings) }
  claim if meaning(parents, before, node, prefix) is some(namespace) {
    meaning(parents, after, node, prefix) == namespace
  }

  decreases node

  if parents[node] < node {
    adding_keeps_meaning(added, parents, before, after, parents[node], prefix)
  }
}

proof fn dropping_keeps_meaning(
  parents: [Size],
  before: [Bindings],
  after: [Bindings],
  node: Int,
  prefix: Text,
) {
  require is_tree(parents) and before.size == parents.size and after.size == parents.size
  require 0 <= node < parents.size and identical(after[outside], before[outside])
  require every other in root..parents.size {
    only_drops_redundant(parents, before, other, after[other])
  }

  claim meaning(parents, after, node, prefix) == meaning(parents, before, node, prefix)
  decreases node

  if parents[node] < node {
    dropping_keeps_meaning(parents, before, after, parents[node], prefix)
  }
}
