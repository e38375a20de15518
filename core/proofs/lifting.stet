// The terms and lemmas that only the proofs in lift.stet use.
part of outline

// The list has just the nodes that hold this one, from the top down.
spec fn Outline.are_holders(self, node: Int, open: [Size]) -> Bool {
  open.is_sorted()
    and (every top in open { @holds(top, node) })
    and every top in root..@parents.size {
      if @holds(top, node) { open.has(top) }
    }
}

spec fn only_removes(before: [Bindings], after: [Bindings]) -> Bool {
  after.size == before.size and every node in 0..after.size {
    every prefix, namespace in after[node] { before[node].get(prefix) == namespace }
  }
}

spec fn agrees_with(meanings: Bindings, bindings: Bindings) -> Bool {
  every prefix, namespace in bindings {
    if meanings.has(prefix) { meanings.get(prefix) == namespace }
  }
}

spec fn only_adds(added: Bindings, before: [Bindings], after: [Bindings]) -> Bool {
  after.size == before.size and every node in 0..after.size {
    every prefix: Text {
      after[node].get(prefix) == before[node].get(prefix)
        or (added.has(prefix) and after[node].get(prefix) == added.get(prefix))
    }
  }
}

spec fn only_drops_redundant(
  parents: [Size],
  before: [Bindings],
  node: Int,
  after: Bindings,
) -> Bool {
  every prefix: Text {
    after.get(prefix) == before[node].get(prefix)
      or (not after.has(prefix)
        and before[node].get(prefix) == meaning(parents, before, parents[node], prefix))
  }
}

proof fn adding_keeps_meaning(
  added: Bindings,
  parents: [Size],
  before: [Bindings],
  after: [Bindings],
  node: Int,
  prefix: Text,
) {
  require is_tree(parents) and before.size == parents.size and 0 <= node < parents.size
  require only_adds(added, before, after)
  require every bindings in before { agrees_with(added, bindings) }
  claim if meaning(parents, before, node, prefix) is some(namespace) {
    meaning(parents, after, node, prefix) == namespace
  }

  decreases node

  if parents[node] < node {
    adding_keeps_meaning(added, parents, before, after, parents[node], prefix)
  }
}

proof fn dropping_keeps_meaning(
  parents: [Size],
  before: [Bindings],
  after: [Bindings],
  node: Int,
  prefix: Text,
) {
  require is_tree(parents) and before.size == parents.size and after.size == parents.size
  require 0 <= node < parents.size and identical(after[outside], before[outside])
  require every other in root..parents.size {
    only_drops_redundant(parents, before, other, after[other])
  }

  claim meaning(parents, after, node, prefix) == meaning(parents, before, node, prefix)
  decreases node

  if parents[node] < node {
    dropping_keeps_meaning(parents, before, after, parents[node], prefix)
  }
}
