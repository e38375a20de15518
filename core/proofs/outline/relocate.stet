// Shows that a branch's names keep their meanings when its root takes over their declarations.
part of outline

proof fn carrying_keeps_meaning(
  parents: [Size],
  before: [Bindings],
  after: [Bindings],
  node: Int,
  prefix: Text,
) {
  require is_tree(parents) and before.size == parents.size and after.size == parents.size
  require root <= node < parents.size
  require every other in root + 1..parents.size {
    parents[other] != outside and after[other].get(prefix) == before[other].get(prefix)
  }

  require if before[root].has(prefix) { after[root].get(prefix) == before[root].get(prefix) }
  claim meaning(parents, after, node, prefix)
    == if declarer(parents, before, node, prefix) is some(source) and source != outside {
      meaning(parents, before, node, prefix)
    } else {
      after[root].get(prefix) else after[outside].get(prefix)
    }

  claim if declarer(parents, before, node, prefix) == outside { not before[root].has(prefix) }
  decreases node

  if node > root {
    carrying_keeps_meaning(parents, before, after, parents[node], prefix)
  }
}
