// Terms and lemmas about which declaration a name refers to, which any operation's proof may use.
part of outline

spec fn Outline.is_scope_of(self, node: Int, scope: Scope) -> Bool {
  every prefix: Text {
    scope.get(prefix) == declarer(@parents, @declared, node, prefix)
  }
}

// The set has the declaration that each of these prefixes refers to on this node.
spec fn Outline.are_among(self, node: Int, prefixes: [Text], needed: Set<(Int, Text)>) -> Bool {
  every prefix in prefixes {
    if declarer(@parents, @declared, node, prefix) is some(source) { needed.has((source, prefix)) }
  }
}

// A prefix that's declared on or above a node resolves there, or nearer.
proof fn declared_above(
  parents: [Size],
  declared: [Bindings],
  node: Int,
  ancestor: Int,
  prefix: Text,
) {
  require declared.size == parents.size
    and is_within(parents, node, ancestor)
    and declared[ancestor].has(prefix)
  claim declarer(parents, declared, node, prefix) is some(source)
    and is_within(parents, source, ancestor)
}

proof fn declarer_is_above(parents: [Size], declared: [Bindings], node: Int, prefix: Text) {
  claim if declarer(parents, declared, node, prefix) is some(source) {
    is_within(parents, node, source)
  }
}

// Removing other declarations doesn't change which one is nearest.
proof fn same_declarer(
  parents: [Size],
  before: [Bindings],
  after: [Bindings],
  node: Int,
  prefix: Text,
) {
  require before.size == after.size
  require every other in 0..after.size {
    if after[other].has(prefix) { before[other].has(prefix) }
  }

  require if declarer(parents, before, node, prefix) is some(source) { after[source].has(prefix) }
  claim declarer(parents, after, node, prefix) == declarer(parents, before, node, prefix)
}

pub proof fn all_still_resolve(before: Outline, after: Outline) {
  require before.resolves_all() and after.keeps_meanings(before)
  claim after.resolves_all()
}

pub proof fn kept_pins_are_carried(before: Outline, after: Outline, pinned: Set<Text>) {
  require after.keeps_pins(before, pinned)
  claim after.carries_pins(before, pinned)

  prove every node in 0..after.parents.size {
    every prefix in pinned {
      meaning(after.parents, after.declared, node, prefix)
        == meaning(after.parents, before.declared, node, prefix)
    }
  } by {
    same_declarer(after.parents, before.declared, after.declared, node, prefix)
  }
}

spec fn agrees_with(meanings: Bindings, bindings: Bindings) -> Bool {
  every prefix, namespace in bindings {
    if meanings.has(prefix) { meanings.get(prefix) == namespace }
  }
}

// A declaration in the node's branch, if there is one.
spec fn Outline.original_of(self, ancestor: Int, prefix: Text) -> Int {
  claim if any node in root..@parents.size {
    @declared[node].has(prefix) and is_within(@parents, node, ancestor)
  } {
    root <= result < @parents.size
      and @declared[result].has(prefix)
      and is_within(@parents, result, ancestor)
  }

  for node in root..@parents.size {
    if @declared[node].has(prefix) and is_within(@parents, node, ancestor) { return node }
  }

  ancestor
}
