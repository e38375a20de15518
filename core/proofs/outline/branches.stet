// Lemmas about which nodes are in which branches.
part of outline

proof fn branch_is_run(parents: [Size], node: Int, top: Int) {
  require is_tree(parents) and is_in_document_order(parents)
  require 0 <= node < parents.size and 0 <= top
  claim is_within(parents, node, top)
    == (top <= node and every between in top + 1..=node { parents[between] >= top })
  decreases node

  if top < node { branch_is_run(parents, parents[node], top) }
}

proof fn between_is_within(parents: [Size], top: Int, between: Int, node: Int) {
  require is_tree(parents) and is_in_document_order(parents)
  require is_within(parents, node, top) and top <= between <= node
  claim is_within(parents, between, top)
}

proof fn within_is_transitive(parents: [Size], node: Int, middle: Int, top: Int) {
  require is_within(parents, node, middle) and is_within(parents, middle, top)
  claim is_within(parents, node, top)
}

// A prefix that's declared on or above a node resolves there, or nearer.
proof fn declared_above(parents: [Size], declared: [Bindings], node: Int, top: Int, prefix: Text) {
  require declared.size == parents.size
    and is_within(parents, node, top)
    and declared[top].has(prefix)
  claim declarer(parents, declared, node, prefix) is some(source)
    and is_within(parents, source, top)
}

proof fn declarer_is_above(parents: [Size], declared: [Bindings], node: Int, prefix: Text) {
  claim if declarer(parents, declared, node, prefix) is some(source) {
    is_within(parents, node, source)
  }
}
