// Lemmas about which nodes are in which branches, and about their paths.
part of outline

proof fn branch_is_run(parents: [Size], node: Int, ancestor: Int) {
  require is_tree(parents) and is_in_document_order(parents)
  require 0 <= node < parents.size and 0 <= ancestor
  claim is_within(parents, node, ancestor)
    == (ancestor <= node and every between in ancestor + 1..=node { parents[between] >= ancestor })
  decreases node

  if ancestor < node { branch_is_run(parents, parents[node], ancestor) }
}

proof fn between_is_within(parents: [Size], ancestor: Int, between: Int, node: Int) {
  require is_tree(parents) and is_in_document_order(parents)
  require is_within(parents, node, ancestor) and ancestor <= between <= node
  claim is_within(parents, between, ancestor)
}

proof fn within_is_transitive(parents: [Size], node: Int, middle: Int, ancestor: Int) {
  require is_within(parents, node, middle) and is_within(parents, middle, ancestor)
  claim is_within(parents, node, ancestor)
}

// A node's path leads to it, and so no two nodes have the same one.
pub proof fn path_leads_back(outline: Outline, node: Int) {
  require root <= node < outline.parents.size
  claim outline.number_at(outline.path_of(node)) == node
  decreases node

  if node > root { path_leads_back(outline, outline.parents[node]) }
}

pub proof fn branches_are_prefixes(outline: Outline, node: Int, ancestor: Int) {
  require root <= node < outline.parents.size and root <= ancestor < outline.parents.size
  claim is_within(outline.parents, node, ancestor)
    == outline.path_of(ancestor).is_prefix_of(outline.path_of(node))
  decreases node

  path_leads_back(outline, node)
  if node > root {
    branches_are_prefixes(outline, outline.parents[node], ancestor)
  }
}

pub proof fn same_shape_same_numbers(one: Outline, other: Outline, path: [Int]) {
  require other.has_shape_of(one)
  claim other.number_at(path) == one.number_at(path)
  decreases path.size

  if not path.is_empty() { same_shape_same_numbers(one, other, path[..path.size - 1]) }
}
