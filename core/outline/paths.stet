// Converts between a node's number and its path, which is the index of the child to take at each
// level to get to it from the root.
part of outline

pub fn Outline.path_to(self, node: Size) -> List<Int> {
  require root <= node < @parents.size
  claim result == @path_of(node)

  var path = List<Int>(), child = node
  while child > root {
    invariant root <= child <= node and @path_of(child) + path.reversed() == @path_of(node)

    path.push(@positions[child])
    child = @parents[child]
  }

  path.reverse()
  path
}

// Turns the path of the node before this one into its own.
pub fn Outline.advance(self, edit path: List<Int>, node: Size) {
  require root < node < @parents.size
  claim if old path == @path_of(node - 1) { path == @path_of(node) }

  var open: Size = node - 1
  while open > @parents[node] {
    invariant if old path == @path_of(node - 1) { path == @path_of(open) }

    path.pop()
    open = @parents[open]
  }

  path.push(@positions[node])
}

// A node's path leads to it, and so no two nodes have the same one.
pub proof fn path_leads_back(outline: Outline, node: Int) {
  require root <= node < outline.parents.size
  claim outline.number_at(outline.path_of(node)) == node
  decreases node

  if node > root { path_leads_back(outline, outline.parents[node]) }
}

pub proof fn branches_are_prefixes(outline: Outline, node: Int, top: Int) {
  require root <= node < outline.parents.size and root <= top < outline.parents.size
  claim is_within(outline.parents, node, top)
    == outline.path_of(top).is_prefix_of(outline.path_of(node))
  decreases node

  path_leads_back(outline, node)
  if node > root { branches_are_prefixes(outline, outline.parents[node], top) }
}

pub proof fn same_shape_same_numbers(one: Outline, other: Outline, path: [Int]) {
  require other.has_shape_of(one)
  claim other.number_at(path) == one.number_at(path)
  decreases path.size

  if not path.is_empty() { same_shape_same_numbers(one, other, path[..path.size - 1]) }
}
