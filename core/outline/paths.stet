// Converts between a node's number and its path, which is the index of the child to take at each
// level to get to it from the root.
part of outline

pub fn Outline.path_to(self, node: Size) -> List<Int> {
  require root <= node < @parents.size
  claim result == @path_of(node)

  var path = List<Int>(), child = node
  while child > root {
    invariant root <= child <= node and @path_of(child) + path.reversed() == @path_of(node)

    path.push(@positions[child])
    child = @parents[child]
  }

  path.reverse()
  path
}

// Turns the path of the node before this one into its own.
pub fn Outline.advance(self, edit path: List<Int>, node: Size) {
  require root < node < @parents.size
  claim if old path == @path_of(node - 1) { path == @path_of(node) }

  var open: Size = node - 1
  while open > @parents[node] {
    invariant if old path == @path_of(node - 1) { path == @path_of(open) }

    path.pop()
    open = @parents[open]
  }

  path.push(@positions[node])
}
