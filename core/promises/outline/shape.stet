// Says what it takes for an outline's numbers to make a tree, and where each node is in it.
part of outline

pub spec fn is_tree(parents: [Size]) -> Bool {
  parents.size > 0 and every node in 1..parents.size { parents[node] < node }
}

// Each branch is a run of numbers.
pub spec fn is_in_document_order(parents: [Size]) -> Bool {
  every node in 1..parents.size {
    every between in parents[node] + 1..node { parents[between] >= parents[node] }
  }
}

// Every later node is in this one's branch, so the next may be its child.
pub spec fn is_open(parents: [Size], node: Int) -> Bool {
  0 <= node < parents.size and every later in node + 1..parents.size { parents[later] >= node }
}

// The node is `ancestor`, or a descendant of it.
pub spec fn is_within(parents: [Size], node: Int, ancestor: Int) -> Bool {
  claim if result { 0 <= ancestor <= node < parents.size }
  decreases node

  if not 0 <= node < parents.size { return false }
  node == ancestor or (parents[node] < node and is_within(parents, parents[node], ancestor))
}

// Each node is listed among its parent's children, at its position, and nowhere else.
spec fn are_linked(
  parents: [Size],
  positions: [Size],
  child_counts: [Size],
  children: [List<Size>],
) -> Bool {
  children.size == parents.size
    and positions.size == parents.size
    and child_counts.size == parents.size
    and (every node in root..parents.size {
      parents[node] < node and children[parents[node]].get(positions[node]) == node
    })
    and every parent, listed in children {
      listed.size == child_counts[parent] and every position, node in listed {
        root <= node < parents.size and parents[node] == parent and positions[node] == position
      }
    }
}

pub spec fn Outline.path_of(self, node: Int) -> [Int] {
  claim result.size <= max(node, 0) and every index in result { 0 <= index <= 1 << 56 }
  decreases node

  if not root < node < @parents.size { return [] }
  @path_of(@parents[node]) + [Int(@positions[node])]
}

pub spec fn Outline.number_at(self, path: [Int]) -> Int? {
  claim if result is some(node) { root <= node < @parents.size and @path_of(node) == path }

  index = path.last() else return if @parents.size > root { root } else { none }
  @children[try @number_at(path[..path.size - 1])].get(index)
}

pub spec fn Outline.has_shape_of(self, other: Outline) -> Bool {
  @parents == other.parents
    and @positions == other.positions
    and @child_counts == other.child_counts
}
