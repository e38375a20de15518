// Says what it means for an outline to be gathered.
part of outline

pub spec fn Outline.is_gathered(self, pinned: Set<Text>) -> Bool {
  every node in root..@parents.size {
    every prefix, _ in @declared[node] { not @is_movable(node, prefix, pinned) }
  }
}

// The declaration is below a top, and isn't pinned. In that top's branch, it isn't under another of
// its prefix, and no name takes the prefix from above.
pub spec fn Outline.is_movable(self, node: Int, prefix: Text, pinned: Set<Text>) -> Bool {
  root <= node < @parents.size
    and @declared[node].has(prefix)
    and not pinned.has(prefix)
    and @top_of(@parents[node]) is some(top)
    and not @is_declared_over(@parents[node], prefix)
    and not @relies_on(top, prefix)
}

pub spec fn Outline.top_of(self, node: Int) -> Int? { highest_holder(@parents, @can_declare, node) }

// The highest that can declare, among a node and its ancestors.
pub spec fn highest_holder(parents: [Size], can_declare: [Bool], node: Int) -> Int? {
  claim if result is some(top) {
    root <= top <= node < parents.size and top < can_declare.size and can_declare[top]
  }

  decreases node

  if not (root <= node < parents.size and node < can_declare.size and parents[node] < node) {
    return none
  }

  if highest_holder(parents, can_declare, parents[node]) is some(top) { return top }
  if can_declare[node] { node } else { none }
}

// The prefix is declared on this node or above it, and no higher than its top.
pub spec fn Outline.is_declared_over(self, node: Int, prefix: Text) -> Bool {
  declarer(@parents, @declared, node, prefix) is some(source) and @top_of(source) is not none
}

// The prefix is built in for this node, or is declared above its top.
pub spec fn Outline.is_from_above(self, node: Int, prefix: Text) -> Bool {
  declarer(@parents, @declared, node, prefix) is some(source) and @top_of(source) is none
}

pub spec fn Outline.relies_on(self, top: Int, prefix: Text) -> Bool {
  any node in root..@parents.size {
    @top_of(node) == top and @used[node].has(prefix) and @is_from_above(node, prefix)
  }
}
