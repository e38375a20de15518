// An outline is a flat copy of a tree's declarations and prefixes. Every operation works on one, so
// none of them needs to know the user's types, or to recurse.

part outline/paths, outline/resolve
part outline/unused, outline/rename, outline/lift, outline/relocate, outline/restyle, outline/gather
part proofs/outline/branches, proofs/outline/rename, proofs/outline/lift, proofs/outline/tidy
part proofs/outline/restyle, proofs/outline/gather

import ../prefixes { Change }
import ./promises/documents { are_distinct_renames, changed_prefix }
import ./style { Style }

// Maps each prefix to its namespace.
pub type Bindings = Map<Text, Text>

// Nodes are numbered in document order. The first isn't in the tree: it stands for the tree's
// surroundings, and declares whatever is in scope there.
pub const outside = 0
pub const root = 1

pub type Outline {
  pub readonly parents: List<Size>,
  // Where each node is among its parent's children, and how many it has itself.
  pub readonly positions: List<Size>,
  pub readonly child_counts: List<Size>,
  children: ProofOnly<List<List<Size>>>,
  pub readonly declared: List<Bindings>,
  // The prefix of each name on each node.
  pub readonly used: List<List<Text>>,
  pub readonly can_declare: List<Bool>,
}
  claim is_tree(@parents) and is_in_document_order(@parents)
  claim every node in root + 1..@parents.size { @parents[node] != outside }
  claim @declared.size == @parents.size
    and @used.size == @parents.size
    and @can_declare.size == @parents.size
  claim @used[outside].is_empty()
  claim @positions.size == @parents.size and @child_counts.size == @parents.size
  claim are_linked(@parents, @positions, @child_counts, @children)

pub fn Outline.new(take surroundings: Bindings) -> Outline {
  Outline {
    parents: [outside],
    positions: [0],
    child_counts: [0],
    children: proof_only([[]]),
    declared: [surroundings],
    used: [[]],
    can_declare: [false],
  }
}

// Adds the next node in document order, and returns its number.
pub fn Outline.add(
  edit self,
  parent: Size,
  take declared: Bindings,
  take used: List<Text>,
  can_declare: Bool = true,
) -> Size {
  require parent < @parents.size and (parent != outside or @parents.size == root)

  var open: Size = @parents.size - 1
  while open > parent {
    invariant is_open(@parents, open)
    decreases open

    open = @parents[open]
  }

  if open != parent { panic("nodes are added in document order") }

  node = @parents.size
  @parents.push(parent)
  @positions.push(@child_counts[parent])
  @child_counts[parent] += 1
  @child_counts.push(0)
  @children = proof_only(@children.with_item_at(parent, @children[parent] + [node]) + [[]])
  @declared.push(declared)
  @used.push(used)
  @can_declare.push(can_declare)
  node
}

// The order matters. An unused declaration mustn't cause a rename, and a clash would stop a lift.
pub fn Outline.tidy(edit self, pinned: Set<Text>, reserved: Set<Text>) {
  spec pins_are_reserved = every prefix in pinned { reserved.has(prefix) }
  claim @keeps_meanings(old self) and @keeps_surroundings(old self) and @keeps_bare_nodes(old self)
  claim if pins_are_reserved { @keeps_pins(old self, pinned) }

  // Together, these say that tidying a second time changes nothing.
  claim if pins_are_reserved { @is_tidy(pinned, reserved) }
  claim if (old self).is_tidy(pinned, reserved) { identical(self, old self) }

  @remove_unused(pinned)
  spec trimmed = self
  @rename_clashes(reserved)
  spec renamed = self
  @lift_repeated(pinned)
  proof if pins_are_reserved {
    nothing_becomes_unused(trimmed, renamed, self, pinned, reserved)
  }
}

// The claims are written in terms of these definitions, which are never compiled.

pub spec fn Outline.is_tidy(self, pinned: Set<Text>, reserved: Set<Text>) -> Bool {
  @has_nothing_unused(pinned) and @has_no_clashes(reserved) and @has_no_repeats(pinned)
}

pub spec fn is_tree(parents: [Size]) -> Bool {
  parents.size > 0 and every node in 1..parents.size { parents[node] < node }
}

// Each branch is a run of numbers.
pub spec fn is_in_document_order(parents: [Size]) -> Bool {
  every node in 1..parents.size {
    every between in parents[node] + 1..node { parents[between] >= parents[node] }
  }
}

// Every later node is in this one's branch, so the next may be its child.
pub spec fn is_open(parents: [Size], node: Int) -> Bool {
  0 <= node < parents.size and every later in node + 1..parents.size { parents[later] >= node }
}

// The node is `top`, or a descendant of it.
pub spec fn is_within(parents: [Size], node: Int, top: Int) -> Bool {
  claim if result { 0 <= top <= node < parents.size }
  decreases node

  if not 0 <= node < parents.size { return false }
  node == top or (parents[node] < node and is_within(parents, parents[node], top))
}

// The nearest node that declares a prefix, looking first at `node` and then at its ancestors.
pub spec fn declarer(parents: [Size], declared: [Bindings], node: Int, prefix: Text) -> Int? {
  claim if result is some(found) {
    0 <= found <= node and found < declared.size and declared[found].has(prefix)
  }

  decreases node

  if not (0 <= node < parents.size and node < declared.size) { return none }
  if declared[node].has(prefix) { return node }
  if parents[node] >= node { return none }
  declarer(parents, declared, parents[node], prefix)
}

// The namespace that a prefix stands for on a node.
pub spec fn meaning(parents: [Size], declared: [Bindings], node: Int, prefix: Text) -> Text? {
  declared[try declarer(parents, declared, node, prefix)].get(prefix)
}

// Each name that resolved in the earlier outline is still there, and has the same namespace.
pub spec fn Outline.keeps_meanings(self, earlier: Outline) -> Bool {
  @parents == earlier.parents and every node in 0..@parents.size {
    @used[node].size == earlier.used[node].size and every at, prefix in earlier.used[node] {
      if meaning(earlier.parents, earlier.declared, node, prefix) is some(namespace) {
        meaning(@parents, @declared, node, @used[node][at]) == namespace
      }
    }
  }
}

// The tree's surroundings aren't ours to change, so no name may come to depend on a change there.
pub spec fn Outline.keeps_surroundings(self, earlier: Outline) -> Bool {
  every prefix: Text {
    @declared[outside].get(prefix) == earlier.declared[outside].get(prefix)
  }
}

// Each pinned prefix is declared exactly as it was, and the names that had it still do.
pub spec fn Outline.keeps_pins(self, earlier: Outline, pinned: Set<Text>) -> Bool {
  @parents == earlier.parents and every node in 0..@parents.size {
    (every prefix: Text {
      if pinned.has(prefix) {
        @declared[node].get(prefix) == earlier.declared[node].get(prefix)
      }
    })
      and @used[node].size == earlier.used[node].size
      and every at, prefix in earlier.used[node] {
        if pinned.has(prefix) { @used[node][at] == prefix }
      }
  }
}

// A node that has nowhere to keep a declaration isn't given one.
pub spec fn Outline.keeps_bare_nodes(self, earlier: Outline) -> Bool {
  @can_declare == earlier.can_declare and every node in root..@parents.size {
    if not @can_declare[node] and earlier.declared[node].is_empty() { @declared[node].is_empty() }
  }
}
