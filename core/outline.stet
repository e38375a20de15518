// An outline is a flat copy of a tree's declarations and prefixes. Every operation works on one, so
// none of them needs to know the user's types, or to recurse.

part outline/bindings, outline/paths, outline/resolve, outline/redundant, outline/naming
part outline/unused, outline/rename, outline/lift, outline/relocate, outline/restyle, outline/gather
part promises/outline/shape, promises/outline/meanings
part promises/outline/tidy, promises/outline/restyle, promises/outline/gather
part proofs/outline/shape, proofs/outline/meanings, proofs/outline/redundant, proofs/outline/naming
part proofs/outline/rename, proofs/outline/lift, proofs/outline/tidy
part proofs/outline/relocate, proofs/outline/restyle, proofs/outline/gather

import ../prefixes { Change }
import ./promises/documents { are_distinct_renames, changed_prefix }
import ./style { Style }

// Nodes are numbered in document order. The first isn't in the tree: it stands for the tree's
// surroundings, and declares whatever is in scope there.
pub const outside = 0
pub const root = 1

pub type Outline {
  pub readonly parents: List<Size>,
  // Where each node is among its parent's children, and how many it has itself.
  pub readonly positions: List<Size>,
  pub readonly child_counts: List<Size>,
  children: ProofOnly<List<List<Size>>>,
  pub readonly declared: List<Bindings>,
  // The prefix of each name on each node.
  pub readonly used: List<List<Text>>,
  pub readonly can_declare: List<Bool>,
}
  claim is_tree(@parents) and is_in_document_order(@parents)
  claim every node in root + 1..@parents.size { @parents[node] != outside }
  claim @declared.size == @parents.size
    and @used.size == @parents.size
    and @can_declare.size == @parents.size
  claim @used[outside].is_empty()
  claim @positions.size == @parents.size and @child_counts.size == @parents.size
  claim are_linked(@parents, @positions, @child_counts, @children)

pub fn Outline.new(take surroundings: Bindings) -> Outline {
  Outline {
    parents: [outside],
    positions: [0],
    child_counts: [0],
    children: proof_only([[]]),
    declared: [surroundings],
    used: [[]],
    can_declare: [false],
  }
}

// Adds the next node in document order, and returns its number.
pub inline fn Outline.add(
  edit self,
  parent: Size,
  take declared: Bindings,
  take used: List<Text>,
  can_declare: Bool = true,
) -> Size {
  require parent < @parents.size and (parent != outside or @parents.size == root)

  var open: Size = @parents.size - 1
  while open > parent {
    invariant is_open(@parents, open)
    decreases open

    open = @parents[open]
  }

  if open != parent { panic("nodes are added in document order") }

  node = @parents.size
  @parents.push(parent)
  @positions.push(@child_counts[parent])
  @child_counts[parent] += 1
  @child_counts.push(0)
  @children = proof_only(@children.with_item_at(parent, @children[parent] + [node]) + [[]])
  @declared.push(declared)
  @used.push(used)
  @can_declare.push(can_declare)
  node
}

// The order matters. An unused declaration mustn't cause a rename, and a clash would stop a lift.
pub fn Outline.tidy(edit self, pinned: Set<Text>, reserved: Set<Text>) {
  spec pins_are_reserved = every prefix in pinned { reserved.has(prefix) }
  claim @keeps_meanings(old self) and @keeps_surroundings(old self) and @keeps_bare_nodes(old self)
  claim if pins_are_reserved { @keeps_pins(old self, pinned) }

  // Together, these say that tidying a second time changes nothing.
  claim if pins_are_reserved { @is_tidy(pinned, reserved) }
  claim if (old self).is_tidy(pinned, reserved) { identical(self, old self) }

  @remove_unused(pinned)
  spec trimmed = self
  @rename_clashes(reserved)
  spec renamed = self
  @lift_repeated(pinned)
  proof if pins_are_reserved {
    nothing_becomes_unused(trimmed, renamed, self, pinned, reserved)
  }
}
