// Connects the user's own trees to outlines. A tree may have any depth, so any recursion is
// bounded.

part trees/read, trees/write, trees/check, trees/walk, trees/insert
part proofs/trees/documents, proofs/trees/mirroring, proofs/trees/changes
part proofs/trees/tidy, proofs/trees/restyle, proofs/trees/gather

import ../prefixes { Change, Declaration, Name, Node, Problem, Rules }
import ./promises/documents {
  declared_on, has_name, has_problem, is_ambiguous, is_well_formed, namespace_above, namespace_at,
  node_at,
}
import ./outline as outlines { Bindings, Outline, is_open, meaning, outside, root }
import ./style { Style }
