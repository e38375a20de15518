// Laws about several calls, which no one function's claims can state.

import ./prefixes { Node, Problem, Rules, tidy }

// If a document can be tidied, it can be tidied again, and that leaves it exactly as it was.
pub fn tidying_twice_changes_nothing<T: Node>(edit document: T, rules: Rules) -> ProofOnly<Bool>
    fails Problem {
  claim if succeeds { result }

  tidy(edit document, rules)
  spec once = document
  tidy(edit document, rules) catch _ { return proof_only(false) }
  proof_only(identical(document, once))
}
