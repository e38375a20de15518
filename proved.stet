// Laws about several calls, which no one function's claims can state.

import ./prefixes { Declaration, Node, Problem, Rules, extract, gather, resolve, restyle, tidy }

// If a document can be tidied, it can be tidied again, and that leaves it exactly as it was.
pub fn tidying_twice_changes_nothing<T: Node>(edit document: T, rules: Rules) -> ProofOnly<Bool>
    fails Problem {
  claim if succeeds { result }

  tidy(edit document, rules)
  spec once = document
  tidy(edit document, rules) catch _ { return proof_only(false) }
  proof_only(identical(document, once))
}

// A restyled document can be restyled again, or tidied, and either leaves it exactly as it was.
pub fn restyling_leaves_nothing_to_do<T: Node>(
  edit document: T,
  style: [Declaration],
  rules: Rules,
) -> ProofOnly<Bool> fails Problem {
  claim if succeeds { result }

  _ = restyle(edit document, style, rules)
  spec once = document
  changes = restyle(edit document, style, rules) catch _ { return proof_only(false) }
  spec twice = document
  tidy(edit document, rules) catch _ { return proof_only(false) }
  proof_only(changes.is_empty() and identical(twice, once) and identical(document, once))
}

// A gathered document can be gathered again, or tidied, and either leaves it exactly as it was.
pub fn gathering_leaves_nothing_to_do<T: Node>(edit document: T, rules: Rules) -> ProofOnly<Bool>
    fails Problem {
  claim if succeeds { result }

  gather(edit document, rules)
  spec once = document
  gather(edit document, rules) catch _ { return proof_only(false) }
  spec twice = document
  tidy(edit document, rules) catch _ { return proof_only(false) }
  proof_only(identical(twice, once) and identical(document, once))
}

// Whatever is extracted can be resolved with no document around it.
pub fn an_extracted_branch_stands_alone<T: Node + Copy>(
  document: T,
  path: [Int],
  rules: Rules,
) -> Bool fails Problem {
  claim if succeeds { result }

  branch = extract(document, path, rules)
  _ = resolve(branch, rules) catch _ { return false }
  true
}
