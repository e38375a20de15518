import prefixes { Problem, Rules, remove_unused }
import ./helpers/sample { Sample, pinning, tree }

fn without_unused(text: Str, rules: Rules = Rules {}) -> Sample {
  var document = tree(text)
  remove_unused(edit document, rules)
  document
}

test "only the declarations that a name refers to stay, in their order" {
  expect without_unused("(c=Z b=Y a=X (d=W (a)) (c))") == tree("(c=Z a=X ((a)) (c))")
}

test "a declaration that's hidden wherever its prefix is used is unused" {
  expect without_unused("(a=X (a=Y a) (a=X a))") == tree("((a=Y a) (a=X a))")
}

test "a pinned prefix stays, though it's unused" {
  expect without_unused("(a=X b=Y (a=Z))", pinning("a")) == tree("(a=X (a=Z))")
}

test "a document with an undeclared prefix is left as it was" {
  var document = tree("(a=X (b))")
  expect remove_unused(edit document) fails Problem { path: [0], reason: :undeclared("b") }
  expect document == tree("(a=X (b))")
}
