import prefixes { Problem, Rules, extract, gather, restyle, tidy }
import ./sample { Sample, pairs, pinning, tree }

// Also checks that gathering again, or tidying afterward, changes nothing.
fn gathered(text: Str, rules: Rules = Rules {}) -> Sample {
  var document = tree(text)
  gather(edit document, rules)

  once = copy document
  gather(edit document, rules)
  expect document == once
  tidy(edit document, rules)
  expect document == once
  document
}

test "declarations go to the root however deep they are, and come back with an extracted branch" {
  document = gathered("(s=S s (s (w=W w)) (o=O o (u=U u)))")
  expect document == tree("(s=S w=W o=O u=U s (s (w)) (o (u)))")
  expect extract(document, [1]) == tree("(o=O u=U o (u))")
}

test "the document is tidied first" {
  expect gathered("(r=R r (z=Z a=X a) (a=Y a) (a=X a))") == tree("(r=R a=X a2=Y r (a) (a2) (a))")
}

test "what tidying lifts to the root comes before what's moved there" {
  expect gathered("(r=R r (b=Y b) (a=X a) (a=X a))") == tree("(r=R a=X b=Y r (b) (a) (a))")
}

test "the order is the tidied document's, where a node that loses and regains one keeps its order" {
  expect gathered("(a=X b=Y b (a=X a) (a=X a) (c=Z c))") == tree("(a=X b=Y c=Z b (a) (a) (c))")
  expect gathered("((a=X b=Y b (a=X a) (a=X a)))") == tree("(a=X b=Y (b (a) (a)))")
}

test "a declaration that tidying takes from the root comes back after the root's own" {
  expect gathered("(a=X b=Y b (a=X a))") == tree("(b=Y a=X b (a))")
}

test "two prefixes for one namespace both go to the root, unless it's restyled first" {
  text = "(r=R r (r (a=X a) (b=X b)))"
  expect gathered(text) == tree("(r=R a=X b=X r (r (a) (b)))")

  var document = tree(text)
  _ = restyle(edit document, pairs("x=X"))
  gather(edit document)
  expect document == tree("(r=R x=X r (r (x) (x)))")
}

test "a pinned declaration stays on its node" {
  expect gathered("((xs=D a=X xs a) (xs=D))", pinning("xs")) == tree("(a=X (xs=D xs a) (xs=D))")
}

test "a root that can't declare is given nothing, and other such nodes are passed over" {
  expect gathered("(! (z=Z (a=X a) (a=X a) (b=Y b)))") == tree("(! (a=X (a) (a) (b=Y b)))")
  expect gathered("((! (a=X a)))") == tree("(a=X (! (a)))")
}

test "tidying's problems are reported, and the document is left as it was" {
  (text, problem) = each(
    ("(r=R r (a=X a) (c))", Problem { path: [1], reason: :undeclared("c") }),
    ("(z=Z (c) (a=X a=Y a))", Problem { path: [1], reason: :ambiguous("a") }),
    // Moving a to the root would hide this one.
    ("((a=X a) (a))", Problem { path: [1], reason: :undeclared("a") }),
  )

  var document = tree(text)
  expect gather(edit document) fails Problem { path: problem.path, reason: problem.reason }
  expect document == tree(text)
}
