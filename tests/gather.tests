import prefixes { Problem, Rules, extract, gather, restyle, tidy }
import ./helpers/sample { Sample, pairs, pinning, tree }

// Also checks that gathering again, or tidying afterward, changes nothing.
fn gathered(text: Str, rules: Rules = Rules {}) -> Sample {
  var document = tree(text)
  gather(edit document, rules)

  once = copy document
  gather(edit document, rules)
  expect document == once
  tidy(edit document, rules)
  expect document == once
  document
}

test "declarations go to the root however deep they are, and come back with an extracted branch" {
  document = gathered("(s=S s (s (w=W w)) (o=O o (u=U u)))")
  expect document == tree("(s=S w=W o=O u=U s (s (w)) (o (u)))")
  expect extract(document, [1]) == tree("(o=O u=U o (u))")
}

test "the document is tidied first" {
  expect gathered("(r=R r (z=Z a=X a) (a=Y a) (a=X a))") == tree("(r=R a=X a2=Y r (a) (a2) (a))")
}

test "what tidying lifts to the root comes before what's moved there" {
  expect gathered("(r=R r (b=Y b) (a=X a) (a=X a))") == tree("(r=R a=X b=Y r (b) (a) (a))")
}

test "the order is the tidied document's, where a node that loses and regains one keeps its order" {
  expect gathered("(a=X b=Y b (a=X a) (a=X a) (c=Z c))") == tree("(a=X b=Y c=Z b (a) (a) (c))")
  expect gathered("((a=X b=Y b (a=X a) (a=X a)))") == tree("(a=X b=Y (b (a) (a)))")
}

test "a declaration that tidying takes from the root comes back after the root's own" {
  expect gathered("(a=X b=Y b (a=X a))") == tree("(b=Y a=X b (a))")
}

test "two prefixes for one namespace both go to the root, unless it's restyled first" {
  text = "(r=R r (r (a=X a) (b=X b)))"
  expect gathered(text) == tree("(r=R a=X b=X r (r (a) (b)))")

  var document = tree(text)
  _ = restyle(edit document, pairs("x=X"))
  gather(edit document)
  expect document == tree("(r=R x=X r (r (x) (x)))")
}

test "a pinned declaration stays on its node" {
  expect gathered("((xs=D a=X xs a) (xs=D))", pinning("xs")) == tree("(a=X (xs=D xs a) (xs=D))")
}

test "a root that can't declare is given nothing, and other such nodes are passed over" {
  expect gathered("(! (z=Z (a=X a) (a=X a) (b=Y b)))") == tree("(! (a=X b=Y (a) (a) (b)))")
  expect gathered("((! (a=X a)))") == tree("(a=X (! (a)))")
}

test "tidying's problems are reported, and the document is left as it was" {
  (text, problem) = each(
    ("(r=R r (a=X a) (c))", Problem { path: [1], reason: :undeclared("c") }),
    ("(z=Z (c) (a=X a=Y a))", Problem { path: [1], reason: :ambiguous("a") }),
    // Moving a to the root would hide this one.
    ("((a=X a) (a))", Problem { path: [1], reason: :undeclared("a") }),
  )

  var document = tree(text)
  expect gather(edit document) fails Problem { path: problem.path, reason: problem.reason }
  expect document == tree(text)
}

test "a default namespace goes to the root" {
  expect gathered("(s=S s (s (_=O _ (_ xml)) (_=O _)))", Rules.xml())
    == tree("(s=S _=O s (s (_ (_ xml)) (_)))")
}

test "a default namespace stays if it would capture a name that's in no namespace" {
  expect gathered("(_ (_=O a=X _ a) (_=O _))", Rules.xml()) == tree("(a=X _ (_=O _ a) (_=O _))")
  expect gathered("((_=O _) (_=O _) ((_)))", Rules.xml()) == tree("((_=O _) (_=O _) ((_)))")

  // Tidying removes this declaration, and then the name has the built-in meaning.
  expect gathered("((_=O _) (_= _))", Rules.xml()) == tree("((_=O _) (_))")
}

test "a name in no namespace doesn't hold back a default one that it's declared out of" {
  expect gathered("((_=O _ (_= _)))", Rules.xml()) == tree("(_=O (_ (_= _)))")
}

test "a default namespace stays if it's pinned, or the root has another" {
  expect gathered("((_=O _) (_=O _))", Rules.xml(pinned: [""])) == tree("((_=O _) (_=O _))")
  expect gathered("(_=S _ (_=O _) (_=O _))", Rules.xml()) == tree("(_=S _ (_=O _) (_=O _))")
}

test "a default namespace that the root doesn't use makes room for another" {
  expect gathered("(_=S (_=O _) (_=O _))", Rules.xml()) == tree("(_=O (_) (_))")
}

test "a default namespace stays under a different one, even if the root gets the same" {
  expect gathered("((_=A _ (_=B _ (_=A _))))", Rules.xml()) == tree("(_=A (_ (_=B _ (_=A _))))")
}

test "of several default namespaces, the root gets the one that moves the most, or else the first" {
  expect gathered("(s=S s (_=A _) (b=Y b) (_=B _) (_=B _))", Rules.xml())
    == tree("(s=S b=Y _=B s (_=A _) (b) (_) (_))")
  expect gathered("((_=A _) (_=B _) (_=B _) (_=A _))", Rules.xml())
    == tree("(_=A (_) (_=B _) (_=B _) (_))")

  // Those that can't move don't count, for the choice or for the order.
  expect gathered("((_=A _ (_=B _) (_=B _)) (_=B _))", Rules.xml())
    == tree("(_=A (_ (_=B _) (_=B _)) (_=B _))")
  expect gathered("((_=A _ (_=B _)) (b=Y b) (_=B _) (_=B _))", Rules.xml())
    == tree("(b=Y _=B (_=A _ (_=B _)) (b) (_) (_))")
}

test "any other built-in prefix is treated like the empty one" {
  rules = Rules { built_in: Map.of_pairs([("a", "X"), ("b", "X")]) }
  expect gathered("(a (a=Y b=Y a b))", rules) == tree("(b=Y a (a=Y a b))")
}

test "an empty prefix that isn't built in is treated like any other" {
  expect gathered("((_=A _) (_=B _) (_=B _))") == tree("(ns2=B _=A (_) (ns2) (ns2))")
}

test "under a document node, the top element gathers" {
  expect gathered("(! (!) (s=S s (w=W w) (_=O _) (_=O _)))", Rules.xml())
    == tree("(! (!) (s=S w=W _=O s (w) (_) (_)))")
}

test "each highest node that can declare gathers its own branch, once the whole is tidied" {
  expect gathered("(! (s=S s (a=X a) (_=A _)) (! (s=S s (a=Y a) (_=B _))))", Rules.xml())
    == tree("(! (s=S a=X _=A s (a) (_)) (! (s=S a2=Y _=B s (a2) (_))))")
}

test "names and declarations in one such branch don't count in another" {
  expect gathered(
    "(! _ (_ (_=A _)) ((_=A _) (_=A _) (_=A _)) ((_=A _) (_=B _) (_=B _)))",
    Rules.xml(),
  ) == tree("(! _ (_ (_=A _)) (_=A (_) (_) (_)) (_=B (_=A _) (_) (_)))")
}

test "a declaration above such a branch stays, and only holds back one that would capture its names" {
  expect gathered("(! _=D a=X _ ((_=O _ a)) (_ (_=O _)))", Rules.xml())
    == tree("(! _=D a=X _ (_=O (_ a)) (_ (_=O _)))")
}
