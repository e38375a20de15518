// A name in an attribute's value, as in type="Order", may rely on the default namespace.

import prefixes { Rules, gather, restyle, tidy }
import ./helpers/sample { Sample, pairs, tree }

fn tidied(text: Str, rules: Rules = Rules.xml()) -> Sample {
  var document = tree(text)
  tidy(edit document, rules)
  document
}

fn gathered(text: Str, rules: Rules = Rules.xml()) -> Sample {
  var document = tree(text)
  gather(edit document, rules)
  document
}

// In each of these, the first child has such a value, and doesn't report it.
const schema: Text = "(xs=XS _=MINE xs (xs))"
const list: Text = "(s=S s (s) (_=O _))"

test "a value that the package can't see may lose its default namespace, or gain one" {
  expect tidied(schema) == tree("(xs=XS xs (xs))")
  expect gathered(list) == tree("(s=S _=O s (s) (_))")
}

test "pinning the empty prefix keeps such a value's meaning" {
  expect tidied(schema, Rules.xml(pinned: [""])) == tree(schema)
  expect gathered(list, Rules.xml(pinned: [""])) == tree(list)
}

test "so does reporting and renaming its empty prefix" {
  expect tidied("(xs=XS _=MINE xs (xs _))") == tree("(xs=XS _=MINE xs (xs _))")
  expect gathered("(s=S s (s _) (_=O _))") == tree("(s=S s (s _) (_=O _))")

  var document = tree("(xs=XS _=MINE xs (xs _))")
  _ = restyle(edit document, pairs("m=MINE"), Rules.xml())
  expect document == tree("(xs=XS m=MINE xs (xs m))")
}
