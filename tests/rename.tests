import prefixes { Rules, rename_clashes }
import ./helpers/sample { Sample, pinning, tree }

fn renamed(text: Str, rules: Rules = Rules {}) -> Sample {
  var document = tree(text)
  rename_clashes(edit document, rules)
  document
}

test "the first namespace keeps a prefix, and each other one gets its own" {
  expect renamed("(a=X a (a=Y a (a=X a) (a)) (a=Z a) (a=Y a))")
    == tree("(a=X a (a2=Y a2 (a=X a) (a2)) (a3=Z a3) (a2=Y a2))")
}

test "branches that are side by side can clash" {
  expect renamed("((a=X a) (a=Y a))") == tree("((a=X a) (a2=Y a2))")
}

test "a prefix that the namespace already has is used before a new one is made" {
  expect renamed("(a=X (a=Y a) (b=Y b))") == tree("(a=X (b=Y b) (b=Y b))")
  expect renamed("(a=X (a=Y b=Y a b))") == tree("(a=X (b=Y b b))")
}

test "two prefixes can swap on one node" {
  expect renamed("(a=X b=Y (a=Y b=X a b))") == tree("(a=X b=Y (b=Y a=X b a))")
}

test "a swap doesn't disturb a prefix that's like the spare ones it goes through" {
  expect renamed("(a=X b=Y (a=Y b=X ns1=Z ns2=W a ns1 b ns2))")
    == tree("(a=X b=Y (b=Y a=X ns1=Z ns2=W b ns1 a ns2))")
}

test "a new prefix isn't one that's declared later, pinned or built in" {
  rules = Rules { pinned: Set.of(["a3"]), built_in: Map.of_pairs([("a4", "W")]) }
  expect renamed("(a=X (a=Y a) (a2=Z a2))", rules) == tree("(a=X (a5=Y a5) (a2=Z a2))")
}

test "a name can gain a prefix, but never loses one" {
  expect renamed("(_=X _ (_=Y _))") == tree("(_=X _ (ns2=Y ns2))")
  expect renamed("(_=Y a=X (a=Y a))") == tree("(_=Y a=X (a2=Y a2))")
}

test "a pinned or built-in prefix keeps all its meanings" {
  expect renamed("(a=X a (a=Y a))", pinning("a")) == tree("(a=X a (a=Y a))")
  expect renamed("(a (a=Y a))", Rules { built_in: Map.of_pairs([("a", "X")]) })
    == tree("(a (a=Y a))")
}
