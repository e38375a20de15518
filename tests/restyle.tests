import prefixes { Change, Problem, Rules, restyle, tidy }
import ./helpers/sample { Sample, pairs, pinning, tree }

// Returns the restyled document, and its changes written as "old namespace new".
fn restyled(text: Str, style: Str = "", rules: Rules = Rules {}) -> (Sample, List<Text>) {
  var document = tree(text)
  changes = restyle(edit document, pairs(style), rules)
  (document, changes.map(each => "{written(each.old_prefix)} {each.namespace} {each.new_prefix}"))
}

fn written(prefix: Text) -> Text {
  if prefix.is_empty() { "_" } else { prefix }
}

test "a namespace's names all take its first prefix" {
  expect restyled("(soap=S soap (ns1=O ns1) (ns2=O ns2) (o=O o))")
    == (tree("(soap=S ns1=O soap (ns1) (ns1) (ns1))"), ["ns2 O ns1", "o O ns1"])
}

test "a prefix that's unused, or that its namespace doesn't need, is left for another" {
  expect restyled("(z=X a=X b=X a b (b=Y b) (a=Z a))")
    == (tree("(a=X a a (b=Y b) (a2=Z a2))"), ["b X a", "a Z a2"])
  expect restyled("(a=X a2=X a a2 (a=Y a))") == (tree("(a=X a a (a2=Y a2))"), ["a2 X a", "a Y a2"])
}

test "declarations choose the prefix in their order, and changes are listed in the names' order" {
  expect restyled("(a=X b=X c=X c b a (b=X b) (c=X c))")
    == (tree("(a=X a a a (a) (a))"), ["c X a", "b X a"])
}

test "a new prefix is made from the first old one, and isn't taken later, pinned or built in" {
  rules = Rules { pinned: Set.of(["b3"]), built_in: Map.of_pairs([("b4", "W")]) }
  expect restyled("(a=X b=V a b (b=Y b) (a=Y a) (b2=Z b2))", "", rules)
    == (tree("(a=X b=V b5=Y a b (b5) (b5) (b2=Z b2))"), ["b Y b5", "a Y b5"])
}

test "a declaration that's only moved or removed isn't a change" {
  expect restyled("(c=Z (a=X a) (a=X a))") == (tree("(a=X (a) (a))"), [])
}

test "as in tidying, a node that ends up with the declarations that it had keeps their order" {
  text = "(a=X b=Y b (a=X a) (a=X a))"
  var tidied = tree(text)
  tidy(edit tidied)
  expect tidied == tree("(a=X b=Y b (a) (a))") and restyled(text) == (tidied, [])
}

test "a pinned, built-in or empty prefix is kept, and isn't given to other names" {
  expect restyled("(a=X a (b=X b) (c=X c))", "", pinning("a"))
    == (tree("(a=X b=X a (b) (b))"), ["c X b"])
  expect restyled("(a (b=X b))", "", Rules { built_in: Map.of_pairs([("a", "X")]) })
    == (tree("(a (b=X b))"), [])
  expect restyled("(_=X _ (b=X b) (_=X _))") == (tree("(_=X _ (b=X b) (_))"), [])
}

test "a name that loses the empty prefix in a clash shares its namespace's, or gets ns2" {
  expect restyled("(_=X _ (_=Y _))") == (tree("(_=X _ (ns2=Y ns2))"), ["_ Y ns2"])
  expect restyled("(_=X _ (_=Y _) (b=Y b))") == (tree("(_=X b=Y _ (b) (b))"), ["_ Y b"])
  expect restyled("(_=X _ (_=Y _) (a=Z a) (a=Y a))")
    == (tree("(_=X a2=Y _ (a2) (a=Z a) (a2))"), ["_ Y a2", "a Y a2"])
}

test "upper and lower case are different, in prefixes and in namespaces" {
  expect restyled("(a=X a (A=x A) (b=x b))") == (tree("(a=X A=x a (A) (A))"), ["b x A"])
}

test "what stops tidying stops restyling" {
  expect restyled("(a=X a (b))") fails Problem { path: [0], reason: :undeclared("b") }
  expect restyled("(b (a=X a=Y))") fails Problem { path: [0], reason: :ambiguous("a") }
}

test "a namespace in the style takes its prefix, and restyling again changes nothing" {
  once = "(soap=S o=O soap (o) (o) (o))"
  expect restyled("(soap=S soap (ns1=O ns1) (ns2=O ns2) (o=O o))", "o=O")
    == (tree(once), ["ns1 O o", "ns2 O o"])
  expect restyled(once, "o=O") == (tree(once), [])
}

test "a style can swap two prefixes" {
  var document = tree("(a=X b=Y a b)")
  expect restyle(edit document, pairs("a=Y b=X")) == [
    Change { old_prefix: "a", namespace: "X", new_prefix: "b" },
    Change { old_prefix: "b", namespace: "Y", new_prefix: "a" },
  ]

  expect document == tree("(b=X a=Y b a)")
}

test "no other namespace keeps or gets a style's prefix, even one that the document doesn't need" {
  expect restyled("(o=P o (ns1=O ns1))", "o=O o2=Q")
    == (tree("(o3=P o3 (o=O o))"), ["o P o3", "ns1 O o"])
  expect restyled("(o=P o)", "o=O") == (tree("(o2=P o2)"), ["o P o2"])
}

test "a namespace in the style leaves its old prefix for another" {
  expect restyled("(a=S a (a=O a))", "s=S") == (tree("(s=S s (a=O a))"), ["a S s"])
  expect restyled("(_=S _ (_=O _))", "s=S") == (tree("(s=S s (_=O _))"), ["_ S s"])
}

test "a style gives a default namespace a prefix, unless the empty one is pinned" {
  page = "(_=S _ (_=O _ xml (_= _)) (p=S p))"
  expect restyled(page, "o=O", Rules.xml())
    == (tree("(_=S _ (o=O o xml (_= _)) (p=S p))"), ["_ O o"])
  expect restyled(page, "o=O s=S", Rules.xml())
    == (tree("(s=S s (o=O o xml (_)) (s))"), ["_ S s", "_ O o", "p S s"])
  expect restyled(page, "o=O s=S", Rules.xml(pinned: [""]))
    == (tree("(_=S _ (_=O _ xml (_= _)) (s=S s))"), ["p S s"])
}

test "a bad style is refused before the document's own problem, and nothing changes" {
  (style, prefix) =
    each(("a=X a=Y", "a"), ("a=X b=X", "b"), ("_=X", ""), ("xml=X", "xml"), ("n=", "n"))

  var document = tree("(b=X b (c))")
  expect restyle(edit document, pairs(style), Rules.xml()) fails Problem {
    path: [],
    reason: :bad_style(prefix),
  }

  expect document == tree("(b=X b (c))")
}

test "a style can't have the empty prefix, even if that isn't built in" {
  expect restyled("()", "_=X") fails Problem { path: [], reason: :bad_style("") }
  expect "{Problem { path: [], reason: :bad_style("a") }}"
    == "the style can't have the prefix \"a\" for its namespace"
}

test "the same pair twice counts once" {
  expect restyled("(b=X b)", "a=X a=X") == (tree("(a=X a)"), ["b X a"])

  var document = tree("(b=X b (c))")
  expect restyle(edit document, pairs("a=X a=X"), Rules.xml()) fails Problem {
    path: [0],
    reason: :undeclared("c"),
  }

  expect document == tree("(b=X b (c))")
}

test "a style can name a pinned prefix, and a declaration that gets it is never lifted" {
  rules = Rules { pinned: Set.of(["xs", "old"]) }
  expect restyled("(r=R r (xs=D (ns1=D ns1)) (ns2=D ns2) (old=D old))", "xs=D", rules)
    == (tree("(r=R r (xs=D (xs)) (xs=D xs) (old=D old))"), ["ns1 D xs", "ns2 D xs"])
  expect restyled("((a=D a) (a=D a))", "xs=D", rules) == (tree("((xs=D xs) (xs=D xs))"), ["a D xs"])
}

test "a declaration that gets a pinned prefix is dropped if it's a repeat, and no pinned one is" {
  (before, after) = each(
    ("(a=D a (a=D a))", "(xs=D xs (xs))"),
    ("(a=D (xs=D a))", "(xs=D (xs=D xs))"),
    ("(xs=D (xs=D (a=D a)))", "(xs=D (xs=D (xs)))"),
    ("(a=D b=Y xs=D a b)", "(b=Y xs=D xs b)"),
  )

  expect restyled(before, "xs=D", pinning("xs")) == (tree(after), ["a D xs"])
}

test "a name can't take a pinned prefix that has another namespace anywhere" {
  var document = tree("(a=D a (xs=E))")
  expect restyle(edit document, pairs("xs=D"), pinning("xs")) fails Problem {
    path: [0],
    reason: :pin_clash("xs"),
  }

  expect document == tree("(a=D a (xs=E))")
  expect "{Problem { path: [0], reason: :pin_clash("xs") }}"
    == "the style needs the pinned prefix \"xs\", which has another namespace at /0"
}

test "a pinned prefix may have another namespace if no name has to take it" {
  text = each("(a=F a (xs=E))", "(xs=D xs (xs=E xs))", "(old=D old (xs=E))")
  rules = Rules { pinned: Set.of(["xs", "old"]) }
  expect restyled(text, "xs=D", rules) == (tree(text), [])
  expect restyled("(a=D (xs=E))", "xs=D", rules) == (tree("((xs=E))"), [])
}

test "the first clash with a pin is reported, and only if there's no other problem" {
  rules = Rules { pinned: Set.of(["x", "y"]) }
  expect restyled("(a=D b=F a b (x=D (y=E x=E)) (x=E))", "x=D y=F", rules) fails Problem {
    path: [0, 0],
    reason: :pin_clash("y"),
  }

  expect restyled("(a=D a (x=E) (c))", "x=D", rules) fails Problem {
    path: [1],
    reason: :undeclared("c"),
  }
}

test "under XML's rules, a style can't have xmlns, or its namespace" {
  (style, prefix) = each(("xmlns=A", "xmlns"), ("b=http://www.w3.org/2000/xmlns/", "b"))
  var document = tree("(a=A _ a)")
  expect restyle(edit document, pairs(style), Rules.xml()) fails Problem {
    path: [],
    reason: :bad_style(prefix),
  }

  expect document == tree("(a=A _ a)")
}
