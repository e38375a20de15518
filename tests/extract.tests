import prefixes { Problem, Rules, extract, scope_at }
import random
import ./helpers/model { random_rules, random_tree, views }
import ./helpers/sample { pinning, tree }

test "a branch takes the declarations that it uses, and no others" {
  document = tree("(a=X b=Y c=Z (b=W (d=V a (b) (c=U c))))")
  expect extract(document, [0, 0]) == tree("(d=V a=X b=W a (b) (c=U c))")
  expect extract(document, []) == document
}

test "a branch takes each pinned prefix that's in scope, though it's unused" {
  expect extract(tree("(a=X b=Y (()))"), [0], pinning("a")) == tree("(a=X ())")
  expect extract(tree("(a=X (a=Y))"), [0], pinning("a")) == tree("(a=Y)")
}

test "a branch only declares a built-in prefix that has been given another meaning" {
  rules = Rules { built_in: Map.of_pairs([("a", "X"), ("b", "Y")]) }
  expect extract(tree("(b=Z (a b))"), [0], rules) == tree("(b=Z a b)")
}

test "an undeclared prefix in the branch has the document's path, and one elsewhere is no matter" {
  document = tree("((z) (a=X (a) (() (b))))")
  expect extract(document, [1]) fails Problem { path: [1, 1, 1], reason: :undeclared("b") }
  expect extract(document, [1, 0]) == tree("(a=X a)")
}

test "a contradiction is reported, whether it's above the branch or in it" {
  expect extract(tree("((a=X a=Y (a)))"), [0, 0]) fails Problem {
    path: [0],
    reason: :ambiguous("a"),
  }

  expect extract(tree("(((a=X a=Y)))"), [0]) fails Problem { path: [0, 0], reason: :ambiguous("a") }
}

test "a path has to lead to a node" {
  path: List<Int> = each([1].list(), [-1].list(), [0, 0].list(), [Int.max_value()].list())
  expect extract(tree("(())"), path) fails Problem { path, reason: :no_such_place }
  expect scope_at(tree("(())"), path) fails Problem { path, reason: :no_such_place }
}

test "a root that can't declare is refused only if it would have to" {
  document = tree("(a=X (! (a)) (! (b=Y b)))")
  expect extract(document, [0]) fails Problem { path: [0], reason: :cannot_declare("a") }
  expect extract(document, [1]) == tree("(! (b=Y b))")
}

test "a root that can't declare is refused under a pinned declaration, though it has no names" {
  document = tree("(xs=D s=S s (!))")
  expect extract(document, [0], pinning("xs")) fails Problem {
    path: [0],
    reason: :cannot_declare("xs"),
  }

  expect extract(document, [0]) == tree("(!)")
}

test "an undeclared prefix is no matter to a node's scope" {
  expect scope_at(tree("(a=X q (q))"), [0]) == Map.of_pairs([("a", "X")])
}

test "each node's scope is as the model says" (seed: u64) {
  var rng = random.new(seed)
  rules = random_rules(edit rng)
  document = random_tree(edit rng, rules)
  for view in views(document, rules) {
    expect scope_at(document, view.path, rules)
      == Map.of_pairs(view.scope.map((prefix, found) => (prefix, found.0)))
  }
}

test "every branch of a random tree keeps its meanings, pins and content when it stands alone" (
  seed: u64,
) {
  var rng = random.new(seed)
  rules = random_rules(edit rng)
  document = random_tree(edit rng, rules)
  all = views(document, rules)
  for place in all {
    branch = extract(document, place.path, rules) catch problem {
      :cannot_declare(prefix) = problem.reason else fail problem
      expect place.is_bare and place.meaning(prefix) != rules.built_in.get(prefix)
      continue
    }

    before = all.filter(view => view.is_under(place.path))
    after = views(branch, rules)
    expect after.map(view => (place.path + view.path, view.used, view.meanings()))
      == before.map(view => (view.path, view.used, view.meanings()))
    for at, was in before {
      expect after[at].content == was.content and after[at].is_bare == was.is_bare
      expect not was.is_bare or after[at].declared.is_empty()
      expect rules.pinned.all(prefix => after[at].meaning(prefix) == was.meaning(prefix))
      expect after[at].declared.first_items(was.declared.size) == was.declared
    }
  }
}
