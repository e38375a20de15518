import prefixes { Problem, Rules, extract, gather, graft, tidy }
import random
import ./helpers/model { random_gap, random_rules, random_tree, views }
import ./helpers/sample { Sample, pinning, tree }

fn grafted(host: Str, path: [Int], branch: Str, rules: Rules = Rules {}) -> Sample {
  var document = tree(host)
  graft(edit document, path, tree(branch), rules)
  document
}

test "the branch goes where the path says" {
  expect grafted("(a=X (a) (a))", [0], "(!)") == tree("(a=X (!) (a) (a))")
  expect grafted("(a=X (a) (a))", [2], "(!)") == tree("(a=X (a) (a) (!))")
  expect grafted("(() (() (() ())))", [1, 1, 1], "(!)") == tree("(() (() (() (!) ())))")
}

test "the branch gives way where the document uses a prefix differently" {
  expect grafted("(a=X a)", [0], "(a=Y a (a))") == tree("(a=X a (a2=Y a2 (a2)))")
  expect grafted("(a=X a2=Z)", [0], "(a=Y a)") == tree("(a=X a2=Z (a3=Y a3))")
}

test "the branch uses the document's declarations where it can" {
  expect grafted("(a=X)", [0], "(a=X a)") == tree("(a=X (a))")
  expect grafted("(a=X b=Y)", [0], "(a=Y b=X a b)") == tree("(a=X b=Y (b a))")
}

test "a pinned prefix hides the document's, and isn't renamed or dropped" {
  expect grafted("(a=X a)", [0], "(a=Y a)", pinning("a")) == tree("(a=X a (a=Y a))")
  expect grafted("(a=X a)", [0], "(a=X a)", pinning("a")) == tree("(a=X a (a=X a))")
}

test "a built-in prefix is declared again if the document has given it another meaning" {
  rules = Rules { built_in: Map.of_pairs([("a", "X")]) }
  expect grafted("(a=Y a)", [0], "((a))", rules) == tree("(a=Y a (a=X (a)))")
  expect grafted("(a=Y a)", [0], "(! (a))", rules) fails Problem {
    path: [0],
    reason: :cannot_declare("a"),
  }
}

test "the document can't give a meaning to a name that had none" {
  var document = tree("(a=X a ())")
  expect graft(edit document, [0, 0], tree("(() (a))")) fails Problem {
    path: [0, 0, 1],
    reason: :undeclared("a"),
  }

  expect document == tree("(a=X a ())")
}

test "a path has to lead to a gap among a node's children" {
  path: List<Int> = each(List<Int>(), [2].list(), [-1].list(), [0, 1].list(), [1, 0].list())
  var document = tree("(())")
  expect graft(edit document, path, tree("()")) fails Problem { path, reason: :no_such_place }
  expect document == tree("(())")
}

test "a branch that's cut out and grafted back is as it was" {
  original = tree("(a=X b=Y (a (c=Z b c)) (b))")
  var document = copy original
  branch = extract(document, [0])
  document.below.remove(0)
  graft(edit document, [0], branch)
  expect document == original
}

test "tidying after a graft can rename the document's own prefix, unless it was gathered first" {
  host = "(r=R r (a=X a))"
  var tidied = grafted(host, [0], "(a=Y a)")
  tidy(edit tidied)
  expect tidied == tree("(r=R r (a=Y a) (a2=X a2))")

  var gathered = tree(host)
  gather(edit gathered)
  graft(edit gathered, [0], tree("(a=Y a)"))
  expect gathered == tree("(r=R a=X r (a2=Y a2) (a))")
  tidy(edit gathered)
  expect gathered == tree("(r=R a=X r (a2=Y a2) (a))")
}

test "the branch keeps its unused declarations, and they can cause a rename" {
  expect grafted("(r=R r)", [0], "(z=Z a=X (a=Y a))") == tree("(r=R r (z=Z a=X (a2=Y a2)))")
}

test "the document keeps a doubled declaration, and its undeclared prefix is no matter" {
  expect grafted("(a=X a=X q)", [0], "(a=X a)") == tree("(a=X a=X q (a))")
}

test "a contradiction above the gap is refused, and one elsewhere is no matter" {
  host = "((a=X a=Y ()))"
  var document = tree(host)
  expect graft(edit document, [0, 0, 0], tree("(b=B b)")) fails Problem {
    path: [0],
    reason: :ambiguous("a"),
  }

  expect document == tree(host)
  expect grafted(host, [1], "(b=B b)") == tree("((a=X a=Y ()) (b=B b))")
}

test "a random graft keeps the meanings and content of both trees, and the branch's pins" (
  seed: u64,
) {
  var rng = random.new(seed)
  rules = random_rules(edit rng)
  host = random_tree(edit rng, rules)
  branch = random_tree(edit rng, rules)
  path = random_gap(host, edit rng)
  parent = views(host, rules).first_where(view => view.path == path[..path.size - 1])
    else panic("a gap has a parent")

  var document = copy host
  graft(edit document, path, branch, rules) catch problem {
    :cannot_declare(prefix) = problem.reason else fail problem
    expect branch.is_bare and rules.built_in.has(prefix)
    expect parent.meaning(prefix) != rules.built_in.get(prefix) and document == host
    return
  }

  before = views(branch, rules)
  after = views(document, rules).filter(view => view.is_under(path))
  expect after.map(view => (view.path, view.meanings()))
    == before.map(view => (path + view.path, view.meanings()))
  for at, was in before {
    now = after[at]
    expect now.content == was.content and now.is_bare == was.is_bare
    expect not now.is_bare or now.declared.is_empty()
    for prefix in rules.pinned {
      expect now.declares(prefix) or not was.declares(prefix)
      expect now.meaning(prefix) == was.meaning(prefix) or was.meaning(prefix) is none
      expect now.used.map(each => each == prefix) == was.used.map(each => each == prefix)
    }

    for prefix, _ in parent.scope {
      expect now.meaning(prefix) == parent.meaning(prefix)
        or rules.pinned.has(prefix)
        or rules.built_in.has(prefix)
    }
  }

  remove_at(edit document, path)
  expect document == host
}

fn remove_at(edit node: Sample, path: [Int]) {
  if path.size == 1 {
    node.below.remove(path[0])
  } else {
    remove_at(edit node.below[path[0]], path[1..])
  }
}
