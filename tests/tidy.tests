import prefixes { Declaration, Problem, Rules, resolve, tidy }
import random
import ./helpers/calls { Call }
import ./helpers/model { View, random_rules, random_tree, rest_of, views }
import ./helpers/sample { Sample, pinning, tree }

fn tidied(take messy: Sample, rules: Rules = Rules {}) -> Sample {
  var document = messy
  tidy(edit document, rules)
  document
}

test "tidying removes, renames and lifts" {
  expect tidied(tree("(c=Z (a=X a) ((a=Y a) (a=Y a)) (a=X a))"))
    == tree("(a=X (a) (a2=Y (a2) (a2)) (a))")
}

test "an unused declaration doesn't cause a rename" {
  expect tidied(tree("(a=X (a=Y a))")) == tree("((a=Y a))")
}

test "a declaration becomes redundant when the unused one above it goes" {
  rules = Rules { built_in: Map.of_pairs([("a", "X")]) }
  expect tidied(tree("(a=Y (a=X a))"), rules) == tree("((a))")
}

test "the declarations of a node that can't declare are renamed and removed like any others" {
  expect tidied(tree("(a=X a (! a=Y z=Z a))")) == tree("(a=X a (! a2=Y a2))")
}

test "a doubled declaration is merged, even if it's pinned" {
  expect tidied(tree("(xs=D xs=D)"), pinning("xs")) == tree("(xs=D)")
}

test "names resolve as the model says" (seed: u64) {
  var rng = random.new(seed)
  rules = random_rules(edit rng)
  document = random_tree(edit rng, rules)
  expect resolve(document, rules).map(name => (name.path, name.prefix, some(name.namespace)))
    == views(document, rules)
      .flat_map(view => view.used.map(prefix => (view.path, prefix, view.meaning(prefix))))
}

// Tidying, or one of its three steps.
type Step = Call where it is not :restyle | :gather

test "no step changes a meaning, a pin or any content, or does more the second time" (
  seed: u64,
  steps: [Step; 3],
) {
  var rng = random.new(seed)
  rules = random_rules(edit rng)
  var document = random_tree(edit rng, rules)
  for step in steps {
    before = copy document
    step.apply(edit document, rules)
    expect_no_harm(views(before, rules), views(document, rules), rules)
    expect rest_of(document) == rest_of(before)

    once = copy document
    step.apply(edit document, rules)
    expect document == once
  }
}

test "every step reports an undeclared prefix, and leaves the document as it was" (
  seed: u64,
  step: Step,
) {
  var rng = random.new(seed)
  rules = random_rules(edit rng)
  var document = random_tree(edit rng, rules)
  path: List<Int> = [document.below.size, 1]
  document.below.push(tree("(z=X (y=Y y) (z y))"))

  before = copy document
  expect step.apply(edit document, rules) fails Problem { path, reason: :undeclared("y") }
  expect document == before
}

test "a random tree ends up tidy" (seed: u64) {
  var rng = random.new(seed)
  rules = random_rules(edit rng)
  expect_tidies(random_tree(edit rng, rules), rules)
}

// Each digit in a shape is replaced by each of these nodes in turn.
const small_nodes: List<Text> = ["", "!", "a", "! a", "a=X", "a=X a", "a=Y a", "a=Y a2=X a a2"]

const small_shapes: List<Text> = [
  "(0 (1) (2) (3))", "(0 (1 (2)) (3))", "(0 (1) (2 (3)))", "(0 (1 (2) (3)))", "(0 (1 (2 (3))))",
]

test "every small tree ends up tidy, or is refused" {
  set_time_limit(120s)
  shape = each(small_shapes)
  rules = each(Rules {}, pinning("a"), Rules { built_in: Map.of_pairs([("a", "X")]) })
  for number in 0..small_nodes.size.pow(4) {
    var text = "", rest = number
    for letter in shape.chars {
      if letter.is_digit() {
        text.add(small_nodes[rest % small_nodes.size])
        rest /= small_nodes.size
      } else {
        text.push_char(letter)
      }
    }

    document = tree(text)
    match views(document, rules).first_where(view => view.meanings().has(none)) {
      some(view) => expect tidied(document, rules) fails Problem {
        path: view.path,
        reason: :undeclared("a"),
      }
      none => expect_tidies(document, rules)
    }
  }
}

fn expect_tidies(messy: Sample, rules: Rules) {
  document = tidied(messy, rules)
  expect tidied(document, rules) == document

  before = views(messy, rules)
  after = views(document, rules)
  expect_no_harm(before, after, rules)
  expect_no_needless_renames(before, after)
  for view in after {
    for declaration in view.declared {
      if not rules.pinned.has(declaration.prefix) {
        expect_earns_its_place(declaration, view, after, rules)
      }
    }
  }
}

fn expect_no_harm(before: [View], after: [View], rules: Rules) {
  expect after.map(view => (view.path, view.meanings()))
    == before.map(view => (view.path, view.meanings()))
  for at, was in before {
    now = after[at]
    expect not now.is_bare or now.declared.is_empty()
    expect now.declared.filter(each => rules.pinned.has(each.prefix))
      == was.declared.filter(each => rules.pinned.has(each.prefix))
    for position, prefix in was.used {
      renamed = now.used[position]
      if renamed == prefix { continue }
      expect not renamed.is_empty()
      expect [prefix, renamed].all(
        each => not rules.pinned.has(each) and not rules.built_in.has(each)
      )
    }
  }
}

// A name is only renamed if another one has the same prefix for something else.
fn expect_no_needless_renames(before: [View], after: [View]) {
  for at, was in before {
    for position, prefix in was.used {
      expect after[at].used[position] == prefix
        or before.any(
          other => other.used.has(prefix) and other.meaning(prefix) != was.meaning(prefix)
        )
    }
  }
}

// The declaration is used, isn't redundant, doesn't clash, and couldn't be merged with another.
fn expect_earns_its_place(declaration: Declaration, home: View, all: [View], rules: Rules) {
  Declaration { prefix, namespace } = declaration
  expect all.any(view => view.used.has(prefix) and view.scope[prefix].1 == home.path)

  inherited: Text? = match all.last_where(
    view => view.path != home.path and home.is_under(view.path)
  ) {
    some(parent) => parent.meaning(prefix)
    none => rules.built_in.get(prefix)
  }

  expect inherited != namespace

  if rules.built_in.has(prefix) { return }
  for other in all {
    if other.path == home.path or not other.declares(prefix) { continue }
    expect other.meaning(prefix) == namespace
    expect all.all(
      view => view.is_bare or not (home.is_under(view.path) and other.is_under(view.path))
    )
  }
}
