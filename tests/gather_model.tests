// Compares gathering with a plain model, which finds out what can be moved by trying it.

import prefixes { Declaration, Rules, gather, tidy }
import random
import ./model { random_rules, random_tree, views }
import ./sample { Sample }

data Placed { path: List<Int>, declaration: Declaration }

fn without(node: Sample, path: [Int], declaration: Declaration) -> Sample {
  var rest = copy node
  match path.first() {
    some(index) => rest.below[index] = without(node.below[index], path[1..], declaration)
    none => rest.declared.retain(each => each != declaration)
  }

  rest
}

fn with_moved(document: Sample, placed: Placed) -> Sample {
  var moved = without(document, placed.path, placed.declaration)
  _ = moved.declared.push_unique(placed.declaration)
  moved
}

fn meanings(document: Sample, rules: Rules) -> List<List<Text?>> {
  views(document, rules).map(view => view.meanings())
}

// Lists the declarations below the root that could each be moved to it, in document order.
fn movable(document: Sample, rules: Rules) -> List<Placed> {
  if document.is_bare { return [] }
  before = meanings(document, rules)
  views(document, rules)[1..]
    .flat_map(view => view.declared.map(declaration => Placed { path: view.path, declaration }))
    .filter(placed => {
      prefix = placed.declaration.prefix
      moved = with_moved(document, placed)
      not rules.pinned.has(prefix)
        and moved.declared.count(each => each.prefix == prefix) == 1
        and meanings(moved, rules) == before
    })
}

fn gathered_plainly(messy: Sample, rules: Rules) -> Sample {
  var document = copy messy
  tidy(edit document, rules)
  candidates = movable(document, rules)
  for placed in candidates {
    rivals = candidates
      .map(each => each.declaration)
      .filter(each => each.prefix == placed.declaration.prefix)
    winner = rivals.sorted_by(rival => -rivals.count(each => each == rival))[0]
    if winner == placed.declaration { document = with_moved(document, placed) }
  }

  document
}

fn expect_gathers(messy: Sample, rules: Rules) {
  var document = copy messy
  gather(edit document, rules)
  expect document == gathered_plainly(messy, rules)
  expect meanings(document, rules) == meanings(messy, rules)
  expect movable(document, rules).is_empty()

  once = copy document
  gather(edit document, rules)
  expect document == once
  tidy(edit document, rules)
  expect document == once
}

test "a random tree is gathered as the model says" (seed: u64) {
  var rng = random.new(seed)
  rules = random_rules(edit rng)
  expect_gathers(random_tree(edit rng, rules), rules)
}

// No name in these relies on a built-in meaning, so the branches compete for the root.
test "so is a row of branches that declare built-in prefixes for themselves" (seed: u64) {
  var rng = random.new(seed)
  document = Sample { below: List.filled_by(rng.below(6), _ => random_tree(edit rng, Rules {})) }
  expect_gathers(document, Rules { built_in: Map.of_pairs([("", "W"), ("a", "W")]) })
}
