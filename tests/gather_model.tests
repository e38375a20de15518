// Compares gathering with a plain model, which finds out what can be moved by trying it.

import prefixes { Declaration, Rules, gather, tidy }
import random
import ./helpers/model { random_rules, random_tree, views }
import ./helpers/sample { Sample }

// A declaration on the node at `path`, and the highest node above that one that can declare.
data Placed { path: List<Int>, top: List<Int>, declaration: Declaration }

fn edit_at(edit node: Sample, path: [Int], change: fn(edit Sample)) {
  index = path.first() else return change(edit node)
  edit_at(edit node.below[index], path[1..], change)
}

fn with_moved(document: Sample, placed: Placed) -> Sample {
  var moved = copy document
  edit_at(edit moved, placed.path, node => node.declared.retain(each => each != placed.declaration))
  edit_at(edit moved, placed.top, node => { _ = node.declared.push_unique(placed.declaration) })
  moved
}

fn meanings(document: Sample, rules: Rules) -> List<List<Text?>> {
  views(document, rules).map(view => view.meanings())
}

// Lists the declarations that have a node above them that can declare, in document order.
fn all_placed(document: Sample, rules: Rules) -> List<Placed> {
  all = views(document, rules)
  var found = List<Placed>()
  for at, view in all {
    top = all[..at].first_where(other => view.is_under(other.path) and not other.is_bare)
      else continue
    for declaration in view.declared {
      found.push(Placed { path: view.path, top: top.path, declaration })
    }
  }

  found
}

// Lists those that could each be moved to the highest such node.
fn movable(document: Sample, rules: Rules) -> List<Placed> {
  before = meanings(document, rules)
  all_placed(document, rules).filter(placed => {
    prefix = placed.declaration.prefix
    after = views(with_moved(document, placed), rules)
    not rules.pinned.has(prefix)
      and after.all(view => view.declared.count(each => each.prefix == prefix) <= 1)
      and after.map(view => view.meanings()) == before
  })
}

fn gathered_plainly(messy: Sample, rules: Rules) -> Sample {
  var document = copy messy
  tidy(edit document, rules)
  candidates = movable(document, rules)
  for placed in candidates {
    rivals = candidates
      .filter(each => each.top == placed.top)
      .map(each => each.declaration)
      .filter(each => each.prefix == placed.declaration.prefix)
    winner = rivals.sorted_by(rival => -rivals.count(each => each == rival))[0]
    if winner == placed.declaration { document = with_moved(document, placed) }
  }

  document
}

fn expect_gathers(messy: Sample, rules: Rules) {
  var document = copy messy
  gather(edit document, rules)
  expect document == gathered_plainly(messy, rules)
  expect meanings(document, rules) == meanings(messy, rules)
  expect movable(document, rules).is_empty()

  once = copy document
  gather(edit document, rules)
  expect document == once
  tidy(edit document, rules)
  expect document == once
}

test "a random tree is gathered as the model says" (seed: u64) {
  var rng = random.new(seed)
  rules = random_rules(edit rng)
  expect_gathers(random_tree(edit rng, rules), rules)
}

// No name in these relies on a built-in meaning, so the branches compete for the root.
test "so is a row of branches that declare built-in prefixes for themselves" (seed: u64) {
  var rng = random.new(seed)
  document = Sample { below: List.filled_by(rng.below(6), _ => random_tree(edit rng, Rules {})) }
  expect_gathers(document, Rules { built_in: Map.of_pairs([("", "W"), ("a", "W")]) })
}

// A node that can't declare may still have declarations, which hold for the branches below it.
test "so is a tree whose upper nodes can't declare" (seed: u64) {
  var rng = random.new(seed)
  rules = each(random_rules(edit rng), Rules { built_in: Map.of_pairs([("", "W"), ("a", "W")]) })
  var document = random_tree(edit rng, rules)
  document.below.push(Sample {
    below: List.filled_by(rng.below(3), _ => random_tree(edit rng, Rules {})),
  })

  document.is_bare = true
  for edit child in document.below {
    if rng.below(3) == 0 { child.is_bare = true }
  }

  expect_gathers(document, rules)
}
