// However the nodes of a random tree disturb their own names or their children when they're edited,
// a call keeps every name and its meaning, or it panics.

import prefixes { Declaration, Rules }
import random
import sim
import tasks
import ./helpers/calls { Call }
import ./helpers/careless { Careless, Meddling, Occasion, careless }
import ./helpers/depth { buried, random_depth }
import ./helpers/model { random_gap, random_rules, random_style, random_tree }
import ./helpers/sample { Sample }

// Few random trees have twins that could trade places unseen, so it takes many to find some.
const trees_per_run = 30

// About half of the nodes meddle, each on an occasion of its own.
fn meddler(node: Sample, meddling: Meddling, edit rng: random.Rng) -> Careless {
  occasion = Occasion.all[rng.below(Occasion.all.size)]
  Careless {
    ..careless(node, if rng.below(2) == 0 { :meddles(occasion, meddling) } else { :careful }),
    below: node.below.map(child => meddler(child, meddling, edit rng)),
  }
}

fn random_meddler(rules: Rules, meddling: Meddling, edit rng: random.Rng) -> Careless {
  buried(
    meddler(random_tree(edit rng, rules), meddling, edit rng),
    random_depth(edit rng),
    Careless {},
  )
}

// Lists each name's id and namespace, in order of id.
fn meanings(node: Careless, outer: Map<Text, Text>) -> List<(Text, Text)> {
  var scope = copy outer
  for each in node.declared { scope[each.prefix] = each.namespace }
  own = node.names.map(name => (name.id, scope[name.prefix]))
  (own + node.below.flat_map(child => meanings(child, scope))).sorted()
}

// Runs a call that may only panic if the meddling can do harm. Returns none if it did.
fn attempt(
  meddling: Meddling,
  call: concurrent fn() -> Careless fails prefixes.Problem,
) -> Careless? {
  if not meddling.is_harmless { sim.allow_panics(1) }
  tasks.isolated(call) catch tasks.StopReport { .. } { none }
}

test "however nodes meddle, editing a document keeps every name and its meaning, or panics" (
  seed: u64,
) {
  call: Call = each(:tidy, :restyle, :gather)
  meddling = each(Meddling.all)
  var rng = random.new(seed)
  for _ in 0..trees_per_run {
    rules = random_rules(edit rng)
    style = random_style(edit rng, rules)
    before = random_meddler(rules, meddling, edit rng)
    after = attempt(meddling, () => {
      var document = copy before
      call.apply(edit document, rules, style)
      document
    }) else continue

    expect meanings(after, rules.built_in) == meanings(before, rules.built_in)
  }
}

test "however nodes meddle, extracting keeps every name and its meaning, or panics" (seed: u64) {
  meddling = each(Meddling.all)
  var rng = random.new(seed)
  for _ in 0..trees_per_run {
    outer = random_rules(edit rng).built_in
    var branch = random_meddler(Rules { built_in: outer }, meddling, edit rng)
    branch.is_bare = false
    declared = outer.map((prefix, namespace) => Declaration { prefix, namespace })
    document = Careless { ..branch, declared, names: [], below: [branch] }

    alone = attempt(meddling, () => prefixes.extract(document, [0])) else continue
    expect meanings(alone, Map()) == meanings(branch, outer)
  }
}

test "however nodes meddle, grafting keeps both trees' names and their meanings, or panics" (
  seed: u64,
) {
  meddling = each(Meddling.all)
  var rng = random.new(seed)
  for _ in 0..trees_per_run {
    rules = random_rules(edit rng)
    plain = random_tree(edit rng, rules)
    depth = random_depth(edit rng)
    host = buried(meddler(plain, meddling, edit rng), depth, Careless {})
    var branch = random_meddler(rules, meddling, edit rng)
    branch.is_bare = false
    path = List.filled(depth, 0) + random_gap(plain, edit rng)
    after = attempt(meddling, () => {
      var document = copy host
      prefixes.graft(edit document, path, branch, rules)
      document
    }) else continue

    expect meanings(after, rules.built_in)
      == (meanings(host, rules.built_in) + meanings(branch, rules.built_in)).sorted()
  }
}
