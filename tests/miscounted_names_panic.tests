// A node that gains or loses a name when it's renamed causes a panic, though it may still have the
// right set of prefixes.

import prefixes { Problem, Rules, graft, restyle }
import random
import sim
import tasks
import ./helpers/calls { Call }
import ./helpers/careless { Careless, Habit, Occasion, careless, copied }
import ./helpers/sample { Sample, pairs, tree }

fn restyled(text: Str, habit: Habit) -> Careless {
  var node = careless(tree(text), habit)
  _ = restyle(edit node, pairs("m=M"), Rules.xml())
  node
}

test "a node that drops one of two names with the same prefix causes a panic" {
  habit = Habit.copies_names(:on_renaming, [1, 0])
  sim.allow_panics(1)
  expect tasks.isolated(() => restyled("(a=M a a)", habit)) fails tasks.StopReport { .. }
}

test "a node that lists each prefix once may have two of them merged" {
  expect restyled("(a=M b=M a b)", :lists_once) == careless(tree("(m=M m m)"), :lists_once)
}

test "a node that gives a prefix to an attribute that had none causes a panic" {
  order = "(_=M _ _)"
  expect restyled(order, :skips_bare_attributes)
    == careless(tree("(m=M m _)"), :skips_bare_attributes)

  sim.allow_panics(1)
  expect tasks.isolated(() => restyled(order, :renames_bare_attributes)) fails tasks.StopReport {
    ..,
  }
}

fn lists_each_once(names: [Text]) -> Bool {
  names.all(name => names.count(each => each == name) == 1)
}

// Returns the names that a node is left with, by a call that renames all of them.
fn renamed_names(take node: Careless, call: fn(edit Careless) fails Problem) -> List<Text> {
  var document = Careless { ..careless(tree("(a=Z b=W a b)"), :careful), below: [node] }
  call(edit document)
  document.below[0].used()
}

// Tries the call on a node that makes these declarations, and gains or loses names at random.
fn expect_counts(seed: u64, declared: Str, call: concurrent fn(edit Careless) fails Problem) {
  var rng = random.new(seed)
  before: List<Text> = List.filled_by(1 + rng.below(3), _ => "{["a", "b"][rng.below(2)]}")
  careful = careless(Sample { declared: pairs(declared), used: before }, :careful)
  wanted = renamed_names(careful, call)
  expect every at, prefix in before { wanted[at] != prefix }

  copies: List<Size> = List.filled_by(before.size, _ => rng.below(3))
  occasion = Occasion.all[rng.below(Occasion.all.size)]
  node = Careless { ..careful, habit: :copies_names(occasion, copies) }
  after = copied(wanted, copies)
  is_counted_right = after.size == before.size
    or (after.size < before.size and lists_each_once(before) and lists_each_once(after))

  if is_counted_right and Set.of(after) == Set.of(wanted) {
    expect renamed_names(node, call) == after
  } else {
    sim.allow_panics(1)
    expect tasks.isolated(() => renamed_names(node, call)) fails tasks.StopReport { .. }
  }
}

test "a renamed node has as many names as before, or lists each prefix once, or there's a panic" (
  seed: u64,
) {
  (call, declared, style) = each(
    (Call.tidy, "a=X b=Y", ""),
    (Call.gather, "a=X b=Y", ""),
    // A merge, and a swap.
    (Call.restyle, "a=X b=X", "x=X"),
    (Call.restyle, "a=X b=Y", "a=Y b=X"),
  )

  expect_counts(
    seed,
    declared,
    (edit document) => call.apply(edit document, Rules {}, pairs(style)),
  )
}

test "so it is in a branch that's grafted" (seed: u64) {
  expect_counts(seed, "a=X b=Y", (edit document) => {
    graft(edit document, [0], document.below.remove(0))
  })
}
