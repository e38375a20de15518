// A Node that doesn't do as it's told would change what names mean, so that has to be noticed.

import prefixes { Declaration, Problem, gather, graft, restyle, tidy }
import sim
import tasks
import ./helpers/careless { Careless, Habit, careless }
import ./helpers/depth { buried, promised_levels }
import ./helpers/sample { pairs, pinning, tree }

fn tidied(habit: Habit) -> Careless {
  var document = careless(tree("(z=X b=Y z b (z=Y y=V z z y b))"), habit)
  tidy(edit document)
  document
}

test "a node that doesn't take a change causes a panic" {
  habit: Habit = each(:drops_declarations, :misses_a_name, :ignores_renames, :hides_children)
  sim.allow_panics(1)
  expect tasks.isolated(() => tidied(habit)) fails tasks.StopReport { .. }
}

test "a node that loses its names, its children or their edits causes a panic" {
  habit: Habit = each(
    :hides_children,
    :lends_a_copy,
    :skips_an_empty_list,
    :meddles(:on_declaring, :lose_names),
    :meddles(:on_declaring, :lose_children),
  )
  depth = if habit == :skips_an_empty_list { promised_levels } else { each(0, promised_levels) }
  sim.allow_panics(1)
  expect tasks.isolated(() => {
    var document = buried(careless(tree("(a=X b=Y a (c=Z a) (a))"), habit), depth, Careless {})
    tidy(edit document)
  }) fails tasks.StopReport { .. }
}

test "a node that's never detached may refuse to edit an empty list of children" {
  var document = careless(tree("(a=X b=Y a (c=Z a) (a))"), :skips_an_empty_list)
  tidy(edit document)
  wanted = careless(tree("(a=X a (a) (a))"), :skips_an_empty_list)
  expect document == wanted

  branch = careless(tree("()"), :reorders)
  expect graft(edit document, [0, 0], branch) fails Problem { reason: :no_such_place, .. }
  expect document == wanted
}

test "a document that's already tidy isn't edited at all" {
  var document = careless(tree("(a=X a (b=Y a b))"), :hides_children)
  expect tidy(edit document) succeeds
}

test "a document that's already gathered isn't edited at all" {
  var document = careless(tree("(a=X b=Y a (a b))"), :hides_children)
  expect gather(edit document) succeeds
}

test "a root that doesn't take the declarations that are gathered causes a panic" {
  sim.allow_panics(1)
  expect tasks.isolated(() => {
    var document = careless(tree("((a=X a))"), :reorders)
    document.habit = :drops_declarations
    gather(edit document)
  }) fails tasks.StopReport { .. }
}

test "a node may reorder its names whenever it's edited, or list each prefix once" {
  child = tidied(each(:reorders, :lists_once)).below[0]
  expect child.used().sorted() == ["b", "b", "b", "y"]
  expect child.declared == [Declaration { prefix: "y", namespace: "V" }]
}

test "names aren't renamed just because an edit to their parent reordered them" {
  var document = careless(tree("(a=X b=Y c=Z (a b))"), :meddles(:on_declaring, :move_names_below))
  tidy(edit document)
  expect document.below[0].used() == ["b", "a"]
}

test "a node that moves its children causes a panic, and they aren't given each other's names" {
  // Once the second pair had been written to fit, nothing would show that they'd traded places.
  text = each("(c=Z (a=X a) (b=Y b))", "(c=Z (a=X a) (a=Y a))")
  sim.allow_panics(1)
  expect tasks.isolated(() => {
    var document = careless(tree(text), :meddles(:on_declaring, :move_children))
    tidy(edit document)
  }) fails tasks.StopReport { .. }
}

fn grafted(host: Str, branch: Str, habit: Habit) -> Careless {
  var document = careless(tree(host), habit)
  graft(edit document, [0], careless(tree(branch), habit))
  document
}

test "a missed rename causes a panic, even if the node is left with the right set of prefixes" {
  (host, branch, habit) = each(
    ("(a=X b=Y)", "(a=Y b=X a b)", Habit.ignores_renames),
    ("(a=X b=Y)", "(a=Y b=X a a b)", Habit.misses_a_name),
    ("(a=X b=Y c=Z)", "(a=Y b=Z b b a)", Habit.misses_a_name),
    ("(a=X b=Y c=Z)", "(a=Y b=Z c=X a b c)", Habit.ignores_renames),
  )

  sim.allow_panics(1)
  expect tasks.isolated(() => grafted(host, branch, habit)) fails tasks.StopReport { .. }
}

test "a rename that's missed in restyling causes a panic, whether it's a swap or a merge" {
  (text, style) = each(("(a=X b=Y a a b)", "a=Y b=X"), ("(a=X b=X b a)", ""))
  habit: Habit = each(:ignores_renames, :misses_a_name)
  sim.allow_panics(1)
  expect tasks.isolated(() => {
    var document = careless(tree(text), habit)
    restyle(edit document, pairs(style))
  }) fails tasks.StopReport { .. }
}

test "a graft that the document loses causes a panic, even beside a node that looks like it" {
  (path, habit) = each(
    ([0].list(), Habit.lends_a_copy),
    ([0, 0].list(), Habit.lends_a_copy),
    ([0, 0].list(), Habit.skips_an_empty_list),
  )

  depth = if habit == :skips_an_empty_list { promised_levels } else { each(0, promised_levels) }
  sim.allow_panics(1)
  expect tasks.isolated(() => {
    var document = careless(tree("((()))"), :reorders)
    document.habit = habit
    if path.size == 1 { document.below[0].below.clear() }
    document = buried(document, depth, Careless {})
    graft(edit document, List.filled(depth, 0) + path, careless(tree("()"), habit))
  }) fails tasks.StopReport { .. }
}

test "a graft that costs the document its own nodes causes a panic, even if it's refused" {
  habit: Habit = each(:skips_an_empty_list, :meddles(:after_lending, :lose_nameless_children))
  depth = if habit == :skips_an_empty_list { promised_levels } else { each(0, promised_levels) }
  sim.allow_panics(1)
  expect tasks.isolated(() => {
    var document = buried(careless(tree("(a=X (a) () ())"), habit), depth, Careless {})
    graft(edit document, List.filled(depth + 2, 0), careless(tree("(a=X a)"), habit)) catch _ {}
  }) fails tasks.StopReport { .. }
}

test "a node that reorders its names, or lists each prefix once, can still swap two" {
  branch = grafted("(a=X b=Y)", "(a=Y b=X a a b)", each(:reorders, :lists_once)).below[0]
  expect branch.used().sorted() == ["a", "b", "b"]
}

test "a swap doesn't go by way of a pinned prefix, which a node needn't report" {
  var document = careless(tree("(ns1=Z a=X b=Y a b (a=Y b=X a b ns1))"), :leaves_out_ns1)
  tidy(edit document, pinning("ns1"))
  expect document.below[0].used() == ["b", "a", "ns1"]
}
