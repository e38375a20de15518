// Compares restyling with a slow and obvious account of its rules, on random trees and styles.

import prefixes { Change, Declaration, Problem, Rules, lift_repeated, restyle, tidy }
import random
import ./helpers/model { View, random_rules, random_style, random_tree, rest_of, views }
import ./helpers/sample { Sample }

// Returns the prefix of the first pair that makes a style bad.
fn fault_in(style: [Declaration], rules: Rules) -> Text? {
  for at, pair in style {
    if pair.prefix == ""
        or rules.built_in.any(
          (prefix, namespace) => prefix == pair.prefix or namespace == pair.namespace
        )
        or style[..at].any(
          other => (other.prefix == pair.prefix) != (other.namespace == pair.namespace)
        ) {
      return pair.prefix
    }
  }

  none
}

fn names_in(nodes: [View]) -> List<Declaration> {
  nodes.flat_map(view => view.used.map(prefix => Declaration {
    prefix,
    namespace: view.scope[prefix].0,
  }))
}

fn in_use(home: View, nodes: [View]) -> List<Declaration> {
  home.declared.filter(each => {
    nodes.any(view => view.used.has(each.prefix) and view.scope[each.prefix].1 == home.path)
  })
}

// `shared` has the prefix that was chosen for each namespace that isn't in the style.
data Plan {
  style: List<Declaration>,
  rules: Rules,
  owner_of_empty: Text?,
  shared: List<Declaration>,
}

fn prefix_in(pairs: [Declaration], namespace: Text) -> Text? {
  pairs.first_where(pair => pair.namespace == namespace)?.prefix
}

fn Plan.is_reserved(self, prefix: Text) -> Bool {
  @rules.pinned.has(prefix) or @rules.built_in.has(prefix)
}

fn Plan.is_free(self, prefix: Text) -> Bool {
  not @is_reserved(prefix) and (@style + @shared).all(pair => pair.prefix != prefix)
}

fn plan_for(nodes: [View], style: [Declaration], rules: Rules) -> Plan {
  var plan = Plan { style, rules, owner_of_empty: none, shared: [] }
  others = nodes
    .flat_map(view => in_use(view, nodes))
    .filter(each => prefix_in(style, each.namespace) is none and not plan.is_reserved(each.prefix))
  rest = others.filter(each => each.prefix != "")
  plan.owner_of_empty = others.first_where(each => each.prefix == "")?.namespace

  for each in rest {
    if prefix_in(plan.shared, each.namespace) is none and plan.is_free(each.prefix) {
      plan.shared.push(each)
    }
  }

  for each in others {
    if prefix_in(plan.shared, each.namespace) is not none { continue }
    if each.prefix == ""
        and (plan.owner_of_empty == each.namespace or prefix_in(rest, each.namespace) is not none) {
      continue
    }

    stem = prefix_in(rest, each.namespace) else "ns"
    var number = 2
    while not plan.is_free("{stem}{number}") { number += 1 }
    plan.shared.push(Declaration { prefix: "{stem}{number}", namespace: each.namespace })
  }

  plan
}

fn Plan.new_prefix(self, prefix: Text, namespace: Text) -> Text {
  if @rules.pinned.has(prefix) { return prefix }
  if prefix_in(@style, namespace) is some(wanted) { return wanted }
  if @rules.built_in.has(prefix) or (prefix == "" and @owner_of_empty == namespace) {
    return prefix
  }

  prefix_in(@shared, namespace) else panic("each other namespace is given a prefix")
}

fn Plan.changes(self, nodes: [View]) -> List<Change> {
  var changes = List<Change>()
  for Declaration { prefix, namespace } in names_in(nodes) {
    new_prefix = @new_prefix(prefix, namespace)
    if new_prefix != prefix {
      changes.push_unique(Change { old_prefix: prefix, namespace, new_prefix })
    }
  }

  changes
}

fn Plan.clash(self, nodes: [View]) -> Problem? {
  changes = @changes(nodes)
  for view in nodes {
    for Declaration { prefix, namespace } in view.declared {
      if @rules.pinned.has(prefix)
          and changes.any(each => each.new_prefix == prefix and each.namespace != namespace) {
        return Problem { path: view.path, reason: :pin_clash(prefix) }
      }
    }
  }

  none
}

// Renames a branch and drops what's unused, but lifts nothing. `outer` is declared above it.
fn Plan.applied(
  self,
  node: Sample,
  path: List<Int>,
  nodes: [View],
  outer: List<Declaration>,
) -> Sample {
  view = nodes.first_where(each => each.path == path) else panic("each node has a view")
  pins = node.declared.filter(each => @rules.pinned.has(each.prefix))
  var declared = List<Declaration>()
  for each in node.declared {
    if pins.has(each) {
      declared.push(each)
    } else if in_use(view, nodes).has(each) {
      renamed = Declaration { ..each, prefix: @new_prefix(each.prefix, each.namespace) }
      is_repeated_pin = @rules.pinned.has(renamed.prefix) and (outer + pins).has(renamed)
      if not is_repeated_pin { declared.push_unique(renamed) }
    }
  }

  Sample {
    ..node,
    declared,
    used: node.used.map(prefix => @new_prefix(prefix, view.scope[prefix].0)),
    below: List.filled_by(
      node.below.size,
      at => @applied(node.below[at], path + [at], nodes, outer + declared),
    ),
  }
}

// A node that ends up with the declarations that it had isn't edited, so they keep their order.
fn restore_order(edit now: Sample, was: Sample) {
  if Set.of(now.declared) == Set.of(was.declared) { now.declared = was.declared }
  for at, child in was.below { restore_order(edit now.below[at], child) }
}

test "restyling answers as the model does" (seed: u64) {
  var rng = random.new(seed)
  for _ in 0..10 {
    rules = random_rules(edit rng)
    before = random_tree(edit rng, rules)
    style = random_style(edit rng, rules)
    nodes = views(before, rules)
    plan = plan_for(nodes, style, rules)

    var document = copy before
    bad_style =
      fault_in(style, rules).map(prefix => Problem { path: [], reason: :bad_style(prefix) })
    if (bad_style else plan.clash(nodes)) is some(Problem { path, reason }) {
      expect restyle(edit document, style, rules) fails Problem { path, reason }
      expect document == before
    } else {
      var expected = plan.applied(before, [], nodes, [])
      lift_repeated(edit expected, rules)
      restore_order(edit expected, before)
      expect restyle(edit document, style, rules) == plan.changes(nodes)
      expect document == expected
    }
  }
}

// This uses none of the rules for choosing a prefix, so it doesn't share their mistakes.
test "restyling does no harm, lists just what it did, and leaves nothing more to do" (seed: u64) {
  var rng = random.new(seed)
  for _ in 0..10 {
    rules = random_rules(edit rng)
    before = random_tree(edit rng, rules)
    style = random_style(edit rng, rules)
    var document = copy before
    changes = restyle(edit document, style, rules) catch _ { continue }

    expect rest_of(document) == rest_of(before)
    expect_keeps_pins(views(before, rules), views(document, rules), rules)
    expect_exact(changes, names_in(views(before, rules)), names_in(views(document, rules)))
    expect_in_style(names_in(views(document, rules)), style, rules)

    once = copy document
    expect restyle(edit document, style, rules) == [] and document == once
    tidy(edit document, rules)
    expect document == once
  }
}

fn expect_keeps_pins(before: [View], after: [View], rules: Rules) {
  for at, was in before {
    now = after[at]
    expect not now.is_bare or now.declared.is_empty()
    pins = was.declared.filter(each => rules.pinned.has(each.prefix))
    expect now.declared.filter(each => pins.has(each)) == pins
    for prefix in rules.pinned {
      expect was.meaning(prefix) is none or now.meaning(prefix) == was.meaning(prefix)
    }

    for position, prefix in was.used {
      expect not rules.pinned.has(prefix) or now.used[position] == prefix
    }
  }
}

fn expect_exact(changes: [Change], before: [Declaration], after: [Declaration]) {
  expect after == before.map(name => {
    change = changes.first_where(
      each => each.old_prefix == name.prefix and each.namespace == name.namespace
    )
    Declaration { ..name, prefix: change?.new_prefix else name.prefix }
  })

  for Change { old_prefix, namespace, new_prefix } in changes {
    expect old_prefix != new_prefix and before.has(Declaration { prefix: old_prefix, namespace })
    expect changes.count(each => each.old_prefix == old_prefix and each.namespace == namespace) == 1
  }
}

fn expect_in_style(names: [Declaration], style: [Declaration], rules: Rules) {
  unpinned = names.filter(name => not rules.pinned.has(name.prefix))
  plain = unpinned.filter(name => name.prefix != "" and not rules.built_in.has(name.prefix))
  for name in plain { expect prefix_in(plain, name.namespace) == name.prefix }
  for name in unpinned {
    expect style.all(pair => (pair.prefix == name.prefix) == (pair.namespace == name.namespace))
  }
}
