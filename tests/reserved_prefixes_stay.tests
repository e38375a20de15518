// No name is moved from a pinned or built-in prefix, or onto one, even halfway through a swap.

import prefixes { Rules }
import random
import ./helpers/model { random_rules, random_tree }
import ./helpers/sample { Sample, tree }
import ./helpers/watcher { Watcher, watcher }

// Every node can declare, so that no call is refused.
fn guarding(document: Sample, rules: Rules) -> Watcher {
  watcher(document, (edit node, _) => {
    node.reserved = Set.of(rules.built_in.keys()).union(rules.pinned)
    node.is_bare = false
  })
}

test "a swap leaves a node's pinned and built-in names alone" {
  rules = Rules.xml(pinned: ["xs"])
  var document = guarding(tree("(xs=Z a=X b=Y a b (a=Y b=X _ a xs b xml))"), rules)
  prefixes.tidy(edit document, rules)
  expect document.below[0].used == ["", "b", "xs", "a", "xml"]
}

test "no name is ever moved from a pinned or built-in prefix, or onto one" (seed: u64) {
  var rng = random.new(seed)
  var rules = random_rules(edit rng)

  // These are like the prefixes that the package makes up.
  for prefix in ["ns1", "ns3", "a3", "b2"] {
    match rng.below(3) {
      0 => { _ = rules.pinned.add(prefix) }
      1 => rules.built_in[prefix] = "W"
      else => {}
    }
  }

  var document = guarding(random_tree(edit rng, rules), rules)
  branch = guarding(random_tree(edit rng, rules), rules)
  expect prefixes.graft(edit document, [0], branch, rules) succeeds
  var restyled = copy document
  expect prefixes.tidy(edit document, rules) succeeds
  expect prefixes.restyle(edit restyled, [], rules) succeeds
}
