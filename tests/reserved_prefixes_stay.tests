// Watches each rename that a node is given, since the finished tree doesn't show those on the way.

import prefixes { Declaration, Node, Rules }
import random
import ./helpers/model { random_rules, random_tree }
import ./helpers/sample { Sample, tree }

data Watcher {
  reserved: Set<Text>,
  declared: List<Declaration>,
  used: List<Text>,
  below: List<Watcher>,
}

Watcher is Node {
  fn children(self) -> [Watcher] { @below }
  fn declarations(self) -> List<Declaration> { @declared }
  fn prefixes(self) -> List<Text> { @used }
  fn edit_children(edit self, change: fn(edit List<Watcher>)) { change(edit @below) }
  fn set_declarations(edit self, take declarations: List<Declaration>) { @declared = declarations }

  fn rename_prefixes(edit self, renamed: fn(Str) -> Text) {
    if @reserved.any(prefix => renamed(prefix) != prefix) { panic("a reserved prefix is renamed") }
    for edit prefix in @used {
      if @reserved.has(prefix) { continue }
      prefix = renamed(prefix)
      if @reserved.has(prefix) { panic("a name is given a reserved prefix") }
    }
  }
}

fn watcher(node: Sample, rules: Rules) -> Watcher {
  Watcher {
    reserved: Set.of(rules.built_in.keys()).union(rules.pinned),
    declared: node.declared,
    used: node.used,
    below: node.below.map(child => watcher(child, rules)),
  }
}

test "a swap leaves a node's pinned and built-in names alone" {
  rules = Rules.xml(pinned: ["xs"])
  var document = watcher(tree("(xs=Z a=X b=Y a b (a=Y b=X _ a xs b xml))"), rules)
  prefixes.tidy(edit document, rules)
  expect document.below[0].used == ["", "b", "xs", "a", "xml"]
}

test "no name is ever moved from a pinned or built-in prefix, or onto one" (seed: u64) {
  var rng = random.new(seed)
  var rules = random_rules(edit rng)

  // These are like the prefixes that the package makes up.
  for prefix in ["ns1", "ns3", "a3", "b2"] {
    match rng.below(3) {
      0 => { _ = rules.pinned.add(prefix) }
      1 => rules.built_in[prefix] = "W"
      else => {}
    }
  }

  var document = watcher(random_tree(edit rng, rules), rules)
  branch = watcher(random_tree(edit rng, rules), rules)
  expect prefixes.graft(edit document, [0], branch, rules) succeeds
  var restyled = copy document
  expect prefixes.tidy(edit document, rules) succeeds
  expect prefixes.restyle(edit restyled, [], rules) succeeds
}
