import prefixes { Declaration, Name, Problem, Rules, each_name, resolve }
import random
import ./helpers/model { random_rules, random_tree, views }
import ./helpers/sample { Sample, tree }

test "a name means the namespace of the nearest declaration of its prefix" {
  expect resolve(tree("(a=X a (a=Y b=Z (a b)) (a))")) == [
    Name { path: [], prefix: "a", namespace: "X" },
    Name { path: [0, 0], prefix: "a", namespace: "Y" },
    Name { path: [0, 0], prefix: "b", namespace: "Z" },
    Name { path: [1], prefix: "a", namespace: "X" },
  ]
}

test "a built-in prefix needs no declaration, but may have one" {
  rules = Rules { built_in: Map.of_pairs([("a", "X")]) }
  expect resolve(tree("(a (a=Y a) (a))"), rules).map(name => name.namespace) == ["X", "Y", "X"]
}

test "the first undeclared prefix is reported with its path" {
  expect resolve(tree("(a)")) fails Problem { path: [], reason: :undeclared("a") }
  expect resolve(tree("(a=X (b=Y (b) ()) (() () (a b)) (c))")) fails Problem {
    path: [1, 2],
    reason: :undeclared("b"),
  }
}

test "a node may repeat a declaration, but may not contradict it" {
  expect resolve(tree("(a=X a=X a)")) == [Name { path: [], prefix: "a", namespace: "X" }]
  expect resolve(tree("(() (a=X a=Y))")) fails Problem { path: [1], reason: :ambiguous("a") }
}

test "a problem says what and where" {
  undeclared = Problem { path: [1, 2], reason: :undeclared("b") }
  bare = Problem { path: [0], reason: :cannot_declare("a") }
  nowhere = Problem { path: [0, 9], reason: :no_such_place }
  ambiguous = Problem { path: [], reason: :ambiguous("a") }
  expect "{undeclared}" == `the prefix "b" isn't declared at /1/2`
  expect "{ambiguous}" == `the prefix "a" is declared for two namespaces at /`
  expect "{bare}" == `the node at /0 needs the prefix "a", but can't declare it`
  expect "{nowhere}" == "the document has no place /0/9"
}

data Found { name_count: Int }

test "each_name passes the node, and stops when its visitor fails" {
  expect each_name(tree("(a=X a (b=Y a b b) (a))"), Rules {}, (node, _, _, namespace) => {
    if namespace == "Y" { fail Found { name_count: node.used.size } }
  }) fails Found { name_count: 3 }
}

test "each_name visits a random tree's names in order, each with its own node" (seed: u64) {
  var rng = random.new(seed)
  rules = random_rules(edit rng)
  document = random_tree(edit rng, rules)

  var visits = List<(Text, List<Int>, Text, Text?)>()
  each_name(document, rules, (node, path, prefix, namespace) => {
    visits.push((node.content, copy path, "{prefix}", some("{namespace}")))
  })

  expect visits == views(document, rules).flat_map(view => {
    view.used.map(prefix => (view.content, view.path, prefix, view.meaning(prefix)))
  })
}

// Removes some declarations, and contradicts a few.
fn damage(edit node: Sample, edit rng: random.Rng) {
  if rng.below(4) == 0 { node.declared.pop() }
  if rng.below(30) == 0 and node.declared.first() is some(first) {
    node.declared.push(Declaration { prefix: first.prefix, namespace: "other" })
  }

  for edit child in node.below { damage(edit child, edit rng) }
}

test "a damaged tree is refused for its first contradiction, or else its first undeclared name" (
  seed: u64,
) {
  var rng = random.new(seed)
  rules = random_rules(edit rng)
  var document = random_tree(edit rng, rules)
  damage(edit document, edit rng)

  all = views(document, rules)
  contradictions = all.flat_map(view => {
    view.declared
      .filter(each => each.namespace == "other")
      .map(each => Problem { path: view.path, reason: :ambiguous(each.prefix) })
  })

  undeclared = all.flat_map(view => {
    view.used
      .filter(prefix => view.meaning(prefix) is none)
      .map(prefix => Problem { path: view.path, reason: :undeclared(prefix) })
  })

  match (contradictions + undeclared).first() {
    some(first) => expect resolve(document, rules) fails Problem {
      path: first.path,
      reason: first.reason,
    }
    none => expect resolve(document, rules) succeeds
  }
}
