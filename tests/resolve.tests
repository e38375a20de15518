import prefixes { Name, Problem, Rules, each_name, resolve }
import ./sample { tree }

test "a name means the namespace of the nearest declaration of its prefix" {
  expect resolve(tree("(a=X a (a=Y b=Z (a b)) (a))")) == [
    Name { path: [], prefix: "a", namespace: "X" },
    Name { path: [0, 0], prefix: "a", namespace: "Y" },
    Name { path: [0, 0], prefix: "b", namespace: "Z" },
    Name { path: [1], prefix: "a", namespace: "X" },
  ]
}

test "a built-in prefix needs no declaration, but may have one" {
  rules = Rules { built_in: Map.of_pairs([("a", "X")]) }
  expect resolve(tree("(a (a=Y a) (a))"), rules).map(name => name.namespace) == ["X", "Y", "X"]
}

test "the first undeclared prefix is reported with its path" {
  expect resolve(tree("(a)")) fails Problem { path: [], reason: :undeclared("a") }
  expect resolve(tree("(a=X (b=Y (b) ()) (() () (a b)) (c))")) fails Problem {
    path: [1, 2],
    reason: :undeclared("b"),
  }
}

test "a node may repeat a declaration, but may not contradict it" {
  expect resolve(tree("(a=X a=X a)")) == [Name { path: [], prefix: "a", namespace: "X" }]
  expect resolve(tree("(() (a=X a=Y))")) fails Problem { path: [1], reason: :ambiguous("a") }
}

test "a problem says what and where" {
  undeclared = Problem { path: [1, 2], reason: :undeclared("b") }
  bare = Problem { path: [0], reason: :cannot_declare("a") }
  nowhere = Problem { path: [0, 9], reason: :no_such_place }
  ambiguous = Problem { path: [], reason: :ambiguous("a") }
  expect "{undeclared}" == `the prefix "b" isn't declared at /1/2`
  expect "{ambiguous}" == `the prefix "a" is declared for two namespaces at /`
  expect "{bare}" == `the node at /0 needs the prefix "a", but can't declare it`
  expect "{nowhere}" == "the document has no place /0/9"
}

data Found { name_count: Int }

test "each_name passes the node, and stops when its visitor fails" {
  expect each_name(tree("(a=X a (b=Y a b b) (a))"), Rules {}, (node, _, _, namespace) => {
    if namespace == "Y" { fail Found { name_count: node.used.size } }
  }) fails Found { name_count: 3 }
}
