// A slow and obvious account of what a tree means, which calls none of the package's functions, and
// a source of random trees.

import prefixes { Declaration, Rules }
import random
import ./sample { Sample }

// What can be seen from one node. `scope` maps each prefix to its namespace, and to the path of the
// node that declares it, which is none for a built-in one.
pub data View {
  path: List<Int>,
  declared: List<Declaration>,
  used: List<Text>,
  is_bare: Bool,
  content: Text,
  scope: Map<Text, (Text, List<Int>?)>,
}

pub fn View.meaning(self, prefix: Str) -> Text? { (try @scope.get(prefix)).0 }
pub fn View.meanings(self) -> List<Text?> { @used.map(prefix => @meaning(prefix)) }
pub fn View.declares(self, prefix: Str) -> Bool { @declared.any(each => each.prefix == prefix) }
pub fn View.is_under(self, path: [Int]) -> Bool { @path.first_items(path.size) == path }

// Lists the nodes in document order.
pub fn views(tree: Sample, rules: Rules) -> List<View> {
  var scope = Map<Text, (Text, List<Int>?)>()
  for prefix, namespace in rules.built_in { scope[prefix] = (namespace, none) }
  views_from(tree, [], scope)
}

fn views_from(
  node: Sample,
  path: List<Int>,
  take outer: Map<Text, (Text, List<Int>?)>,
) -> List<View> {
  var scope = outer
  for each in node.declared { scope[each.prefix] = (each.namespace, some(path)) }
  var found: List<View> = [
    View {
      path,
      declared: node.declared,
      used: node.used,
      is_bare: node.is_bare,
      content: node.content,
      scope,
    },
  ]
  for index, child in node.below { found.append(views_from(child, path + [index], scope)) }
  found
}

// Returns the tree without its declarations and with blank prefixes, which is all that has to stay.
pub fn rest_of(node: Sample) -> Sample {
  Sample { ..node, declared: [], used: node.used.map(_ => ""), below: node.below.map(rest_of) }
}

// There are few of these so that they collide, and two are ones that a rename would make up.
const all_prefixes: List<Text> = ["", "a", "a2", "b", "ns2"]
const all_namespaces: List<Text> = ["", "X", "Y", "Z"]

fn any_namespace(edit rng: random.Rng) -> Text { all_namespaces[rng.below(all_namespaces.size)] }

pub fn random_rules(edit rng: random.Rng) -> Rules {
  var rules = Rules {}
  for prefix in all_prefixes {
    if rng.below(6) == 0 { rules.pinned.add(prefix) }
    if rng.below(6) == 0 { rules.built_in[prefix] = any_namespace(edit rng) }
  }

  rules
}

// Most of these are good. They may have a prefix or a namespace that no tree does.
pub fn random_style(edit rng: random.Rng, rules: Rules) -> List<Declaration> {
  var prefixes = all_prefixes + ["a3"], namespaces = all_namespaces + ["W"]
  prefixes.retain(prefix => prefix != "" and not rules.built_in.has(prefix))
  namespaces.retain(namespace => not rules.built_in.values().has(namespace))
  rng.shuffle(edit prefixes)
  rng.shuffle(edit namespaces)

  var style = List.filled_by(rng.below(min(prefixes.size, namespaces.size) + 1), at => {
    Declaration { prefix: prefixes[at], namespace: namespaces[at] }
  })

  if rng.below(5) == 0 {
    prefix = all_prefixes[rng.below(all_prefixes.size)]
    style.insert(rng.below(style.size + 1), Declaration {
      prefix,
      namespace: any_namespace(edit rng),
    })
  }

  style
}

// Every name in the tree is declared, and each node has its own content.
pub fn random_tree(edit rng: random.Rng, rules: Rules) -> Sample {
  random_branch(edit rng, Set.of(rules.built_in.keys()), 1 + rng.below(4))
}

fn random_branch(edit rng: random.Rng, take outer: Set<Text>, depth: Int) -> Sample {
  var node = Sample { is_bare: rng.below(6) == 0, content: "{rng.below(1_000_000_000)}" }
  var in_scope = outer
  for prefix in all_prefixes {
    if not node.is_bare and rng.below(4) == 0 {
      node.declared.push(Declaration { prefix, namespace: any_namespace(edit rng) })
      in_scope.add(prefix)
    }

    while in_scope.has(prefix) and rng.below(3) == 0 { node.used.push(prefix) }
  }

  rng.shuffle(edit node.declared)
  rng.shuffle(edit node.used)
  if depth > 0 {
    for _ in 0..rng.below(4) {
      node.below.push(random_branch(edit rng, in_scope, depth - 1))
    }
  }

  node
}

// Returns a path that a branch could be grafted at. Each node is as likely to be its parent.
pub fn random_gap(document: Sample, edit rng: random.Rng) -> List<Int> {
  nodes = views(document, Rules {})
  parent = nodes[rng.below(nodes.size)].path
  child_count = nodes.count(view => view.is_under(parent) and view.path.size == parent.size + 1)
  parent + [rng.below(child_count + 1)]
}
