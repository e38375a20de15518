// Ties an outline to the tree that it's a copy of, so that what's proved of one holds of the other.
part of trees

// The outline has the tree's shape, and describes each of its nodes.
pub spec fn mirrors<T: Node>(outline: Outline, tree: T) -> Bool {
  outline.parents.size > root and every number in root..outline.parents.size {
    node_at(tree, outline.path_of(number)) is some(node)
      and describes(outline, number, node)
      and node.children().size == outline.child_counts[number]
  }
}

// The order of a node's names is left out, since it may change when the node is edited.
pub spec fn describes<T: Node>(outline: Outline, number: Int, node: T) -> Bool {
  declares(node, outline.declared[number])
    and node.can_declare() == outline.can_declare[number]
    and every prefix: Text {
      node.prefixes().has(prefix) == outline.used[number].has(prefix)
    }
}

pub spec fn declares<T: Node>(node: T, bindings: Bindings) -> Bool {
  every prefix: Text {
    declared_on(node, prefix) == bindings.get(prefix) and not is_ambiguous(node, prefix)
  }
}

pub spec fn has_nothing_doubled<T: Node>(outline: Outline, tree: T) -> Bool {
  every number in root..outline.parents.size {
    node_at(tree, outline.path_of(number)) is some(node) and documents.declares_each_once(node)
  }
}

// Each node lists its names just as the outline does.
pub spec fn keeps_order<T: Node>(outline: Outline, tree: T) -> Bool {
  every number in root..outline.parents.size {
    node_at(tree, outline.path_of(number)) is some(node) and node.prefixes() == outline.used[number]
  }
}

// The list has the tree's nodes by their numbers, as far as it goes.
spec fn are_nodes<T: Node>(outline: Outline, tree: T, nodes: [read T]) -> Bool {
  root < nodes.size <= outline.parents.size
    and identical(nodes[root], tree)
    and every number in root + 1..nodes.size {
      nodes[outline.parents[number]].children().get(outline.positions[number]) is some(node)
        and identical(nodes[number], node)
    }
}

proof fn is_at_its_path<T: Node>(outline: Outline, tree: T, nodes: [read T], number: Int) {
  require are_nodes(outline, tree, nodes) and root <= number < nodes.size
  claim node_at(tree, outline.path_of(number)) is some(node) and identical(nodes[number], node)
  decreases number

  if number > root {
    is_at_its_path(outline, tree, nodes, outline.parents[number])
  }
}

proof fn all_are_at_their_paths<T: Node>(outline: Outline, tree: T, nodes: [read T]) {
  require are_nodes(outline, tree, nodes)
  claim every number in root..nodes.size {
    node_at(tree, outline.path_of(number)) is some(node) and identical(nodes[number], node)
  }
}

// The outline leaves out none of the tree's nodes.
pub proof fn mirrors_path<T: Node>(outline: Outline, tree: T, path: [Int]) {
  require mirrors(outline, tree)
  claim (node_at(tree, path) is none) == (outline.number_at(path) is none)
  decreases path.size

  if not path.is_empty() { mirrors_path(outline, tree, path[..path.size - 1]) }
}

pub proof fn mirrors_meaning<T: Node>(outline: Outline, tree: T, number: Int, prefix: Text) {
  require mirrors(outline, tree) and root <= number < outline.parents.size
  claim namespace_at(tree, outline.declared[outside], outline.path_of(number), prefix)
    == meaning(outline.parents, outline.declared, number, prefix)
  decreases number

  if number > root {
    mirrors_meaning(outline, tree, outline.parents[number], prefix)
  }
}

// What an outline's names take from its surroundings, the tree needs from above.
pub proof fn mirrors_needs<T: Node>(outline: Outline, tree: T, prefix: Text, rules: Rules) {
  require mirrors(outline, tree)
  claim if outline.is_used(outside, prefix) { documents.needs_from_above(tree, prefix, rules) }

  prove every number in root..outline.parents.size {
    if outline.used[number].has(prefix)
        and outlines.declarer(outline.parents, outline.declared, number, prefix) == outside {
      documents.needs_from_above(tree, prefix, rules)
    }
  } by {
    mirrors_no_declarer(outline, tree, number, prefix)
  }
}

proof fn mirrors_no_declarer<T: Node>(outline: Outline, tree: T, number: Int, prefix: Text) {
  require mirrors(outline, tree) and root <= number < outline.parents.size
  claim if outlines.declarer(outline.parents, outline.declared, number, prefix) == outside {
    namespace_at(tree, Map(), outline.path_of(number), prefix) is none
  }

  decreases number

  if number > root {
    mirrors_no_declarer(outline, tree, outline.parents[number], prefix)
  }
}

// The outline shows the branch at `base` in a document.
pub spec fn stands_for<T: Node>(outline: Outline, document: T, base: [Int], rules: Rules) -> Bool {
  every path: List<Int> { shows(outline, path, document, base + path, rules.built_in) }
}

// The outline at one path and the tree at another agree on what's there, and on what it means.
pub spec fn shows<T: Node>(
  outline: Outline,
  path: [Int],
  tree: T,
  tree_path: [Int],
  around: Bindings,
) -> Bool {
  number = outline.number_at(path) else return node_at(tree, tree_path) is none
  shows_node(outline, number, tree, tree_path, around)
}

pub spec fn shows_node<T: Node>(
  outline: Outline,
  number: Int,
  tree: T,
  path: [Int],
  around: Bindings,
) -> Bool {
  node_at(tree, path) is some(node) and describes(outline, number, node) and every prefix: Text {
    namespace_at(tree, around, path, prefix)
      == meaning(outline.parents, outline.declared, number, prefix)
  }
}

pub proof fn mirrors_all_at<T: Node>(outline: Outline, tree: T, path: [Int]) {
  require mirrors(outline, tree)
  claim shows(outline, path, tree, path, outline.declared[outside])

  if outline.number_at(path) is some(number) {
    prove every prefix: Text {
      namespace_at(tree, outline.declared[outside], path, prefix)
        == meaning(outline.parents, outline.declared, number, prefix)
    } by {
      // This is the induction, from the root down to the node.
      mirrors_meaning(outline, tree, number, prefix)
    }
  }
}

pub proof fn mirrors_every_path<T: Node>(outline: Outline, tree: T) {
  require mirrors(outline, tree)
  claim every path: List<Int> { shows(outline, path, tree, path, outline.declared[outside]) } by {
    mirrors_all_at(outline, tree, path)
  }
}

spec fn is_name_in(outline: Outline, name: Name) -> Bool {
  outline.number_at(name.path) is some(number)
    and outline.used[number].has(name.prefix)
    and meaning(outline.parents, outline.declared, number, name.prefix) == name.namespace
}

spec fn lists_names_of(outline: Outline, number: Int, names: [Name]) -> Bool {
  every prefix in outline.used[number] {
    any name in names {
      name.path == outline.path_of(number) and name.prefix == prefix
    }
  }
}

pub proof fn mirror_stands_for<T: Node>(
  outline: Outline,
  branch: T,
  document: T,
  base: [Int],
  rules: Rules,
) {
  require mirrors(outline, branch)
    and node_at(document, base) is some(found)
    and identical(branch, found)
  require every prefix: Text {
    outline.declared[outside].get(prefix) == namespace_above(document, rules.built_in, base, prefix)
  }

  claim stands_for(outline, document, base, rules)

  prove every path: List<Int> { shows(outline, path, document, base + path, rules.built_in) } by {
    mirrors_all_at(outline, branch, path)
    branch_stands_alone(document, rules.built_in, base, branch, outline.declared[outside], path)
  }
}

// The outline mirrors a whole document.
pub spec fn mirrors_document<T: Node>(outline: Outline, tree: T, rules: Rules) -> Bool {
  mirrors(outline, tree) and every prefix: Text {
    outline.declared[outside].get(prefix) == rules.built_in.get(prefix)
  }
}

proof fn paths_and_numbers_pair_up<T: Node>(outline: Outline, tree: T) {
  require mirrors(outline, tree)
  claim every path: List<Int> {
    (node_at(tree, path) is none) == (outline.number_at(path) is none)
  }

  claim every number in root..outline.parents.size {
    outline.number_at(outline.path_of(number)) == number
  } by {
    outlines.path_leads_back(outline, number)
  }
}

proof fn declarations_are_mirrored<T: Node>(outline: Outline, tree: T, prefix: Text) {
  require mirrors(outline, tree)
  claim every path: List<Int> {
    documents.declared_at(tree, path, prefix) == match outline.number_at(path) {
      some(number) => outline.declared[number].get(prefix)
      none => none
    }
  } by {
    mirrors_path(outline, tree, path)
  }

  claim every number in root..outline.parents.size {
    documents.declared_at(tree, outline.path_of(number), prefix)
      == outline.declared[number].get(prefix)
  }
}

proof fn above_is_mirrored<T: Node>(
  outline: Outline,
  tree: T,
  rules: Rules,
  number: Int,
  prefix: Text,
) {
  require mirrors_document(outline, tree, rules) and root <= number < outline.parents.size
  claim namespace_above(tree, rules.built_in, outline.path_of(number), prefix)
    == meaning(outline.parents, outline.declared, outline.parents[number], prefix)
  decreases number

  if number > root {
    above_is_mirrored(outline, tree, rules, outline.parents[number], prefix)
  }
}

proof fn declares_nothing<T: Node>(node: T, bindings: Bindings) {
  require declares(node, bindings)
  claim node.declarations().is_empty() == bindings.is_empty()

  if node.declarations().first() is some(first) { prove bindings.has(first.prefix) }
}
