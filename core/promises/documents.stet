// Says what a user's own tree means. The claims on the package's calls are written in these terms,
// which know nothing of outlines, and are never compiled. `around` is what's in scope around a
// tree.

part tidy, restyle, gather

import ../../prefixes { Change, Declaration, Name, Node, Problem, Reason, Rules }
import ../style { is_at_fault, is_good }

pub spec fn node_at<T: Node>(tree: T, path: [Int]) -> T? {
  index = path.last() else return tree
  (try node_at(tree, path[..path.size - 1])).children().get(index)
}

// The namespace that a node itself declares for a prefix.
pub spec fn declared_on<T: Node>(node: T, prefix: Text) -> Text? {
  node.declarations().first_where(each => each.prefix == prefix)?.namespace
}

pub spec fn declared_at<T: Node>(tree: T, path: [Int], prefix: Text) -> Text? {
  declared_on(try node_at(tree, path), prefix)
}

// The namespace of the nearest declaration of a prefix, on the node at `path` or above it.
pub spec fn namespace_at<T: Node>(
  tree: T,
  around: Map<Text, Text>,
  path: [Int],
  prefix: Text,
) -> Text? {
  decreases path.size

  if declared_on(try node_at(tree, path), prefix) is some(namespace) { return namespace }
  if path.is_empty() {
    around.get(prefix)
  } else {
    namespace_at(tree, around, path[..path.size - 1], prefix)
  }
}

// The same, without the node's own declarations. There needn't be a node at `path` yet.
pub spec fn namespace_above<T: Node>(
  tree: T,
  around: Map<Text, Text>,
  path: [Int],
  prefix: Text,
) -> Text? {
  if path.is_empty() {
    around.get(prefix)
  } else {
    namespace_at(tree, around, path[..path.size - 1], prefix)
  }
}

pub spec fn has_name<T: Node>(tree: T, path: [Int], prefix: Text) -> Bool {
  node_at(tree, path) is some(node) and node.prefixes().has(prefix)
}

pub spec fn uses_namespace<T: Node>(
  tree: T,
  around: Map<Text, Text>,
  path: [Int],
  namespace: Text,
) -> Bool {
  any prefix: Text {
    has_name(tree, path, prefix) and namespace_at(tree, around, path, prefix) == namespace
  }
}

pub spec fn is_ambiguous<T: Node>(node: T, prefix: Text) -> Bool {
  any each in node.declarations() {
    each.prefix == prefix and declared_on(node, prefix) != each.namespace
  }
}

pub spec fn declares_each_once<T: Node>(node: T) -> Bool {
  declarations = node.declarations()
  every later in 0..declarations.size {
    every earlier in 0..later { declarations[earlier].prefix != declarations[later].prefix }
  }
}

// The node at `path` really has the problem that's given as the reason.
pub spec fn has_problem<T: Node>(
  tree: T,
  around: Map<Text, Text>,
  path: [Int],
  reason: Reason,
) -> Bool {
  match reason {
    :undeclared(prefix) =>
      has_name(tree, path, prefix) and namespace_at(tree, around, path, prefix) is none
    :ambiguous(prefix) => node_at(tree, path) is some(node) and is_ambiguous(node, prefix)
    :cannot_declare(_) | :no_such_place | :bad_style(_) | :pin_clash(_) => false
  }
}

// Every name resolves, and no node contradicts itself.
pub spec fn is_well_formed<T: Node>(tree: T, around: Map<Text, Text>) -> Bool {
  every path: List<Int> {
    every prefix: Text {
      (not has_name(tree, path, prefix) or namespace_at(tree, around, path, prefix) is not none)
        and not (node_at(tree, path) is some(node) and is_ambiguous(node, prefix))
    }
  }
}

// No node in the branch at `base` contradicts itself.
pub spec fn is_consistent_below<T: Node>(tree: T, base: [Int]) -> Bool {
  every path: List<Int> {
    every prefix: Text {
      not (node_at(tree, base + path) is some(node) and is_ambiguous(node, prefix))
    }
  }
}

// The list has each of the tree's names with its namespace, and nothing else.
pub spec fn are_names_of<T: Node>(names: [Name], tree: T, around: Map<Text, Text>) -> Bool {
  (every name in names {
    has_name(tree, name.path, name.prefix)
      and namespace_at(tree, around, name.path, name.prefix) == name.namespace
  })
    and every path: List<Int> {
      every prefix: Text {
        if has_name(tree, path, prefix) {
          any name in names { name.path == path and name.prefix == prefix }
        }
      }
    }
}

// Either the path leads nowhere, or a node on it contradicts itself.
pub spec fn blocks_the_way<T: Node>(problem: Problem, tree: T, path: [Int]) -> Bool {
  match problem.reason {
    :no_such_place => problem.path == path and node_at(tree, path) is none
    :ambiguous(prefix) => problem.path.is_prefix_of(path)
      and node_at(tree, problem.path) is some(node)
      and is_ambiguous(node, prefix)
    :undeclared(_) | :cannot_declare(_) | :bad_style(_) | :pin_clash(_) => false
  }
}

// The same, for a path that should lead to a gap among a node's children.
pub spec fn blocks_the_gap<T: Node>(problem: Problem, tree: T, path: [Int]) -> Bool {
  index = path.last() else return problem.path == path and problem.reason == :no_such_place
  parent_path = path[..path.size - 1]
  if problem.reason != :no_such_place { return blocks_the_way(problem, tree, parent_path) }
  problem.path == path
    and not (node_at(tree, parent_path) is some(parent) and 0 <= index <= parent.children().size)
}

// The document had this problem, and was left as it was.
pub spec fn is_refusal<T: Node>(before: T, after: T, rules: Rules, problem: Problem) -> Bool {
  has_problem(before, rules.built_in, problem.path, problem.reason) and identical(after, before)
}

// What tidying promises, and each of its steps.
pub spec fn is_harmless<T: Node>(before: T, after: T, rules: Rules) -> Bool {
  is_well_formed(before, rules.built_in)
    and is_well_formed(after, rules.built_in)
    and is_faithful(before, [], after, [], rules)
    and every path: List<Int> {
      every prefix in rules.pinned {
        declared_at(after, path, prefix) == declared_at(before, path, prefix)
      }
    }
}

// Compares the branch at `from` in one tree with the branch at `to` in another, node by node.
pub spec fn is_faithful<T: Node>(
  before: T,
  from: [Int],
  after: T,
  to: [Int],
  rules: Rules,
) -> Bool {
  every path: List<Int> {
    is_faithful_node(before, from + path, after, to + path, rules)
  }
}

// The node is there in both or in neither, and its names stand for the same namespaces. A pinned
// prefix keeps its declaration, its meaning and its use. If it can't declare, it still can't, and
// it's given nothing.
pub spec fn is_faithful_node<T: Node>(
  before: T,
  from: [Int],
  after: T,
  to: [Int],
  rules: Rules,
) -> Bool {
  was = node_at(before, from) else return node_at(after, to) is none
  now = node_at(after, to) else return false
  (every namespace: Text {
    uses_namespace(after, rules.built_in, to, namespace)
      == uses_namespace(before, rules.built_in, from, namespace)
  })
    and (every prefix in rules.pinned {
      (if declared_on(was, prefix) is some(namespace) { declared_on(now, prefix) == namespace })
        and (if namespace_at(before, rules.built_in, from, prefix) is some(namespace) {
          namespace_at(after, rules.built_in, to, prefix) == namespace
        })
        and if has_name(before, from, prefix) { has_name(after, to, prefix) }
    })
    and now.can_declare() == was.can_declare()
    and if not was.can_declare() and was.declarations().is_empty() { now.declarations().is_empty() }
}

// Where nothing is renamed, there's more to say: each node has the same prefixes on its names, and
// each of them stands for the same namespace.
pub spec fn keeps_names<T: Node>(
  before: T,
  from: [Int],
  after: T,
  to: [Int],
  rules: Rules,
) -> Bool {
  every path: List<Int> {
    every prefix: Text {
      has_name(after, to + path, prefix) == has_name(before, from + path, prefix)
        and if has_name(before, from + path, prefix) {
          namespace_at(after, rules.built_in, to + path, prefix)
            == namespace_at(before, rules.built_in, from + path, prefix)
        }
    }
  }
}

// Each node above `path` has its old declarations and prefixes, and as many children as before,
// apart from those that the last one was to gain.
pub spec fn keeps_ancestors<T: Node>(before: T, after: T, path: [Int], gained: Int) -> Bool {
  every depth in 0..path.size {
    if node_at(before, path[..depth]) is some(was) {
      node_at(after, path[..depth]) is some(now)
        and now.children().size
          == was.children().size + (if depth == path.size - 1 { gained } else { 0 })
        and now.can_declare() == was.can_declare()
        and every prefix: Text {
          declared_on(now, prefix) == declared_on(was, prefix)
            and now.prefixes().has(prefix) == was.prefixes().has(prefix)
        }
    }
  }
}

// The prefix is pinned, or a name in the branch has it where the branch doesn't declare it.
pub spec fn needs_from_above<T: Node>(branch: T, prefix: Text, rules: Rules) -> Bool {
  rules.pinned.has(prefix) or any path: List<Int> {
    has_name(branch, path, prefix) and namespace_at(branch, Map(), path, prefix) is none
  }
}

// The branch at `path` can't be reached, has a problem inside it, or has a root that can't declare
// a prefix that it needs, and whose meaning would otherwise be lost.
pub spec fn stops_extraction<T: Node>(
  problem: Problem,
  tree: T,
  path: [Int],
  rules: Rules,
) -> Bool {
  if problem.reason is :cannot_declare(prefix) {
    return problem.path == path
      and node_at(tree, path) is some(node)
      and not node.can_declare()
      and needs_from_above(node, prefix, rules)
      and namespace_above(tree, rules.built_in, path, prefix) is some(namespace)
      and rules.built_in.get(prefix) != namespace
  }

  blocks_the_way(problem, tree, path)
    or (path.is_prefix_of(problem.path)
      and has_problem(tree, rules.built_in, problem.path, problem.reason))
}

// The gap can't be reached, the branch has a problem inside it, or its root can't declare a
// built-in prefix that it needs, and that the document has given another meaning.
pub spec fn stops_graft<T: Node>(
  problem: Problem,
  tree: T,
  path: [Int],
  branch: T,
  rules: Rules,
) -> Bool {
  if problem.reason is :cannot_declare(prefix) {
    return problem.path == path
      and not branch.can_declare()
      and needs_from_above(branch, prefix, rules)
      and rules.built_in.get(prefix) is some(namespace)
      and namespace_above(tree, rules.built_in, path, prefix) != namespace
  }

  blocks_the_gap(problem, tree, path)
    or (path.is_prefix_of(problem.path)
      and has_problem(branch, rules.built_in, problem.path[path.size..], problem.reason))
}
