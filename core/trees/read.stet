// Reads the user's tree: all of it into an outline, or just the nodes along a path.
part of trees

// Copies a tree's declarations and prefixes, and checks that every name resolves. `base` is the
// tree's own path in a larger document, which a problem's path starts with.
pub fn read_outline<T: Node>(tree: T, take surroundings: Bindings, base: [Int] = []) -> Outline
    fails Problem {
  claim if succeeds {
    mirrors(result, tree)
      and identical(result.declared[outside], old surroundings)
      and keeps_order(result, tree)
      and result.resolves_all()
      and is_well_formed(tree, old surroundings)
  }

  claim if fails problem {
    base.is_prefix_of(problem.path)
      and has_problem(tree, old surroundings, problem.path[base.size..], problem.reason)
  }

  outline = copy_outline(tree, surroundings, base)
  proof mirrors_every_path(outline, tree)
  if outline.first_undeclared() is some((node, at)) {
    proof mirrors_meaning(outline, tree, node, outline.used[node][at])
    fail Problem { path: base + outline.path_to(node), reason: :undeclared(outline.used[node][at]) }
  }

  outline
}

fn copy_outline<T: Node>(tree: T, take surroundings: Bindings, base: [Int]) -> Outline
    fails Problem {
  claim if succeeds {
    mirrors(result, tree)
      and keeps_order(result, tree)
      and identical(result.declared[outside], old surroundings)
  }

  claim if fails Problem { path, reason } {
    base.is_prefix_of(path)
      and reason is :ambiguous(prefix)
      and node_at(tree, path[base.size..]) is some(node)
      and is_ambiguous(node, prefix)
  }

  var outline = Outline.new(surroundings)
  add_node(edit outline, outside, tree) catch Contradiction { prefix } {
    fail Problem { path: base, reason: :ambiguous(prefix) }
  }

  var nodes = start_numbering(tree), parent: Size = root
  while parent != outside {
    invariant identical(outline.declared[outside], old surroundings)
    invariant are_nodes(outline, tree, nodes)
      and nodes.size == outline.parents.size
      and is_open(outline.parents, parent)
    invariant every number in root..nodes.size {
      describes(outline, number, nodes[number]) and nodes[number].prefixes() == outline.used[number]
    }

    // A node has all of its children once the walk has left it.
    invariant every number in root..nodes.size {
      outline.child_counts[number] == nodes[number].children().size
        or (outline.child_counts[number] < nodes[number].children().size
          and number <= parent
          and is_open(outline.parents, number))
    }

    position = outline.child_counts[parent]
    if nodes[parent].children().get(position) is some(node) {
      add_node(edit outline, parent, node) catch Contradiction { prefix } {
        proof is_at_its_path(outline, tree, nodes, parent)
        path = outline.path_to(parent) + [position]
        prove (base + path)[base.size..] == path
          and path[..path.size - 1] == outline.path_of(parent)
        fail Problem { path: base + path, reason: :ambiguous(prefix) }
      }

      parent = nodes.size
      nodes.push(node)
    } else {
      parent = outline.parents[parent]
    }
  }

  proof all_are_at_their_paths(outline, tree, nodes)
  outline
}

// This and `Outline.add` are inline since they run for every node that's read.
inline fn add_node<T: Node>(edit outline: Outline, parent: Size, node: T) fails Contradiction {
  _ = outline.add(parent, bindings_of(node), node.prefixes(), node.can_declare())
}

// Starts a list of a tree's nodes that's indexed by their numbers. The surroundings have the first
// number but aren't a node, so the root fills their place as well as its own.
fn start_numbering<T: Node>(tree: T) -> List<read T> { [tree, tree] }

// Lists a tree's nodes by their numbers in an outline. Returns none if its shape is different.
fn numbered_nodes<T: Node>(tree: T, outline: Outline) -> List<read T>? {
  from tree
  claim match result {
    some(nodes) => root < nodes.size == outline.parents.size and every number in root..nodes.size {
      node_at(tree, outline.path_of(number)) is some(node)
        and identical(nodes[number], node)
        and node.children().size == outline.child_counts[number]
    }
    none => not mirrors(outline, tree)
  }

  if outline.parents.size == root { return none }

  var nodes = start_numbering(tree)
  for number in root..outline.parents.size {
    invariant nodes.size == max(number, root + 1) and are_nodes(outline, tree, nodes)

    if number > root {
      nodes.push(nodes[outline.parents[number]].children()[outline.positions[number]])
    }

    proof is_at_its_path(outline, tree, nodes, number)
    if nodes[number].children().size != outline.child_counts[number] { return none }
  }

  nodes
}

pub fn names_in<T: Node>(tree: T, surroundings: Bindings) -> List<Name> fails Problem {
  claim if succeeds {
    is_well_formed(tree, surroundings) and documents.are_names_of(result, tree, surroundings)
  }

  claim if fails Problem { path, reason } { has_problem(tree, surroundings, path, reason) }

  outline = read_outline(tree, surroundings)
  sources = outline.resolve().sources
  var names = List<Name>(), path = List<Int>()
  for number in root..outline.parents.size {
    invariant path == outline.path_of(number - 1)
    invariant every name in names { is_name_in(outline, name) }
    invariant every done in root..number { lists_names_of(outline, done, names) }

    if number > root { outline.advance(edit path, number) }
    proof outlines.path_leads_back(outline, number)
    for at, prefix in outline.used[number] {
      invariant every name in names { is_name_in(outline, name) }
      invariant every done in root..number { lists_names_of(outline, done, names) }
      invariant every listed in outline.used[number][..at] {
        any name in names { name.path == path and name.prefix == listed }
      }

      names.push(Name {
        path,
        prefix,
        namespace: outline.namespace_of(sources[number][at], prefix),
      })
    }
  }

  proof mirrors_every_path(outline, tree)
  names
}

pub fn each_name<T: Node, E>(tree: T, surroundings: Bindings, visit: fn(T, [Int], Str, Str) fails E)
    fails Problem | E {
  outline = read_outline(tree, surroundings)
  sources = outline.resolve().sources
  nodes = numbered_nodes(tree, outline) else panic("a tree has the shape that was just read")
  var path = List<Int>()
  for number in root..outline.parents.size {
    if number > root { outline.advance(edit path, number) }
    for at, prefix in outline.used[number] {
      visit(nodes[number], path, prefix, outline.namespace_of(sources[number][at], prefix))
    }
  }
}

// Returns the node at a path, and what's in scope around it.
pub fn locate<T: Node>(document: T, path: [Int], take built_in: Bindings) -> (read T, Bindings)
    fails Problem {
  claim if succeeds {
    node_at(document, path) is some(found) and identical(result.0, found) and every prefix: Text {
      result.1.get(prefix) == namespace_above(document, old built_in, path, prefix)
    }
  }

  claim if fails problem { documents.blocks_the_way(problem, document, path) }

  var node: read T = document, scope = built_in
  for depth, index in path {
    invariant node_at(document, path[..depth]) is some(found) and identical(node, found)

    proof if node_at(document, path[..depth + 1]) is none {
      nothing_is_below_nowhere(document, path, depth + 1)
    }

    scope = scope_inside(node, path[..depth], scope)
    node = node.children().get(index) else fail Problem { path, reason: :no_such_place }
  }

  (node, scope)
}

pub fn scope_inside<T: Node>(node: T, path: [Int], take surroundings: Bindings) -> Bindings
    fails Problem {
  claim if succeeds {
    every prefix: Text {
      result.get(prefix) == (declared_on(node, prefix) else (old surroundings).get(prefix))
    }
  }

  claim if fails problem {
    problem.path == path and problem.reason is :ambiguous(prefix) and is_ambiguous(node, prefix)
  }

  declared = bindings_of(node) catch Contradiction { prefix } {
    fail Problem { path, reason: :ambiguous(prefix) }
  }

  var scope = surroundings
  outlines.declare_all(edit scope, declared)
  scope
}

data Contradiction { prefix: Text }

fn bindings_of<T: Node>(node: T) -> Bindings fails Contradiction {
  claim if fails Contradiction { prefix } { is_ambiguous(node, prefix) }
  claim if succeeds { declares(node, result) }

  var bindings = Bindings()
  declarations = node.declarations()
  for at, declaration in declarations {
    invariant every each in declarations[..at] { bindings.get(each.prefix) == each.namespace }
    invariant every prefix, _ in bindings {
      any each in declarations[..at] { each.prefix == prefix }
    }

    if bindings.get_or_insert(declaration.prefix, declaration.namespace) != declaration.namespace {
      fail Contradiction { prefix: declaration.prefix }
    }
  }

  bindings
}
