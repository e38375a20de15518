// Inserts a graft's branch, and checks that the nodes above it are left as they were.
part of trees

// Returns what would be in scope around a branch that was inserted at `path`.
pub fn surroundings_of_gap<T: Node>(document: T, path: [Int], built_in: Bindings) -> Bindings
    fails Problem {
  claim if succeeds {
    not path.is_empty() and every prefix: Text {
      result.get(prefix) == namespace_above(document, built_in, path, prefix)
    }
  }

  claim if fails problem { documents.blocks_the_gap(problem, document, path) }

  index = path.last() else fail Problem { path, reason: :no_such_place }
  parent_path = path[..path.size - 1]
  (parent, surroundings) = locate(
    document, parent_path, built_in,
  ) catch Problem { reason: :no_such_place, .. } {
    fail Problem { path, reason: :no_such_place }
  }

  if not 0 <= index <= parent.children().size { fail Problem { path, reason: :no_such_place } }
  scope_inside(parent, parent_path, surroundings)
}

// Makes a branch match its outline, and inserts it at a path that `surroundings_of_gap` accepted.
// It fails if the parent turns out to be a node that can't have children.
pub fn insert<T: Node>(
  edit document: T,
  path: [Int],
  take branch: T,
  original: Outline,
  outline: Outline,
  rules: Rules,
) fails Problem {
  claim if succeeds { stands_for(outline, document, path, rules) }
  claim if fails problem { problem == Problem { path, reason: :no_such_place } }
  claim documents.keeps_ancestors(old document, document, path, if succeeds { 1 } else { 0 })

  var adapted = branch
  edit_nodes(edit adapted, original, outline, rules)
  if not try_insert(edit document, path, adapted) { fail Problem { path, reason: :no_such_place } }

  (inserted, surroundings) = locate(document, path, rules.built_in) catch _ { ancestor_changed() }
  if surroundings != outline.declared[outside] { ancestor_changed() }

  check_as_written(inserted, original, outline)
  proof mirror_stands_for(outline, inserted, document, path, rules)
}

// Returns false if the parent refuses the branch. The ancestors have been edited even then.
fn try_insert<T: Node>(edit document: T, path: [Int], take branch: T) -> Bool {
  claim documents.keeps_ancestors(old document, document, path, if result { 1 } else { 0 })

  before = ancestors_of(document, path)
  chain = outline_of_chain(before)
  var child_counts: List<Int> = before.map(node => node.children().size), waiting: T? = branch
  edit_at(edit document, path[..path.size - 1], (edit parent) => {
    parent.edit_children((edit children) => {
      if waiting.take() is some(child) { children.insert(path[path.size - 1], child) }
    })
  })

  is_inserted = waiting is none
  if is_inserted { child_counts[path.size - 1] += 1 }
  for depth, node in ancestors_of(document, path) {
    if node.children().size != child_counts[depth]
        or node_fit(node, chain, root + depth) == :different {
      ancestor_changed()
    }
  }

  is_inserted
}

// Lists the nodes above a gap that `surroundings_of_gap` accepted, starting with the root.
fn ancestors_of<T: Node>(document: T, path: [Int]) -> List<read T> {
  from document
  claim result.size == path.size and every depth in 0..path.size {
    node_at(document, path[..depth]) is some(node) and identical(result[depth], node)
  }

  var ancestors = List<read T>()
  for depth in 0..path.size {
    if depth == 0 {
      ancestors.push(document)
    } else {
      ancestors.push(ancestors[depth - 1].children().get(path[depth - 1]) else ancestor_changed())
    }
  }

  ancestors
}

// Reads just these nodes, each as the only child of the one before, so that a graft costs nothing
// for the rest of the document.
fn outline_of_chain<T: Node>(nodes: [read T]) -> Outline {
  claim result.parents.size == root + nodes.size
  claim every depth, node in nodes { describes(result, root + depth, node) }

  var chain = Outline.new(Bindings())
  for depth, node in nodes {
    invariant chain.parents.size == root + depth

    add_node(edit chain, chain.parents.size - 1, node) catch _ { ancestor_changed() }
  }

  chain
}

fn ancestor_changed() -> never {
  panic("a node above a graft didn't keep its declarations, prefixes or children")
}
