// Compares the user's nodes with an outline.
part of trees

// This comes after all of the edits, since a careless edit to one node can undo another.
fn read_back<T: Node>(tree: T, original: Outline, outline: Outline) {
  claim mirrors(outline, tree) and has_nothing_doubled(outline, tree)

  if not matches(tree, outline, in_order: false) {
    panic("a node didn't keep the declarations, prefixes or children that it was given")
  }

  check_name_counts(tree, original, outline)
}

// A set of prefixes doesn't show a name that's gained or lost beside another with its prefix.
fn check_name_counts<T: Node>(tree: T, original: Outline, outline: Outline) {
  var nodes: List<read T> = [tree, tree]
  for number in root..outline.parents.size {
    if number > root {
      nodes.push(nodes[outline.parents[number]].children()[outline.positions[number]])
    }

    if original.used[number] != outline.used[number] {
      check_name_count(original.used[number], nodes[number].prefixes())
    }
  }
}

// A node that lists each prefix once has fewer to list if two of them were merged.
fn check_name_count(before: [Text], after: [Text]) {
  if after.size == before.size { return }
  if after.size > before.size or lists_a_prefix_twice(before) or lists_a_prefix_twice(after) {
    panic("a node gained or lost a name when it was renamed")
  }
}

fn lists_a_prefix_twice(prefixes: [Text]) -> Bool { Set.of(prefixes).size < prefixes.size }

fn matches<T: Node>(tree: T, outline: Outline, in_order: Bool) -> Bool {
  claim result
    == (mirrors(outline, tree)
      and has_nothing_doubled(outline, tree)
      and (not in_order or keeps_order(outline, tree)))

  if outline.parents.size == root { return false }

  var nodes: List<read T> = [tree, tree]
  for number in root..outline.parents.size {
    invariant nodes.size == max(number, root + 1) and are_nodes(outline, tree, nodes)
    invariant every done in root..number { is_match(outline, done, nodes[done], in_order) }

    if number > root {
      nodes.push(nodes[outline.parents[number]].children()[outline.positions[number]])
    }

    proof is_at_its_path(outline, tree, nodes, number)
    if not node_matches(nodes[number], outline, number, in_order) { return false }
  }

  true
}

fn node_matches<T: Node>(node: T, outline: Outline, number: Size, in_order: Bool) -> Bool {
  require number < outline.parents.size
  claim result == is_match(outline, number, node, in_order)

  matches_but_for_declarations(node, outline, number, in_order)
    and declares_exactly(node, outline.declared[number])
}

// Unlike a node that has been written, this one may make the same declaration twice.
fn is_as_read<T: Node>(node: T, original: Outline, number: Size) -> Bool {
  if not matches_but_for_declarations(node, original, number, in_order: false) { return false }
  if declares_exactly(node, original.declared[number]) { return true }
  declared = bindings_of(node) catch _ { return false }
  declared == original.declared[number]
}

fn matches_but_for_declarations<T: Node>(
  node: T,
  outline: Outline,
  number: Size,
  in_order: Bool,
) -> Bool {
  found = node.prefixes()
  wanted = outline.used[number]
  (found == wanted or (not in_order and Set.of(found) == Set.of(wanted)))
    and node.children().size == outline.child_counts[number]
    and node.can_declare() == outline.can_declare[number]
}

fn declares_exactly<T: Node>(node: T, declared: Bindings) -> Bool {
  claim result == (declares(node, declared) and documents.declares_each_once(node))

  // Most nodes have one declaration or none, or are to have none, and then there's no map to build.
  declarations = node.declarations()
  proof if declares(node, declared) { declares_nothing(node, declared) }
  if declarations.is_empty() or declared.is_empty() {
    return declarations.is_empty() and declared.is_empty()
  }

  if declarations is [only] {
    return declared.size == 1 and declared.get(only.prefix) == only.namespace
  }

  var found = Bindings()
  for at, declaration in declarations {
    invariant every each in declarations[..at] { found.get(each.prefix) == each.namespace }
    invariant every prefix, _ in found {
      any each in declarations[..at] { each.prefix == prefix }
    }

    invariant every later in 0..at {
      every earlier in 0..later { declarations[earlier].prefix != declarations[later].prefix }
    }

    if found.put(declaration.prefix, declaration.namespace) is not none { return false }
  }

  prove declares(node, found)
  found == declared
}
