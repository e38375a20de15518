// Compares the user's nodes with an outline. Nothing can be proved of a user's editing methods, so
// every promise about an edited tree rests on these checks.
part of trees

// How closely what a node reports about itself fits an outline, from best to worst.
type Fit =
  // It has the outline's declarations, once each, and lists its prefixes just as the outline does.
  | exact
  // It lists the same prefixes another way, as a node that sorts its names or lists each once may.
  | relisted
  // It makes a declaration twice, as it may until it's written. It may be relisted too.
  | doubled
  // It has other declarations, another set of prefixes, or another answer to `can_declare`.
  | different

// Before any edit. Relisting isn't enough here, since the names may be due to swap their prefixes.
fn fits_exactly<T: Node>(tree: T, outline: Outline) -> Bool {
  claim result
    == (mirrors(outline, tree)
      and has_nothing_doubled(outline, tree)
      and keeps_order(outline, tree))

  nodes = numbered_nodes(tree, outline) else return false
  for number in root..nodes.size {
    if node_fit(nodes[number], outline, number) != :exact { return false }
  }

  true
}

// Just before a node is edited. Once the wrong node had been made to fit, nothing could show it.
fn check_as_read<T: Node>(node: T, original: Outline, number: Size) {
  if node.children().size != original.child_counts[number]
      or node_fit(node, original, number) == :different {
    panic("editing a node moved its children, or changed their declarations or prefixes")
  }
}

// After all of the edits, since a careless edit to one node can undo another.
fn check_as_written<T: Node>(tree: T, original: Outline, outline: Outline) {
  claim mirrors(outline, tree) and has_nothing_doubled(outline, tree)

  nodes = numbered_nodes(tree, outline) else edit_was_lost()
  for number in root..nodes.size {
    match node_fit(nodes[number], outline, number) {
      :exact => {}
      :relisted => if original.used[number] != outline.used[number] {
        check_name_count(original.used[number], nodes[number].prefixes())
      }
      :doubled | :different => edit_was_lost()
    }
  }
}

fn edit_was_lost() -> never {
  panic("a node didn't keep the declarations, prefixes or children that it was given")
}

// A renamed node's set of prefixes doesn't show a name that's gained or lost beside another with
// its prefix. But a node that lists each prefix once has fewer to list if two of them were merged.
fn check_name_count(before: [Text], after: [Text]) {
  if after.size == before.size { return }
  if after.size > before.size or lists_a_prefix_twice(before) or lists_a_prefix_twice(after) {
    panic("a node gained or lost a name when it was renamed")
  }
}

fn lists_a_prefix_twice(prefixes: [Text]) -> Bool { Set.of(prefixes).size < prefixes.size }

// This leaves out the node's children, which each caller counts for itself.
fn node_fit<T: Node>(node: T, outline: Outline, number: Size) -> Fit {
  require number < outline.parents.size
  claim (result != :different) == describes(outline, number, node)
  claim if result != :different { (result != :doubled) == documents.declares_each_once(node) }
  claim if result is :exact | :relisted {
    (result == :exact) == (node.prefixes() == outline.used[number])
  }

  if node.can_declare() != outline.can_declare[number] { return :different }
  fit = declarations_fit(node, outline.declared[number])
  if fit == :different { return :different }

  found = node.prefixes()
  wanted = outline.used[number]
  if found == wanted { return fit }
  if Set.of(found) != Set.of(wanted) { return :different }
  if fit == :doubled { :doubled } else { :relisted }
}

// The order of a node's declarations doesn't count.
fn declarations_fit<T: Node>(node: T, declared: Bindings) -> Fit {
  claim (result != :different) == declares(node, declared) and result != :relisted
  claim if result != :different { (result == :exact) == documents.declares_each_once(node) }

  // Most nodes have one declaration or none, or are to have none, and then there's no map to build.
  declarations = node.declarations()
  proof if declares(node, declared) { declares_nothing(node, declared) }
  if declarations.is_empty() or declared.is_empty() {
    return if declarations.is_empty() and declared.is_empty() { :exact } else { :different }
  }

  if declarations is [only] {
    is_same =
      declared.all((prefix, namespace) => prefix == only.prefix and namespace == only.namespace)
    return if is_same { :exact } else { :different }
  }

  var found = Bindings(), is_doubled = false
  for at, declaration in declarations {
    invariant every each in declarations[..at] { found.get(each.prefix) == each.namespace }
    invariant every prefix, _ in found {
      any each in declarations[..at] { each.prefix == prefix }
    }

    invariant is_doubled != every later in 0..at {
      every earlier in 0..later { declarations[earlier].prefix != declarations[later].prefix }
    }

    if found.put(declaration.prefix, declaration.namespace) is some(namespace) {
      if namespace != declaration.namespace { return :different }
      is_doubled = true
    }
  }

  prove declares(node, found)
  if found != declared { :different } else if is_doubled { :doubled } else { :exact }
}
