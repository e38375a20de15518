// Writes an outline's declarations and prefixes back to the user's tree.
part of trees

// Makes a tree that was read as `original` match `outline`. A tree that already matches isn't
// edited, and nor are the declarations and names of a node that does.
pub fn write_outline<T: Node>(edit tree: T, original: Outline, outline: Outline, rules: Rules) {
  claim mirrors(outline, tree) and has_nothing_doubled(outline, tree)
  claim if mirrors(outline, old tree)
      and has_nothing_doubled(outline, old tree)
      and keeps_order(outline, old tree) {
    identical(tree, old tree)
  }

  if fits_exactly(tree, outline) { return }

  edit_nodes(edit tree, original, outline, rules)
  check_as_written(tree, original, outline)
}

fn edit_nodes<T: Node>(edit tree: T, original: Outline, outline: Outline, rules: Rules) {
  reserved = rules.reserved()
  var number = root
  edit_each(edit tree, (edit node) => {
    check_as_read(node, original, number)
    write_prefixes(edit node, original.used[number], outline.used[number], reserved)
    write_declarations(edit node, outline.declared[number])
    number += 1
  })
}

fn write_declarations<T: Node>(edit node: T, declared: Bindings) {
  if declarations_fit(node, declared) == :exact { return }
  node.set_declarations(declared.map((prefix, namespace) => Declaration { prefix, namespace }))
}

// `current` and `wanted` pair up by position, so both have to come from outlines, and not the node.
//
// A node may list its prefixes in a new order, or each only once, so all that can be read back is
// the set of them and their number. That only shows a missed name if no other name is taking over
// its prefix. So when one is, as in a swap, the names that change get there by way of spares.
fn write_prefixes<T: Node>(edit node: T, current: [Text], wanted: [Text], reserved: Set<Text>) {
  if current == wanted { return }

  if hands_over_a_prefix(current, wanted) {
    spares = spare_prefixes(current, wanted, reserved)
    rename(edit node, current, spares)
    halfway = node.prefixes()
    if Set.of(halfway) != Set.of(spares) {
      panic("a node's rename_prefixes didn't rename the names that its prefixes reports")
    }

    check_name_count(current, halfway)
    rename(edit node, spares, wanted)
  } else {
    rename(edit node, current, wanted)
  }
}

fn hands_over_a_prefix(current: [Text], wanted: [Text]) -> Bool {
  if current.size < 2 { return false }
  targets = Set.of(wanted)
  any at, prefix in current { prefix != wanted[at] and targets.has(prefix) }
}

// Replaces each prefix that's to change with one that's in neither list, and isn't reserved.
fn spare_prefixes(current: [Text], wanted: [Text], reserved: Set<Text>) -> List<Text> {
  taken = Set.of(current + wanted)
  var spares = Map<Text, Text>(), number = 0
  for at, prefix in current {
    if prefix == wanted[at] { spares[prefix] = prefix }
    while not spares.has(prefix) {
      number += 1
      spare = "ns{number}"
      if not taken.has(spare) and not reserved.has(spare) { spares[prefix] = spare }
    }
  }

  current.map(prefix => spares[prefix])
}

fn rename<T: Node>(edit node: T, current: [Text], wanted: [Text]) {
  var renames = Map<Text, Text>()
  for at, prefix in current { renames[prefix] = wanted[at] }
  node.rename_prefixes(prefix => renames.get(prefix) else prefix)
}
