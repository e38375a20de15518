// Moves a tidy outline's declarations to its root. As in lifting, the root is given a copy, which
// makes those below it redundant, and then they're removed.
part of outline

pub fn Outline.move_to_root(edit self, pinned: Set<Text>) {
  require @parents.size > root

  if not @can_declare[root] { return }
  movable = @movable_declarations(pinned)

  // The root has room for one of a prefix's namespaces, and only a built-in one can have several.
  winners = most_common(movable.filter(((prefix, _)) => @declared[outside].has(prefix)))
  for (prefix, namespace) in movable {
    if (winners.get(prefix) else namespace) == namespace { @declared[root][prefix] = namespace }
  }

  @remove_redundant(pinned)
}

// Lists the prefix and namespace of each declaration that could be moved, in document order.
fn Outline.movable_declarations(self, pinned: Set<Text>) -> List<(Text, Text)> {
  Resolution { sources, hidden } = @resolve()
  relied_on = @prefixes_from_outside(sources)
  var movable = List<(Text, Text)>()
  for node in root + 1..@parents.size {
    for prefix, namespace in @declared[node] {
      is_outermost = (hidden[node].get(prefix) else outside) == outside
      if is_outermost and not pinned.has(prefix) and not relied_on.has(prefix) {
        movable.push((prefix, namespace))
      }
    }
  }

  movable
}

// Returns the prefixes whose built-in meaning some name has.
fn Outline.prefixes_from_outside(self, sources: [List<Size?>]) -> Set<Text> {
  var found = Set<Text>()
  for node, prefixes in @used {
    for at, prefix in prefixes {
      if sources[node][at] == outside { found.add(prefix) }
    }
  }

  found
}

// Gives each prefix the namespace that it's listed with most often, or the first of those.
fn most_common(declarations: [(Text, Text)]) -> Bindings {
  var counts = Map<(Text, Text), Int>()
  for declaration in declarations { counts.increment(declaration) }

  var winners = Bindings(), most = Map<Text, Int>()
  for (prefix, namespace), count in counts {
    if count > (most.get(prefix) else 0) {
      winners[prefix] = namespace
      most[prefix] = count
    }
  }

  winners
}
