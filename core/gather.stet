// Moves a tidy outline's declarations to its root. As in lifting, the root is given a copy, which
// makes those below it redundant, and then they're removed.
part of outline

pub fn Outline.move_to_root(edit self, pinned: Set<Text>) {
  require @parents.size > root

  if not @can_declare[root] { return }
  moved = most_common(@movable_declarations(pinned))
  declare_all(edit @declared[root], moved)
  @remove_redundant(pinned)
}

// Counts the declarations that could each be moved to the root, by prefix and namespace, in
// document order.
fn Outline.movable_declarations(self, pinned: Set<Text>) -> Map<(Text, Text), Int> {
  hidden = @resolve().hidden
  needed = @needed()
  var counts = Map<(Text, Text), Int>()
  for node in root + 1..@parents.size {
    for prefix, namespace in @declared[node] {
      is_outermost = (hidden[node].get(prefix) else outside) == outside
      if is_outermost and not pinned.has(prefix) and not needed.has((outside, prefix)) {
        counts.increment((prefix, namespace))
      }
    }
  }

  counts
}

// The root has room for one of a prefix's namespaces. This keeps the most common, or else the
// first.
fn most_common(counts: Map<(Text, Text), Int>) -> Bindings {
  var best = Map<Text, (Text, Int)>()
  for (prefix, namespace), count in counts {
    if best.get(prefix) is some((_, most)) and most >= count { continue }
    best[prefix] = (namespace, count)
  }

  var chosen = Bindings()
  for (prefix, namespace), _ in counts {
    if best[prefix].0 == namespace { chosen[prefix] = namespace }
  }

  chosen
}
