// Moves a tidy outline's declarations to its root. As in lifting, the root is given a copy, which
// makes those below it redundant, and then they're removed.
part of outline

pub fn Outline.move_to_root(edit self, pinned: Set<Text>) {
  require @parents.size > root

  if not @can_declare[root] { return }
  moved = @movable_bindings(pinned)
  declare_all(edit @declared[root], moved)
  @remove_redundant(pinned)
}

// Returns the declarations that the root is to gain, in document order.
fn Outline.movable_bindings(self, pinned: Set<Text>) -> Bindings {
  var movable = Bindings()
  for node in root + 1..@parents.size {
    for prefix, namespace in @declared[node] {
      if not pinned.has(prefix) and not @declared[outside].has(prefix) {
        movable[prefix] = namespace
      }
    }
  }

  movable
}
