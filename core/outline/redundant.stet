// Removes the declarations that repeat what's already in scope. Lifting, grafting, restyling and
// gathering all rely on this.
part of outline

// Removes each declaration that says what was already so on its node's parent.
fn Outline.remove_redundant(edit self, pinned: Set<Text>) {
  claim @keeps_meanings(old self) and @keeps_surroundings(old self)
  claim @keeps_pins(old self, pinned) and @keeps_bare_nodes(old self)
  claim @drops_just_redundant(old self, pinned)
  claim every node in 0..@parents.size {
    every prefix: Text {
      meaning(@parents, @declared, node, prefix)
        == meaning(@parents, (old self).declared, node, prefix)
    }
  }

  claim @has_same_clashes(old self)
  claim if (old self).has_no_repeats(pinned) { identical(self, old self) }

  @remove_redundant_except((_, prefix) => pinned.has(prefix))
}

// The same, with the declarations that have to stay chosen by their nodes and prefixes.
fn Outline.remove_redundant_except(edit self, stays: pure fn(Int, Text) -> Bool) {
  claim identical(@declared[outside], (old self).declared[outside])
  claim every node in root..@parents.size {
    (old self).is_without_redundant(node, prefix => stays(node, prefix), @declared[node])
  }

  claim every node in 0..@parents.size {
    every prefix: Text {
      meaning(@parents, @declared, node, prefix)
        == meaning(@parents, (old self).declared, node, prefix)
    }
  }

  claim @has_same_clashes(old self) and @keeps_bare_nodes(old self)
  spec is_done = every node in root..(old self).parents.size {
    every prefix, _ in (old self).declared[node] {
      stays(node, prefix) or not (old self).is_redundant(node, prefix)
    }
  }

  claim if is_done { identical(self, old self) }

  hidden = @resolve().hidden
  spec before = @declared

  // Going backward, a node is done while its ancestors still have the declarations that it hides.
  for node in reverse root..@declared.size {
    invariant @declared.size == before.size
    invariant every waiting in 0..node { identical(@declared[waiting], before[waiting]) }
    invariant every done in node..before.size {
      (old self).is_without_redundant(done, prefix => stays(done, prefix), @declared[done])
    }

    invariant if is_done { identical(@declared, before) }

    var kept = replace(edit @declared[node], Bindings())
    keep_only(edit kept, (prefix, namespace) => {
      outer = hidden[node].get(prefix) else return true
      stays(node, prefix) or @declared[outer][prefix] != namespace
    })

    @declared[node] = kept
  }

  prove every node in 0..@parents.size {
    every prefix: Text {
      meaning(@parents, @declared, node, prefix) == meaning(@parents, before, node, prefix)
    }
  } by {
    dropping_keeps_meaning(@parents, before, @declared, node, prefix)
  }

  prove every prefix: Text {
    has_one_meaning(@declared, prefix) == has_one_meaning((old self).declared, prefix)
  } by {
    dropping_keeps_clashes(@parents, (old self).declared, @declared, prefix)
  }
}
