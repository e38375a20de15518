// Removes the declarations that repeat what's already in scope. Lifting, grafting, restyling and
// gathering all rely on this.
part of outline

// Removes each declaration that says what was already so on its node's parent.
fn Outline.remove_redundant(edit self, pinned: Set<Text>) {
  claim @keeps_meanings(old self) and @keeps_surroundings(old self)
  claim @keeps_pins(old self, pinned) and @keeps_bare_nodes(old self)
  claim @drops_just_redundant(old self, pinned)
  claim every node in 0..@parents.size {
    every prefix: Text {
      meaning(@parents, @declared, node, prefix)
        == meaning(@parents, (old self).declared, node, prefix)
    }
  }

  claim @has_same_clashes(old self)
  claim if (old self).has_no_repeats(pinned) { identical(self, old self) }

  @remove_redundant_except((_, prefix) => pinned.has(prefix))
}

// The same, with the declarations that have to stay chosen by their nodes and prefixes.
fn Outline.remove_redundant_except(edit self, stays: pure fn(Int, Text) -> Bool) {
  claim identical(@declared[outside], (old self).declared[outside])
  claim every node in root..@parents.size {
    (old self).is_without_redundant(node, prefix => stays(node, prefix), @declared[node])
  }

  claim every node in 0..@parents.size {
    every prefix: Text {
      meaning(@parents, @declared, node, prefix)
        == meaning(@parents, (old self).declared, node, prefix)
    }
  }

  claim @has_same_clashes(old self) and @keeps_bare_nodes(old self)
  spec is_done = every node in root..(old self).parents.size {
    every prefix, _ in (old self).declared[node] {
      stays(node, prefix) or not (old self).is_redundant(node, prefix)
    }
  }

  claim if is_done { identical(self, old self) }

  hidden = @resolve().hidden
  var declared: List<Bindings> = [@declared[outside]]
  for node in root..@declared.size {
    invariant declared.size == node and identical(declared[outside], @declared[outside])
    invariant every done in root..node {
      @is_without_redundant(done, prefix => stays(done, prefix), declared[done])
    }

    invariant if is_done { identical(declared, @declared[..node]) }

    declared.push(filtered(@declared[node], (prefix, namespace) => {
      outer = hidden[node].get(prefix) else return true
      stays(node, prefix) or @declared[outer][prefix] != namespace
    }))
  }

  prove every node in 0..@parents.size {
    every prefix: Text {
      meaning(@parents, declared, node, prefix) == meaning(@parents, @declared, node, prefix)
    }
  } by {
    dropping_keeps_meaning(@parents, @declared, declared, node, prefix)
  }

  @declared = declared
  prove every prefix: Text {
    has_one_meaning(@declared, prefix) == has_one_meaning((old self).declared, prefix)
  } by {
    dropping_keeps_clashes(@parents, (old self).declared, @declared, prefix)
  }
}

// Like `filter`, but the prover can see that it returns the same map if it leaves nothing out.
fn filtered(bindings: Bindings, is_kept: pure fn(Text, Text) -> Bool) -> Bindings {
  if bindings.all(is_kept) { bindings } else { bindings.filter(is_kept) }
}
