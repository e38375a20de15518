// Removes the declarations that no name refers to.
part of outline

pub fn Outline.remove_unused(edit self, pinned: Set<Text>) {
  claim @keeps_meanings(old self) and @keeps_surroundings(old self)
  claim @keeps_pins(old self, pinned) and @keeps_bare_nodes(old self)
  claim every node in root..@parents.size {
    every prefix, _ in @declared[node] { pinned.has(prefix) or (old self).is_used(node, prefix) }
  }

  claim @has_nothing_unused(pinned)
  claim if (old self).has_nothing_unused(pinned) { identical(self, old self) }

  needed = @needed()
  spec before = @declared
  for node in root..@declared.size {
    invariant @declared.size == before.size
    invariant if (old self).has_nothing_unused(pinned) { identical(@declared, before) }
    invariant every other in 0..before.size {
      every prefix: Text {
        @declared[other].get(prefix)
          == if root <= other < node and not (pinned.has(prefix) or needed.has((other, prefix))) {
            none
          } else {
            before[other].get(prefix)
          }
      }
    }

    keep_only(edit @declared[node], (prefix, _) => pinned.has(prefix) or needed.has((node, prefix)))
  }

  prove every node in 0..@parents.size {
    every prefix in @used[node] {
      declarer(@parents, @declared, node, prefix) == declarer(@parents, before, node, prefix)
    }
  } by {
    same_declarer(@parents, before, @declared, node, prefix)
  }
}
