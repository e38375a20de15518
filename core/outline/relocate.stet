// Moves a branch into new surroundings.
part of outline

pub data NowhereToDeclare { prefix: Text }

// The root takes over whatever the branch needs from its old surroundings and won't get from its
// new ones. It needs each pinned prefix, since those may be used where we can't see them.
pub fn Outline.relocate(edit self, surroundings: Bindings, pinned: Set<Text>)
    fails NowhereToDeclare {
  require @parents.size > root
  claim if fails NowhereToDeclare { prefix } {
    (old self).cannot_carry(prefix, surroundings, pinned)
  }

  claim if succeeds {
    @keeps_meanings(old self)
      and @carries_pins(old self, pinned)
      and @keeps_bare_nodes(old self)
      and @declared[outside] == surroundings
  }

  needed = @needed()
  carried = @declared[outside].filter((prefix, namespace) => {
    (pinned.has(prefix) or needed.has((outside, prefix)))
      and not @declared[root].has(prefix)
      and surroundings.get(prefix) != namespace
  })

  if not carried.is_empty() and not @can_declare[root] {
    fail NowhereToDeclare { prefix: carried.key_at(0) }
  }

  spec before = @declared
  declare_all(edit @declared[root], carried)
  @declared[outside] = surroundings

  prove every node in root..@parents.size {
    every prefix: Text {
      if meaning(@parents, before, node, prefix) is some(namespace)
          and (pinned.has(prefix) or @used[node].has(prefix)) {
        meaning(@parents, @declared, node, prefix) == namespace
      }
    }
  } by {
    carrying_keeps_meaning(@parents, before, @declared, node, prefix)
  }
}

// Relocates a branch, and then has it share its prefixes with its new surroundings.
pub fn Outline.graft(edit self, surroundings: Bindings, pinned: Set<Text>, reserved: Set<Text>)
    fails NowhereToDeclare {
  require @parents.size > root
  spec pins_are_reserved = every prefix in pinned { reserved.has(prefix) }
  claim if fails NowhereToDeclare { prefix } {
    (old self).cannot_carry(prefix, surroundings, pinned)
  }

  claim if succeeds {
    @keeps_meanings(old self) and @keeps_bare_nodes(old self) and @declared[outside] == surroundings
  }

  claim if succeeds and pins_are_reserved { @carries_pins(old self, pinned) }

  @relocate(surroundings, pinned)
  spec relocated = @declared
  @rename_clashes(reserved)
  @remove_redundant(pinned)

  proof if pins_are_reserved {
    prove every node in 0..@parents.size {
      every prefix in pinned {
        meaning(@parents, @declared, node, prefix) == meaning(@parents, relocated, node, prefix)
      }
    } by {
      same_declarer(@parents, relocated, @declared, node, prefix)
    }
  }
}
