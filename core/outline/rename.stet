// Renames prefixes until each stands for a single namespace.
part of outline

pub fn Outline.rename_clashes(edit self, reserved: Set<Text>) {
  claim @keeps_meanings(old self) and @keeps_surroundings(old self)
  claim @keeps_pins(old self, reserved) and @keeps_bare_nodes(old self)
  claim @has_no_clashes(reserved)
  claim if (old self).has_no_clashes(reserved) { identical(self, old self) }
  claim if (old self).has_nothing_unused(reserved) { @has_names_below(reserved) }

  naming = choose_naming(@declared, reserved)
  declared = @declared.map(bindings => naming.renamed(bindings))
  used = @renamed_names(naming, @resolve().sources)

  prove every node in 0..@parents.size { naming.renames(@declared[node], declared[node]) }
  prove every node in 0..@parents.size {
    every prefix in @used[node] {
      if meaning(@parents, @declared, node, prefix) is some(namespace) {
        meaning(@parents, declared, node, naming.prefix_for(prefix, namespace)) == namespace
      }
    }
  } by {
    renaming_keeps_meaning(naming, @parents, @declared, declared, node, prefix)
  }

  @declared = declared
  @used = used

  prove if (old self).has_nothing_unused(reserved) { @has_names_below(reserved) } by {
    renaming_keeps_names_below(naming, old self, self)
  }
}

// With no style, there's no need to tell the pinned prefixes from the other reserved ones.
const no_style = Style.empty()
const no_pins = Set<Text>()

fn choose_naming(declared: [Bindings], reserved: Set<Text>) -> Naming {
  from reserved
  proved require declared.size > 0
  claim result.is_unstyled(reserved)
  claim every bindings in declared { result.covers_all(bindings) }
  claim result.can_keep_all(declared[outside])
  claim every bindings in declared { result.can_keep_unrivaled(bindings, declared) }

  // Every existing prefix gets its owner first, so that a new one can't be the same as any of them.
  var naming = Naming { style: no_style, pinned: no_pins, reserved }
  for node, bindings in declared {
    invariant naming.is_unstyled(reserved)
    invariant if node == outside {
      naming.owners.is_empty()
    } else {
      naming.can_keep_all(declared[outside])
    }

    invariant every prefix, namespace in naming.owners {
      any bindings_before in declared { bindings_before.get(prefix) == namespace }
    }

    invariant every done in 0..node { naming.can_keep_unrivaled(declared[done], declared) }

    naming.offer_all(bindings)
  }

  naming.add_stand_ins(declared, with_stems: Set())
  naming
}

// Unlike restyling, this renames nothing without need, so a namespace may keep several prefixes.
fn Naming.offer_all(edit self, bindings: Bindings) {
  claim @extends(old self)
  claim every prefix, namespace in bindings {
    if (old self).is_free(prefix) { @owners.get(prefix) == namespace }
  }

  claim every prefix, namespace in @owners {
    (old self).owners.has(prefix) or bindings.get(prefix) == namespace
  }

  for prefix, namespace in bindings { @offer(prefix, namespace) }
}
