// Gives each namespace a single prefix, which is the style's if it has one.
part of outline

// This node declares a pinned prefix for one namespace, and a name has to take it for another.
pub data PinClash { node: Size, prefix: Text }

// Tidies, but with a rename of its own in the middle. Returns what happened to the names.
pub fn Outline.restyle(
  edit self,
  style: Style,
  pinned: Set<Text>,
  reserved: Set<Text>,
) -> List<Change> fails PinClash {
  proved require @resolves_all() and style.suits(@declared[outside], pinned, reserved)
  claim if succeeds {
    @keeps_meanings(old self)
      and @keeps_surroundings(old self)
      and @keeps_bare_nodes(old self)
      and @carries_pins(old self, pinned)
  }

  claim if succeeds {
    @is_tidy(pinned, reserved) and @is_in_style(style, pinned, reserved)
  }

  spec is_done =
    (old self).is_tidy(pinned, reserved) and (old self).is_in_style(style, pinned, reserved)
  claim if succeeds and is_done { identical(self, old self) and result.is_empty() }

  claim if succeeds { @differs_by(result, old self) }
  claim if fails PinClash { node, prefix } {
    (old self).clashes_with_pin(style, pinned, node, prefix)
  }

  claim if succeeds { (old self).has_no_pin_clash(style, pinned) }

  @remove_unused(pinned)
  spec trimmed = self
  proof {
    all_still_resolve(old self, trimmed)
    same_names(old self, trimmed)
    declarations_have_names(trimmed, pinned)
  }

  needed_pins = @needed_pins(style, pinned)
  own_pins = @check_pins(needed_pins)

  prove (old self).has_no_pin_clash(style, pinned)
  proof if is_done {
    declarations_are_in_style(trimmed, style, pinned, reserved)
    prove every prefix: Text { not needed_pins.has(prefix) }
    prove needed_pins.is_empty()
  }

  naming = choose_styled_naming(@declared, style, pinned, reserved)
  changes = @apply_styled_naming(naming)
  spec renamed = self
  @remove_redundant_pins(needed_pins, own_pins)
  proof dropping_pins_is_harmless(naming, trimmed, renamed, self)
  spec restyled = self
  @lift_repeated(pinned)
  proof {
    steps_are_harmless(naming, old self, trimmed, restyled, self)
    lifting_finishes_restyling(naming, trimmed, restyled, self)
    changes_are_exact(naming, changes, trimmed, restyled)
  }

  changes
}

fn Outline.apply_styled_naming(edit self, naming: Naming) -> List<Change> {
  proved require naming.is_ready_for(@declared) and naming.keeps_all(@declared[outside])
  claim @is_harmlessly_restyled(old self, naming) and (old self).lists_changes(naming, result)
  claim if every bindings in old @declared { naming.keeps_all(bindings) } {
    identical(self, old self) and result.is_empty()
  }

  sources = @resolve().sources
  used = @renamed_names(naming, sources)
  changes = @changes_to(used, sources)
  prove @lists_changes(naming, changes)
  @declared = @declared.map(bindings => naming.renamed(bindings))
  @used = used
  proof restyling_is_harmless(naming, old self, self)
  changes
}

// Lifting won't touch a declaration that has just been given a pinned prefix, so this removes those
// that repeat what's in scope. The document's own pinned declarations stay.
fn Outline.remove_redundant_pins(edit self, needed_pins: Bindings, own_pins: Set<(Int, Text)>) {
  claim if needed_pins.is_empty() { identical(self, old self) }
  claim identical(@declared[outside], (old self).declared[outside]) and @keeps_bare_nodes(old self)
  claim every node in 0..@parents.size {
    every prefix: Text {
      meaning(@parents, @declared, node, prefix)
        == meaning(@parents, (old self).declared, node, prefix)
    }
  }

  claim every node in root..@parents.size {
    every prefix: Text {
      @declared[node].get(prefix) == (old self).declared[node].get(prefix)
        or (not @declared[node].has(prefix)
          and needed_pins.has(prefix)
          and not own_pins.has((node, prefix)))
    }
  }

  if needed_pins.is_empty() { return }
  @remove_redundant_except(
    (node, prefix) => not needed_pins.has(prefix) or own_pins.has((node, prefix))
  )
}

// Returns the style's pairs whose prefix is pinned, and has to be given to some declaration.
fn Outline.needed_pins(self, style: Style, pinned: Set<Text>) -> Bindings {
  claim every prefix, namespace in result {
    style.prefixes.get(namespace) == prefix
      and pinned.has(prefix)
      and declares_unpinned(@declared, pinned, namespace)
  }

  claim every namespace, prefix in style.prefixes {
    if pinned.has(prefix) and declares_unpinned(@declared, pinned, namespace) {
      result.get(prefix) == namespace
    }
  }

  var needed = Bindings()
  if pinned.is_empty() { return needed }
  for node, bindings in @declared {
    for prefix, namespace in bindings {
      invariant every done in 0..node { has_pins_for(needed, @declared[done], style, pinned) }
      invariant every done, its_namespace in bindings {
        _rest.has(done) or has_pin_for(needed, done, its_namespace, style, pinned)
      }

      if style.prefixes.get(namespace) is some(wanted)
          and pinned.has(wanted)
          and not pinned.has(prefix) {
        needed[wanted] = namespace
      }
    }
  }

  needed
}

// Returns the declarations that already have these prefixes, each as its node and its prefix. Fails
// at the first that's for another namespace.
fn Outline.check_pins(self, needed_pins: Bindings) -> Set<(Int, Text)> fails PinClash {
  claim if succeeds {
    every node in root..@parents.size {
      agrees_with(needed_pins, @declared[node]) and @notes_pins(node, needed_pins, result)
    }
  }

  claim if fails PinClash { node, prefix } {
    root <= node < @parents.size
      and @declared[node].has(prefix)
      and needed_pins.has(prefix)
      and @declared[node].get(prefix) != needed_pins.get(prefix)
  }

  var own_pins = Set<(Int, Text)>()
  for node in root..@parents.size {
    bindings = @declared[node]
    for prefix, namespace in bindings {
      invariant every done, _ in bindings {
        _rest.has(done) or not needed_pins.has(done) or own_pins.has((node, done))
      }

      wanted = needed_pins.get(prefix) else continue
      if wanted != namespace { fail PinClash { node, prefix } }
      own_pins.add((node, prefix))
    }
  }

  own_pins
}

fn choose_styled_naming(
  declared: [Bindings],
  style: Style,
  pinned: Set<Text>,
  reserved: Set<Text>,
) -> Naming {
  from style, pinned
  proved require declared.size > 0 and style.suits(declared[outside], pinned, reserved)
  claim result.is_for(style, pinned, reserved) and result.is_sound()
  claim every bindings in declared { result.covers_all(bindings) }
  spec is_settled = are_in_style(declared, style, pinned, reserved)
  claim if is_settled {
    every bindings in declared { result.keeps_all(bindings) }
  }

  var naming = Naming { style, pinned, reserved }

  // The style's prefixes are taken even if the document doesn't have their namespaces.
  for namespace, prefix in style.prefixes {
    invariant naming.is_for(style, pinned, reserved)
    invariant every _, stand_in in naming.stand_ins { not stand_in.is_empty() }
    invariant every owned, owner in naming.owners { style.prefixes.get(owner) == owned }
    invariant every done, its_prefix in style.prefixes {
      _rest.has(done) or pinned.has(its_prefix) or naming.owners.has(its_prefix)
    }

    naming.offer(prefix, namespace)
  }

  // These namespaces were refused a prefix that a new one can be made from.
  var refused = Set<Text>()
  for node, bindings in declared {
    invariant naming.is_for(style, pinned, reserved) and naming.is_sound()
    invariant naming.makes_nothing_up(declared)
    invariant every done in 0..node { naming.was_offered(declared[done]) }
    invariant every namespace in refused {
      any source in declared { has_stem(source, reserved, namespace) }
    }

    naming.offer_one_each(bindings, edit refused)
  }

  proof if is_settled { offers_settle_all(naming, declared) }

  naming.add_stand_ins(declared, with_stems: refused)
  prove every namespace in refused {
    style.prefixes.has(namespace) or naming.stand_ins.has(namespace)
  }

  naming
}

// Unlike `offer_all`, this only offers a prefix to a namespace that has none, since the aim is for
// its names to share one. The empty prefix doesn't count, since no other name may be given it.
fn Naming.offer_one_each(edit self, bindings: Bindings, edit refused: Set<Text>) {
  proved require @is_sound()
  claim @is_sound() and @extends(old self) and @was_offered(bindings)
  claim every prefix, namespace in @owners {
    (old self).owners.has(prefix) or bindings.get(prefix) == namespace
  }

  claim every namespace in refused {
    (old refused).has(namespace) or has_stem(bindings, @reserved, namespace)
  }

  for prefix, namespace in bindings {
    invariant @is_sound() and @extends(old self)
    invariant every done, its_namespace in bindings {
      _rest.has(done) or @has_considered(done, its_namespace)
    }

    invariant every owned, owner in @owners {
      (old self).owners.has(owned) or bindings.get(owned) == owner
    }

    invariant every each in refused {
      (old refused).has(each) or has_stem(bindings, @reserved, each)
    }

    if @style.prefixes.has(namespace) { continue }
    if prefix.is_empty() or not @stand_ins.has(namespace) { @offer(prefix, namespace) }

    if not prefix.is_empty() and not @covers(prefix, namespace) { refused.add(namespace) }
  }
}

// Lists the changes that giving the names these prefixes would make, once each.
fn Outline.changes_to(self, used: [List<Text>], sources: [List<Size?>]) -> List<Change> {
  proved require @are_all_sources(sources) and used.size == @used.size
  claim every at, change in result {
    @is_made_by(used, change) and every earlier in 0..at { result[earlier] != change }
  }

  claim every node in 0..@used.size {
    every at in 0..@used[node].size {
      if @change_at(used, node, at) is some(change) { result.has(change) }
    }
  }

  var changes = Set<Change>()
  for node, prefixes in @used {
    invariant every change in changes { @is_made_by(used, change) }
    invariant every done in 0..node { @has_changes_for(used, done, @used[done].size, changes) }

    for at, old_prefix in prefixes {
      invariant every change in changes { @is_made_by(used, change) }
      invariant every done in 0..node { @has_changes_for(used, done, @used[done].size, changes) }
      invariant @has_changes_for(used, node, at, changes)

      new_prefix = used[node][at]
      if new_prefix == old_prefix { continue }
      namespace = @namespace_of(sources[node][at], old_prefix)
      changes.put(Change { old_prefix, namespace, new_prefix })
    }
  }

  changes.into_list()
}
