// Gives each namespace a single prefix, which is the style's if it has one.
part of outline

// Says which prefix each declaration ends up with. The naming decides wherever the style doesn't,
// and gives a namespace only one prefix, apart from the empty one.
type Styling { style: read Style, pinned: read Set<Text>, naming: Naming }

// This node declares a pinned prefix for one namespace, and a name has to take it for another.
pub data PinClash { node: Size, prefix: Text }

// Tidies, but with a rename of its own in the middle. Returns what happened to the names.
pub fn Outline.restyle(
  edit self,
  style: Style,
  pinned: Set<Text>,
  reserved: Set<Text>,
) -> List<Change> fails PinClash {
  proved require @resolves_all() and style.suits(@declared[outside], pinned, reserved)
  claim if succeeds {
    @keeps_meanings(old self)
      and @keeps_surroundings(old self)
      and @keeps_bare_nodes(old self)
      and @carries_pins(old self, pinned)
  }

  claim if succeeds {
    @is_tidy(pinned, reserved) and @is_in_style(style, pinned, reserved)
  }

  spec is_done =
    (old self).is_tidy(pinned, reserved) and (old self).is_in_style(style, pinned, reserved)
  claim if succeeds and is_done { identical(self, old self) and result.is_empty() }

  claim if succeeds { @differs_by(result, old self) }
  claim if fails PinClash { node, prefix } {
    (old self).clashes_with_pin(style, pinned, node, prefix)
  }

  claim if succeeds { (old self).has_no_pin_clash(style, pinned) }

  @remove_unused(pinned)
  spec trimmed = self
  proof {
    all_still_resolve(old self, trimmed)
    same_names(old self, trimmed)
    declarations_have_names(trimmed, pinned)
  }

  needed_pins = @needed_pins(style, pinned)
  own_pins = @check_pins(needed_pins)

  prove (old self).has_no_pin_clash(style, pinned)
  proof if is_done {
    declarations_are_in_style(trimmed, style, pinned, reserved)
    prove every prefix: Text { not needed_pins.has(prefix) }
    prove needed_pins.is_empty()
  }

  styling = choose_styling(@declared, style, pinned, reserved)
  changes = @apply_styling(styling)
  spec renamed = self
  @remove_redundant_pins(needed_pins, own_pins)
  proof dropping_pins_is_harmless(styling, trimmed, renamed, self)
  spec restyled = self
  @lift_repeated(pinned)
  proof {
    steps_are_harmless(styling, old self, trimmed, restyled, self)
    lifting_finishes_restyling(styling, trimmed, restyled, self)
    changes_are_exact(styling, changes, trimmed, restyled)
  }

  changes
}

fn Outline.apply_styling(edit self, styling: Styling) -> List<Change> {
  proved require styling.is_ready_for(@declared) and styling.keeps_all(@declared[outside])
  claim @is_harmlessly_restyled(old self, styling) and (old self).lists_changes(styling, result)
  claim if every bindings in old @declared { styling.keeps_all(bindings) } {
    identical(self, old self) and result.is_empty()
  }

  (used, changes) = @restyled_names(styling)
  @declared = @declared.map(bindings => styling.renamed(bindings))
  @used = used
  proof restyling_is_harmless(styling, old self, self)
  changes
}

// Lifting won't touch a declaration that has just been given a pinned prefix, so this removes those
// that repeat what's in scope. The document's own pinned declarations stay.
fn Outline.remove_redundant_pins(edit self, needed_pins: Bindings, own_pins: Set<(Int, Text)>) {
  claim if needed_pins.is_empty() { identical(self, old self) }
  claim identical(@declared[outside], (old self).declared[outside]) and @keeps_bare_nodes(old self)
  claim every node in 0..@parents.size {
    every prefix: Text {
      meaning(@parents, @declared, node, prefix)
        == meaning(@parents, (old self).declared, node, prefix)
    }
  }

  claim every node in root..@parents.size {
    every prefix: Text {
      @declared[node].get(prefix) == (old self).declared[node].get(prefix)
        or (not @declared[node].has(prefix)
          and needed_pins.has(prefix)
          and not own_pins.has((node, prefix)))
    }
  }

  if needed_pins.is_empty() { return }
  @remove_redundant_except(
    (node, prefix) => not needed_pins.has(prefix) or own_pins.has((node, prefix))
  )
}

// Returns the style's pairs whose prefix is pinned, and has to be given to some declaration.
fn Outline.needed_pins(self, style: Style, pinned: Set<Text>) -> Bindings {
  claim every prefix, namespace in result {
    style.prefixes.get(namespace) == prefix
      and pinned.has(prefix)
      and declares_unpinned(@declared, pinned, namespace)
  }

  claim every namespace, prefix in style.prefixes {
    if pinned.has(prefix) and declares_unpinned(@declared, pinned, namespace) {
      result.get(prefix) == namespace
    }
  }

  var needed = Bindings()
  if pinned.is_empty() { return needed }
  for node, bindings in @declared {
    for prefix, namespace in bindings {
      invariant every done in 0..node { has_pins_for(needed, @declared[done], style, pinned) }
      invariant every done, its_namespace in bindings {
        _rest.has(done) or has_pin_for(needed, done, its_namespace, style, pinned)
      }

      if style.prefixes.get(namespace) is some(wanted)
          and pinned.has(wanted)
          and not pinned.has(prefix) {
        needed[wanted] = namespace
      }
    }
  }

  needed
}

// Returns the declarations that already have these prefixes, each as its node and its prefix. Fails
// at the first that's for another namespace.
fn Outline.check_pins(self, needed_pins: Bindings) -> Set<(Int, Text)> fails PinClash {
  claim if succeeds {
    every node in root..@parents.size {
      agrees_with(needed_pins, @declared[node]) and @notes_pins(node, needed_pins, result)
    }
  }

  claim if fails PinClash { node, prefix } {
    root <= node < @parents.size
      and @declared[node].has(prefix)
      and needed_pins.has(prefix)
      and @declared[node].get(prefix) != needed_pins.get(prefix)
  }

  var own_pins = Set<(Int, Text)>()
  for node in root..@parents.size {
    invariant every done in root..node { @notes_pins(done, needed_pins, own_pins) }

    bindings = @declared[node]
    for prefix, namespace in bindings {
      invariant every done in root..node { @notes_pins(done, needed_pins, own_pins) }
      invariant every done, _ in bindings {
        _rest.has(done) or not needed_pins.has(done) or own_pins.has((node, done))
      }

      wanted = needed_pins.get(prefix) else continue
      if wanted != namespace { fail PinClash { node, prefix } }
      own_pins.add((node, prefix))
    }
  }

  own_pins
}

fn choose_styling(
  declared: [Bindings],
  style: Style,
  pinned: Set<Text>,
  reserved: Set<Text>,
) -> Styling {
  from style, pinned
  proved require declared.size > 0 and style.suits(declared[outside], pinned, reserved)
  claim result.is_for(style, pinned, reserved) and result.is_sound()
  claim every bindings in declared { result.covers_all(bindings) }
  spec is_settled = are_in_style(declared, style, pinned, reserved)
  claim if is_settled {
    every bindings in declared { result.keeps_all(bindings) }
  }

  var styling = Styling { style, pinned, naming: Naming { reserved } }

  // The style's prefixes are taken even if the document doesn't have their namespaces.
  for namespace, prefix in style.prefixes {
    invariant styling.is_for(style, pinned, reserved)
    invariant every _, stand_in in styling.naming.stand_ins { not stand_in.is_empty() }
    invariant every owned, owner in styling.naming.owners { style.prefixes.get(owner) == owned }
    invariant every done, its_prefix in style.prefixes {
      _rest.has(done) or pinned.has(its_prefix) or styling.naming.owners.has(its_prefix)
    }

    styling.naming.offer(prefix, namespace)
  }

  // These namespaces were refused a prefix that a new one can be made from.
  var refused = Set<Text>()
  for node, bindings in declared {
    invariant styling.is_for(style, pinned, reserved) and styling.is_sound()
    invariant styling.makes_nothing_up(declared)
    invariant every done in 0..node { styling.was_offered(declared[done]) }
    invariant every namespace in refused {
      any source in declared { has_stem(source, reserved, namespace) }
    }

    styling.offer_all(bindings, edit refused)
  }

  proof if is_settled { offers_settle_all(styling, declared) }

  var next_numbers = Map<Text, Int>()
  for node, bindings in declared {
    invariant styling.is_for(style, pinned, reserved) and styling.is_sound()
    invariant every done in 0..node { styling.covers_all_but(declared[done], refused) }
    invariant if is_settled {
      every each in declared { styling.keeps_all(each) }
    }

    styling.add_stand_ins(bindings, refused, edit next_numbers)
  }

  prove every namespace in refused {
    style.prefixes.has(namespace) or styling.naming.stand_ins.has(namespace)
  }

  styling
}

// Gives each prefix to its namespace, if it's still free and the namespace has no other. The empty
// prefix doesn't count as one, since no other name may be given it.
fn Styling.offer_all(edit self, bindings: Bindings, edit refused: Set<Text>) {
  proved require @is_sound()
  claim @is_sound() and @extends(old self) and @was_offered(bindings)
  claim every prefix, namespace in @naming.owners {
    (old self).naming.owners.has(prefix) or bindings.get(prefix) == namespace
  }

  claim every namespace in refused {
    (old refused).has(namespace) or has_stem(bindings, @naming.reserved, namespace)
  }

  for prefix, namespace in bindings {
    invariant @is_sound() and @extends(old self)
    invariant every done, its_namespace in bindings {
      _rest.has(done) or @has_considered(done, its_namespace)
    }

    invariant every owned, owner in @naming.owners {
      (old self).naming.owners.has(owned) or bindings.get(owned) == owner
    }

    invariant every each in refused {
      (old refused).has(each) or has_stem(bindings, @naming.reserved, each)
    }

    if @style.prefixes.has(namespace) { continue }
    if prefix.is_empty() or not @naming.stand_ins.has(namespace) {
      @naming.offer(prefix, namespace)
    }

    if not prefix.is_empty() and not @naming.covers(prefix, namespace) { refused.add(namespace) }
  }
}

// Makes up a prefix for each of these namespaces that still needs one. It's only made from the
// empty prefix if the namespace had no other.
fn Styling.add_stand_ins(
  edit self,
  bindings: Bindings,
  refused: Set<Text>,
  edit next_numbers: Map<Text, Int>,
) {
  proved require @is_sound()
  claim @is_sound() and @extends(old self) and @covers_all_but(bindings, refused)

  for prefix, namespace in bindings {
    invariant @is_sound() and @extends(old self)
    invariant every done, its_namespace in bindings {
      _rest.has(done)
        or @covers(done, its_namespace)
        or (done.is_empty() and refused.has(its_namespace))
    }

    if @covers(prefix, namespace) or (prefix.is_empty() and refused.has(namespace)) { continue }
    @naming.add_stand_in(prefix, namespace, edit next_numbers)
  }
}

fn Styling.covers(self, prefix: Text, namespace: Text) -> Bool {
  @style.prefixes.has(namespace) or @naming.covers(prefix, namespace)
}

fn Styling.prefix_for(self, prefix: Text, namespace: Text) -> Text {
  require @covers(prefix, namespace)

  if @pinned.has(prefix) { return prefix }
  @style.prefixes.get(namespace) else @naming.prefix_for(prefix, namespace)
}

fn Styling.renamed(self, bindings: Bindings) -> Bindings {
  proved require @covers_all(bindings)
  claim @renames_all(bindings, result) and @only_renames(bindings, result)
  claim if @keeps_all(bindings) { identical(result, bindings) }

  if bindings.all((prefix, namespace) => @prefix_for(prefix, namespace) == prefix) {
    return bindings
  }

  var renamed = Bindings()
  for prefix, namespace in bindings {
    invariant @only_renames(bindings, renamed)
    invariant every done, its_namespace in bindings {
      _rest.has(done)
        or renamed.has(@prefix_for(done, its_namespace))
        or (@pinned.has(@prefix_for(done, its_namespace))
          and _rest.has(@prefix_for(done, its_namespace)))
    }

    new_prefix = @prefix_for(prefix, namespace)

    // A pinned declaration keeps its place on the node, even if an earlier one would repeat it.
    if new_prefix != prefix and @pinned.has(new_prefix) and bindings.has(new_prefix) { continue }
    renamed[new_prefix] = namespace
  }

  renamed
}

// Returns each node's new prefixes, and the changes that they make.
fn Outline.restyled_names(self, styling: Styling) -> (List<List<Text>>, List<Change>) {
  claim result.0.size == @used.size
  claim every node in 0..@used.size { @are_restyled(node, styling, result.0[node]) }
  claim @lists_changes(styling, result.1)

  var used = List<List<Text>>(), changes = Set<Change>()
  for node, sources in @resolve().sources {
    invariant used.size == node
    invariant every done in 0..node { @are_restyled(done, styling, used[done]) }
    invariant every change in changes { @makes(styling, change) }
    invariant every done in 0..node { @has_changes_for(done, @used[done], styling, changes) }

    var names = List<Text>()
    for at, old_prefix in @used[node] {
      invariant every change in changes { @makes(styling, change) }
      invariant every done in 0..node { @has_changes_for(done, @used[done], styling, changes) }
      invariant @has_changes_for(node, @used[node][..at], styling, changes)
      invariant names.size == at and every done in 0..at {
        meaning(@parents, @declared, node, @used[node][done]) is some(its_namespace)
          and styling.covers(@used[node][done], its_namespace)
          and names[done] == styling.prefix_for(@used[node][done], its_namespace)
      }

      namespace = @declared[sources[at] else panic("every name resolves")][old_prefix]
      new_prefix = styling.prefix_for(old_prefix, namespace)
      if new_prefix != old_prefix { changes.put(Change { old_prefix, namespace, new_prefix }) }
      names.push(new_prefix)
    }

    used.push(names)
  }

  (used, changes.into_list())
}
