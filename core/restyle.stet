// Gives each namespace a single prefix, which is the style's if it has one.
part of outline

// Says which prefix each declaration ends up with. The naming decides wherever the style doesn't,
// and gives a namespace only one prefix, apart from the empty one.
type Styling { style: read Style, pinned: read Set<Text>, naming: Naming }

// This node declares a pinned prefix for one namespace, and a name has to take it for another.
pub data PinClash { node: Size, prefix: Text }

// Tidies, but with a rename of its own in the middle. Returns what happened to the names.
pub fn Outline.restyle(
  edit self,
  style: Style,
  pinned: Set<Text>,
  reserved: Set<Text>,
) -> List<Change> fails PinClash {
  @remove_unused(pinned)
  needed_pins = @needed_pins(style, pinned)
  @check_pins(needed_pins)

  styling = choose_styling(@declared, style, pinned, reserved)
  (used, changes) = @restyled_names(styling)
  trimmed = replace(edit @declared, @declared.map(bindings => styling.renamed(bindings)))
  @used = used

  // Lifting won't touch a declaration that has just been given a pinned prefix.
  if not needed_pins.is_empty() {
    @remove_redundant_except((node, prefix) => not pinned.has(prefix) or trimmed[node].has(prefix))
  }

  @lift_repeated(pinned)
  changes
}

// Returns the style's pairs whose prefix is pinned, and has to be given to some declaration.
fn Outline.needed_pins(self, style: Style, pinned: Set<Text>) -> Bindings {
  var needed = Bindings()
  if pinned.is_empty() { return needed }
  for bindings in @declared {
    for prefix, namespace in bindings {
      if style.prefixes.get(namespace) is some(wanted)
          and pinned.has(wanted)
          and not pinned.has(prefix) {
        needed[wanted] = namespace
      }
    }
  }

  needed
}

// Fails at the first declaration that has one of these prefixes for another namespace.
fn Outline.check_pins(self, needed_pins: Bindings) fails PinClash {
  for node in root..@parents.size {
    for prefix, namespace in @declared[node] {
      if needed_pins.get(prefix) is some(wanted) and wanted != namespace {
        fail PinClash { node, prefix }
      }
    }
  }
}

fn choose_styling(
  declared: [Bindings],
  style: Style,
  pinned: Set<Text>,
  reserved: Set<Text>,
) -> Styling {
  from style, pinned

  var styling = Styling { style, pinned, naming: Naming { reserved } }

  // The style's prefixes are taken even if the document doesn't have their namespaces.
  for namespace, prefix in style.prefixes { styling.naming.offer(prefix, namespace) }

  // These namespaces were refused a prefix that a new one can be made from.
  var refused = Set<Text>()
  for bindings in declared {
    for prefix, namespace in bindings {
      styling.offer(prefix, namespace)
      if not prefix.is_empty() and not styling.covers(prefix, namespace) { refused.add(namespace) }
    }
  }

  var next_numbers = Map<Text, Int>()
  for bindings in declared {
    for prefix, namespace in bindings {
      if styling.covers(prefix, namespace) { continue }
      if prefix.is_empty() and refused.has(namespace) { continue }
      styling.naming.add_stand_in(prefix, namespace, edit next_numbers)
    }
  }

  styling
}

// Gives a prefix to a namespace, if it's still free and the namespace has no other. The empty
// prefix doesn't count as one, since no other name may be given it.
fn Styling.offer(edit self, prefix: Text, namespace: Text) {
  if @style.prefixes.has(namespace) { return }
  if prefix.is_empty() or not @naming.stand_ins.has(namespace) { @naming.offer(prefix, namespace) }
}

fn Styling.covers(self, prefix: Text, namespace: Text) -> Bool {
  @style.prefixes.has(namespace) or @naming.covers(prefix, namespace)
}

fn Styling.prefix_for(self, prefix: Text, namespace: Text) -> Text {
  require @covers(prefix, namespace)

  if @pinned.has(prefix) { return prefix }
  @style.prefixes.get(namespace) else @naming.prefix_for(prefix, namespace)
}

fn Styling.renamed(self, bindings: Bindings) -> Bindings {
  var renamed = Bindings()
  for prefix, namespace in bindings {
    new_prefix = @prefix_for(prefix, namespace)

    // A pinned declaration keeps its place on the node, even if an earlier one would repeat it.
    if new_prefix != prefix and @pinned.has(new_prefix) and bindings.has(new_prefix) { continue }
    renamed[new_prefix] = namespace
  }

  renamed
}

// Returns each node's new prefixes, and the changes that they make.
fn Outline.restyled_names(self, styling: Styling) -> (List<List<Text>>, List<Change>) {
  claim result.0.size == @used.size and result.0[outside].is_empty()

  var used = List<List<Text>>(), changes = Set<Change>()
  for node, sources in @resolve().sources {
    invariant used.size == node and (node == outside or used[outside].is_empty())

    var names = List<Text>()
    for at, old_prefix in @used[node] {
      namespace = @declared[sources[at] else panic("every name resolves")][old_prefix]
      new_prefix = styling.prefix_for(old_prefix, namespace)
      if new_prefix != old_prefix { changes.put(Change { old_prefix, namespace, new_prefix }) }
      names.push(new_prefix)
    }

    used.push(names)
  }

  (used, changes.into_list())
}
