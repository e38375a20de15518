// Gives each namespace a single prefix, which is the style's if it has one.
part of outline

// Says which prefix each declaration ends up with. The naming decides wherever the style doesn't,
// and gives a namespace only one prefix, apart from the empty one.
type Styling { style: read Style, pinned: read Set<Text>, naming: Naming }

// Tidies, but with a rename of its own in the middle. Returns what happened to the names.
pub fn Outline.restyle(
  edit self,
  style: Style,
  pinned: Set<Text>,
  reserved: Set<Text>,
) -> List<Change> {
  @remove_unused(pinned)
  changes = @apply_styling(choose_styling(@declared, style, pinned, reserved))
  @lift_repeated(pinned)
  changes
}

fn choose_styling(
  declared: [Bindings],
  style: Style,
  pinned: Set<Text>,
  reserved: Set<Text>,
) -> Styling {
  from style, pinned

  var styling = Styling { style, pinned, naming: Naming { reserved } }

  // The style's prefixes are taken even if the document doesn't have their namespaces.
  for namespace, prefix in style.prefixes { styling.naming.offer(prefix, namespace) }

  // These namespaces were refused a prefix that a new one can be made from.
  var refused = Set<Text>()
  for bindings in declared {
    for prefix, namespace in bindings {
      styling.offer(prefix, namespace)
      if not prefix.is_empty() and not styling.covers(prefix, namespace) { refused.add(namespace) }
    }
  }

  var next_numbers = Map<Text, Int>()
  for bindings in declared {
    for prefix, namespace in bindings {
      if styling.covers(prefix, namespace) { continue }
      if prefix.is_empty() and refused.has(namespace) { continue }
      styling.naming.add_stand_in(prefix, namespace, edit next_numbers)
    }
  }

  styling
}

// Gives a prefix to a namespace, if it's still free and the namespace has no other. The empty
// prefix doesn't count as one, since no other name may be given it.
fn Styling.offer(edit self, prefix: Text, namespace: Text) {
  if @style.prefixes.has(namespace) { return }
  if prefix.is_empty() or not @naming.stand_ins.has(namespace) { @naming.offer(prefix, namespace) }
}

fn Styling.covers(self, prefix: Text, namespace: Text) -> Bool {
  @style.prefixes.has(namespace) or @naming.covers(prefix, namespace)
}

fn Styling.prefix_for(self, prefix: Text, namespace: Text) -> Text {
  require @covers(prefix, namespace)

  if @pinned.has(prefix) { return prefix }
  @style.prefixes.get(namespace) else @naming.prefix_for(prefix, namespace)
}

fn Styling.renamed(self, bindings: Bindings) -> Bindings {
  var renamed = Bindings()
  for prefix, namespace in bindings { renamed[@prefix_for(prefix, namespace)] = namespace }
  renamed
}

fn Outline.apply_styling(edit self, styling: Styling) -> List<Change> {
  var used = List<List<Text>>(), changes = Set<Change>()
  for node, sources in @resolve().sources {
    var names = List<Text>()
    for at, old_prefix in @used[node] {
      namespace = @declared[sources[at] else panic("every name resolves")][old_prefix]
      new_prefix = styling.prefix_for(old_prefix, namespace)
      if new_prefix != old_prefix { changes.put(Change { old_prefix, namespace, new_prefix }) }
      names.push(new_prefix)
    }

    used.push(names)
  }

  @declared = @declared.map(bindings => styling.renamed(bindings))
  @used = used
  changes.into_list()
}
