// Gives an outline's declarations and names new prefixes. Renaming clashes and restyling share all
// of this, and differ in which prefixes they offer to each namespace.
part of outline

// Says which prefix each declaration ends up with.
type Naming {
  // A namespace in the style gets the style's prefix, wherever its own isn't pinned.
  style: read Style,
  pinned: read Set<Text>,
  // Outside the style's namespaces, these prefixes are always kept, and never given.
  reserved: Set<Text>,
  // The one namespace that each other prefix will stand for.
  owners: Bindings = Bindings(),
  // For a namespace, the prefix to use where it can't keep its own.
  stand_ins: Map<Text, Text> = Map(),
}
  claim every prefix, _ in @owners { not @reserved.has(prefix) }
  claim every namespace, prefix in @stand_ins { @owners.get(prefix) == namespace }

// Gives a prefix to a namespace, if it's still free.
fn Naming.offer(edit self, prefix: Text, namespace: Text) {
  if not @is_free(prefix) { return }
  @owners[prefix] = namespace

  // A name never loses its prefix, since in many formats that would make it another kind of name.
  if not prefix.is_empty() and not @stand_ins.has(namespace) { @stand_ins[namespace] = prefix }
}

// Makes up a prefix for each namespace that can't keep one of its own, and has no other. For those
// in `with_stems`, it's made from a later prefix and not from the empty one.
fn Naming.add_stand_ins(edit self, declared: [Bindings], with_stems: Set<Text>) {
  claim @extends(old self) and every bindings in declared { @covers_all_but(bindings, with_stems) }
  claim if (old self).is_sound() { @is_sound() }
  spec is_done = every bindings in declared { (old self).covers_all(bindings) }
  claim if is_done { identical(self, old self) }

  var next_numbers = Map<Text, Int>()
  for node, bindings in declared {
    invariant @extends(old self) and if (old self).is_sound() { @is_sound() }
    invariant every done in 0..node { @covers_all_but(declared[done], with_stems) }
    invariant if is_done { identical(self, old self) }

    for prefix, namespace in bindings {
      invariant @extends(old self) and if (old self).is_sound() { @is_sound() }
      invariant every done in 0..node { @covers_all_but(declared[done], with_stems) }
      invariant if is_done { identical(self, old self) }
      invariant every done, its_namespace in bindings {
        _rest.has(done)
          or @covers(done, its_namespace)
          or (done.is_empty() and with_stems.has(its_namespace))
      }

      if @covers(prefix, namespace) or (prefix.is_empty() and with_stems.has(namespace)) {
        continue
      }

      @add_stand_in(prefix, namespace, edit next_numbers)
    }
  }
}

// Gives a namespace a new prefix, which is made from one that it can't keep.
fn Naming.add_stand_in(
  edit self,
  prefix: Text,
  namespace: Text,
  edit next_numbers: Map<Text, Int>,
) {
  stem = if prefix.is_empty() { "ns" } else { prefix[..] }
  @offer(@new_prefix(stem, edit next_numbers.get_or_insert(stem, 2)), namespace)
}

// Adds a number to the stem, trying each from `number` on.
fn Naming.new_prefix(self, stem: Str, edit number: Int) -> Text {
  claim @is_free(result) and not result.is_empty()

  loop {
    prefix = "{stem}{number}"
    number += 1
    if @is_free(prefix) { return prefix }
  }
}

fn Naming.is_free(self, prefix: Text) -> Bool {
  not @reserved.has(prefix) and not @owners.has(prefix)
}

fn Naming.can_keep(self, prefix: Text, namespace: Text) -> Bool {
  @reserved.has(prefix) or @owners.get(prefix) == namespace
}

fn Naming.covers(self, prefix: Text, namespace: Text) -> Bool {
  @style.prefixes.has(namespace) or @can_keep(prefix, namespace) or @stand_ins.has(namespace)
}

fn Naming.prefix_for(self, prefix: Text, namespace: Text) -> Text {
  proved require @covers(prefix, namespace)

  if @pinned.has(prefix) { return prefix }
  if @style.prefixes.get(namespace) is some(wanted) { return wanted }
  if @can_keep(prefix, namespace) { prefix } else { @stand_ins[namespace] }
}

fn Naming.renamed(self, bindings: Bindings) -> Bindings {
  proved require @covers_all(bindings)
  claim @renames_all(bindings, result) and @only_renames(bindings, result)
  claim if @keeps_all(bindings) { identical(result, bindings) }

  if bindings.all((prefix, namespace) => @prefix_for(prefix, namespace) == prefix) {
    return bindings
  }

  var renamed = Bindings()
  for prefix, namespace in bindings {
    invariant every done, its_namespace in bindings {
      _rest.has(done)
        or renamed.has(@prefix_for(done, its_namespace))
        or (@pinned.has(@prefix_for(done, its_namespace))
          and _rest.has(@prefix_for(done, its_namespace)))
    }

    new_prefix = @prefix_for(prefix, namespace)

    // A pinned declaration keeps its place on the node, even if an earlier one would repeat it.
    if new_prefix != prefix and @pinned.has(new_prefix) and bindings.has(new_prefix) { continue }
    renamed[new_prefix] = namespace
  }

  renamed
}

// Returns the new prefixes of each node's names, given their sources.
fn Outline.renamed_names(self, naming: Naming, sources: [List<Size?>]) -> List<List<Text>> {
  proved require @are_all_sources(sources)
  proved require every bindings in @declared { naming.covers_all(bindings) }
  claim result.size == @used.size
  claim every node in 0..@used.size { @are_renamed(node, naming, result[node]) }

  var used = List<List<Text>>()
  for node, prefixes in @used {
    invariant used.size == node
    invariant every done in 0..node { @are_renamed(done, naming, used[done]) }

    used.push(List.filled_by(prefixes.size, at => {
      naming.prefix_for(prefixes[at], @namespace_of(sources[node][at], prefixes[at]))
    }))
  }

  used
}
