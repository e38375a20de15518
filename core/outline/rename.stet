// Renames prefixes until each stands for a single namespace.
part of outline

// Says which prefix each declaration ends up with.
type Naming {
  reserved: Set<Text>,
  // The one namespace that each other prefix will stand for.
  owners: Bindings = Bindings(),
  // For a namespace, the prefix to use where its own belongs to another.
  stand_ins: Map<Text, Text> = Map(),
}
  claim every prefix, _ in @owners { not @reserved.has(prefix) }
  claim every namespace, prefix in @stand_ins { @owners.get(prefix) == namespace }

pub fn Outline.rename_clashes(edit self, reserved: Set<Text>) {
  claim @keeps_meanings(old self) and @keeps_surroundings(old self)
  claim @keeps_pins(old self, reserved) and @keeps_bare_nodes(old self)
  claim @has_no_clashes(reserved)
  claim if (old self).has_no_clashes(reserved) { identical(self, old self) }
  claim if (old self).has_nothing_unused(reserved) { @has_names_below(reserved) }

  naming = choose_naming(@declared, reserved)
  declared = @declared.map(bindings => naming.renamed(bindings))
  used = @renamed_names(naming)

  prove every node in 0..@parents.size {
    every prefix in @used[node] {
      if meaning(@parents, @declared, node, prefix) is some(namespace) {
        meaning(@parents, declared, node, naming.prefix_for(prefix, namespace)) == namespace
      }
    }
  } by {
    renaming_keeps_meaning(naming, @parents, @declared, declared, node, prefix)
  }

  @declared = declared
  @used = used

  prove if (old self).has_nothing_unused(reserved) { @has_names_below(reserved) } by {
    renaming_keeps_names_below(naming, old self, self)
  }
}

fn choose_naming(declared: [Bindings], reserved: Set<Text>) -> Naming {
  proved require declared.size > 0
  claim identical(result.reserved, reserved)
  claim every bindings in declared { result.covers_all(bindings) }
  claim result.can_keep_all(declared[outside])
  claim every bindings in declared { result.can_keep_unrivaled(bindings, declared) }

  // Every existing prefix gets its owner first, so that a new one can't be the same as any of them.
  var naming = Naming { reserved }, next_numbers = Map<Text, Int>()
  for node, bindings in declared {
    invariant identical(naming.reserved, reserved)
    invariant if node == outside {
      naming.owners.is_empty()
    } else {
      naming.can_keep_all(declared[outside])
    }

    invariant every prefix, namespace in naming.owners {
      any bindings_before in declared { bindings_before.get(prefix) == namespace }
    }

    invariant every done in 0..node { naming.can_keep_unrivaled(declared[done], declared) }

    naming.offer_all(bindings)
  }

  for node, bindings in declared {
    invariant identical(naming.reserved, reserved) and naming.can_keep_all(declared[outside])
    invariant every done in 0..node { naming.covers_all(declared[done]) }
    invariant every any_bindings in declared { naming.can_keep_unrivaled(any_bindings, declared) }

    naming.add_stand_ins(bindings, edit next_numbers)
  }

  naming
}

fn Naming.offer_all(edit self, bindings: Bindings) {
  claim @extends(old self)
  claim every prefix, namespace in bindings {
    if (old self).is_free(prefix) { @owners.get(prefix) == namespace }
  }

  claim every prefix, namespace in @owners {
    (old self).owners.has(prefix) or bindings.get(prefix) == namespace
  }

  for prefix, namespace in bindings { @offer(prefix, namespace) }
}

// Makes up a prefix for each of these namespaces that can't keep its own, and has no other.
fn Naming.add_stand_ins(edit self, bindings: Bindings, edit next_numbers: Map<Text, Int>) {
  claim @extends(old self) and @covers_all(bindings)

  for prefix, namespace in bindings {
    invariant @extends(old self)
    invariant every done, its_namespace in bindings {
      _rest.has(done) or @covers(done, its_namespace)
    }

    if not @covers(prefix, namespace) { @add_stand_in(prefix, namespace, edit next_numbers) }
  }
}

// Gives a namespace a new prefix, which is made from one that it can't keep.
fn Naming.add_stand_in(
  edit self,
  prefix: Text,
  namespace: Text,
  edit next_numbers: Map<Text, Int>,
) {
  stem = if prefix.is_empty() { "ns" } else { prefix[..] }
  @offer(@new_prefix(stem, edit next_numbers.get_or_insert(stem, 2)), namespace)
}

// Gives a prefix to a namespace, if it's still free.
fn Naming.offer(edit self, prefix: Text, namespace: Text) {
  if not @is_free(prefix) { return }
  @owners[prefix] = namespace

  // A name never loses its prefix, since in many formats that would make it another kind of name.
  if not prefix.is_empty() and not @stand_ins.has(namespace) { @stand_ins[namespace] = prefix }
}

// Adds a number to the stem, trying each from `number` on.
fn Naming.new_prefix(self, stem: Str, edit number: Int) -> Text {
  claim @is_free(result) and not result.is_empty()

  loop {
    prefix = "{stem}{number}"
    number += 1
    if @is_free(prefix) { return prefix }
  }
}

fn Naming.is_free(self, prefix: Text) -> Bool {
  not @reserved.has(prefix) and not @owners.has(prefix)
}

fn Naming.can_keep(self, prefix: Text, namespace: Text) -> Bool {
  @reserved.has(prefix) or @owners.get(prefix) == namespace
}

fn Naming.covers(self, prefix: Text, namespace: Text) -> Bool {
  @can_keep(prefix, namespace) or @stand_ins.has(namespace)
}

fn Naming.prefix_for(self, prefix: Text, namespace: Text) -> Text {
  require @covers(prefix, namespace)

  if @can_keep(prefix, namespace) { prefix } else { @stand_ins[namespace] }
}

fn Naming.renamed(self, bindings: Bindings) -> Bindings {
  proved require @covers_all(bindings)
  claim @renames(bindings, result)
  claim if @can_keep_all(bindings) { identical(result, bindings) }
  claim @only_renames(bindings, result)

  if bindings.all((prefix, namespace) => @can_keep(prefix, namespace)) { return bindings }

  var renamed = Bindings()
  for prefix, namespace in bindings { renamed[@prefix_for(prefix, namespace)] = namespace }
  renamed
}

fn Outline.renamed_names(self, naming: Naming) -> List<List<Text>> {
  proved require every bindings in @declared { naming.covers_all(bindings) }
  claim result.size == @used.size
  claim every node in 0..@used.size { @are_renamed(node, naming, result[node]) }

  var used = List<List<Text>>()
  for node, sources in @resolve().sources {
    invariant used.size == node
    invariant every done in 0..node { @are_renamed(done, naming, used[done]) }

    used.push(List.filled_by(sources.size, at => {
      prefix = @used[node][at]
      source = sources[at] else return prefix
      naming.prefix_for(prefix, @declared[source][prefix])
    }))
  }

  used
}
