// Moves a tidy outline's declarations to its root. As in lifting, the root is given a copy, which
// makes those below it redundant, and then they're removed.
part of outline

pub fn Outline.move_to_root(edit self, pinned: Set<Text>) {
  require @parents.size > root
  claim @keeps_meanings(old self) and @keeps_surroundings(old self)
  claim @keeps_pins(old self, pinned) and @keeps_bare_nodes(old self)
  claim identical(@used, (old self).used) and @has_same_clashes(old self)
  claim if (old self).has_nothing_unused(pinned) and (old self).has_no_repeats(pinned) {
    @has_nothing_unused(pinned) and @has_no_repeats(pinned) and @is_gathered(pinned)
  }

  claim if (old self).has_no_repeats(pinned) and (old self).is_gathered(pinned) {
    identical(self, old self)
  }

  if not @can_declare[root] { return }
  @copy_to_root(pinned)
  spec copied = self
  proof copying_keeps_meanings(old self, copied, pinned)
  @remove_redundant(pinned)
  proof {
    copying_hides_repeats(old self, copied, pinned)
    no_repeat_is_left(copied, self, pinned)
    if (old self).has_nothing_unused(pinned) and (old self).has_no_repeats(pinned) {
      moving_leaves_nothing_unused(old self, copied, self, pinned)
      moving_leaves_nothing_movable(old self, copied, self, pinned)
    }
  }
}

fn Outline.copy_to_root(edit self, pinned: Set<Text>) {
  require @parents.size > root
  claim @copies_to_root(old self, pinned)
  claim if (old self).has_nothing_movable(pinned) { identical(self, old self) }

  movable = @movable_declarations(pinned)

  // The root has room for one of a prefix's namespaces, and only a built-in one can have several.
  winners = most_common(movable.filter(((prefix, _)) => @declared[outside].has(prefix)))
  spec before = @declared
  for at, (prefix, namespace) in movable {
    invariant @declared.size == before.size
      and every node in 0..before.size { node == root or identical(@declared[node], before[node]) }

    invariant every any_prefix: Text {
      @declared[root].get(any_prefix) == before[root].get(any_prefix)
        or (@declared[root].get(any_prefix) is some(added) and movable.has((any_prefix, added)))
    }

    invariant every (done, its_namespace) in movable[..at] {
      @declared[root].has(done) or (winners.get(done) else its_namespace) != its_namespace
    }

    if (winners.get(prefix) else namespace) == namespace { @declared[root][prefix] = namespace }
  }
}

// Lists the prefix and namespace of each declaration that could be moved, in document order.
fn Outline.movable_declarations(self, pinned: Set<Text>) -> List<(Text, Text)> {
  claim every (prefix, namespace) in result { @offers(prefix, namespace, pinned) }
  claim every node in root + 1..@parents.size { @lists_movable(node, result, pinned) }

  Resolution { sources, hidden } = @resolve()
  relied_on = @prefixes_from_outside(sources)
  var movable = List<(Text, Text)>()
  for node in root + 1..@parents.size {
    invariant every (prefix, namespace) in movable { @offers(prefix, namespace, pinned) }
    invariant every done in root + 1..node { @lists_movable(done, movable, pinned) }

    bindings = @declared[node]
    for prefix, namespace in bindings {
      invariant every (listed, its_namespace) in movable { @offers(listed, its_namespace, pinned) }
      invariant every done in root + 1..node { @lists_movable(done, movable, pinned) }
      invariant every done, its_namespace in bindings {
        _rest.has(done) or not @is_movable(node, done, pinned) or movable.has((done, its_namespace))
      }

      is_outermost = (hidden[node].get(prefix) else outside) == outside
      if is_outermost and not pinned.has(prefix) and not relied_on.has(prefix) {
        movable.push((prefix, namespace))
      }
    }
  }

  movable
}

// Returns the prefixes whose built-in meaning some name has.
fn Outline.prefixes_from_outside(self, sources: [List<Size?>]) -> Set<Text> {
  proved require sources.size == @parents.size
  proved require every node in 0..@parents.size { @are_sources(node, sources[node]) }
  claim every prefix: Text { result.has(prefix) == @is_used(outside, prefix) }

  var found = Set<Text>()
  for node, prefixes in @used {
    for at, prefix in prefixes {
      invariant every noted in found { @is_used(outside, noted) }
      invariant every done in 0..node { @are_noted(done, @used[done], found) }
      invariant @are_noted(node, prefixes[..at], found)

      if sources[node][at] == outside { found.add(prefix) }
    }
  }

  found
}

// Gives each prefix the namespace that it's listed with most often, or the first of those.
fn most_common(declarations: [(Text, Text)]) -> Bindings {
  claim every prefix, namespace in result { declarations.has((prefix, namespace)) }

  var counts = Map<(Text, Text), Int>()
  for declaration in declarations {
    invariant every counted, _ in counts { declarations.has(counted) }

    counts.increment(declaration)
  }

  var winners = Bindings(), most = Map<Text, Int>()
  for (prefix, namespace), count in counts {
    if count > (most.get(prefix) else 0) {
      winners[prefix] = namespace
      most[prefix] = count
    }
  }

  winners
}

pub spec fn Outline.is_gathered(self, pinned: Set<Text>) -> Bool {
  @can_declare.get(root) == false or @has_nothing_movable(pinned)
}

pub spec fn Outline.has_nothing_movable(self, pinned: Set<Text>) -> Bool {
  every node in root + 1..@parents.size {
    every prefix, _ in @declared[node] { not @is_movable(node, prefix, pinned) }
  }
}

// The declaration isn't pinned or under another of its prefix, and no name has the prefix's
// built-in meaning.
pub spec fn Outline.is_movable(self, node: Int, prefix: Text, pinned: Set<Text>) -> Bool {
  root < node < @parents.size
    and @declared[node].has(prefix)
    and not pinned.has(prefix)
    and not @is_declared_over(@parents[node], prefix)
    and not @is_used(outside, prefix)
}

// The tree itself declares the prefix, on this node or above it.
pub spec fn Outline.is_declared_over(self, node: Int, prefix: Text) -> Bool {
  declarer(@parents, @declared, node, prefix) is some(source) and source != outside
}
