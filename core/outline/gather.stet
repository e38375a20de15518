// Moves a tidy outline's declarations to its tops. A top is a node that can declare, and has none
// above it that can, so it's usually the root. As in lifting, the top is given a copy, which makes
// those below it redundant, and then they're removed.
part of outline

pub fn Outline.move_to_tops(edit self, pinned: Set<Text>) {
  claim @keeps_meanings(old self) and @keeps_surroundings(old self)
  claim @keeps_pins(old self, pinned) and @keeps_bare_nodes(old self)
  claim identical(@used, (old self).used) and @has_same_clashes(old self)
  claim if (old self).has_nothing_unused(pinned) and (old self).has_no_repeats(pinned) {
    @has_nothing_unused(pinned) and @has_no_repeats(pinned) and @is_gathered(pinned)
  }

  claim if (old self).has_no_repeats(pinned) and (old self).is_gathered(pinned) {
    identical(self, old self)
  }

  @copy_to_tops(pinned)
  spec copied = self
  proof copying_keeps_meanings(old self, copied, pinned)
  @remove_redundant(pinned)
  proof {
    copying_hides_repeats(old self, copied, pinned)
    no_repeat_is_left(copied, self, pinned)
    if (old self).has_nothing_unused(pinned) and (old self).has_no_repeats(pinned) {
      moving_leaves_nothing_unused(old self, copied, self, pinned)
      moving_leaves_nothing_movable(old self, copied, self, pinned)
    }
  }
}

// A declaration, and the top that it could be moved to.
data Move { top: Size, prefix: Text, namespace: Text }

fn Outline.copy_to_tops(edit self, pinned: Set<Text>) {
  claim @copies_to_tops(old self, pinned)
  claim if (old self).is_gathered(pinned) { identical(self, old self) }

  moves = @possible_moves(pinned)

  // A top has room for one of a prefix's namespaces, and only a built-in one can have several.
  winners = most_common(moves.filter(move => @declared[outside].has(move.prefix)))
  spec before = @declared
  for at, Move { top, prefix, namespace } in moves {
    invariant @declared.size == before.size and every node in 0..before.size {
      (old self).top_of(node) == node or identical(@declared[node], before[node])
    }

    invariant every node in 0..before.size {
      every any_prefix: Text {
        @declared[node].get(any_prefix) == before[node].get(any_prefix)
          or (@declared[node].get(any_prefix) is some(added)
            and (old self).offers(node, any_prefix, added, pinned))
      }
    }

    invariant every done in moves[..at] {
      @declared[done.top].has(done.prefix)
        or (winners.get((done.top, done.prefix)) else done.namespace) != done.namespace
    }

    if (winners.get((top, prefix)) else namespace) == namespace {
      @declared[top][prefix] = namespace
    }
  }
}

// Lists the declarations that could be moved, in document order.
fn Outline.possible_moves(self, pinned: Set<Text>) -> List<Move> {
  claim @offers_all(result, pinned)
  claim every node in root..@parents.size { @lists_movable(node, result, pinned) }

  Resolution { sources, hidden } = @resolve()
  tops = @tops()
  relied_on = @prefixes_from_above(sources, tops)
  var moves = List<Move>()
  for node in root..@parents.size {
    invariant @offers_all(moves, pinned)
    invariant every done in root..node { @lists_movable(done, moves, pinned) }

    top = tops[@parents[node]] else continue
    proof top_is_highest(self, @parents[node])
    bindings = @declared[node]
    for prefix, namespace in bindings {
      invariant @offers_all(moves, pinned)
      invariant every done in root..node { @lists_movable(done, moves, pinned) }
      invariant every done, its_namespace in bindings {
        _rest.has(done)
          or not @is_movable(node, done, pinned)
          or moves.has(Move { top, prefix: done, namespace: its_namespace })
      }

      is_outermost = tops[hidden[node].get(prefix) else outside] is none
      if is_outermost and not pinned.has(prefix) and not relied_on.has((top, prefix)) {
        moves.push(Move { top, prefix, namespace })
      }
    }
  }

  moves
}

// Returns the top of the branch that each node is in, if it's in one.
fn Outline.tops(self) -> List<Size?> {
  claim @are_tops(result)

  var tops: List<Size?> = [none]
  for node in root..@parents.size {
    invariant tops.size == node and every done in 0..node { tops[done] == @top_of(done) }

    tops.push(tops[@parents[node]] else (if @can_declare[node] { node } else { none }))
  }

  tops
}

// Pairs each top with the prefixes that a name in its branch takes from above it.
fn Outline.prefixes_from_above(self, sources: [List<Size?>], tops: [Size?]) -> Set<(Int, Text)> {
  proved require @are_all_sources(sources) and @are_tops(tops)
  claim every (top, prefix) in result { @relies_on(top, prefix) }
  claim every node in 0..@parents.size { @are_noted(node, @used[node], result) }

  var found = Set<(Int, Text)>()
  for node, prefixes in @used {
    top = tops[node] else continue
    for at, prefix in prefixes {
      invariant every (its_top, noted) in found { @relies_on(its_top, noted) }
      invariant every done in 0..node { @are_noted(done, @used[done], found) }
      invariant @are_noted(node, prefixes[..at], found)

      if sources[node][at] is some(source) and tops[source] is none { found.add((top, prefix)) }
    }
  }

  found
}

// Gives each top and prefix the namespace that they're listed with most often, or the first of
// those.
fn most_common(moves: [Move]) -> Map<(Size, Text), Text> {
  claim every (top, prefix), namespace in result { moves.has(Move { top, prefix, namespace }) }

  var counts = Map<Move, Int>()
  for move in moves {
    invariant every counted, _ in counts { moves.has(counted) }

    counts.increment(move)
  }

  var winners = Map<(Size, Text), Text>(), most = Map<(Size, Text), Int>()
  for Move { top, prefix, namespace }, count in counts {
    if count > (most.get((top, prefix)) else 0) {
      winners[(top, prefix)] = namespace
      most[(top, prefix)] = count
    }
  }

  winners
}
