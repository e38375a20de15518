// Shows that a tidy tree is gathered just when its outline has nothing movable.
part of trees

pub proof fn gathering_is_mirrored<T: Node>(outline: Outline, tree: T, rules: Rules) {
  require mirrors_document(outline, tree, rules)
  require outline.resolves_all()
  require outline.has_nothing_unused(rules.pinned) and outline.has_no_repeats(rules.pinned)
  claim gathering.is_gathered(tree, rules) == outline.is_gathered(rules.pinned)

  paths_and_numbers_pair_up(outline, tree)
  prove every source in root + 1..outline.parents.size {
    every prefix, _ in outline.declared[source] {
      gathering.could_move(tree, rules, outline.path_of(source), prefix)
        == (outline.can_declare[root] and outline.is_movable(source, prefix, rules.pinned))
    }
  } by {
    if outline.can_declare[root] and not rules.pinned.has(prefix) {
      if outline.is_movable(source, prefix, rules.pinned) {
        movable_could_move(outline, tree, rules, source, prefix)
      } else {
        others_could_not_move(outline, tree, rules, source, prefix)
      }
    }
  }

  prove every path: List<Int> {
    every prefix: Text {
      if gathering.could_move(tree, rules, path, prefix) {
        outline.number_at(path) is some(source)
          and source > root
          and outline.declared[source].has(prefix)
      }
    }
  }
}

proof fn movable_could_move<T: Node>(
  outline: Outline,
  tree: T,
  rules: Rules,
  source: Int,
  prefix: Text,
) {
  require mirrors_document(outline, tree, rules)
  require outline.resolves_all() and outline.can_declare[root]
  require outline.is_movable(source, prefix, rules.pinned)
  claim gathering.could_move(tree, rules, outline.path_of(source), prefix)

  declarations_are_mirrored(outline, tree, prefix)
  outlines.root_declares_for_all(outline, outline.parents[source], prefix)
  prove every path: List<Int> {
    if has_name(tree, path, prefix) {
      gathering.namespace_once_moved(tree, outline.path_of(source), path, prefix)
        == namespace_at(tree, rules.built_in, path, prefix)
    }
  } by {
    mirrors_all_at(outline, tree, path)
    if outline.number_at(path) is some(number) {
      above_is_mirrored(outline, tree, rules, number, prefix)
      move_is_mirrored(outline, tree, source, number, prefix)
    }
  }
}

// Either the declaration's own names would be captured by one above it, or it would capture a name
// that has the built-in meaning.
proof fn others_could_not_move<T: Node>(
  outline: Outline,
  tree: T,
  rules: Rules,
  source: Int,
  prefix: Text,
) {
  require mirrors_document(outline, tree, rules)
  require root < source < outline.parents.size and outline.declared[source].has(prefix)
  require outline.is_used(source, prefix) and not outline.is_redundant(source, prefix)
  require outline.is_declared_over(outline.parents[source], prefix)
    or outline.is_used(outside, prefix)
  claim not gathering.could_move(tree, rules, outline.path_of(source), prefix)

  declarations_are_mirrored(outline, tree, prefix)
  spec is_covered = outline.is_declared_over(outline.parents[source], prefix)
  if not is_covered {
    outlines.outside_declares_for_all(outline, outline.parents[source], prefix)
  }

  prove every number in root..outline.parents.size {
    if outline.used[number].has(prefix)
        and outlines.declarer(outline.parents, outline.declared, number, prefix)
          == (if is_covered { source } else { outside }) {
      not gathering.could_move(tree, rules, outline.path_of(source), prefix)
    }
  } by {
    prove has_name(tree, outline.path_of(number), prefix)
    above_is_mirrored(outline, tree, rules, number, prefix)
    move_is_mirrored(outline, tree, source, number, prefix)
  }
}

proof fn move_is_mirrored<T: Node>(
  outline: Outline,
  tree: T,
  source: Int,
  number: Int,
  prefix: Text,
) {
  require mirrors(outline, tree)
  require root < source < outline.parents.size and root <= number < outline.parents.size

  spec nearest = outlines.declarer(outline.parents, outline.declared, number, prefix)
  spec next = if nearest == source {
    outlines.declarer(outline.parents, outline.declared, outline.parents[source], prefix)
  } else {
    nearest
  }

  claim gathering.namespace_once_moved(
    tree,
    outline.path_of(source),
    outline.path_of(number),
    prefix,
  )
    == outline.declared[if next is some(other) and other > root { other } else { source }].get(
      prefix
    )

  decreases number

  declarations_are_mirrored(outline, tree, prefix)
  outlines.path_leads_back(outline, source)
  if number > root {
    move_is_mirrored(outline, tree, source, outline.parents[number], prefix)
  }
}
