// Shows that a tidy tree is gathered just when its outline has nothing movable.
part of trees

pub proof fn gathering_is_mirrored<T: Node>(outline: Outline, tree: T, rules: Rules) {
  require mirrors_document(outline, tree, rules)
  require outline.resolves_all()
  require outline.has_nothing_unused(rules.pinned) and outline.has_no_repeats(rules.pinned)
  claim documents.is_gathered(tree, rules) == outline.is_gathered(rules.pinned)

  paths_and_numbers_pair_up(outline, tree)
  prove every source in root..outline.parents.size {
    every prefix, _ in outline.declared[source] {
      documents.could_move(tree, rules, outline.path_of(source), prefix)
        == outline.is_movable(source, prefix, rules.pinned)
    }
  } by {
    top_is_mirrored(outline, tree, source)
    if outline.top_of(outline.parents[source]) is some(top) and not rules.pinned.has(prefix) {
      if outline.is_movable(source, prefix, rules.pinned) {
        movable_could_move(outline, tree, rules, source, top, prefix)
      } else {
        others_could_not_move(outline, tree, rules, source, top, prefix)
      }
    }
  }

  prove every path: List<Int> {
    every prefix: Text {
      if documents.could_move(tree, rules, path, prefix) {
        outline.number_at(path) is some(source) and outline.declared[source].has(prefix)
      }
    }
  }
}

proof fn top_is_mirrored<T: Node>(outline: Outline, tree: T, number: Int) {
  require mirrors(outline, tree) and root <= number < outline.parents.size
  claim match outline.top_of(number) {
    some(top) =>
      documents.top_at(tree, outline.path_of(number)) is some(path) and path == outline.path_of(top)
    none => documents.top_at(tree, outline.path_of(number)) is none
  }

  decreases number

  if number > root { top_is_mirrored(outline, tree, outline.parents[number]) }
}

proof fn movable_could_move<T: Node>(
  outline: Outline,
  tree: T,
  rules: Rules,
  source: Int,
  top: Int,
  prefix: Text,
) {
  require mirrors_document(outline, tree, rules) and outline.resolves_all()
  require outline.is_movable(source, prefix, rules.pinned)
  require outline.top_of(outline.parents[source]) == top
  claim documents.could_move(tree, rules, outline.path_of(source), prefix)

  declarations_are_mirrored(outline, tree, prefix)
  top_is_mirrored(outline, tree, source)
  outlines.path_leads_back(outline, source)
  outlines.path_leads_back(outline, top)
  outlines.sources_stay_in_branches(outline, outline.parents[source], prefix)
  prove every path: List<Int> {
    if has_name(tree, path, prefix) {
      documents.namespace_once_moved(
        tree,
        rules,
        outline.path_of(source),
        outline.path_of(top),
        path,
        prefix,
      ) == namespace_at(tree, rules.built_in, path, prefix)
    }
  } by {
    mirrors_all_at(outline, tree, path)
    if outline.number_at(path) is some(number) {
      above_is_mirrored(outline, tree, rules, number, prefix)
      outlines.sources_stay_in_branches(outline, number, prefix)
      move_is_mirrored(outline, tree, rules, source, top, number, prefix)
    }
  }
}

// Either the declaration's own names would be captured by one above it, or it would capture a name
// that takes its prefix from above the top.
proof fn others_could_not_move<T: Node>(
  outline: Outline,
  tree: T,
  rules: Rules,
  source: Int,
  top: Int,
  prefix: Text,
) {
  require mirrors_document(outline, tree, rules)
  require root <= source < outline.parents.size and outline.declared[source].has(prefix)
  require outline.top_of(outline.parents[source]) == top
  require outline.is_used(source, prefix) and not outline.is_redundant(source, prefix)
  require outline.is_declared_over(outline.parents[source], prefix)
    or outline.relies_on(top, prefix)
  claim not documents.could_move(tree, rules, outline.path_of(source), prefix)

  declarations_are_mirrored(outline, tree, prefix)
  top_is_mirrored(outline, tree, source)
  outlines.sources_stay_in_branches(outline, outline.parents[source], prefix)
  spec is_covered = outline.is_declared_over(outline.parents[source], prefix)
  prove every number in root..outline.parents.size {
    if outline.used[number].has(prefix)
        and (if is_covered {
          outlines.declarer(outline.parents, outline.declared, number, prefix) == source
        } else {
          outline.top_of(number) == top and outline.is_from_above(number, prefix)
        }) {
      not documents.could_move(tree, rules, outline.path_of(source), prefix)
    }
  } by {
    above_is_mirrored(outline, tree, rules, number, prefix)
    outlines.sources_stay_in_branches(outline, number, prefix)
    move_is_mirrored(outline, tree, rules, source, top, number, prefix)
  }
}

proof fn move_is_mirrored<T: Node>(
  outline: Outline,
  tree: T,
  rules: Rules,
  source: Int,
  top: Int,
  number: Int,
  prefix: Text,
) {
  require mirrors_document(outline, tree, rules)
  require root <= source < outline.parents.size and root <= number < outline.parents.size
  require outline.top_of(outline.parents[source]) == top

  spec nearest = outlines.declarer(outline.parents, outline.declared, number, prefix)
  spec next = if nearest == source {
    outlines.declarer(outline.parents, outline.declared, outline.parents[source], prefix)
  } else {
    nearest
  }

  claim documents.namespace_once_moved(
    tree,
    rules,
    outline.path_of(source),
    outline.path_of(top),
    outline.path_of(number),
    prefix,
  )
    == if outline.top_of(number) == top {
      outline.declared[if next is some(other) and other > top { other } else { source }].get(prefix)
    } else {
      meaning(outline.parents, outline.declared, number, prefix)
    }

  decreases number

  declarations_are_mirrored(outline, tree, prefix)
  outlines.top_is_highest(outline, outline.parents[source])
  outlines.path_leads_back(outline, source)
  outlines.path_leads_back(outline, top)
  outlines.path_leads_back(outline, number)
  if number > root {
    move_is_mirrored(outline, tree, rules, source, top, outline.parents[number], prefix)
  }
}
