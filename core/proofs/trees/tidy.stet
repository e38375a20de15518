// Shows that a tree is tidy just when its outline is.
part of trees

pub proof fn tidiness_is_mirrored<T: Node>(outline: Outline, tree: T, rules: Rules) {
  require mirrors_document(outline, tree, rules)
  claim documents.has_nothing_unused(tree, rules) == outline.has_nothing_unused(rules.pinned)
  claim documents.has_no_repeats(tree, rules) == outline.has_no_repeats(rules.pinned)
  claim documents.has_nothing_doubled(tree) == has_nothing_doubled(outline, tree)
  claim every prefix: Text {
    documents.has_one_meaning(tree, rules, prefix)
      == outlines.has_one_meaning(outline.declared, prefix)
  } by {
    one_meaning_is_mirrored(outline, tree, rules, prefix)
  }

  unused_is_mirrored(outline, tree, rules)
  repeats_are_mirrored(outline, tree, rules)
}

proof fn one_meaning_is_mirrored<T: Node>(outline: Outline, tree: T, rules: Rules, prefix: Text) {
  require mirrors_document(outline, tree, rules)
  claim documents.has_one_meaning(tree, rules, prefix)
    == outlines.has_one_meaning(outline.declared, prefix)

  declarations_are_mirrored(outline, tree, prefix)
}

proof fn source_is_mirrored<T: Node>(
  outline: Outline,
  tree: T,
  number: Int,
  prefix: Text,
  source: Int,
) {
  require mirrors(outline, tree)
  require root <= number < outline.parents.size and root <= source < outline.parents.size
  claim documents.refers_to(tree, outline.path_of(number), prefix, outline.path_of(source))
    == (outlines.declarer(outline.parents, outline.declared, number, prefix) == source)
  decreases number

  outlines.path_leads_back(outline, number)
  if number > root {
    source_is_mirrored(outline, tree, outline.parents[number], prefix, source)
  }
}

proof fn use_is_mirrored<T: Node>(outline: Outline, tree: T, source: Int, prefix: Text) {
  require mirrors(outline, tree) and root <= source < outline.parents.size
  claim documents.is_used(tree, outline.path_of(source), prefix) == outline.is_used(source, prefix)

  paths_and_numbers_pair_up(outline, tree)
  prove every number in root..outline.parents.size {
    has_name(tree, outline.path_of(number), prefix) == outline.used[number].has(prefix)
      and documents.refers_to(tree, outline.path_of(number), prefix, outline.path_of(source))
        == (outlines.declarer(outline.parents, outline.declared, number, prefix) == source)
  } by {
    source_is_mirrored(outline, tree, number, prefix, source)
  }
}

proof fn unused_is_mirrored<T: Node>(outline: Outline, tree: T, rules: Rules) {
  require mirrors(outline, tree)
  claim documents.has_nothing_unused(tree, rules) == outline.has_nothing_unused(rules.pinned)

  paths_and_numbers_pair_up(outline, tree)
  prove every number in root..outline.parents.size {
    every prefix: Text {
      documents.declared_at(tree, outline.path_of(number), prefix)
          == outline.declared[number].get(prefix)
        and documents.is_used(tree, outline.path_of(number), prefix)
          == outline.is_used(number, prefix)
    }
  } by {
    use_is_mirrored(outline, tree, number, prefix)
  }
}

// The outline only compares a declaration with earlier ones, while a tree's paths have no order.
proof fn holder_is_mirrored<T: Node>(outline: Outline, tree: T, number: Int, prefix: Text) {
  require mirrors(outline, tree) and root <= number < outline.parents.size
  claim documents.shares_a_holder(tree, outline.path_of(number), prefix)
    == any other in root..outline.parents.size {
      other != number
        and outline.declared[other].has(prefix)
        and any holder in root..outline.parents.size { outline.holds_both(holder, other, number) }
    }

  paths_and_numbers_pair_up(outline, tree)
  declarations_are_mirrored(outline, tree, prefix)
  prove every node in root..outline.parents.size {
    every holder in root..outline.parents.size {
      outline.holds(holder, node)
        == (outline.path_of(holder).is_prefix_of(outline.path_of(node))
          and node_at(tree, outline.path_of(holder)) is some(found)
          and found.can_declare())
    }
  } by {
    outlines.branches_are_prefixes(outline, node, holder)
  }
}

proof fn repeats_are_mirrored<T: Node>(outline: Outline, tree: T, rules: Rules) {
  require mirrors_document(outline, tree, rules)
  claim documents.has_no_repeats(tree, rules) == outline.has_no_repeats(rules.pinned)

  if outline.has_no_repeats(rules.pinned) {
    prove every path: List<Int> {
      every prefix: Text {
        if documents.is_unpinned(tree, rules, path, prefix) {
          documents.declared_at(tree, path, prefix)
              != namespace_above(tree, rules.built_in, path, prefix)
            and not (documents.has_one_meaning(tree, rules, prefix)
              and documents.shares_a_holder(tree, path, prefix))
        }
      }
    } by {
      mirrors_path(outline, tree, path)
      one_meaning_is_mirrored(outline, tree, rules, prefix)
      if outline.number_at(path) is some(number) {
        above_is_mirrored(outline, tree, rules, number, prefix)
        holder_is_mirrored(outline, tree, number, prefix)
      }
    }
  }

  if documents.has_no_repeats(tree, rules) {
    prove every number in root..outline.parents.size {
      every prefix, _ in outline.declared[number] {
        rules.pinned.has(prefix)
          or not (outline.is_redundant(number, prefix) or outline.could_merge(number, prefix))
      }
    } by {
      prove documents.is_unpinned(tree, rules, outline.path_of(number), prefix)
      one_meaning_is_mirrored(outline, tree, rules, prefix)
      above_is_mirrored(outline, tree, rules, number, prefix)
      holder_is_mirrored(outline, tree, number, prefix)
    }
  }
}
