// Carries what's proved of restyling an outline over to its tree.
part of trees

proof fn names_are_mirrored<T: Node>(outline: Outline, tree: T, rules: Rules) {
  require mirrors_document(outline, tree, rules)
  claim every prefix: Text {
    every namespace: Text {
      documents.has_name_for(tree, rules, prefix, namespace)
        == outline.has_name_for(prefix, namespace)
    }
  } by {
    name_is_mirrored(outline, tree, rules, prefix, namespace)
  }
}

proof fn name_is_mirrored<T: Node>(
  outline: Outline,
  tree: T,
  rules: Rules,
  prefix: Text,
  namespace: Text,
) {
  require mirrors_document(outline, tree, rules)
  claim documents.has_name_for(tree, rules, prefix, namespace)
    == outline.has_name_for(prefix, namespace)

  mirror_stands_for(outline, tree, tree, [], rules)
  prove every path: List<Int> { shows(outline, path, tree, path, rules.built_in) }
  prove every number in root..outline.parents.size {
    shows_node(outline, number, tree, outline.path_of(number), rules.built_in)
  } by {
    outlines.path_leads_back(outline, number)
  }
}

pub proof fn style_is_mirrored<T: Node>(
  outline: Outline,
  tree: T,
  pairs: [Declaration],
  style: Style,
  rules: Rules,
  reserved: Set<Text>,
) {
  require mirrors_document(outline, tree, rules) and style.has_just(pairs)
  require style.suits(rules.built_in, rules.pinned, reserved)
  claim documents.follows_style(tree, pairs, rules) == outline.follows_style(style, rules.pinned)
  claim documents.shares_prefixes(tree, rules) == outline.shares_prefixes(reserved)

  names_are_mirrored(outline, tree, rules)
}

pub proof fn changes_are_mirrored<T: Node>(
  changes: [Change],
  before: T,
  original: Outline,
  after: T,
  changed: Outline,
  rules: Rules,
) {
  require mirrors_document(original, before, rules) and mirrors_document(changed, after, rules)
  require changed.has_shape_of(original) and changed.keeps_meanings(original)
  require changed.differs_by(changes, original)
  claim documents.are_changes(changes, before, after, rules)

  names_are_mirrored(original, before, rules)
  mirror_stands_for(original, before, before, [], rules)
  mirror_stands_for(changed, after, after, [], rules)
  prove every path: List<Int> {
    documents.are_changes_at(changes, before, after, path, rules)
  } by {
    outlines.same_shape_same_numbers(original, changed, path)
    prove shows(original, path, before, path, rules.built_in)
    prove shows(changed, path, after, path, rules.built_in)
    if original.number_at(path) is some(number) {
      node_is_explained(changes, before, original, after, changed, path, number, rules)
    }
  }
}

proof fn node_is_explained<T: Node>(
  changes: [Change],
  before: T,
  original: Outline,
  after: T,
  changed: Outline,
  path: [Int],
  number: Int,
  rules: Rules,
) {
  require root <= number < original.parents.size
  require changed.keeps_meanings(original) and changed.differs_by(changes, original)
  require shows_node(original, number, before, path, rules.built_in)
    and shows_node(changed, number, after, path, rules.built_in)
  claim documents.are_changes_at(changes, before, after, path, rules)

  prove every at, prefix in original.used[number] {
    has_name(before, path, prefix)
      and has_name(after, path, changed.used[number][at])
      and namespace_at(before, rules.built_in, path, prefix) is some(namespace)
      and namespace_at(after, rules.built_in, path, changed.used[number][at]) == namespace
      and documents.changed_prefix(changes, prefix, namespace) == changed.used[number][at]
  }
}

pub proof fn clashes_are_mirrored<T: Node>(
  outline: Outline,
  tree: T,
  pairs: [Declaration],
  style: Style,
  rules: Rules,
) {
  require mirrors_document(outline, tree, rules) and style.has_just(pairs)
  claim if outline.has_no_pin_clash(style, rules.pinned) {
    documents.has_no_pin_clash(tree, pairs, rules)
  }

  claim every number in root..outline.parents.size {
    every prefix: Text {
      if outline.clashes_with_pin(style, rules.pinned, number, prefix) {
        documents.clashes_with_pin(tree, pairs, rules, outline.path_of(number), prefix)
      }
    }
  }

  paths_and_numbers_pair_up(outline, tree)
  prove every path: List<Int> {
    every prefix: Text {
      documents.clashes_with_pin(tree, pairs, rules, path, prefix)
        == (outline.number_at(path) is some(number)
          and outline.clashes_with_pin(style, rules.pinned, number, prefix))
    }
  } by {
    names_are_mirrored(outline, tree, rules)
    declarations_are_mirrored(outline, tree, prefix)
  }
}
