// Carries what's proved of restyling an outline over to its tree.
part of trees

pub proof fn names_are_mirrored<T: Node>(outline: Outline, tree: T, rules: Rules) {
  require mirrors_document(outline, tree, rules)
  claim every prefix: Text {
    every namespace: Text {
      restyling.has_name_for(tree, rules, prefix, namespace)
        == outline.has_name_for(prefix, namespace)
    }
  } by {
    name_is_mirrored(outline, tree, rules, prefix, namespace)
  }
}

proof fn name_is_mirrored<T: Node>(
  outline: Outline,
  tree: T,
  rules: Rules,
  prefix: Text,
  namespace: Text,
) {
  require mirrors_document(outline, tree, rules)
  claim restyling.has_name_for(tree, rules, prefix, namespace)
    == outline.has_name_for(prefix, namespace)

  mirror_stands_for(outline, tree, tree, [], rules)
  prove every path: List<Int> { shows(outline, path, tree, path, rules.built_in) }
  prove every number in root..outline.parents.size {
    shows_node(outline, number, tree, outline.path_of(number), rules.built_in)
  } by {
    outlines.path_leads_back(outline, number)
  }
}

pub proof fn style_is_mirrored<T: Node>(
  outline: Outline,
  tree: T,
  pairs: [Declaration],
  style: Style,
  rules: Rules,
) {
  require mirrors_document(outline, tree, rules) and style.has_just(pairs)
  claim restyling.follows_style(tree, pairs, rules) == outline.follows_style(style, rules.pinned)

  names_are_mirrored(outline, tree, rules)
}
