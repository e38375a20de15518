// Carries what's proved of a change to an outline over to the trees that it's read from and
// written to.
part of trees

pub proof fn change_is_harmless<T: Node>(
  before: T,
  original: Outline,
  after: T,
  changed: Outline,
  rules: Rules,
) {
  require mirrors(original, before) and identical(original.declared[outside], rules.built_in)
  require mirrors(changed, after) and changed.has_shape_of(original) and original.resolves_all()
  require changed.keeps_meanings(original) and changed.keeps_surroundings(original)
  require changed.keeps_pins(original, rules.pinned) and changed.keeps_bare_nodes(original)
  claim documents.is_harmless(before, after, rules)
  claim if changed.used == original.used { documents.keeps_names(before, [], after, [], rules) }

  outlines.kept_pins_are_carried(original, changed, rules.pinned)
  whole_change_is_faithful(before, original, after, changed, rules)
  prove every path: List<Int> {
    every prefix in rules.pinned {
      documents.declared_at(after, path, prefix) == documents.declared_at(before, path, prefix)
    }
  } by {
    outlines.same_shape_same_numbers(original, changed, path)
    mirrors_all_at(original, before, path)
    mirrors_all_at(changed, after, path)
  }
}

pub proof fn whole_change_is_faithful<T: Node>(
  before: T,
  original: Outline,
  after: T,
  changed: Outline,
  rules: Rules,
) {
  require mirrors(original, before) and identical(original.declared[outside], rules.built_in)
  require mirrors(changed, after) and changed.has_shape_of(original) and original.resolves_all()
  require changed.keeps_meanings(original) and changed.keeps_surroundings(original)
  require changed.carries_pins(original, rules.pinned) and changed.keeps_bare_nodes(original)
  claim is_well_formed(before, rules.built_in) and is_well_formed(after, rules.built_in)
  claim documents.is_faithful(before, [], after, [], rules)
  claim if changed.used == original.used { documents.keeps_names(before, [], after, [], rules) }

  mirror_stands_for(original, before, before, [], rules)
  mirror_stands_for(changed, after, after, [], rules)  // Each outline shows its own tree.
  change_is_faithful(before, [], original, after, [], changed, rules)
  mirror_is_well_formed(original, before, rules)
  mirror_is_well_formed(changed, after, rules)  // Its names all still resolve.
}

pub proof fn change_is_faithful<T: Node>(
  before: T,
  from: [Int],
  original: Outline,
  after: T,
  to: [Int],
  changed: Outline,
  rules: Rules,
) {
  require stands_for(original, before, from, rules) and stands_for(changed, after, to, rules)
  require changed.has_shape_of(original) and original.resolves_all()
  require changed.keeps_meanings(original) and changed.carries_pins(original, rules.pinned)
  require changed.keeps_bare_nodes(original)
  claim documents.is_faithful(before, from, after, to, rules)
  claim if changed.used == original.used { documents.keeps_names(before, from, after, to, rules) }

  prove every path: List<Int> { changed.number_at(path) == original.number_at(path) } by {
    outlines.same_shape_same_numbers(original, changed, path)
  }

  prove every path: List<Int> {
    documents.is_faithful_node(before, from + path, after, to + path, rules)
  } by {
    prove shows(original, path, before, from + path, rules.built_in)
    prove shows(changed, path, after, to + path, rules.built_in)
    if original.number_at(path) is some(number) {
      node_is_faithful(before, from + path, original, after, to + path, changed, number, rules)
    }
  }
}

proof fn node_is_faithful<T: Node>(
  before: T,
  from: [Int],
  original: Outline,
  after: T,
  to: [Int],
  changed: Outline,
  number: Int,
  rules: Rules,
) {
  require root <= number < original.parents.size and original.resolves_all()
  require changed.keeps_meanings(original) and changed.carries_pins(original, rules.pinned)
  require changed.keeps_bare_nodes(original)
  require shows_node(original, number, before, from, rules.built_in)
    and shows_node(changed, number, after, to, rules.built_in)
  claim documents.is_faithful_node(before, from, after, to, rules)

  prove every namespace: Text {
    documents.uses_namespace(after, rules.built_in, to, namespace)
      == documents.uses_namespace(before, rules.built_in, from, namespace)
  } by {
    shows_namespace(original, number, before, from, rules.built_in, namespace)
    shows_namespace(changed, number, after, to, rules.built_in, namespace)
  }

  if node_at(before, from) is some(was) { declares_nothing(was, original.declared[number]) }

  // A node that's given no declarations in the outline has none in the tree.
  if node_at(after, to) is some(now) { declares_nothing(now, changed.declared[number]) }
}

proof fn shows_namespace<T: Node>(
  outline: Outline,
  number: Int,
  tree: T,
  path: [Int],
  around: Bindings,
  namespace: Text,
) {
  require root <= number < outline.parents.size and shows_node(outline, number, tree, path, around)
  claim documents.uses_namespace(tree, around, path, namespace)
    == any prefix in outline.used[number] {
      meaning(outline.parents, outline.declared, number, prefix) == namespace
    }
}

pub proof fn mirror_is_well_formed<T: Node>(outline: Outline, tree: T, rules: Rules) {
  require stands_for(outline, tree, [], rules) and outline.resolves_all()
  claim is_well_formed(tree, rules.built_in)

  prove every path: List<Int> { shows(outline, path, tree, path, rules.built_in) }
}
