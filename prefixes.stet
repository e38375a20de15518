// Moves, merges and renames the prefix declarations in a tree of qualified names, without changing
// what any name means.

pub module

import ./core/promises/documents {
  has_problem, is_faithful, is_gathered, is_harmless, is_in_style, is_refusal, is_tidy,
  is_well_formed, keeps_names, namespace_at, node_at,
}
import ./core/outline as outlines
import ./core/style { Style }
import ./core/trees

// Tells the package where your nodes declare and use prefixes.
pub trait Node: Owned {
  children(self) -> [Self]

  // The declarations on this node itself. They hold for its own names, and for its descendants'.
  declarations(self) -> List<Declaration>

  // The prefix of each name on this node itself. Leave out any name that needs no resolving.
  prefixes(self) -> List<Text>

  // Calls `change` once on the list of children, or not at all if this node can't have any.
  // Afterward they're all there, in order, with any branch that was grafted among them. But below
  // a tree's top 256 levels, one call may take them all out, and a later one put them back.
  edit_children(edit self, change: fn(edit List<Self>))

  // Replaces all of this node's declarations, and leaves its names and its children alone.
  set_declarations(edit self, take declarations: List<Declaration>)

  // Replaces each prefix that `prefixes` reports with what `renamed` returns for it, and leaves
  // this node's declarations and children alone. A swap takes two calls, and in between the names
  // that change have spare prefixes such as ns1, which are never pinned or built in.
  rename_prefixes(edit self, renamed: fn(Str) -> Text)

  // Return false from a node that has nowhere to keep a declaration, and it won't be given any.
  // It doesn't protect any that the node does report, which may still be renamed or removed.
  can_declare(self) -> Bool { true }
}

pub data Declaration { prefix: Text, namespace: Text }

pub data Rules {
  // Prefixes that are never renamed, and whose declarations are never moved or removed. Pin any
  // that are used where the package can't see them, as in a query or a script.
  pinned: Set<Text> = Set(),
  // Prefixes that have a meaning without being declared, and their namespaces. A node may declare
  // one for another namespace. They're never renamed, except by a style that has that namespace.
  built_in: Map<Text, Text> = Map(),
}

// The rules of XML, where `xml` and `xmlns` are built in, and the empty prefix means no namespace
// until it's declared. Report an element's empty prefix, but not an attribute's, which is never
// resolved. If a name in an attribute's value has no prefix, report and rename its empty one too,
// or pin that.
pub fn Rules.xml(pinned: [Str] = []) -> Rules {
  Rules {
    pinned: Set.of(pinned.map(prefix => "{prefix}")),
    built_in: Map.of_pairs([
      ("xml", "http://www.w3.org/XML/1998/namespace"),
      ("xmlns", "http://www.w3.org/2000/xmlns/"),
      ("", ""),
    ]),
  }
}

// The prefixes that no name may be moved from, or onto, unless a style says so.
internal fn Rules.reserved(self) -> Set<Text> {
  claim every prefix: Text {
    result.has(prefix) == (@pinned.has(prefix) or @built_in.has(prefix))
  }

  Set.of(@built_in.keys()).union(@pinned)
}

// A path is the index of the child to take at each level, so the root's is empty.
pub data Name { path: List<Int>, prefix: Text, namespace: Text }

// The names that had the old prefix for this namespace now have the new one.
pub data Change { old_prefix: Text, namespace: Text, new_prefix: Text }

pub data Problem { path: List<Int>, reason: Reason }

pub type Reason =
  // A name uses this prefix where it isn't declared.
  | undeclared(Text)
  // One node declares this prefix for two different namespaces.
  | ambiguous(Text)
  // A branch has to take this prefix's declaration with it, but its root can't declare.
  | cannot_declare(Text)
  // The path leads nowhere.
  | no_such_place
  // A style can't have this prefix for the namespace that it gives it. The path is empty.
  | bad_style(Text)
  // A style has to give this pinned prefix to a name, but it's declared for another namespace.
  | pin_clash(Text)

Problem is Shown {
  fn text(self) -> Text {
    place = "/" + @path.map(index => "{index}").join("/")
    match @reason {
      :undeclared(prefix) => "the prefix \"{prefix}\" isn't declared at {place}"
      :ambiguous(prefix) => "the prefix \"{prefix}\" is declared for two namespaces at {place}"
      :cannot_declare(prefix) =>
        "the node at {place} needs the prefix \"{prefix}\", but can't declare it"
      :no_such_place => "the document has no place {place}"
      :bad_style(prefix) => "the style can't have the prefix \"{prefix}\" for its namespace"
      :pin_clash(prefix) =>
        "the style needs the pinned prefix \"{prefix}\", which has another namespace at {place}"
    }
  }
}

// Returns every name in the document with its namespace, in document order.
pub fn resolve<T: Node>(document: T, rules: Rules = Rules {}) -> List<Name> fails Problem {
  claim if succeeds {
    is_well_formed(document, rules.built_in)
      and documents.are_names_of(result, document, rules.built_in)
  }

  claim if fails Problem { path, reason } { has_problem(document, rules.built_in, path, reason) }

  trees.names_in(document, rules.built_in)
}

// Calls `visit` with each name's node, path, prefix and namespace. Unlike `resolve`, it copies no
// paths, which matters in a very deep tree. If the document has a problem, nothing is visited.
pub fn each_name<T: Node, E>(document: T, rules: Rules, visit: fn(T, [Int], Str, Str) fails E)
    fails Problem | E {
  trees.each_name(document, rules.built_in, visit)
}

// Returns each prefix that's in scope on a node, with its namespace.
pub fn scope_at<T: Node>(document: T, path: [Int], rules: Rules = Rules {}) -> Map<Text, Text>
    fails Problem {
  claim if succeeds {
    node_at(document, path) is not none and every prefix: Text {
      result.get(prefix) == namespace_at(document, rules.built_in, path, prefix)
    }
  }

  claim if fails problem { documents.blocks_the_way(problem, document, path) }

  (node, surroundings) = trees.locate(document, path, rules.built_in)
  trees.scope_inside(node, path, surroundings)
}

// Removes unused declarations, renames the prefixes that clash, and lifts repeated declarations.
// Tidying the result again changes nothing.
pub fn tidy<T: Node>(edit document: T, rules: Rules = Rules {}) fails Problem {
  claim if succeeds { is_harmless(old document, document, rules) }
  claim if fails problem { is_refusal(old document, document, rules, problem) }

  // Together, these say that tidying a second time changes nothing.
  claim if succeeds { is_tidy(document, rules) }
  claim if is_tidy(old document, rules) { identical(document, old document) }

  original = trees.read_outline(document, rules.built_in)
  var outline = copy original
  outline.tidy(rules.pinned, rules.reserved())
  trees.write_outline(edit document, original, outline, rules)
  proof trees.change_is_harmless(old document, original, document, outline, rules)
  proof trees.tidiness_is_mirrored(original, old document, rules)
  proof trees.tidiness_is_mirrored(outline, document, rules)
}

// Removes each declaration that no name refers to.
pub fn remove_unused<T: Node>(edit document: T, rules: Rules = Rules {}) fails Problem {
  claim if succeeds {
    is_harmless(old document, document, rules)
      and keeps_names(old document, [], document, [], rules)
  }

  claim if fails problem { is_refusal(old document, document, rules, problem) }
  claim if succeeds { documents.has_nothing_unused(document, rules) }

  original = trees.read_outline(document, rules.built_in)
  var outline = copy original
  outline.remove_unused(rules.pinned)
  trees.write_outline(edit document, original, outline, rules)
  proof trees.change_is_harmless(old document, original, document, outline, rules)
  proof trees.tidiness_is_mirrored(outline, document, rules)
}

// Leaves each prefix with the first namespace that it's declared for. Its other namespaces get a
// prefix that the document already has for them, or else a new one, such as a2 in place of a.
pub fn rename_clashes<T: Node>(edit document: T, rules: Rules = Rules {}) fails Problem {
  claim if succeeds { is_harmless(old document, document, rules) }
  claim if fails problem { is_refusal(old document, document, rules, problem) }
  claim if succeeds { documents.has_no_clashes(document, rules) }

  original = trees.read_outline(document, rules.built_in)
  var outline = copy original
  outline.rename_clashes(rules.reserved())
  trees.write_outline(edit document, original, outline, rules)
  proof trees.change_is_harmless(old document, original, document, outline, rules)
  proof trees.tidiness_is_mirrored(outline, document, rules)
}

// Merges the declarations of each prefix into one, on their nearest common ancestor that can hold
// it. A prefix that stands for several namespaces isn't lifted, though it does lose any declaration
// that only repeats what's already in scope.
pub fn lift_repeated<T: Node>(edit document: T, rules: Rules = Rules {}) fails Problem {
  claim if succeeds {
    is_harmless(old document, document, rules)
      and keeps_names(old document, [], document, [], rules)
  }

  claim if fails problem { is_refusal(old document, document, rules, problem) }
  claim if succeeds { documents.has_no_repeats(document, rules) }

  original = trees.read_outline(document, rules.built_in)
  var outline = copy original
  outline.lift_repeated(rules.pinned)
  trees.write_outline(edit document, original, outline, rules)
  proof trees.change_is_harmless(old document, original, document, outline, rules)
  proof trees.tidiness_is_mirrored(outline, document, rules)
}

// Tidies a document, and leaves each namespace with one prefix, apart from pinned, built-in and
// empty ones. A namespace in the style gets the style's prefix, on every name that isn't pinned.
// Returns each different change, in document order of the first name that had it.
pub fn restyle<T: Node>(
  edit document: T,
  style: [Declaration],
  rules: Rules = Rules {},
) -> List<Change> fails Problem {
  claim if succeeds {
    is_well_formed(document, rules.built_in) and is_faithful(old document, [], document, [], rules)
  }

  // Together, these say that restyling a second time changes nothing.
  claim if succeeds {
    is_tidy(document, rules) and is_in_style(document, style, rules)
  }

  claim if is_tidy(old document, rules) and is_in_style(old document, style, rules) {
    identical(document, old document) and if succeeds { result.is_empty() }
  }

  claim if succeeds { documents.are_changes(result, old document, document, rules) }
  claim if succeeds { documents.can_be_restyled(old document, style, rules) }
  claim if fails problem {
    documents.stops_restyling(problem, old document, style, rules)
      and identical(document, old document)
  }

  checked = Style.of(style, rules.built_in)
  original = trees.read_outline(document, rules.built_in)
  reserved = rules.reserved()
  proof {
    trees.clashes_are_mirrored(original, document, style, checked, rules)
    trees.tidiness_is_mirrored(original, document, rules)
    trees.style_is_mirrored(original, document, style, checked, rules, reserved)
  }

  var outline = copy original
  changes = outline.restyle(
    checked, rules.pinned, reserved,
  ) catch outlines.PinClash { node, prefix } {
    fail Problem { path: original.path_to(node), reason: :pin_clash(prefix) }
  }

  trees.write_outline(edit document, original, outline, rules)
  proof {
    trees.whole_change_is_faithful(old document, original, document, outline, rules)

    // The written tree is tidy because its outline is.
    trees.tidiness_is_mirrored(outline, document, rules)
    trees.style_is_mirrored(outline, document, style, checked, rules, reserved)
    trees.changes_are_mirrored(changes, old document, original, document, outline, rules)
  }

  changes
}

// Tidies a document, and then moves as many declarations as it can to the root, after the root's
// own. One stays where it is if it's pinned, or if moving it would change what a name means. If
// the root can't declare, each highest node that can gathers its own branch.
pub fn gather<T: Node>(edit document: T, rules: Rules = Rules {}) fails Problem {
  claim if succeeds { is_harmless(old document, document, rules) }
  claim if fails problem { is_refusal(old document, document, rules, problem) }

  // Only tidying renames anything.
  claim if succeeds and is_tidy(old document, rules) {
    keeps_names(old document, [], document, [], rules)
  }

  // Together, these say that gathering a second time changes nothing.
  claim if succeeds { is_tidy(document, rules) and is_gathered(document, rules) }
  claim if is_tidy(old document, rules) and is_gathered(old document, rules) {
    identical(document, old document)
  }

  tidy(edit document, rules)
  spec halfway = document

  // The order comes from the tidied tree, since a node needn't have its outline's order.
  tidied = trees.read_outline(document, rules.built_in)
  var outline = copy tidied
  outline.move_to_tops(rules.pinned)
  trees.write_outline(edit document, tidied, outline, rules)
  proof {
    trees.change_is_harmless(halfway, tidied, document, outline, rules)
    trees.harmless_twice_is_harmless(old document, halfway, document, rules)
    trees.tidiness_is_mirrored(tidied, halfway, rules)
    trees.tidiness_is_mirrored(outline, document, rules)
    outlines.all_still_resolve(tidied, outline)
    trees.gathering_is_mirrored(tidied, halfway, rules)
    trees.gathering_is_mirrored(outline, document, rules)
  }
}

// Returns a copy of the branch at `path` that stands alone. Its root is given each declaration from
// above that the branch uses, or that's pinned.
pub fn extract<T: Node + Copy>(document: T, path: [Int], rules: Rules = Rules {}) -> T
    fails Problem {
  claim if succeeds {
    is_faithful(document, path, result, [], rules)
      and keeps_names(document, path, result, [], rules)
      and is_well_formed(result, rules.built_in)
      and documents.is_consistent_below(document, path)
  }

  claim if fails problem { documents.stops_extraction(problem, document, path, rules) }

  (original, surroundings) = trees.locate(document, path, rules.built_in)
  spec scope = surroundings
  in_place = trees.read_outline(original, surroundings, base: path) catch problem {
    proof {
      inside = problem.path[path.size..]
      trees.branch_stands_alone(document, rules.built_in, path, original, scope, inside)
    }

    fail problem
  }

  var outline = copy in_place
  outline.relocate(rules.built_in, rules.pinned) catch outlines.NowhereToDeclare { prefix } {
    proof trees.mirrors_needs(in_place, original, prefix, rules)
    fail Problem { path, reason: :cannot_declare(prefix) }
  }

  var branch: T = copy original
  trees.write_outline(edit branch, in_place, outline, rules)
  proof {
    // One outline shows the branch in its document, and the other shows it alone.
    trees.mirror_stands_for(in_place, original, document, path, rules)
    trees.mirror_stands_for(outline, branch, branch, [], rules)
    trees.change_is_faithful(document, path, in_place, branch, [], outline, rules)
    trees.mirror_is_well_formed(outline, branch, rules)
  }

  branch
}

// Inserts a branch that stands alone, so that its path in the document is `path`. The document's
// own nodes don't change. In the branch, prefixes are renamed if they clash with those in scope
// there or with each other, and declarations are dropped if they only repeat what's in scope.
pub fn graft<T: Node>(edit document: T, path: [Int], take branch: T, rules: Rules = Rules {})
    fails Problem {
  claim if succeeds {
    is_well_formed(old branch, rules.built_in)
      and is_faithful(old branch, [], document, path, rules)
  }

  claim documents.keeps_ancestors(old document, document, path, if succeeds { 1 } else { 0 })

  // Only trying shows that a parent can't have children, so no claim can say when that happens.
  claim if fails problem {
    problem == Problem { path, reason: :no_such_place }
      or (documents.stops_graft(problem, old document, path, old branch, rules)
        and identical(document, old document))
  }

  surroundings = trees.surroundings_of_gap(document, path, rules.built_in)
  alone = trees.read_outline(branch, rules.built_in, base: path)
  var outline = copy alone
  outline.graft(
    surroundings,
    rules.pinned,
    rules.reserved(),
  ) catch outlines.NowhereToDeclare { prefix } {
    proof trees.mirrors_needs(alone, branch, prefix, rules)
    fail Problem { path, reason: :cannot_declare(prefix) }
  }

  trees.insert(edit document, path, branch, alone, outline, rules)
  proof {
    trees.mirror_stands_for(alone, old branch, old branch, [], rules)
    trees.change_is_faithful(old branch, [], alone, document, path, outline, rules)
  }
}
