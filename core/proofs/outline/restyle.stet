// Shows that restyling keeps an outline's meanings, leaves it tidy and in style, and lists just the
// changes that it made.
part of outline

spec fn Styling.is_for(self, style: Style, pinned: Set<Text>, reserved: Set<Text>) -> Bool {
  identical(@style, style) and identical(@pinned, pinned) and identical(@naming.reserved, reserved)
}

// The style's prefixes are taken, and no other namespace has two, apart from the empty one.
spec fn Styling.is_sound(self) -> Bool {
  (every prefix in @pinned { @naming.reserved.has(prefix) })
    and (every _, prefix in @naming.stand_ins { not prefix.is_empty() })
    and (every namespace, prefix in @style.prefixes {
      @pinned.has(prefix) or @naming.owners.get(prefix) == namespace
    })
    and every prefix, namespace in @naming.owners {
      prefix.is_empty()
        or @style.prefixes.has(namespace)
        or @naming.stand_ins.get(namespace) == prefix
    }
}

spec fn Styling.extends(self, earlier: Styling) -> Bool {
  @is_for(earlier.style, earlier.pinned, earlier.naming.reserved)
    and @naming.extends(earlier.naming)
}

spec fn Styling.covers_all(self, bindings: Bindings) -> Bool {
  every prefix, namespace in bindings { @covers(prefix, namespace) }
}

// Each declaration is covered, or will be once its namespace has been given a new prefix.
spec fn Styling.covers_all_but(self, bindings: Bindings, refused: Set<Text>) -> Bool {
  every prefix, namespace in bindings {
    @covers(prefix, namespace) or (prefix.is_empty() and refused.has(namespace))
  }
}

// The namespace has a prefix here that a new one could be made from.
spec fn has_stem(bindings: Bindings, reserved: Set<Text>, namespace: Text) -> Bool {
  any prefix, its_namespace in bindings {
    its_namespace == namespace and is_ordinary(prefix, reserved)
  }
}

spec fn Styling.keeps_all(self, bindings: Bindings) -> Bool {
  every prefix, namespace in bindings {
    @covers(prefix, namespace) and @prefix_for(prefix, namespace) == prefix
  }
}

// No declaration would be given a pinned prefix that another has for a different namespace.
spec fn has_room_for(declared: [Bindings], style: Style, pinned: Set<Text>) -> Bool {
  every namespace, prefix in style.prefixes {
    if pinned.has(prefix) and declares_unpinned(declared, pinned, namespace) {
      every bindings in declared { (bindings.get(prefix) else namespace) == namespace }
    }
  }
}

spec fn declares_unpinned(declared: [Bindings], pinned: Set<Text>, namespace: Text) -> Bool {
  any bindings in declared {
    any prefix, its_namespace in bindings { its_namespace == namespace and not pinned.has(prefix) }
  }
}

spec fn has_pins_for(
  needed: Bindings,
  bindings: Bindings,
  style: Style,
  pinned: Set<Text>,
) -> Bool {
  every prefix, namespace in bindings { has_pin_for(needed, prefix, namespace, style, pinned) }
}

spec fn has_pin_for(
  needed: Bindings,
  prefix: Text,
  namespace: Text,
  style: Style,
  pinned: Set<Text>,
) -> Bool {
  wanted = style.prefixes.get(namespace) else return true
  pinned.has(prefix) or not pinned.has(wanted) or needed.get(wanted) == namespace
}

// The set has each of this node's declarations of a needed pin.
spec fn Outline.notes_pins(self, node: Int, needed: Bindings, noted: Set<(Int, Text)>) -> Bool {
  every prefix, _ in @declared[node] { not needed.has(prefix) or noted.has((node, prefix)) }
}

spec fn Styling.is_ready_for(self, declared: [Bindings]) -> Bool {
  @is_sound()
    and has_room_for(declared, @style, @pinned)
    and every bindings in declared { @covers_all(bindings) }
}

spec fn Styling.renames_all(self, before: Bindings, after: Bindings) -> Bool {
  @covers_all(before)
    and every prefix, namespace in before { after.has(@prefix_for(prefix, namespace)) }
}

spec fn Styling.only_renames(self, before: Bindings, after: Bindings) -> Bool {
  @covers_all(before) and every prefix, namespace in after {
    any original, its_namespace in before {
      its_namespace == namespace and @prefix_for(original, namespace) == prefix
    }
  }
}

spec fn Outline.are_restyled(self, node: Int, styling: Styling, renamed: [Text]) -> Bool {
  renamed.size == @used[node].size and every at, prefix in @used[node] {
    meaning(@parents, @declared, node, prefix) is some(namespace)
      and styling.covers(prefix, namespace)
      and renamed[at] == styling.prefix_for(prefix, namespace)
  }
}

// Each declaration and name comes from one in the earlier outline, and has the styling's prefix.
spec fn Outline.is_restyled(self, earlier: Outline, styling: Styling) -> Bool {
  @parents == earlier.parents and every node in 0..@parents.size {
    styling.only_renames(earlier.declared[node], @declared[node])
      and earlier.are_restyled(node, styling, @used[node])
  }
}

// Declarations only end up sharing a prefix if they shared it before, or share their namespace.
proof fn prefixes_stay_apart(
  styling: Styling,
  declared: [Bindings],
  first: Int,
  prefix: Text,
  second: Int,
  other: Text,
) {
  require styling.is_ready_for(declared)
  require 0 <= first < declared.size and declared[first].has(prefix)
  require 0 <= second < declared.size and declared[second].has(other)
  claim if styling.prefix_for(prefix, declared[first][prefix])
      == styling.prefix_for(other, declared[second][other]) {
    prefix == other or declared[first][prefix] == declared[second][other]
  }
}

proof fn restyling_keeps_meaning(
  styling: Styling,
  parents: [Size],
  before: [Bindings],
  after: [Bindings],
  node: Int,
  prefix: Text,
) {
  require is_tree(parents) and before.size == parents.size and after.size == parents.size
  require 0 <= node < parents.size and styling.is_ready_for(before)
  require every other in 0..parents.size {
    styling.renames_all(before[other], after[other])
      and styling.only_renames(before[other], after[other])
  }

  claim if meaning(parents, before, node, prefix) is some(namespace) {
    meaning(parents, after, node, styling.prefix_for(prefix, namespace)) == namespace
  }

  decreases node

  if declarer(parents, before, node, prefix) is some(source) {
    spec namespace = before[source][prefix]
    spec new_prefix = styling.prefix_for(prefix, namespace)
    prove every other, its_namespace in before[node] {
      if styling.prefix_for(other, its_namespace) == new_prefix { its_namespace == namespace }
    } by {
      prefixes_stay_apart(styling, before, source, prefix, node, other)
    }

    if source != node {
      restyling_keeps_meaning(styling, parents, before, after, parents[node], prefix)
    }
  }
}

spec fn Outline.is_harmlessly_restyled(self, earlier: Outline, styling: Styling) -> Bool {
  @is_restyled(earlier, styling)
    and @keeps_meanings(earlier)
    and @keeps_surroundings(earlier)
    and @keeps_bare_nodes(earlier)
    and @carries_pins(earlier, styling.pinned)
}

proof fn restyling_is_harmless(styling: Styling, before: Outline, after: Outline) {
  require styling.is_ready_for(before.declared) and after.is_restyled(before, styling)
  require after.can_declare == before.can_declare
    and identical(after.declared[outside], before.declared[outside])
  require every node in 0..before.parents.size {
    styling.renames_all(before.declared[node], after.declared[node])
  }

  claim after.is_harmlessly_restyled(before, styling)

  spec parents = before.parents
  prove every node in 0..parents.size {
    every prefix: Text {
      if meaning(parents, before.declared, node, prefix) is some(namespace) {
        meaning(parents, after.declared, node, styling.prefix_for(prefix, namespace)) == namespace
      }
    }
  } by {
    restyling_keeps_meaning(styling, parents, before.declared, after.declared, node, prefix)
  }

  prove after.keeps_meanings(before)
  prove after.keeps_bare_nodes(before)
  prove every node in 0..parents.size {
    every prefix in styling.pinned {
      if meaning(parents, before.declared, node, prefix) is some(namespace) {
        meaning(parents, after.declared, node, prefix) == namespace
      }
    }
  }
}

proof fn dropping_pins_is_harmless(
  styling: Styling,
  before: Outline,
  renamed: Outline,
  after: Outline,
) {
  require renamed.is_harmlessly_restyled(before, styling) and after.keeps_bare_nodes(renamed)
  require after.parents == before.parents and identical(after.used, renamed.used)
  require identical(after.declared[outside], renamed.declared[outside])
  require every node in root..after.parents.size {
    every prefix: Text {
      after.declared[node].get(prefix) == renamed.declared[node].get(prefix)
        or not (after.declared[node].has(prefix) or before.declared[node].has(prefix))
    }
  }

  require every node in 0..after.parents.size {
    every prefix: Text {
      meaning(after.parents, after.declared, node, prefix)
        == meaning(after.parents, renamed.declared, node, prefix)
    }
  }

  claim after.is_harmlessly_restyled(before, styling)
}

proof fn restyling_leaves_no_clash(styling: Styling, before: Outline, after: Outline) {
  require styling.is_sound() and after.is_restyled(before, styling)
  claim after.has_no_clashes(styling.naming.reserved)

  prove every node in 0..after.parents.size {
    every prefix, namespace in after.declared[node] {
      styling.naming.reserved.has(prefix) or styling.naming.owners.get(prefix) == namespace
    }
  }
}

proof fn restyling_keeps_names_below(styling: Styling, before: Outline, after: Outline) {
  require styling.is_sound() and after.is_restyled(before, styling)
  require before.has_nothing_unused(styling.pinned)
  claim after.has_names_below(styling.naming.reserved)
  claim after.uses_its_built_ins(styling.pinned, styling.naming.reserved)

  spec parents = before.parents
  prove every home in root..parents.size {
    every prefix, namespace in before.declared[home] {
      if not styling.pinned.has(prefix) {
        after.has_name_below(home, styling.prefix_for(prefix, namespace))
      }
    }
  } by {
    name_stays_below(styling, before, after, home, prefix)
  }

  prove every home in root..parents.size {
    every prefix, _ in after.declared[home] {
      if styling.naming.reserved.has(prefix) and not styling.pinned.has(prefix) {
        after.is_used(home, prefix)
      }
    }
  } by {
    built_in_stays_used(styling, before, after, home, prefix)
  }
}

proof fn name_stays_below(
  styling: Styling,
  before: Outline,
  after: Outline,
  home: Int,
  prefix: Text,
) {
  require after.is_restyled(before, styling) and before.is_used(home, prefix)
  claim after.has_name_below(home, styling.prefix_for(prefix, before.declared[home][prefix]))

  prove every node in 0..before.parents.size {
    every at, name in before.used[node] {
      if name == prefix and declarer(before.parents, before.declared, node, prefix) == home {
        after.has_name_below(home, styling.prefix_for(prefix, before.declared[home][prefix]))
      }
    }
  } by {
    declarer_is_above(before.parents, before.declared, node, prefix)
    prove after.used[node][at] == styling.prefix_for(prefix, before.declared[home][prefix])
  }
}

// No declaration is given a built-in prefix, so one that keeps it also keeps its names.
proof fn built_in_stays_used(
  styling: Styling,
  before: Outline,
  after: Outline,
  home: Int,
  prefix: Text,
) {
  require styling.is_sound() and after.is_restyled(before, styling)
  require before.has_nothing_unused(styling.pinned)
  require root <= home < after.parents.size and after.declared[home].has(prefix)
  require styling.naming.reserved.has(prefix) and not styling.pinned.has(prefix)
  claim after.is_used(home, prefix)

  spec parents = before.parents
  prove every node in 0..parents.size {
    if after.declared[node].has(prefix) { before.declared[node].has(prefix) }
  }

  prove styling.prefix_for(prefix, before.declared[home][prefix]) == prefix
  prove every node in 0..parents.size {
    every at, name in before.used[node] {
      if name == prefix and declarer(parents, before.declared, node, prefix) == home {
        after.is_used(home, prefix)
      }
    }
  } by {
    same_declarer(parents, before.declared, after.declared, node, prefix)
    prove after.used[node][at] == prefix
  }
}

proof fn restyling_is_in_style(styling: Styling, before: Outline, after: Outline) {
  require styling.is_sound() and after.is_restyled(before, styling)
  claim after.is_in_style(styling.style, styling.pinned, styling.naming.reserved)

  prove every node in 0..after.parents.size {
    every prefix, namespace in after.declared[node] { styling.is_final(prefix, namespace) }
  }

  prove every prefix: Text {
    every namespace: Text {
      if after.has_name_for(prefix, namespace) { styling.is_final(prefix, namespace) }
    }
  }
}

// What holds of every prefix that the styling chooses.
spec fn Styling.is_final(self, prefix: Text, namespace: Text) -> Bool {
  (@pinned.has(prefix) or @style.allows(prefix, namespace))
    and if is_ordinary(prefix, @naming.reserved) {
      (@style.prefixes.get(namespace) else @naming.stand_ins.get(namespace)) == prefix
    }
}

proof fn same_names(before: Outline, after: Outline) {
  require before.resolves_all()
    and after.keeps_meanings(before)
    and identical(after.used, before.used)
  claim every prefix: Text {
    every namespace: Text {
      after.has_name_for(prefix, namespace) == before.has_name_for(prefix, namespace)
    }
  }
}

spec fn Outline.makes(self, styling: Styling, change: Change) -> Bool {
  @has_name_for(change.old_prefix, change.namespace)
    and styling.covers(change.old_prefix, change.namespace)
    and change.new_prefix == styling.prefix_for(change.old_prefix, change.namespace)
    and change.new_prefix != change.old_prefix
}

spec fn Outline.has_changes_for(
  self,
  node: Int,
  prefixes: [Text],
  styling: Styling,
  changes: Set<Change>,
) -> Bool {
  every prefix in prefixes {
    if meaning(@parents, @declared, node, prefix) is some(namespace)
        and styling.prefix_for(prefix, namespace) != prefix {
      any change in changes {
        change.old_prefix == prefix and change.namespace == namespace
      }
    }
  }
}

// The list has each change that the styling makes to a name, once, and nothing else.
spec fn Outline.lists_changes(self, styling: Styling, changes: [Change]) -> Bool {
  (every at, change in changes {
    @makes(styling, change) and every earlier in 0..at { changes[earlier] != change }
  })
    and every node in 0..@parents.size {
      every prefix in @used[node] {
        if meaning(@parents, @declared, node, prefix) is some(namespace)
            and styling.prefix_for(prefix, namespace) != prefix {
          any change in changes {
            change.old_prefix == prefix and change.namespace == namespace
          }
        }
      }
    }
}

proof fn changes_are_exact(styling: Styling, changes: [Change], before: Outline, after: Outline) {
  require before.lists_changes(styling, changes) and after.is_restyled(before, styling)
  claim after.differs_by(changes, before)

  prove are_distinct_renames(changes)
  prove every node in 0..before.parents.size {
    every prefix in before.used[node] {
      if meaning(before.parents, before.declared, node, prefix) is some(namespace) {
        changed_prefix(changes, prefix, namespace) == styling.prefix_for(prefix, namespace)
      }
    }
  }
}

// With nothing unused, a rule about the names is also one about the declarations.
proof fn declarations_have_names(outline: Outline, pinned: Set<Text>) {
  require outline.has_nothing_unused(pinned)
  claim every node in root..outline.parents.size {
    every prefix, namespace in outline.declared[node] {
      pinned.has(prefix) or outline.has_name_for(prefix, namespace)
    }
  }

  claim every prefix: Text {
    every namespace: Text {
      if outline.has_name_for(prefix, namespace) and not pinned.has(prefix) {
        declares_unpinned(outline.declared, pinned, namespace)
      }
    }
  }
}

// The declarations follow the style, don't clash, and have one ordinary prefix for each namespace.
spec fn are_in_style(
  declared: [Bindings],
  style: Style,
  pinned: Set<Text>,
  reserved: Set<Text>,
) -> Bool {
  every bindings in declared {
    every prefix, namespace in bindings {
      (pinned.has(prefix) or style.allows(prefix, namespace))
        and (reserved.has(prefix) or has_one_meaning(declared, prefix))
        and (not is_ordinary(prefix, reserved)
          or has_no_other(declared, reserved, prefix, namespace))
    }
  }
}

spec fn has_no_other(
  declared: [Bindings],
  reserved: Set<Text>,
  prefix: Text,
  namespace: Text,
) -> Bool {
  every bindings in declared {
    every other, its_namespace in bindings {
      if its_namespace == namespace and is_ordinary(other, reserved) { other == prefix }
    }
  }
}

proof fn declarations_are_in_style(
  outline: Outline,
  style: Style,
  pinned: Set<Text>,
  reserved: Set<Text>,
) {
  require style.suits(outline.declared[outside], pinned, reserved)
  require outline.has_nothing_unused(pinned) and outline.has_no_clashes(reserved)
  require outline.is_in_style(style, pinned, reserved)
  claim are_in_style(outline.declared, style, pinned, reserved)

  declarations_have_names(outline, pinned)
}

// Each prefix that's taken is from the style, or from a declaration.
spec fn Styling.makes_nothing_up(self, declared: [Bindings]) -> Bool {
  every prefix, namespace in @naming.owners {
    @style.prefixes.get(namespace) == prefix
      or any bindings in declared { bindings.get(prefix) == namespace }
  }
}

spec fn Styling.was_offered(self, bindings: Bindings) -> Bool {
  every prefix, namespace in bindings { @has_considered(prefix, namespace) }
}

// Offering the prefix to the namespace would change nothing.
spec fn Styling.has_considered(self, prefix: Text, namespace: Text) -> Bool {
  @style.prefixes.has(namespace)
    or not @naming.is_free(prefix)
    or (not prefix.is_empty() and @naming.stand_ins.has(namespace))
}

proof fn offers_settle_all(styling: Styling, declared: [Bindings]) {
  require styling.is_sound() and styling.makes_nothing_up(declared)
  require every bindings in declared { styling.was_offered(bindings) }
  require are_in_style(declared, styling.style, styling.pinned, styling.naming.reserved)
  claim every bindings in declared { styling.keeps_all(bindings) }
}

proof fn steps_are_harmless(
  styling: Styling,
  original: Outline,
  trimmed: Outline,
  restyled: Outline,
  lifted: Outline,
) {
  require trimmed.keeps_meanings(original) and trimmed.keeps_pins(original, styling.pinned)
  require restyled.is_harmlessly_restyled(trimmed, styling)
  require lifted.keeps_meanings(restyled) and lifted.keeps_pins(restyled, styling.pinned)
  claim lifted.keeps_meanings(original) and lifted.carries_pins(original, styling.pinned)

  kept_pins_are_carried(original, trimmed, styling.pinned)
  kept_pins_are_carried(restyled, lifted, styling.pinned)
}

proof fn lifting_finishes_restyling(
  styling: Styling,
  trimmed: Outline,
  restyled: Outline,
  lifted: Outline,
) {
  spec pinned = styling.pinned
  spec reserved = styling.naming.reserved

  require styling.is_sound() and trimmed.has_nothing_unused(pinned) and trimmed.resolves_all()
  require restyled.is_harmlessly_restyled(trimmed, styling)
  require lifted.lifts_no_higher(restyled) and lifted.has_same_clashes(restyled)
  require lifted.keeps_surroundings(restyled) and identical(lifted.used, restyled.used)
  require lifted.keeps_meanings(restyled) and lifted.has_no_repeats(pinned)

  claim lifted.is_tidy(pinned, reserved) and lifted.is_in_style(styling.style, pinned, reserved)

  restyling_leaves_no_clash(styling, trimmed, restyled)
  restyling_keeps_names_below(styling, trimmed, restyled)
  lifting_leaves_nothing_unused(restyled, lifted, pinned, reserved)
  restyling_is_in_style(styling, trimmed, restyled)
  all_still_resolve(trimmed, restyled)
  same_names(restyled, lifted)
}
