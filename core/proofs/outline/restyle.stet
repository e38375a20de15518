// Shows that restyling keeps an outline's meanings, leaves it tidy and in style, and lists just the
// changes that it made.
part of outline

// The namespace has a prefix here that a new one could be made from.
spec fn has_stem(bindings: Bindings, reserved: Set<Text>, namespace: Text) -> Bool {
  any prefix, its_namespace in bindings {
    its_namespace == namespace and is_ordinary(prefix, reserved)
  }
}

// No declaration would be given a pinned prefix that another has for a different namespace.
spec fn has_room_for(declared: [Bindings], style: Style, pinned: Set<Text>) -> Bool {
  every namespace, prefix in style.prefixes {
    if pinned.has(prefix) and declares_unpinned(declared, pinned, namespace) {
      every bindings in declared { (bindings.get(prefix) else namespace) == namespace }
    }
  }
}

spec fn declares_unpinned(declared: [Bindings], pinned: Set<Text>, namespace: Text) -> Bool {
  any bindings in declared {
    any prefix, its_namespace in bindings { its_namespace == namespace and not pinned.has(prefix) }
  }
}

spec fn has_pins_for(
  needed: Bindings,
  bindings: Bindings,
  style: Style,
  pinned: Set<Text>,
) -> Bool {
  every prefix, namespace in bindings { has_pin_for(needed, prefix, namespace, style, pinned) }
}

spec fn has_pin_for(
  needed: Bindings,
  prefix: Text,
  namespace: Text,
  style: Style,
  pinned: Set<Text>,
) -> Bool {
  wanted = style.prefixes.get(namespace) else return true
  pinned.has(prefix) or not pinned.has(wanted) or needed.get(wanted) == namespace
}

// The set has each of this node's declarations of a needed pin.
spec fn Outline.notes_pins(self, node: Int, needed: Bindings, noted: Set<(Int, Text)>) -> Bool {
  every prefix, _ in @declared[node] { not needed.has(prefix) or noted.has((node, prefix)) }
}

spec fn Naming.is_ready_for(self, declared: [Bindings]) -> Bool {
  @is_sound()
    and has_room_for(declared, @style, @pinned)
    and every bindings in declared { @covers_all(bindings) }
}

// Each declaration and name comes from one in the earlier outline, and has the naming's prefix.
spec fn Outline.is_restyled(self, earlier: Outline, naming: Naming) -> Bool {
  @parents == earlier.parents and every node in 0..@parents.size {
    naming.only_renames(earlier.declared[node], @declared[node])
      and earlier.are_renamed(node, naming, @used[node])
  }
}

// Declarations only end up sharing a prefix if they shared it before, or share their namespace.
proof fn prefixes_stay_apart(
  naming: Naming,
  declared: [Bindings],
  first: Int,
  prefix: Text,
  second: Int,
  other: Text,
) {
  require naming.is_ready_for(declared)
  require 0 <= first < declared.size and declared[first].has(prefix)
  require 0 <= second < declared.size and declared[second].has(other)
  claim if naming.prefix_for(prefix, declared[first][prefix])
      == naming.prefix_for(other, declared[second][other]) {
    prefix == other or declared[first][prefix] == declared[second][other]
  }
}

proof fn restyling_keeps_meaning(
  naming: Naming,
  parents: [Size],
  before: [Bindings],
  after: [Bindings],
  node: Int,
  prefix: Text,
) {
  require is_tree(parents) and before.size == parents.size and after.size == parents.size
  require 0 <= node < parents.size and naming.is_ready_for(before)
  require every other in 0..parents.size {
    naming.renames_all(before[other], after[other])
      and naming.only_renames(before[other], after[other])
  }

  claim if meaning(parents, before, node, prefix) is some(namespace) {
    meaning(parents, after, node, naming.prefix_for(prefix, namespace)) == namespace
  }

  decreases node

  if declarer(parents, before, node, prefix) is some(source) {
    spec namespace = before[source][prefix]
    spec new_prefix = naming.prefix_for(prefix, namespace)
    prove every other, its_namespace in before[node] {
      if naming.prefix_for(other, its_namespace) == new_prefix { its_namespace == namespace }
    } by {
      prefixes_stay_apart(naming, before, source, prefix, node, other)
    }

    if source != node {
      restyling_keeps_meaning(naming, parents, before, after, parents[node], prefix)
    }
  }
}

spec fn Outline.is_harmlessly_restyled(self, earlier: Outline, naming: Naming) -> Bool {
  @is_restyled(earlier, naming)
    and @keeps_meanings(earlier)
    and @keeps_surroundings(earlier)
    and @keeps_bare_nodes(earlier)
    and @carries_pins(earlier, naming.pinned)
}

proof fn restyling_is_harmless(naming: Naming, before: Outline, after: Outline) {
  require naming.is_ready_for(before.declared) and after.is_restyled(before, naming)
  require after.can_declare == before.can_declare
    and identical(after.declared[outside], before.declared[outside])
  require every node in 0..before.parents.size {
    naming.renames_all(before.declared[node], after.declared[node])
  }

  claim after.is_harmlessly_restyled(before, naming)

  spec parents = before.parents
  prove every node in 0..parents.size {
    every prefix: Text {
      if meaning(parents, before.declared, node, prefix) is some(namespace) {
        meaning(parents, after.declared, node, naming.prefix_for(prefix, namespace)) == namespace
      }
    }
  } by {
    restyling_keeps_meaning(naming, parents, before.declared, after.declared, node, prefix)
  }

  prove after.keeps_meanings(before)
  prove after.keeps_bare_nodes(before)
  prove every node in 0..parents.size {
    every prefix in naming.pinned {
      if meaning(parents, before.declared, node, prefix) is some(namespace) {
        meaning(parents, after.declared, node, prefix) == namespace
      }
    }
  }
}

proof fn dropping_pins_is_harmless(
  naming: Naming,
  before: Outline,
  renamed: Outline,
  after: Outline,
) {
  require renamed.is_harmlessly_restyled(before, naming) and after.keeps_bare_nodes(renamed)
  require after.parents == before.parents and identical(after.used, renamed.used)
  require identical(after.declared[outside], renamed.declared[outside])
  require every node in root..after.parents.size {
    every prefix: Text {
      after.declared[node].get(prefix) == renamed.declared[node].get(prefix)
        or not (after.declared[node].has(prefix) or before.declared[node].has(prefix))
    }
  }

  require every node in 0..after.parents.size {
    every prefix: Text {
      meaning(after.parents, after.declared, node, prefix)
        == meaning(after.parents, renamed.declared, node, prefix)
    }
  }

  claim after.is_harmlessly_restyled(before, naming)
}

proof fn restyling_leaves_no_clash(naming: Naming, before: Outline, after: Outline) {
  require naming.is_sound() and after.is_restyled(before, naming)
  claim after.has_no_clashes(naming.reserved)

  prove every node in 0..after.parents.size {
    every prefix, namespace in after.declared[node] {
      naming.reserved.has(prefix) or naming.owners.get(prefix) == namespace
    }
  }
}

proof fn restyling_keeps_names_below(naming: Naming, before: Outline, after: Outline) {
  require naming.is_sound() and after.is_restyled(before, naming)
  require before.has_nothing_unused(naming.pinned)
  claim after.has_names_below(naming.reserved)
  claim after.uses_its_built_ins(naming.pinned, naming.reserved)

  spec parents = before.parents
  prove every home in root..parents.size {
    every prefix, namespace in before.declared[home] {
      if not naming.pinned.has(prefix) {
        after.has_name_below(home, naming.prefix_for(prefix, namespace))
      }
    }
  } by {
    name_stays_below(naming, before, after, home, prefix)
  }

  prove every home in root..parents.size {
    every prefix, _ in after.declared[home] {
      if naming.reserved.has(prefix) and not naming.pinned.has(prefix) {
        after.is_used(home, prefix)
      }
    }
  } by {
    built_in_stays_used(naming, before, after, home, prefix)
  }
}

proof fn name_stays_below(
  naming: Naming,
  before: Outline,
  after: Outline,
  home: Int,
  prefix: Text,
) {
  require after.is_restyled(before, naming) and before.is_used(home, prefix)
  claim after.has_name_below(home, naming.prefix_for(prefix, before.declared[home][prefix]))

  prove every node in 0..before.parents.size {
    every at, name in before.used[node] {
      if name == prefix and declarer(before.parents, before.declared, node, prefix) == home {
        after.has_name_below(home, naming.prefix_for(prefix, before.declared[home][prefix]))
      }
    }
  } by {
    declarer_is_above(before.parents, before.declared, node, prefix)
    prove after.used[node][at] == naming.prefix_for(prefix, before.declared[home][prefix])
  }
}

// No declaration is given a built-in prefix, so one that keeps it also keeps its names.
proof fn built_in_stays_used(
  naming: Naming,
  before: Outline,
  after: Outline,
  home: Int,
  prefix: Text,
) {
  require naming.is_sound() and after.is_restyled(before, naming)
  require before.has_nothing_unused(naming.pinned)
  require root <= home < after.parents.size and after.declared[home].has(prefix)
  require naming.reserved.has(prefix) and not naming.pinned.has(prefix)
  claim after.is_used(home, prefix)

  spec parents = before.parents
  prove every node in 0..parents.size {
    if after.declared[node].has(prefix) { before.declared[node].has(prefix) }
  }

  prove naming.prefix_for(prefix, before.declared[home][prefix]) == prefix
  prove every node in 0..parents.size {
    every at, name in before.used[node] {
      if name == prefix and declarer(parents, before.declared, node, prefix) == home {
        after.is_used(home, prefix)
      }
    }
  } by {
    same_declarer(parents, before.declared, after.declared, node, prefix)
    prove after.used[node][at] == prefix
  }
}

proof fn restyling_is_in_style(naming: Naming, before: Outline, after: Outline) {
  require naming.is_sound() and after.is_restyled(before, naming)
  claim after.is_in_style(naming.style, naming.pinned, naming.reserved)

  prove every node in 0..after.parents.size {
    every prefix, namespace in after.declared[node] { naming.is_final(prefix, namespace) }
  }

  prove every prefix: Text {
    every namespace: Text {
      if after.has_name_for(prefix, namespace) { naming.is_final(prefix, namespace) }
    }
  }
}

// What holds of every prefix that the naming chooses.
spec fn Naming.is_final(self, prefix: Text, namespace: Text) -> Bool {
  (@pinned.has(prefix) or @style.allows(prefix, namespace))
    and if is_ordinary(prefix, @reserved) {
      (@style.prefixes.get(namespace) else @stand_ins.get(namespace)) == prefix
    }
}

proof fn same_names(before: Outline, after: Outline) {
  require before.resolves_all()
    and after.keeps_meanings(before)
    and identical(after.used, before.used)
  claim every prefix: Text {
    every namespace: Text {
      after.has_name_for(prefix, namespace) == before.has_name_for(prefix, namespace)
    }
  }
}

spec fn Outline.makes(self, naming: Naming, change: Change) -> Bool {
  @has_name_for(change.old_prefix, change.namespace)
    and naming.covers(change.old_prefix, change.namespace)
    and change.new_prefix == naming.prefix_for(change.old_prefix, change.namespace)
    and change.new_prefix != change.old_prefix
}

// The change that one name would have if it took its prefix from `used`.
spec fn Outline.change_at(self, used: [List<Text>], node: Int, at: Int) -> Change? {
  old_prefix = try (try @used.get(node)).get(at)
  new_prefix = try (try used.get(node)).get(at)
  namespace = try meaning(@parents, @declared, node, old_prefix)
  if new_prefix == old_prefix { none } else { Change { old_prefix, namespace, new_prefix } }
}

spec fn Outline.is_made_by(self, used: [List<Text>], change: Change) -> Bool {
  any node in 0..@used.size {
    any at in 0..@used[node].size { @change_at(used, node, at) == change }
  }
}

// The set has the changes of this node's first few names.
spec fn Outline.has_changes_for(
  self,
  used: [List<Text>],
  node: Int,
  count: Int,
  changes: Set<Change>,
) -> Bool {
  every at in 0..count {
    if @change_at(used, node, at) is some(change) { changes.has(change) }
  }
}

// The list has each change that the naming makes to a name, once, and nothing else.
spec fn Outline.lists_changes(self, naming: Naming, changes: [Change]) -> Bool {
  (every at, change in changes {
    @makes(naming, change) and every earlier in 0..at { changes[earlier] != change }
  })
    and every node in 0..@parents.size {
      every prefix in @used[node] {
        if meaning(@parents, @declared, node, prefix) is some(namespace)
            and naming.prefix_for(prefix, namespace) != prefix {
          any change in changes {
            change.old_prefix == prefix and change.namespace == namespace
          }
        }
      }
    }
}

proof fn changes_are_exact(naming: Naming, changes: [Change], before: Outline, after: Outline) {
  require before.lists_changes(naming, changes) and after.is_restyled(before, naming)
  claim after.differs_by(changes, before)
}

// With nothing unused, a rule about the names is also one about the declarations.
proof fn declarations_have_names(outline: Outline, pinned: Set<Text>) {
  require outline.has_nothing_unused(pinned)
  claim every node in root..outline.parents.size {
    every prefix, namespace in outline.declared[node] {
      pinned.has(prefix) or outline.has_name_for(prefix, namespace)
    }
  }

  claim every prefix: Text {
    every namespace: Text {
      if outline.has_name_for(prefix, namespace) and not pinned.has(prefix) {
        declares_unpinned(outline.declared, pinned, namespace)
      }
    }
  }
}

// The declarations follow the style, don't clash, and have one ordinary prefix for each namespace.
spec fn are_in_style(
  declared: [Bindings],
  style: Style,
  pinned: Set<Text>,
  reserved: Set<Text>,
) -> Bool {
  every bindings in declared {
    every prefix, namespace in bindings {
      (pinned.has(prefix) or style.allows(prefix, namespace))
        and (reserved.has(prefix) or has_one_meaning(declared, prefix))
        and (not is_ordinary(prefix, reserved)
          or has_no_other(declared, reserved, prefix, namespace))
    }
  }
}

spec fn has_no_other(
  declared: [Bindings],
  reserved: Set<Text>,
  prefix: Text,
  namespace: Text,
) -> Bool {
  every bindings in declared {
    every other, its_namespace in bindings {
      if its_namespace == namespace and is_ordinary(other, reserved) { other == prefix }
    }
  }
}

proof fn declarations_are_in_style(
  outline: Outline,
  style: Style,
  pinned: Set<Text>,
  reserved: Set<Text>,
) {
  require style.suits(outline.declared[outside], pinned, reserved)
  require outline.has_nothing_unused(pinned) and outline.has_no_clashes(reserved)
  require outline.is_in_style(style, pinned, reserved)
  claim are_in_style(outline.declared, style, pinned, reserved)

  declarations_have_names(outline, pinned)
}

// Each prefix that's taken is from the style, or from a declaration.
spec fn Naming.makes_nothing_up(self, declared: [Bindings]) -> Bool {
  every prefix, namespace in @owners {
    @style.prefixes.get(namespace) == prefix
      or any bindings in declared { bindings.get(prefix) == namespace }
  }
}

spec fn Naming.was_offered(self, bindings: Bindings) -> Bool {
  every prefix, namespace in bindings { @has_considered(prefix, namespace) }
}

// Offering the prefix to the namespace would change nothing.
spec fn Naming.has_considered(self, prefix: Text, namespace: Text) -> Bool {
  @style.prefixes.has(namespace)
    or not @is_free(prefix)
    or (not prefix.is_empty() and @stand_ins.has(namespace))
}

proof fn offers_settle_all(naming: Naming, declared: [Bindings]) {
  require naming.is_sound() and naming.makes_nothing_up(declared)
  require every bindings in declared { naming.was_offered(bindings) }
  require are_in_style(declared, naming.style, naming.pinned, naming.reserved)
  claim every bindings in declared { naming.keeps_all(bindings) }
}

proof fn steps_are_harmless(
  naming: Naming,
  original: Outline,
  trimmed: Outline,
  restyled: Outline,
  lifted: Outline,
) {
  require trimmed.keeps_meanings(original) and trimmed.keeps_pins(original, naming.pinned)
  require restyled.is_harmlessly_restyled(trimmed, naming)
  require lifted.keeps_meanings(restyled) and lifted.keeps_pins(restyled, naming.pinned)
  claim lifted.keeps_meanings(original) and lifted.carries_pins(original, naming.pinned)

  kept_pins_are_carried(original, trimmed, naming.pinned)
  kept_pins_are_carried(restyled, lifted, naming.pinned)
}

proof fn lifting_finishes_restyling(
  naming: Naming,
  trimmed: Outline,
  restyled: Outline,
  lifted: Outline,
) {
  spec pinned = naming.pinned
  spec reserved = naming.reserved

  require naming.is_sound() and trimmed.has_nothing_unused(pinned) and trimmed.resolves_all()
  require restyled.is_harmlessly_restyled(trimmed, naming)
  require lifted.lifts_no_higher(restyled) and lifted.has_same_clashes(restyled)
  require lifted.keeps_surroundings(restyled) and identical(lifted.used, restyled.used)
  require lifted.keeps_meanings(restyled) and lifted.has_no_repeats(pinned)

  claim lifted.is_tidy(pinned, reserved) and lifted.is_in_style(naming.style, pinned, reserved)

  restyling_leaves_no_clash(naming, trimmed, restyled)
  restyling_keeps_names_below(naming, trimmed, restyled)
  lifting_leaves_nothing_unused(restyled, lifted, pinned, reserved)
  restyling_is_in_style(naming, trimmed, restyled)
  same_names(restyled, lifted)
}
