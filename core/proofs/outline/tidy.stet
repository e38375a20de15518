// Shows that renaming and lifting don't leave a declaration unused, in tidying or in restyling.
part of outline

// Renaming can leave a declaration unused, by giving its prefix to one further down. But a name
// with that prefix is still in its branch, and will refer to it again once lifting drops the lower
// one.
pub spec fn Outline.has_names_below(self, reserved: Set<Text>) -> Bool {
  every node in root..@parents.size {
    every prefix, _ in @declared[node] { reserved.has(prefix) or @has_name_below(node, prefix) }
  }
}

pub spec fn Outline.has_name_below(self, home: Int, prefix: Text) -> Bool {
  any node in 0..@parents.size { @used[node].has(prefix) and is_within(@parents, node, home) }
}

proof fn nothing_becomes_unused(
  trimmed: Outline,
  renamed: Outline,
  lifted: Outline,
  pinned: Set<Text>,
  reserved: Set<Text>,
) {
  require trimmed.has_nothing_unused(pinned) and renamed.keeps_pins(trimmed, reserved)
  require renamed.has_no_clashes(reserved) and renamed.has_names_below(reserved)
  require lifted.lifts_no_higher(renamed) and lifted.has_same_clashes(renamed)
  require lifted.keeps_surroundings(renamed) and identical(lifted.used, renamed.used)
  require lifted.has_no_repeats(pinned)
  claim lifted.has_nothing_unused(pinned)

  prove every home in root..renamed.parents.size {
    every prefix, _ in renamed.declared[home] {
      if reserved.has(prefix) and not pinned.has(prefix) { renamed.is_used(home, prefix) }
    }
  } by {
    still_used(trimmed, renamed, home, prefix)
  }

  lifting_leaves_nothing_unused(renamed, lifted, pinned, reserved)
}

// Each declaration of a built-in prefix is used, unless it's pinned.
spec fn Outline.uses_its_built_ins(self, pinned: Set<Text>, reserved: Set<Text>) -> Bool {
  every home in root..@parents.size {
    every prefix, _ in @declared[home] {
      if reserved.has(prefix) and not pinned.has(prefix) { @is_used(home, prefix) }
    }
  }
}

proof fn lifting_leaves_nothing_unused(
  renamed: Outline,
  lifted: Outline,
  pinned: Set<Text>,
  reserved: Set<Text>,
) {
  require renamed.uses_its_built_ins(pinned, reserved)
  require renamed.has_no_clashes(reserved) and renamed.has_names_below(reserved)
  require lifted.lifts_no_higher(renamed) and lifted.has_same_clashes(renamed)
  require lifted.keeps_surroundings(renamed) and identical(lifted.used, renamed.used)
  require lifted.has_no_repeats(pinned)
  claim lifted.has_nothing_unused(pinned)

  spec parents = lifted.parents
  prove every home in root..parents.size {
    every prefix, _ in renamed.declared[home] {
      if not pinned.has(prefix) { renamed.has_name_below(home, prefix) }
    }
  } by {
    if reserved.has(prefix) { user_is_below(renamed, home, prefix) }
  }

  prove every home in root..parents.size {
    every prefix, _ in lifted.declared[home] {
      if not pinned.has(prefix) { lifted.is_used(home, prefix) }
    }
  } by {
    if has_one_meaning(renamed.declared, prefix) {
      if not renamed.declared[home].has(prefix) { home_has_name_below(renamed, home, prefix) }
      name_below_is_user(lifted, home, prefix)
    } else {
      still_used(renamed, lifted, home, prefix)
    }
  }
}

// A declaration stays in use if no name or declaration is put between it and its names.
proof fn still_used(before: Outline, after: Outline, home: Int, prefix: Text) {
  require after.parents == before.parents and 0 <= home < after.parents.size
  require before.is_used(home, prefix) and after.declared[home].has(prefix)
  require every node in 0..after.parents.size {
    (not after.declared[node].has(prefix) or before.declared[node].has(prefix))
      and (after.used[node].has(prefix) or not before.used[node].has(prefix))
  }

  claim after.is_used(home, prefix)

  prove every node in 0..after.parents.size {
    if declarer(after.parents, before.declared, node, prefix) == home {
      declarer(after.parents, after.declared, node, prefix) == home
    }
  }
}

proof fn user_is_below(outline: Outline, home: Int, prefix: Text) {
  require outline.is_used(home, prefix)
  claim outline.has_name_below(home, prefix)

  prove every node in 0..outline.parents.size {
    if declarer(outline.parents, outline.declared, node, prefix) == home {
      is_within(outline.parents, node, home)
    }
  }
}

proof fn home_has_name_below(outline: Outline, home: Int, prefix: Text) {
  require outline.is_home_for(home, prefix)
  require every node in root..outline.parents.size {
    if outline.declared[node].has(prefix) { outline.has_name_below(node, prefix) }
  }

  claim outline.has_name_below(home, prefix)

  spec source = outline.original_of(home, prefix)
  prove every node in 0..outline.parents.size {
    if is_within(outline.parents, node, source) { is_within(outline.parents, node, home) }
  }
}

proof fn name_below_is_user(outline: Outline, home: Int, prefix: Text) {
  require root <= home < outline.parents.size and outline.declared[home].has(prefix)
  require outline.has_name_below(home, prefix) and has_one_meaning(outline.declared, prefix)
  require every node in root..outline.parents.size {
    if outline.declared[node].has(prefix) { not outline.is_redundant(node, prefix) }
  }

  claim outline.is_used(home, prefix)

  spec parents = outline.parents
  prove every node in 0..parents.size {
    if is_within(parents, node, home) { declarer(parents, outline.declared, node, prefix) == home }
  } by {
    // A nearer declaration would have the one on `home` above it, with the same namespace.
    if declarer(parents, outline.declared, node, prefix) is some(source) and source != home {
      declared_above(parents, outline.declared, node, home, prefix)
      declared_above(parents, outline.declared, parents[source], home, prefix)
      prove outline.is_redundant(source, prefix)
    }
  }
}
