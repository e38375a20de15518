// Shows that renaming and lifting don't leave a declaration unused, in tidying or in restyling.
part of outline

// Renaming can leave a declaration unused, by giving its prefix to one further down. But a name
// with that prefix is still in its branch, and will refer to it again once lifting drops the lower
// one.
pub spec fn Outline.has_names_below(self, reserved: Set<Text>) -> Bool {
  every node in root..@parents.size {
    every prefix, _ in @declared[node] { reserved.has(prefix) or @has_name_below(node, prefix) }
  }
}

pub spec fn Outline.has_name_below(self, top: Int, prefix: Text) -> Bool {
  any node in 0..@parents.size { @used[node].has(prefix) and is_within(@parents, node, top) }
}

proof fn nothing_becomes_unused(
  trimmed: Outline,
  renamed: Outline,
  lifted: Outline,
  pinned: Set<Text>,
  reserved: Set<Text>,
) {
  require trimmed.has_nothing_unused(pinned) and renamed.keeps_pins(trimmed, reserved)
  require renamed.has_no_clashes(reserved) and renamed.has_names_below(reserved)
  require lifted.lifts_no_higher(renamed) and lifted.has_same_clashes(renamed)
  require lifted.keeps_surroundings(renamed) and identical(lifted.used, renamed.used)
  require lifted.has_no_repeats(pinned)
  claim lifted.has_nothing_unused(pinned)

  prove every top in root..renamed.parents.size {
    every prefix, _ in renamed.declared[top] {
      if reserved.has(prefix) and not pinned.has(prefix) { renamed.is_used(top, prefix) }
    }
  } by {
    still_used(trimmed, renamed, top, prefix)
  }

  lifting_leaves_nothing_unused(renamed, lifted, pinned, reserved)
}

// Each declaration of a built-in prefix is used, unless it's pinned.
spec fn Outline.uses_its_built_ins(self, pinned: Set<Text>, reserved: Set<Text>) -> Bool {
  every top in root..@parents.size {
    every prefix, _ in @declared[top] {
      if reserved.has(prefix) and not pinned.has(prefix) { @is_used(top, prefix) }
    }
  }
}

proof fn lifting_leaves_nothing_unused(
  renamed: Outline,
  lifted: Outline,
  pinned: Set<Text>,
  reserved: Set<Text>,
) {
  require renamed.uses_its_built_ins(pinned, reserved)
  require renamed.has_no_clashes(reserved) and renamed.has_names_below(reserved)
  require lifted.lifts_no_higher(renamed) and lifted.has_same_clashes(renamed)
  require lifted.keeps_surroundings(renamed) and identical(lifted.used, renamed.used)
  require lifted.has_no_repeats(pinned)
  claim lifted.has_nothing_unused(pinned)

  spec parents = lifted.parents
  prove every top in root..parents.size {
    every prefix, _ in renamed.declared[top] {
      if not pinned.has(prefix) { renamed.has_name_below(top, prefix) }
    }
  } by {
    if reserved.has(prefix) { user_is_below(renamed, top, prefix) }
  }

  prove every top in root..parents.size {
    every prefix, _ in lifted.declared[top] {
      if not pinned.has(prefix) { lifted.is_used(top, prefix) }
    }
  } by {
    if has_one_meaning(renamed.declared, prefix) {
      if not renamed.declared[top].has(prefix) { home_has_name_below(renamed, top, prefix) }
      name_below_is_user(lifted, top, prefix)
    } else {
      still_used(renamed, lifted, top, prefix)
    }
  }
}

// A declaration stays in use if no name or declaration is put between it and its names.
proof fn still_used(before: Outline, after: Outline, top: Int, prefix: Text) {
  require after.parents == before.parents and 0 <= top < after.parents.size
  require before.is_used(top, prefix) and after.declared[top].has(prefix)
  require every node in 0..after.parents.size {
    (not after.declared[node].has(prefix) or before.declared[node].has(prefix))
      and (after.used[node].has(prefix) or not before.used[node].has(prefix))
  }

  claim after.is_used(top, prefix)

  prove every node in 0..after.parents.size {
    if declarer(after.parents, before.declared, node, prefix) == top {
      declarer(after.parents, after.declared, node, prefix) == top
    }
  }
}

proof fn user_is_below(outline: Outline, top: Int, prefix: Text) {
  require outline.is_used(top, prefix)
  claim outline.has_name_below(top, prefix)

  prove every node in 0..outline.parents.size {
    if declarer(outline.parents, outline.declared, node, prefix) == top {
      is_within(outline.parents, node, top)
    }
  }
}

proof fn home_has_name_below(outline: Outline, top: Int, prefix: Text) {
  require outline.is_home_for(top, prefix)
  require every node in root..outline.parents.size {
    if outline.declared[node].has(prefix) { outline.has_name_below(node, prefix) }
  }

  claim outline.has_name_below(top, prefix)

  spec source = outline.original_of(top, prefix)
  prove every node in 0..outline.parents.size {
    if is_within(outline.parents, node, source) { is_within(outline.parents, node, top) }
  }
}

proof fn name_below_is_user(outline: Outline, top: Int, prefix: Text) {
  require root <= top < outline.parents.size and outline.declared[top].has(prefix)
  require outline.has_name_below(top, prefix) and has_one_meaning(outline.declared, prefix)
  require every node in root..outline.parents.size {
    if outline.declared[node].has(prefix) { not outline.is_redundant(node, prefix) }
  }

  claim outline.is_used(top, prefix)

  spec parents = outline.parents
  prove every node in 0..parents.size {
    if is_within(parents, node, top) { declarer(parents, outline.declared, node, prefix) == top }
  } by {
    // A nearer declaration would have the one on `top` above it, with the same namespace.
    if declarer(parents, outline.declared, node, prefix) is some(source) and source != top {
      declared_above(parents, outline.declared, node, top, prefix)
      declared_above(parents, outline.declared, parents[source], top, prefix)
      prove outline.is_redundant(source, prefix)
    }
  }
}
