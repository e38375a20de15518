// Says what restyling promises of an outline.
part of outline

// Some name has this prefix for this namespace.
pub spec fn Outline.has_name_for(self, prefix: Text, namespace: Text) -> Bool {
  any node in 0..@parents.size {
    @used[node].has(prefix) and meaning(@parents, @declared, node, prefix) == namespace
  }
}

// Applying the changes to the earlier names gives these, and each change is about one of them.
pub spec fn Outline.differs_by(self, changes: [Change], earlier: Outline) -> Bool {
  @parents == earlier.parents
    and (every node in 0..@parents.size {
      @used[node].size == earlier.used[node].size and every at, prefix in earlier.used[node] {
        meaning(earlier.parents, earlier.declared, node, prefix) is some(namespace)
          and @used[node][at] == changed_prefix(changes, prefix, namespace)
      }
    })
    and are_distinct_renames(changes)
    and every change in changes { earlier.has_name_for(change.old_prefix, change.namespace) }
}

pub spec fn Outline.has_no_pin_clash(self, style: Style, pinned: Set<Text>) -> Bool {
  every node in root..@parents.size {
    every prefix: Text { not @clashes_with_pin(style, pinned, node, prefix) }
  }
}

pub spec fn Outline.clashes_with_pin(
  self,
  style: Style,
  pinned: Set<Text>,
  node: Int,
  prefix: Text,
) -> Bool {
  root <= node < @parents.size
    and pinned.has(prefix)
    and @declared[node].get(prefix) is some(namespace)
    and any wanted, its_prefix in style.prefixes {
      its_prefix == prefix
        and wanted != namespace
        and any own: Text { not pinned.has(own) and @has_name_for(own, wanted) }
    }
}

pub spec fn Outline.is_in_style(
  self,
  style: Style,
  pinned: Set<Text>,
  reserved: Set<Text>,
) -> Bool {
  @follows_style(style, pinned) and @shares_prefixes(reserved)
}

pub spec fn Outline.follows_style(self, style: Style, pinned: Set<Text>) -> Bool {
  every prefix: Text {
    every namespace: Text {
      if @has_name_for(prefix, namespace) and not pinned.has(prefix) {
        style.allows(prefix, namespace)
      }
    }
  }
}

pub spec fn Outline.shares_prefixes(self, reserved: Set<Text>) -> Bool {
  every namespace: Text {
    every first: Text {
      every second: Text {
        if @has_name_for(first, namespace) and @has_name_for(second, namespace) {
          first == second or not (is_ordinary(first, reserved) and is_ordinary(second, reserved))
        }
      }
    }
  }
}

pub spec fn is_ordinary(prefix: Text, reserved: Set<Text>) -> Bool {
  not prefix.is_empty() and not reserved.has(prefix)
}
