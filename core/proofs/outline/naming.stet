// The terms that the proofs about renaming clashes and about restyling share.
part of outline

spec fn Naming.extends(self, earlier: Naming) -> Bool {
  @is_for(earlier.style, earlier.pinned, earlier.reserved)
    and (every prefix, namespace in earlier.owners { @owners.get(prefix) == namespace })
    and every namespace, _ in earlier.stand_ins { @stand_ins.has(namespace) }
}

spec fn Naming.covers_all(self, bindings: Bindings) -> Bool {
  every prefix, namespace in bindings { @covers(prefix, namespace) }
}

spec fn Naming.is_for(self, style: Style, pinned: Set<Text>, reserved: Set<Text>) -> Bool {
  identical(@style, style) and identical(@pinned, pinned) and identical(@reserved, reserved)
}

// The style's prefixes are taken, and no other namespace has two, apart from the empty one.
spec fn Naming.is_sound(self) -> Bool {
  (every prefix in @pinned { @reserved.has(prefix) })
    and (every _, prefix in @stand_ins { not prefix.is_empty() })
    and (every namespace, prefix in @style.prefixes {
      @pinned.has(prefix) or @owners.get(prefix) == namespace
    })
    and every prefix, namespace in @owners {
      prefix.is_empty() or @style.prefixes.has(namespace) or @stand_ins.get(namespace) == prefix
    }
}

// Each declaration is covered, or will be once its namespace has been given a new prefix.
spec fn Naming.covers_all_but(self, bindings: Bindings, with_stems: Set<Text>) -> Bool {
  every prefix, namespace in bindings {
    @covers(prefix, namespace) or (prefix.is_empty() and with_stems.has(namespace))
  }
}

spec fn Naming.keeps_all(self, bindings: Bindings) -> Bool {
  every prefix, namespace in bindings {
    @covers(prefix, namespace) and @prefix_for(prefix, namespace) == prefix
  }
}

spec fn Naming.renames_all(self, before: Bindings, after: Bindings) -> Bool {
  @covers_all(before)
    and every prefix, namespace in before { after.has(@prefix_for(prefix, namespace)) }
}

spec fn Naming.only_renames(self, before: Bindings, after: Bindings) -> Bool {
  @covers_all(before) and every prefix, namespace in after {
    any original, its_namespace in before {
      its_namespace == namespace and @prefix_for(original, namespace) == prefix
    }
  }
}

spec fn Outline.are_renamed(self, node: Int, naming: Naming, renamed: [Text]) -> Bool {
  renamed.size == @used[node].size and every at, prefix in @used[node] {
    meaning(@parents, @declared, node, prefix) is some(namespace)
      and naming.covers(prefix, namespace)
      and renamed[at] == naming.prefix_for(prefix, namespace)
  }
}
