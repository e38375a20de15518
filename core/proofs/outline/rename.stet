// Shows that renaming clashes keeps an outline's meanings.
part of outline

spec fn Naming.is_unstyled(self, reserved: Set<Text>) -> Bool {
  @style.prefixes.is_empty() and @pinned.is_empty() and identical(@reserved, reserved)
}

spec fn Naming.can_keep_all(self, bindings: Bindings) -> Bool {
  every prefix, namespace in bindings { @can_keep(prefix, namespace) }
}

spec fn Naming.can_keep_unrivaled(self, bindings: Bindings, declared: [Bindings]) -> Bool {
  every prefix, namespace in bindings {
    if has_one_meaning(declared, prefix) { @can_keep(prefix, namespace) }
  }
}

spec fn Naming.renames(self, before: Bindings, after: Bindings) -> Bool {
  @covers_all(before)
    and (every prefix, namespace in before {
      after.get(@prefix_for(prefix, namespace)) == namespace
    })
    and (every prefix, namespace in after {
      if @reserved.has(prefix) {
        before.get(prefix) == namespace
      } else {
        @owners.get(prefix) == namespace
      }
    })
    and if @can_keep_all(before) {
      every prefix, _ in after { before.has(prefix) }
    }
}

proof fn renaming_keeps_meaning(
  naming: Naming,
  parents: [Size],
  before: [Bindings],
  after: [Bindings],
  node: Int,
  prefix: Text,
) {
  require is_tree(parents) and before.size == parents.size and after.size == parents.size
  require 0 <= node < parents.size and naming.is_unstyled(naming.reserved)
  require every other in 0..parents.size { naming.renames(before[other], after[other]) }
  claim if meaning(parents, before, node, prefix) is some(namespace) {
    meaning(parents, after, node, naming.prefix_for(prefix, namespace)) == namespace
  }

  decreases node

  if parents[node] < node {
    renaming_keeps_meaning(naming, parents, before, after, parents[node], prefix)
  }
}

proof fn renaming_keeps_names_below(naming: Naming, before: Outline, after: Outline) {
  require after.parents == before.parents and before.has_nothing_unused(naming.reserved)
  require naming.is_unstyled(naming.reserved)
  require every node in 0..before.parents.size {
    naming.only_renames(before.declared[node], after.declared[node])
      and before.are_renamed(node, naming, after.used[node])
  }

  claim after.has_names_below(naming.reserved)

  prove every home in root..before.parents.size {
    every node in 0..before.parents.size {
      every at, prefix in before.used[node] {
        if declarer(before.parents, before.declared, node, prefix) == home {
          after.has_name_below(home, naming.prefix_for(prefix, before.declared[home][prefix]))
        }
      }
    }
  } by {
    declarer_is_above(before.parents, before.declared, node, prefix)
    prove after.used[node][at] == naming.prefix_for(prefix, before.declared[home][prefix])
  }
}
