// Says what an outline's names mean, and what every change to it has to keep.
part of outline

// The nearest node that declares a prefix, looking first at `node` and then at its ancestors.
pub spec fn declarer(parents: [Size], declared: [Bindings], node: Int, prefix: Text) -> Int? {
  claim if result is some(found) {
    0 <= found <= node and found < declared.size and declared[found].has(prefix)
  }

  decreases node

  if not (0 <= node < parents.size and node < declared.size) { return none }
  if declared[node].has(prefix) { return node }
  if parents[node] >= node { return none }
  declarer(parents, declared, parents[node], prefix)
}

// The namespace that a prefix stands for on a node.
pub spec fn meaning(parents: [Size], declared: [Bindings], node: Int, prefix: Text) -> Text? {
  declared[try declarer(parents, declared, node, prefix)].get(prefix)
}

pub spec fn Outline.resolves_all(self) -> Bool {
  every node, prefixes in @used {
    every prefix in prefixes { meaning(@parents, @declared, node, prefix) is not none }
  }
}

pub spec fn Outline.are_sources(self, node: Int, sources: [Size?]) -> Bool {
  sources.size == @used[node].size and every at, prefix in @used[node] {
    sources[at] == declarer(@parents, @declared, node, prefix)
  }
}

pub spec fn Outline.are_all_sources(self, sources: [List<Size?>]) -> Bool {
  sources.size == @parents.size
    and every node in 0..@parents.size { @are_sources(node, sources[node]) }
}

pub spec fn Outline.is_hidden_by(self, node: Int, hidden: Scope) -> Bool {
  every prefix: Text {
    hidden.get(prefix)
      == if @declared[node].has(prefix) {
        declarer(@parents, @declared, @parents[node], prefix)
      } else {
        none
      }
  }
}

// Some name refers to this node's declaration of the prefix.
pub spec fn Outline.is_used(self, source: Int, prefix: Text) -> Bool {
  any node in 0..@parents.size {
    @used[node].has(prefix) and declarer(@parents, @declared, node, prefix) == source
  }
}

// Each name that resolved in the earlier outline is still there, and has the same namespace.
pub spec fn Outline.keeps_meanings(self, earlier: Outline) -> Bool {
  @parents == earlier.parents and every node in 0..@parents.size {
    @used[node].size == earlier.used[node].size and every at, prefix in earlier.used[node] {
      if meaning(earlier.parents, earlier.declared, node, prefix) is some(namespace) {
        meaning(@parents, @declared, node, @used[node][at]) == namespace
      }
    }
  }
}

// The tree's surroundings aren't ours to change, so no name may come to depend on a change there.
pub spec fn Outline.keeps_surroundings(self, earlier: Outline) -> Bool {
  every prefix: Text {
    @declared[outside].get(prefix) == earlier.declared[outside].get(prefix)
  }
}

// Each pinned prefix is declared exactly as it was, and the names that had it still do.
pub spec fn Outline.keeps_pins(self, earlier: Outline, pinned: Set<Text>) -> Bool {
  @parents == earlier.parents and every node in 0..@parents.size {
    (every prefix: Text {
      if pinned.has(prefix) {
        @declared[node].get(prefix) == earlier.declared[node].get(prefix)
      }
    })
      and @used[node].size == earlier.used[node].size
      and every at, prefix in earlier.used[node] {
        if pinned.has(prefix) { @used[node][at] == prefix }
      }
  }
}

// In the branch, each pinned prefix keeps its declarations and its names, and wherever it had a
// meaning, it has the same one.
pub spec fn Outline.carries_pins(self, earlier: Outline, pinned: Set<Text>) -> Bool {
  @parents == earlier.parents and every node in root..@parents.size {
    every prefix in pinned {
      (if earlier.declared[node].has(prefix) {
        @declared[node].get(prefix) == earlier.declared[node].get(prefix)
      })
        and (if meaning(@parents, earlier.declared, node, prefix) is some(namespace) {
          meaning(@parents, @declared, node, prefix) == namespace
        })
        and every at, name in earlier.used[node] {
          if name == prefix { @used[node].get(at) == prefix }
        }
    }
  }
}

// The root can't declare, and the branch needs a meaning that its new surroundings won't give it.
pub spec fn Outline.cannot_carry(
  self,
  prefix: Text,
  surroundings: Bindings,
  pinned: Set<Text>,
) -> Bool {
  @can_declare.get(root) == false
    and (pinned.has(prefix) or @is_used(outside, prefix))
    and @declared[outside].get(prefix) is some(namespace)
    and surroundings.get(prefix) != namespace
}

// A node that has nowhere to keep a declaration isn't given one.
pub spec fn Outline.keeps_bare_nodes(self, earlier: Outline) -> Bool {
  @can_declare == earlier.can_declare and every node in root..@parents.size {
    if not @can_declare[node] and earlier.declared[node].is_empty() { @declared[node].is_empty() }
  }
}
