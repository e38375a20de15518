// A node that does as it's asked, and watches what it's given, since the finished tree doesn't show
// what happened on the way.

import prefixes { Declaration, Node }
import ./sample { Sample }

pub data Watcher {
  id: Text,
  is_bare: Bool,
  declared: List<Declaration>,
  used: List<Text>,
  below: List<Watcher>,
  // A caption for each child's id. It's forgotten if the child is gone.
  captions: Map<Text, Text> = Map(),
  // The ids of the children that it has to find once they've been edited, or none if it won't look.
  expected: List<Text>? = none,
  // The prefixes that no name may be moved from, or onto.
  reserved: Set<Text> = Set(),
}

pub Watcher is Node {
  fn children(self) -> [Watcher] { @below }
  fn declarations(self) -> List<Declaration> { @declared }
  fn prefixes(self) -> List<Text> { @used }
  fn can_declare(self) -> Bool { not @is_bare }
  fn set_declarations(edit self, take declarations: List<Declaration>) { @declared = declarations }

  fn edit_children(edit self, change: fn(edit List<Watcher>)) {
    change(edit @below)
    found = @below.map(child => child.id)
    if @expected is some(ids) and found != ids { panic("a node didn't find its children") }
    @captions.retain((id, _) => found.has(id))
  }

  fn rename_prefixes(edit self, renamed: fn(Str) -> Text) {
    if @reserved.any(prefix => renamed(prefix) != prefix) { panic("a reserved prefix is renamed") }
    for edit prefix in @used {
      if @reserved.has(prefix) { continue }
      prefix = renamed(prefix)
      if @reserved.has(prefix) { panic("a name is given a reserved prefix") }
    }
  }
}

// Copies a tree, with each node's content as its id. `prepare` is given each node and its path, to
// tell it what to watch for.
pub fn watcher(node: Sample, prepare: fn(edit Watcher, [Int]), path: List<Int> = []) -> Watcher {
  var made = Watcher {
    id: node.content,
    is_bare: node.is_bare,
    declared: node.declared,
    used: node.used,
    below: List.filled_by(node.below.size, at => watcher(node.below[at], prepare, path + [at])),
  }

  prepare(edit made, path)
  made
}

pub fn Watcher.plain(self) -> Sample {
  Sample {
    declared: @declared,
    used: @used,
    below: @below.map(child => child.plain()),
    is_bare: @is_bare,
    content: @id,
  }
}
