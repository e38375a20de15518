// A node that gains or loses a name when it's renamed may still have the right set of prefixes.

import prefixes { Declaration, Node, Rules, restyle }
import sim
import tasks
import ./sample { pairs }

type Slip = nothing | drops_a_name | renames_bare_attributes

data Tag {
  declared: List<Declaration>,
  prefix: Text,
  attributes: List<Text>,
  slip: Slip = :nothing,
  lists_once: Bool = false,
}

Tag is Node {
  fn children(self) -> [Tag] { [] }
  fn edit_children(edit self, _change: fn(edit List<Tag>)) {}
  fn declarations(self) -> List<Declaration> { @declared }
  fn set_declarations(edit self, take declarations: List<Declaration>) { @declared = declarations }

  fn prefixes(self) -> List<Text> {
    found = [@prefix] + @attributes.filter(prefix => prefix != "")
    if @lists_once { Set.of(found).keys() } else { found }
  }

  fn rename_prefixes(edit self, renamed: fn(Str) -> Text) {
    @prefix = renamed(@prefix)
    for edit prefix in @attributes {
      if prefix != "" or @slip == :renames_bare_attributes { prefix = renamed(prefix) }
    }

    if @slip == :drops_a_name { _ = @attributes.pop() }
  }
}

fn restyled(take tag: Tag) -> Tag {
  _ = restyle(edit tag, pairs("m=M"), Rules.xml())
  tag
}

test "a node that drops one of two names with the same prefix causes a panic" {
  tag = Tag { declared: pairs("a=M"), prefix: "a", attributes: ["a"], slip: :drops_a_name }
  sim.allow_panics(1)
  expect tasks.isolated(() => restyled(tag)) fails tasks.StopReport { .. }
}

test "a node that lists each prefix once may have two of them merged" {
  tag = Tag { declared: pairs("a=M b=M"), prefix: "a", attributes: ["b"], lists_once: true }
  expect restyled(tag) == Tag { ..tag, declared: pairs("m=M"), prefix: "m", attributes: ["m"] }
}

test "a node that gives a prefix to an attribute that had none causes a panic" {
  order = Tag { declared: pairs("_=M"), prefix: "", attributes: [""] }
  expect restyled(order) == Tag { declared: pairs("m=M"), prefix: "m", attributes: [""] }

  careless = Tag { ..order, slip: :renames_bare_attributes }
  sim.allow_panics(1)
  expect tasks.isolated(() => restyled(careless)) fails tasks.StopReport { .. }
}
