// A node that gains or loses a name when it's renamed may still have the right set of prefixes.

import prefixes { Declaration, Node, Problem, Rules, gather, graft, restyle, tidy }
import random
import sim
import tasks
import ./helpers/sample { pairs }

type Slip = nothing | drops_a_name | renames_bare_attributes

data Tag {
  declared: List<Declaration>,
  prefix: Text,
  attributes: List<Text>,
  slip: Slip = :nothing,
  lists_once: Bool = false,
}

Tag is Node {
  fn children(self) -> [Tag] { [] }
  fn edit_children(edit self, _change: fn(edit List<Tag>)) {}
  fn declarations(self) -> List<Declaration> { @declared }
  fn set_declarations(edit self, take declarations: List<Declaration>) { @declared = declarations }

  fn prefixes(self) -> List<Text> {
    found = [@prefix] + @attributes.filter(prefix => prefix != "")
    if @lists_once { Set.of(found).keys() } else { found }
  }

  fn rename_prefixes(edit self, renamed: fn(Str) -> Text) {
    @prefix = renamed(@prefix)
    for edit prefix in @attributes {
      if prefix != "" or @slip == :renames_bare_attributes { prefix = renamed(prefix) }
    }

    if @slip == :drops_a_name { _ = @attributes.pop() }
  }
}

fn restyled(take tag: Tag) -> Tag {
  _ = restyle(edit tag, pairs("m=M"), Rules.xml())
  tag
}

test "a node that drops one of two names with the same prefix causes a panic" {
  tag = Tag { declared: pairs("a=M"), prefix: "a", attributes: ["a"], slip: :drops_a_name }
  sim.allow_panics(1)
  expect tasks.isolated(() => restyled(tag)) fails tasks.StopReport { .. }
}

test "a node that lists each prefix once may have two of them merged" {
  tag = Tag { declared: pairs("a=M b=M"), prefix: "a", attributes: ["b"], lists_once: true }
  expect restyled(tag) == Tag { ..tag, declared: pairs("m=M"), prefix: "m", attributes: ["m"] }
}

test "a node that gives a prefix to an attribute that had none causes a panic" {
  order = Tag { declared: pairs("_=M"), prefix: "", attributes: [""] }
  expect restyled(order) == Tag { declared: pairs("m=M"), prefix: "m", attributes: [""] }

  careless = Tag { ..order, slip: :renames_bare_attributes }
  sim.allow_panics(1)
  expect tasks.isolated(() => restyled(careless)) fails tasks.StopReport { .. }
}

type Occasion = on_renaming | on_declaring | on_lending

// The first time that the occasion comes, each name is replaced by as many as `copies` says.
data Copier {
  declared: List<Declaration>,
  used: List<Text>,
  below: List<Copier> = [],
  occasion: Occasion? = none,
  copies: List<Size> = [],
}

fn copied(names: [Text], copies: [Size]) -> List<Text> {
  var found = List<Text>()
  for at, name in names { found.grow_by(copies[at], name) }
  found
}

fn Copier.slip(edit self, occasion: Occasion) {
  if @occasion != occasion { return }
  @used = copied(@used, @copies)
  @occasion = none
}

Copier is Node {
  fn children(self) -> [Copier] { @below }
  fn declarations(self) -> List<Declaration> { @declared }
  fn prefixes(self) -> List<Text> { @used }

  fn edit_children(edit self, change: fn(edit List<Copier>)) {
    change(edit @below)
    @slip(:on_lending)
  }

  fn set_declarations(edit self, take declarations: List<Declaration>) {
    @declared = declarations
    @slip(:on_declaring)
  }

  fn rename_prefixes(edit self, renamed: fn(Str) -> Text) {
    @used = @used.map(prefix => renamed(prefix))
    @slip(:on_renaming)
  }
}

type Call = tidy | gather | graft | merge | swap

// Returns the names that a node is left with, by a call that renames all of them.
fn renamed_names(call: Call, take node: Copier) -> List<Text> fails Problem {
  var document = Copier { declared: pairs("a=Z b=W"), used: ["a", "b"], below: [node] }
  match call {
    :tidy => tidy(edit document)
    :gather => gather(edit document)
    :graft => graft(edit document, [0], document.below.remove(0))
    :merge => {
      document.below[0].declared = pairs("a=X b=X")
      _ = restyle(edit document, pairs("x=X"))
    }
    :swap => { _ = restyle(edit document, pairs("a=Y b=X")) }
  }

  document.below[0].used
}

fn lists_each_once(names: [Text]) -> Bool {
  names.all(name => names.count(each => each == name) == 1)
}

test "a renamed node has as many names as before, or lists each prefix once, or there's a panic" (
  seed: u64,
) {
  call = each(Call.all)
  var rng = random.new(seed)
  before: List<Text> = List.filled_by(1 + rng.below(3), _ => "{["a", "b"][rng.below(2)]}")
  careful = Copier { declared: pairs("a=X b=Y"), used: before }
  wanted = renamed_names(call, careful)
  expect every at, prefix in before { wanted[at] != prefix }

  copies: List<Size> = List.filled_by(before.size, _ => rng.below(3))
  careless = Copier { ..careful, occasion: Occasion.all[rng.below(Occasion.all.size)], copies }
  after = copied(wanted, copies)
  is_counted_right = after.size == before.size
    or (after.size < before.size and lists_each_once(before) and lists_each_once(after))

  if is_counted_right and Set.of(after) == Set.of(wanted) {
    expect renamed_names(call, careless) == after
  } else {
    sim.allow_panics(1)
    expect tasks.isolated(() => renamed_names(call, careless)) fails tasks.StopReport { .. }
  }
}
