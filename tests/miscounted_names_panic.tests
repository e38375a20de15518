// A node that gains or loses a name when it's renamed may still have the right set of prefixes.

import prefixes { Declaration, Node, Problem, Rules, graft, restyle }
import random
import sim
import tasks
import ./helpers/calls { Call }
import ./helpers/sample { pairs }

type Slip = nothing | drops_a_name | renames_bare_attributes

data Tag {
  declared: List<Declaration>,
  prefix: Text,
  attributes: List<Text>,
  slip: Slip = :nothing,
  lists_once: Bool = false,
}

Tag is Node {
  fn children(self) -> [Tag] { [] }
  fn edit_children(edit self, _change: fn(edit List<Tag>)) {}
  fn declarations(self) -> List<Declaration> { @declared }
  fn set_declarations(edit self, take declarations: List<Declaration>) { @declared = declarations }

  fn prefixes(self) -> List<Text> {
    found = [@prefix] + @attributes.filter(prefix => prefix != "")
    if @lists_once { Set.of(found).keys() } else { found }
  }

  fn rename_prefixes(edit self, renamed: fn(Str) -> Text) {
    @prefix = renamed(@prefix)
    for edit prefix in @attributes {
      if prefix != "" or @slip == :renames_bare_attributes { prefix = renamed(prefix) }
    }

    if @slip == :drops_a_name { _ = @attributes.pop() }
  }
}

fn restyled(take tag: Tag) -> Tag {
  _ = restyle(edit tag, pairs("m=M"), Rules.xml())
  tag
}

test "a node that drops one of two names with the same prefix causes a panic" {
  tag = Tag { declared: pairs("a=M"), prefix: "a", attributes: ["a"], slip: :drops_a_name }
  sim.allow_panics(1)
  expect tasks.isolated(() => restyled(tag)) fails tasks.StopReport { .. }
}

test "a node that lists each prefix once may have two of them merged" {
  tag = Tag { declared: pairs("a=M b=M"), prefix: "a", attributes: ["b"], lists_once: true }
  expect restyled(tag) == Tag { ..tag, declared: pairs("m=M"), prefix: "m", attributes: ["m"] }
}

test "a node that gives a prefix to an attribute that had none causes a panic" {
  order = Tag { declared: pairs("_=M"), prefix: "", attributes: [""] }
  expect restyled(order) == Tag { declared: pairs("m=M"), prefix: "m", attributes: [""] }

  careless = Tag { ..order, slip: :renames_bare_attributes }
  sim.allow_panics(1)
  expect tasks.isolated(() => restyled(careless)) fails tasks.StopReport { .. }
}

type Occasion = on_renaming | on_declaring | on_lending

// The first time that the occasion comes, each name is replaced by as many as `copies` says.
data Copier {
  declared: List<Declaration>,
  used: List<Text>,
  below: List<Copier> = [],
  occasion: Occasion? = none,
  copies: List<Size> = [],
}

fn copied(names: [Text], copies: [Size]) -> List<Text> {
  var found = List<Text>()
  for at, name in names { found.grow_by(copies[at], name) }
  found
}

fn Copier.slip(edit self, occasion: Occasion) {
  if @occasion != occasion { return }
  @used = copied(@used, @copies)
  @occasion = none
}

Copier is Node {
  fn children(self) -> [Copier] { @below }
  fn declarations(self) -> List<Declaration> { @declared }
  fn prefixes(self) -> List<Text> { @used }

  fn edit_children(edit self, change: fn(edit List<Copier>)) {
    change(edit @below)
    @slip(:on_lending)
  }

  fn set_declarations(edit self, take declarations: List<Declaration>) {
    @declared = declarations
    @slip(:on_declaring)
  }

  fn rename_prefixes(edit self, renamed: fn(Str) -> Text) {
    @used = @used.map(prefix => renamed(prefix))
    @slip(:on_renaming)
  }
}

fn lists_each_once(names: [Text]) -> Bool {
  names.all(name => names.count(each => each == name) == 1)
}

// Returns the names that a node is left with, by a call that renames all of them.
fn renamed_names(take node: Copier, call: fn(edit Copier) fails Problem) -> List<Text> {
  var document = Copier { declared: pairs("a=Z b=W"), used: ["a", "b"], below: [node] }
  call(edit document)
  document.below[0].used
}

// Tries the call on a node that makes these declarations, and gains or loses names at random.
fn expect_counts(seed: u64, declared: Str, call: concurrent fn(edit Copier) fails Problem) {
  var rng = random.new(seed)
  before: List<Text> = List.filled_by(1 + rng.below(3), _ => "{["a", "b"][rng.below(2)]}")
  careful = Copier { declared: pairs(declared), used: before }
  wanted = renamed_names(careful, call)
  expect every at, prefix in before { wanted[at] != prefix }

  copies: List<Size> = List.filled_by(before.size, _ => rng.below(3))
  careless = Copier { ..careful, occasion: Occasion.all[rng.below(Occasion.all.size)], copies }
  after = copied(wanted, copies)
  is_counted_right = after.size == before.size
    or (after.size < before.size and lists_each_once(before) and lists_each_once(after))

  if is_counted_right and Set.of(after) == Set.of(wanted) {
    expect renamed_names(careless, call) == after
  } else {
    sim.allow_panics(1)
    expect tasks.isolated(() => renamed_names(careless, call)) fails tasks.StopReport { .. }
  }
}

test "a renamed node has as many names as before, or lists each prefix once, or there's a panic" (
  seed: u64,
) {
  (call, declared, style) = each(
    (Call.tidy, "a=X b=Y", ""),
    (Call.gather, "a=X b=Y", ""),
    // A merge, and a swap.
    (Call.restyle, "a=X b=X", "x=X"),
    (Call.restyle, "a=X b=Y", "a=Y b=X"),
  )

  expect_counts(
    seed,
    declared,
    (edit document) => call.apply(edit document, Rules {}, pairs(style)),
  )
}

test "so it is in a branch that's grafted" (seed: u64) {
  expect_counts(seed, "a=X b=Y", (edit document) => {
    graft(edit document, [0], document.below.remove(0))
  })
}
