// A node may keep other data in step with its children, so it has to find them all there whenever
// they've been edited.

import prefixes { Declaration, Node, extract, gather, graft, restyle, tidy }
import ./helpers/depth { promised_levels }
import ./helpers/sample { Sample, pairs, tree }

data Album {
  id: Text,
  declared: List<Declaration>,
  used: List<Text>,
  below: List<Album>,
  // A caption for each child's id. It's forgotten if the child is gone.
  captions: Map<Text, Text>,
  needs_a_child: Bool = false,
}

Album is Node {
  fn children(self) -> [Album] { @below }
  fn declarations(self) -> List<Declaration> { @declared }
  fn prefixes(self) -> List<Text> { @used }
  fn set_declarations(edit self, take declarations: List<Declaration>) { @declared = declarations }

  fn rename_prefixes(edit self, renamed: fn(Str) -> Text) {
    @used = @used.map(prefix => renamed(prefix))
  }

  fn edit_children(edit self, change: fn(edit List<Album>)) {
    change(edit @below)
    if @needs_a_child and @below.is_empty() { panic("a group needs an operand") }
    @captions.retain((id, _) => @below.any(child => child.id == id))
  }
}

fn album_of(node: Sample, id: Str) -> Album {
  below = List.filled_by(node.below.size, at => album_of(node.below[at], "{id}/{at}"))
  captions = Map.of(below, child => (child.id, "about {child.id}"))
  Album { id, declared: node.declared, used: node.used, below, captions }
}

fn album(text: Str, id: Str = "") -> Album { album_of(tree(text), id) }

// Each node is the only child of the one before it, and has these declarations and names.
fn chain(first: Str, others: Str, size: Int) -> Text {
  "({first} " + "({others} ".repeat(size - 1) + ")".repeat(size)
}

const messy: Text = "(a=X z=Z a (a (a)))"

test "tidying and gathering keep every caption" {
  var document = album(messy)
  if each(false, true) { gather(edit document) } else { tidy(edit document) }
  expect document == album("(a=X a (a (a)))")
}

test "restyling keeps every caption" {
  var document = album(messy)
  _ = restyle(edit document, pairs("x=X"))
  expect document == album("(x=X x (x (x)))")
}

test "an extracted branch keeps its captions" {
  expect extract(album(messy), [0]) == album("(a=X a (a))", "/0")
}

test "a graft keeps the document's captions, and the branch's" {
  var document = album(messy), wanted = album(messy)
  graft(edit document, [0, 0], album("(a=Y a (a))", "new"))
  wanted.below[0].below.insert(0, album("(a2=Y a2 (a2))", "new"))
  expect document == wanted
}

test "a chain that fills the promised levels keeps its captions through every call" {
  long = album(chain("a=X z=Z a", "z=Z a", promised_levels))
  var tidied = copy long, gathered = copy long, restyled = copy long, grafted = copy long
  tidy(edit tidied)
  expect tidied == album(chain("a=X a", "a", promised_levels))
  gather(edit gathered)
  expect gathered == tidied
  _ = restyle(edit restyled, pairs("x=X"))
  expect restyled == album(chain("x=X x", "x", promised_levels))
  expect extract(long, [0]) == album(chain("z=Z a=X a", "z=Z a", promised_levels - 1), "/0")

  graft(
    edit grafted,
    List.filled(promised_levels, 0),
    album(chain("a=Y a", "a", promised_levels), "new"),
  )
  var before: read Album = long, after: read Album = grafted
  for _ in 0..promised_levels - 1 {
    expect after.captions == before.captions
    before = before.below[0]
    after = after.below[0]
  }

  expect after.below == [album(chain("a2=Y a2", "a2", promised_levels), "new")]
}

fn group(take node: Album) -> Album {
  Album { ..node, needs_a_child: not node.below.is_empty(), below: node.below.map(group) }
}

test "a group that insists on having an operand can be tidied" {
  var document = group(album(messy))
  tidy(edit document)
  expect document == group(album("(a=X a (a (a)))"))
}
