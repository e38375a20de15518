// A node may keep other data in step with its children, so it has to find them all there whenever
// they've been edited.

import prefixes { Declaration, extract, gather, graft, restyle, tidy }
import random
import ./helpers/calls { Call }
import ./helpers/depth { buried, promised_levels, random_depth }
import ./helpers/model { random_gap, random_rules, random_style, random_tree }
import ./helpers/sample { Sample, pairs, tree }
import ./helpers/watcher { Watcher, watcher }

// Each node has a caption for each child, and its id is its path, after `root_id`.
fn album(text: Str, root_id: Str = "") -> Watcher {
  watcher(tree(text), (edit node, path) => {
    node.id = "{root_id}" + path.map(index => "/{index}").join("")
    node.captions = Map.of(node.below, child => (child.id, "about {child.id}"))
  })
}

// Each node is the only child of the one before it, and has these declarations and names.
fn chain(first: Str, others: Str, size: Int) -> Text {
  "({first} " + "({others} ".repeat(size - 1) + ")".repeat(size)
}

const messy: Text = "(a=X z=Z a (a (a)))"

test "tidying and gathering keep every caption" {
  var document = album(messy)
  if each(false, true) { gather(edit document) } else { tidy(edit document) }
  expect document == album("(a=X a (a (a)))")
}

test "restyling keeps every caption" {
  var document = album(messy)
  _ = restyle(edit document, pairs("x=X"))
  expect document == album("(x=X x (x (x)))")
}

test "an extracted branch keeps its captions" {
  expect extract(album(messy), [0]) == album("(a=X a (a))", "/0")
}

test "a graft keeps the document's captions, and the branch's" {
  var document = album(messy), wanted = album(messy)
  graft(edit document, [0, 0], album("(a=Y a (a))", "new"))
  wanted.below[0].below.insert(0, album("(a2=Y a2 (a2))", "new"))
  expect document == wanted
}

test "a chain that fills the promised levels keeps its captions through every call" {
  long = album(chain("a=X z=Z a", "z=Z a", promised_levels))
  var tidied = copy long, gathered = copy long, restyled = copy long, grafted = copy long
  tidy(edit tidied)
  expect tidied == album(chain("a=X a", "a", promised_levels))
  gather(edit gathered)
  expect gathered == tidied
  _ = restyle(edit restyled, pairs("x=X"))
  expect restyled == album(chain("x=X x", "x", promised_levels))
  expect extract(long, [0]) == album(chain("z=Z a=X a", "z=Z a", promised_levels - 1), "/0")

  graft(
    edit grafted,
    List.filled(promised_levels, 0),
    album(chain("a=Y a", "a", promised_levels), "new"),
  )
  var before: read Watcher = long, after: read Watcher = grafted
  for _ in 0..promised_levels - 1 {
    expect after.captions == before.captions
    before = before.below[0]
    after = after.below[0]
  }

  expect after.below == [album(chain("a2=Y a2", "a2", promised_levels), "new")]
}

fn group(take node: Watcher) -> Watcher {
  Watcher { ..node, expected: node.below.map(child => child.id), below: node.below.map(group) }
}

test "a group that insists on having its operands can be tidied" {
  var document = group(album(messy))
  tidy(edit document)
  expect document == group(album("(a=X a (a (a)))"))
}

// The nodes in the promised levels expect the children that they have, and any branch that's to be
// grafted, which is given as its path and its id.
fn expecting(document: Sample, grafted: (List<Int>, Text)? = none) -> Watcher {
  watcher(document, (edit node, path) => {
    var ids = node.below.map(child => child.id)
    if grafted is some((gap, id)) and gap[..gap.size - 1] == path { ids.insert(gap[path.size], id) }
    if path.size < promised_levels { node.expected = ids }
  })
}

// Nothing is lifted or gathered into a chain of these, so its length can't change an answer.
const bare = Sample { is_bare: true }

test "each node finds all of its children in order, and depth doesn't change the answer" (
  seed: u64,
) {
  var rng = random.new(seed)
  call = Call.all[rng.below(Call.all.size)]
  rules = random_rules(edit rng)
  style = random_style(edit rng, rules)
  depth = random_depth(edit rng)
  drawn = random_tree(edit rng, rules)
  var shallow = buried(drawn, min(depth, 1), bare), document = expecting(buried(drawn, depth, bare))
  call.apply(edit document, rules, style)
  call.apply(edit shallow, rules, style)
  expect document.plain() == buried(shallow, max(depth - 1, 0), bare)
}

test "so it is in a branch that's extracted" (seed: u64) {
  var rng = random.new(seed)
  rules = random_rules(edit rng)
  branch = Sample { below: [buried(random_tree(edit rng, rules), random_depth(edit rng), bare)] }
  declared = rules.built_in.map((prefix, namespace) => Declaration { prefix, namespace })
  document = Watcher { ..expecting(Sample { declared }), below: [expecting(branch)] }
  expect extract(document, [0]).plain() == extract(Sample { declared, below: [branch] }, [0])
}

test "so it is in a branch that's grafted, and above it, where its parent finds it too" (
  seed: u64,
) {
  var rng = random.new(seed)
  rules = random_rules(edit rng)
  var alone = random_tree(edit rng, rules)
  branch = Sample {
    below: [buried(random_tree(edit rng, rules), random_depth(edit rng), bare)],
    content: "new",
  }

  depth = random_depth(edit rng)
  gap = random_gap(alone, edit rng)
  path = List.filled(depth, 0) + gap
  var document = expecting(buried(alone, depth, bare), grafted: (path, branch.content))
  graft(edit document, path, expecting(branch), rules)
  graft(edit alone, gap, branch, rules)
  expect document.plain() == buried(alone, depth, bare)
}
