// Random trees whose nodes look at their children each time that they've been edited, since the
// finished tree doesn't show what they found on the way.

import prefixes { Declaration, Node, Rules }
import random
import ./helpers/calls { Call }
import ./helpers/depth { buried, promised_levels, random_depth }
import ./helpers/model { random_gap, random_rules, random_style, random_tree }
import ./helpers/sample { Sample }

data Witness {
  id: Text,
  is_bare: Bool,
  declared: List<Declaration>,
  used: List<Text>,
  below: List<Witness>,
  // The ids of the children that it has to find, or none if it doesn't look.
  expected: List<Text>?,
}

Witness is Node {
  fn children(self) -> [Witness] { @below }
  fn declarations(self) -> List<Declaration> { @declared }
  fn prefixes(self) -> List<Text> { @used }
  fn can_declare(self) -> Bool { not @is_bare }
  fn set_declarations(edit self, take declarations: List<Declaration>) { @declared = declarations }

  fn rename_prefixes(edit self, renamed: fn(Str) -> Text) {
    @used = @used.map(prefix => renamed(prefix))
  }

  fn edit_children(edit self, change: fn(edit List<Witness>)) {
    change(edit @below)
    if @expected is some(ids) and @below.map(child => child.id) != ids {
      panic("a node didn't find its children")
    }
  }
}

// The nodes in the promised levels expect the children that they have, and any branch that's to be
// grafted at `graft`, which is its path and its id.
fn witness(node: Sample, path: List<Int> = [], graft: (List<Int>, Text)? = none) -> Witness {
  var ids = node.below.map(child => child.content)
  if graft is some((gap, id)) and gap[..gap.size - 1] == path { ids.insert(gap[path.size], id) }
  Witness {
    id: node.content,
    is_bare: node.is_bare,
    declared: node.declared,
    used: node.used,
    below: List.filled_by(node.below.size, at => witness(node.below[at], path + [at], graft)),
    expected: if path.size < promised_levels { ids } else { none },
  }
}

fn plain(node: Witness) -> Sample {
  Sample {
    declared: node.declared,
    used: node.used,
    below: node.below.map(plain),
    is_bare: node.is_bare,
    content: node.id,
  }
}

// Nothing is lifted or gathered into a chain of these, so its length can't change an answer.
const bare = Sample { is_bare: true }

test "each node finds all of its children in order, and depth doesn't change the answer" (
  seed: u64,
) {
  var rng = random.new(seed)
  call = Call.all[rng.below(Call.all.size)]
  rules = random_rules(edit rng)
  style = random_style(edit rng, rules)
  depth = random_depth(edit rng)
  messy = random_tree(edit rng, rules)
  var shallow = buried(messy, min(depth, 1), bare), document = witness(buried(messy, depth, bare))
  call.apply(edit document, rules, style)
  call.apply(edit shallow, rules, style)
  expect plain(document) == buried(shallow, max(depth - 1, 0), bare)
}

test "so it is in a branch that's extracted" (seed: u64) {
  var rng = random.new(seed)
  rules = random_rules(edit rng)
  branch = Sample { below: [buried(random_tree(edit rng, rules), random_depth(edit rng), bare)] }
  declared = rules.built_in.map((prefix, namespace) => Declaration { prefix, namespace })
  document = Witness { ..witness(Sample { declared }), below: [witness(branch)] }
  expect plain(prefixes.extract(document, [0]))
    == prefixes.extract(Sample { declared, below: [branch] }, [0])
}

test "so it is in a branch that's grafted, and above it, where its parent finds it too" (
  seed: u64,
) {
  var rng = random.new(seed)
  rules = random_rules(edit rng)
  var alone = random_tree(edit rng, rules)
  branch = Sample {
    below: [buried(random_tree(edit rng, rules), random_depth(edit rng), bare)],
    content: "new",
  }

  depth = random_depth(edit rng)
  gap = random_gap(alone, edit rng)
  path = List.filled(depth, 0) + gap
  var document = witness(buried(alone, depth, bare), graft: (path, branch.content))
  prefixes.graft(edit document, path, witness(branch), rules)
  prefixes.graft(edit alone, gap, branch, rules)
  expect plain(document) == buried(alone, depth, bare)
}
