// Random trees whose nodes disturb their own names or their children when they're edited. Each name
// has an id, so it can be followed wherever it's moved.

import prefixes { Declaration, Node, Rules }
import random
import sim
import tasks
import ./helpers/calls { Call }
import ./helpers/depth { buried, random_depth }
import ./helpers/model { random_gap, random_rules, random_style, random_tree }
import ./helpers/sample { Sample }

type Occasion = before_lending | after_lending | on_declaring | on_renaming

table Meddling     | is_harmless: Bool {
  nothing          | true
  move_names       | true
  move_names_below | true
  move_children    | false
  lose_names       | false
  lose_a_child     | false
}

data Use { id: Text, prefix: Text }

data Meddler {
  occasion: Occasion,
  meddling: Meddling,
  is_bare: Bool,
  declared: List<Declaration>,
  used: List<Use>,
  below: List<Meddler>,
}

fn Meddler.meddle(edit self, occasion: Occasion) {
  if occasion != @occasion { return }
  match @meddling {
    :nothing => {}
    :move_names => @used.reverse()
    :move_names_below => {
      for edit child in @below { child.used.reverse() }
    }
    :move_children => @below.reverse()
    :lose_names => @used.clear()
    :lose_a_child => { _ = @below.pop() }
  }
}

Meddler is Node {
  fn children(self) -> [Meddler] { @below }
  fn declarations(self) -> List<Declaration> { @declared }
  fn prefixes(self) -> List<Text> { @used.map(name => name.prefix) }
  fn can_declare(self) -> Bool { not @is_bare }

  fn edit_children(edit self, change: fn(edit List<Meddler>)) {
    @meddle(:before_lending)
    change(edit @below)
    @meddle(:after_lending)
  }

  fn set_declarations(edit self, take declarations: List<Declaration>) {
    @declared = declarations
    @meddle(:on_declaring)
  }

  fn rename_prefixes(edit self, renamed: fn(Str) -> Text) {
    for edit name in @used { name.prefix = renamed(name.prefix) }
    @meddle(:on_renaming)
  }
}

// About half of the nodes meddle, each on an occasion of its own.
fn meddler(node: Sample, meddling: Meddling, edit rng: random.Rng) -> Meddler {
  Meddler {
    occasion: Occasion.all[rng.below(Occasion.all.size)],
    meddling: if rng.below(2) == 0 { meddling } else { :nothing },
    is_bare: node.is_bare,
    declared: node.declared,
    used: List.filled_by(node.used.size, at => {
      Use { id: "{node.content}/{at}", prefix: node.used[at] }
    }),
    below: node.below.map(child => meddler(child, meddling, edit rng)),
  }
}

const link = Meddler {
  occasion: :on_renaming,
  meddling: :nothing,
  is_bare: false,
  declared: [],
  used: [],
  below: [],
}

fn random_meddler(rules: Rules, meddling: Meddling, edit rng: random.Rng) -> Meddler {
  buried(meddler(random_tree(edit rng, rules), meddling, edit rng), random_depth(edit rng), link)
}

// Lists each name's id and namespace, in order of id.
fn meanings(node: Meddler, outer: Map<Text, Text>) -> List<(Text, Text)> {
  var scope = copy outer
  for each in node.declared { scope[each.prefix] = each.namespace }
  own = node.used.map(name => (name.id, scope[name.prefix]))
  (own + node.below.flat_map(child => meanings(child, scope))).sorted()
}

// Runs a call that may only panic if the meddling can do harm. Returns none if it did.
fn attempt(
  meddling: Meddling,
  call: concurrent fn() -> Meddler fails prefixes.Problem,
) -> Meddler? {
  if not meddling.is_harmless { sim.allow_panics(1) }
  tasks.isolated(call) catch tasks.StopReport { .. } { none }
}

test "however nodes meddle, editing a document keeps every name and its meaning, or panics" (
  seed: u64,
) {
  call: Call = each(:tidy, :restyle, :gather)
  meddling = each(Meddling.all)
  var rng = random.new(seed)
  rules = random_rules(edit rng)
  style = random_style(edit rng, rules)
  before = random_meddler(rules, meddling, edit rng)
  after = attempt(meddling, () => {
    var document = copy before
    call.apply(edit document, rules, style)
    document
  }) else return

  expect meanings(after, rules.built_in) == meanings(before, rules.built_in)
}

test "however nodes meddle, extracting keeps every name and its meaning, or panics" (seed: u64) {
  meddling = each(Meddling.all)
  var rng = random.new(seed)
  outer = random_rules(edit rng).built_in
  var branch = random_meddler(Rules { built_in: outer }, meddling, edit rng)
  branch.is_bare = false
  declared = outer.map((prefix, namespace) => Declaration { prefix, namespace })
  document = Meddler { ..branch, declared, used: [], below: [branch] }

  alone = attempt(meddling, () => prefixes.extract(document, [0])) else return
  expect meanings(alone, Map()) == meanings(branch, outer)
}

test "however nodes meddle, grafting keeps both trees' names and their meanings, or panics" (
  seed: u64,
) {
  meddling = each(Meddling.all)
  var rng = random.new(seed)
  rules = random_rules(edit rng)
  plain = random_tree(edit rng, rules)
  depth = random_depth(edit rng)
  host = buried(meddler(plain, meddling, edit rng), depth, link)
  var branch = random_meddler(rules, meddling, edit rng)
  branch.is_bare = false
  path = List.filled(depth, 0) + random_gap(plain, edit rng)
  after = attempt(meddling, () => {
    var document = copy host
    prefixes.graft(edit document, path, branch, rules)
    document
  }) else return

  expect meanings(after, rules.built_in)
    == (meanings(host, rules.built_in) + meanings(branch, rules.built_in)).sorted()
}
