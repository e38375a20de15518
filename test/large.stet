// Runs every operation on trees that are very wide, very deep, or full of clashes.

import prefixes { Declaration, Node, Rules }

const node_count = 200_000

data Item {
  declared: List<Declaration> = [],
  used: List<Text> = [],
  below: List<Item> = [],
  is_bare: Bool = false,
}

Item is Node {
  fn children(self) -> [Item] { @below }
  fn declarations(self) -> List<Declaration> { @declared }
  fn prefixes(self) -> List<Text> { @used }
  fn can_declare(self) -> Bool { not @is_bare }
  fn edit_children(edit self, change: fn(edit List<Item>)) { change(edit @below) }
  fn set_declarations(edit self, take declarations: List<Declaration>) { @declared = declarations }
  fn rename_prefixes(edit self, renamed: fn(Str) -> Text) {
    @used = @used.map(prefix => renamed(prefix))
  }
}

type Shape = wide | deep

// Says how many different prefixes and namespaces the nodes take turns to declare.
data Mix { prefix_count: Int, namespace_count: Int }

fn build(shape: Shape, mix: Mix) -> Item {
  var document = Item {}
  for number in 0..node_count {
    prefix = "p{number % mix.prefix_count}x"
    namespace = "urn:example:{number % mix.namespace_count}"
    var item = Item { declared: [Declaration { prefix, namespace }], used: [prefix] }
    match shape {
      :wide => document.below.push(item)
      :deep => {
        item.below = document.below.take()
        document.below.push(item)
      }
    }
  }

  document
}

fn meanings(document: Item) -> List<Text> {
  var found = List<Text>()
  prefixes.each_name(document, Rules {}, (_, _, _, namespace) => found.push(namespace))
  found
}

// Every namespace has a single prefix in these mixes, so a tidy document declares each just once.
fn count_declarations(document: Item) -> Int {
  var count = document.declared.size
  prefixes.each_name(document, Rules {}, (item, _, _, _) => { count += item.declared.size })
  count
}

fn run(shape: Shape, mix: Mix) {
  var document = build(shape, mix)
  before = meanings(document)
  start = Clock.monotonic()
  prefixes.tidy(edit document)
  Console.print("{shape}, {mix}: tidied in {Clock.monotonic() - start}")
  if meanings(document) != before { panic("tidying changed a meaning") }
  if count_declarations(document) != mix.namespace_count { panic("tidying left too much") }

  // The paths of a deep tree's names would fill the memory, which is what each_name is for.
  if shape == :wide and prefixes.resolve(document).map(name => name.namespace) != before {
    panic("resolve and each_name disagree")
  }

  last_path: List<Int> = if shape == :deep { List.filled(node_count, 0) } else { [node_count - 1] }
  if meanings(prefixes.extract(document, last_path)) != before.last_items(1) {
    panic("extracting changed a meaning")
  }

  prefixes.graft(edit document, last_path + [0], build(shape, mix))
  if meanings(document) != before + before { panic("grafting changed a meaning") }
}

// Each style but the empty one has a pair for every node.
type Fashion = no_style | next_prefixes | pinned_prefixes

fn style_for(fashion: Fashion) -> List<Declaration> {
  if fashion == :no_style { return [] }
  List.filled_by(node_count, number => {
    prefix = if fashion == :next_prefixes { "p{number + 1}x" } else { "q{number}" }
    Declaration { prefix, namespace: "urn:example:{number}" }
  })
}

fn run_restyle(shape: Shape, mix: Mix, fashion: Fashion, change_count: Int) {
  style = style_for(fashion)
  var document = build(shape, mix), rules = Rules {}
  if fashion == :pinned_prefixes { rules.pinned = Set.of(style.map(pair => pair.prefix)) }

  before = meanings(document)
  start = Clock.monotonic()
  changes = prefixes.restyle(edit document, style, rules)
  Console.print("{shape}, {mix}, {fashion}: restyled in {Clock.monotonic() - start}")
  if meanings(document) != before { panic("restyling changed a meaning") }
  if count_declarations(document) != mix.namespace_count { panic("restyling left too much") }
  if changes.size != change_count { panic("restyling listed {changes.size} changes") }
}

// With `is_built_in`, the nodes declare built-in prefixes, as they would XML's default namespace.
fn run_gather(shape: Shape, mix: Mix, root_count: Int, left_count: Int, is_built_in: Bool = false) {
  var rules = Rules {}
  if is_built_in {
    for number in 0..mix.prefix_count { rules.built_in["p{number}x"] = "" }
  }

  var tidied = build(shape, mix), document = build(shape, mix)
  before = meanings(document)
  start = Clock.monotonic()
  prefixes.tidy(edit tidied, rules)
  middle = Clock.monotonic()
  prefixes.gather(edit document, rules)
  times = "tidied in {middle - start}, gathered in {Clock.monotonic() - middle}"
  Console.print("{shape}, {mix}, built in {is_built_in}: {times}")

  if meanings(document) != before { panic("gathering changed a meaning") }
  if document.declared.size != root_count { panic("the root has {document.declared.size}") }
  if count_declarations(document) != root_count + left_count { panic("gathering left too much") }

  // This time, the root starts out with all of those declarations.
  on_root = copy document.declared
  prefixes.gather(edit document, rules)
  if document.declared != on_root { panic("gathering again changed the root") }
}

// Under a root that can't declare, half of the nodes each have a branch of their own to gather.
fn run_gather_branches() {
  rules = Rules.xml()
  var document = Item { is_bare: true }
  for number in 0..node_count / 2 {
    declared: List<Declaration> = [Declaration { prefix: "", namespace: "urn:example:{number}" }]
    document.below.push(Item { below: [Item { declared, used: [""] }] })
  }

  start = Clock.monotonic()
  prefixes.gather(edit document, rules)
  Console.print("{document.below.size} branches: gathered in {Clock.monotonic() - start}")
  for number, top in document.below {
    if top.declared != [Declaration { prefix: "", namespace: "urn:example:{number}" }]
        or not top.below[0].declared.is_empty() {
      panic("branch {number} wasn't gathered")
    }
  }
}

fn main() {
  run_gather_branches()
  for shape in Shape.all {
    run(shape, Mix { prefix_count: 10, namespace_count: 30 })
    run(shape, Mix { prefix_count: 1, namespace_count: node_count })
    run(shape, Mix { prefix_count: node_count / 2, namespace_count: node_count / 2 })

    one_each = Mix { prefix_count: node_count, namespace_count: node_count }
    run_restyle(shape, Mix { ..one_each, namespace_count: 1 }, :no_style, node_count - 1)
    run_restyle(shape, Mix { ..one_each, prefix_count: 1 }, :no_style, node_count - 1)
    run_restyle(shape, one_each, :next_prefixes, node_count)
    run_restyle(shape, one_each, :pinned_prefixes, node_count)

    one_prefix = Mix { ..one_each, prefix_count: 1 }
    run_gather(shape, one_each, node_count, 0)
    run_gather(shape, one_prefix, node_count, 0)
    run_gather(shape, one_each, node_count, 0, is_built_in: true)
    run_gather(shape, one_prefix, 1, node_count - 1, is_built_in: true)
    run_gather(shape, Mix { prefix_count: 1, namespace_count: 1 }, 1, 0, is_built_in: true)
  }
}
