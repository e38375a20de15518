import prefixes { Declaration, Problem, Rules }
import random

test "an element in no namespace stays in none under a default one" {
  var page = element("html", [("xmlns", "urn:html")])
  prefixes.graft(edit page, [0], element("note"), Rules.xml())
  prefixes.tidy(edit page, Rules.xml())
  expect page == element("html", [("xmlns", "urn:html")], [element("note", [("xmlns", "")])])
  expect prefixes.extract(page, [0], Rules.xml()) == element("note", [("xmlns", "")])
}

test "default namespaces may differ, and only lose their repeats" {
  picture = element("svg", [("xmlns", "urn:svg")])
  var page =
    element("html", [("xmlns", "urn:html")], [element("p", [("xmlns", "urn:html")], [picture])])
  prefixes.tidy(edit page, Rules.xml())
  expect page == element("html", [("xmlns", "urn:html")], [element("p", [], [picture])])
}

test "gathering takes a default namespace to the root" {
  size = element("u:size", [("xmlns:u", "urn:u")])
  items = [element("item", [("xmlns", "urn:o")]), element("item", [("xmlns", "urn:o")], [size])]
  var list = element("s:list", [("xmlns:s", "urn:s")], items)
  prefixes.gather(edit list, Rules.xml())
  expect list == element(
    "s:list",
    [("xmlns:s", "urn:s"), ("xmlns", "urn:o"), ("xmlns:u", "urn:u")],
    [element("item"), element("item", [], [element("u:size")])],
  )
}

test "text can't be grafted under a pinned default namespace" {
  var page = element("p", [("xmlns", "urn:html")])
  expect prefixes.graft(edit page, [0], :text("hello"), Rules.xml(pinned: [""])) fails Problem {
    path: [0],
    reason: :cannot_declare(""),
  }
}

test "text can be grafted and extracted, but can't be grafted into" {
  var page = element("p")
  prefixes.graft(edit page, [0], :text("hello"), Rules.xml())
  expect prefixes.extract(page, [0], Rules.xml()) == :text("hello")
  expect prefixes.graft(edit page, [0, 0], element("b"), Rules.xml()) fails Problem {
    path: [0, 0],
    reason: :no_such_place,
  }

  expect page == element("p", [], [:text("hello")])
}

// Values and texts look like names, and every local name is different, so any mix-up shows.
fn random_markup(edit rng: random.Rng, depth: Int) -> Markup {
  var declarations = List<(Text, Text)>(), attributes = List<(Text, Text)>()
  for key in ["xmlns", "xmlns:a", "xmlns:b"] {
    if depth == 0 or rng.below(3) == 0 { declarations.push((key, "urn:{rng.below(3)}")) }
  }

  for _ in 0..rng.below(4) {
    attributes.push((random_name(edit rng), random_name(edit rng)))
  }

  var content = List<Markup>()
  for _ in 0..rng.below(4 - depth) {
    if rng.below(3) == 0 { content.push(:text(random_name(edit rng))) }
    content.push(random_markup(edit rng, depth + 1))
  }

  pairs = declarations + attributes
  element(random_name(edit rng), pairs.map(pair => (pair.0[..], pair.1[..])), content)
}

fn random_name(edit rng: random.Rng) -> Text {
  ["", "a:", "b:", "xml:"][rng.below(4)] + "n{rng.below(1_000_000_000)}"
}

// Returns what a reader of the XML would see, with a namespace in place of each prefix. It doesn't
// use the package, or Markup's line for Node.
fn expanded(node: Markup, outer: Map<Text, Text> = Rules.xml().built_in) -> Markup {
  :element(original) = node else return node
  var tag = copy original, scope = copy outer
  for each in tag.namespaces.take() { scope[each.prefix] = each.namespace }
  tag.name.prefix = scope[tag.name.prefix]
  for edit each in tag.attributes {
    if each.name.prefix != "" { each.name.prefix = scope[each.name.prefix] }
  }

  tag.content = tag.content.map(child => expanded(child, scope))
  :element(tag)
}

test "tidying random XML changes nothing that a reader would see" (seed: u64) {
  var rng = random.new(seed)
  var page = random_markup(edit rng, 0)
  before = expanded(page)
  prefixes.tidy(edit page, Rules.xml())
  expect expanded(page) == before
}

test "restyling random XML changes nothing that a reader would see" (seed: u64) {
  var rng = random.new(seed)
  var page = random_markup(edit rng, 0)
  before = expanded(page)
  style = [
    Declaration { prefix: "a", namespace: "urn:0" },
    Declaration { prefix: "c", namespace: "urn:1" },
  ]
  _ = prefixes.restyle(edit page, style.first_items(rng.below(3)), Rules.xml())
  expect expanded(page) == before
}

test "gathering random XML changes nothing that a reader would see" (seed: u64) {
  var rng = random.new(seed)
  records = List.filled_by(rng.below(4), _ => random_markup(edit rng, 0))
  var page = element(random_name(edit rng), [("xmlns:a", "urn:0"), ("xmlns:b", "urn:1")], records)
  before = expanded(page)
  prefixes.gather(edit page, Rules.xml())
  expect expanded(page) == before
}

test "a branch of random XML reads the same in its page, alone and in another page" (seed: u64) {
  var rng = random.new(seed)
  source = random_markup(edit rng, 0)
  var page = random_markup(edit rng, 0)
  :element(source_tag) = expanded(source) else panic("a page is an element")
  :element(page_tag) = expanded(page) else panic("a page is an element")

  var wanted = copy page_tag
  for index, child in source_tag.content {
    branch = prefixes.extract(source, [index], Rules.xml())
    expect expanded(branch) == child

    at = rng.below(wanted.content.size + 1)
    prefixes.graft(edit page, [at], branch, Rules.xml())
    wanted.content.insert(at, child)
    expect expanded(page) == :element(wanted)
  }
}

const xml_namespace: Text = "http://www.w3.org/XML/1998/namespace"
const xmlns_namespace: Text = "http://www.w3.org/2000/xmlns/"

// The constraints that "Namespaces in XML 1.0" puts on reserved prefixes and empty namespaces.
fn is_allowed(node: Markup) -> Bool {
  :element(tag) = node else return true
  tag.namespaces.all(each => {
    (each.prefix == "xml") == (each.namespace == xml_namespace)
      and each.prefix != "xmlns"
      and each.namespace != xmlns_namespace
      and (each.prefix == "" or each.namespace != "")
  })
    and tag.name.prefix != "xmlns"
    and tag.attributes.all(each => each.name.prefix != "xmlns")
    and tag.content.all(is_allowed)
}

test "whatever the style and the pins, no call turns XML into something that XML forbids" (
  seed: u64,
) {
  var rng = random.new(seed)
  choices = ["", "a", "c", "xml", "xmlns"]
  namespaces = ["", "urn:0", "urn:1", xml_namespace[..], xmlns_namespace[..]]
  rules = Rules.xml(pinned: choices.filter(_ => rng.below(4) == 0))
  style = List.filled_by(1 + rng.below(2), _ => {
    Declaration { prefix: choices[rng.below(5)], namespace: namespaces[rng.below(5)] }
  })

  var page = element("page", [], [random_markup(edit rng, 0)])
  _ = prefixes.restyle(edit page, style, rules) catch _ { [] }
  expect is_allowed(page)

  var other = random_markup(edit rng, 0)
  prefixes.graft(edit other, [0], prefixes.extract(page, [0], rules), rules)
  expect is_allowed(other)
  prefixes.gather(edit other, rules)
  expect is_allowed(other)
}
