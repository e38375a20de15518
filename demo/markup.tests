import prefixes { Problem, Rules }

test "an element in no namespace stays in none under a default one" {
  var page = element("html", [("xmlns", "urn:html")])
  prefixes.graft(edit page, [0], element("note"), Rules.xml())
  prefixes.tidy(edit page, Rules.xml())
  expect page == element("html", [("xmlns", "urn:html")], [element("note", [("xmlns", "")])])
  expect prefixes.extract(page, [0], Rules.xml()) == element("note", [("xmlns", "")])
}

test "default namespaces may differ, and only lose their repeats" {
  picture = element("svg", [("xmlns", "urn:svg")])
  var page =
    element("html", [("xmlns", "urn:html")], [element("p", [("xmlns", "urn:html")], [picture])])
  prefixes.tidy(edit page, Rules.xml())
  expect page == element("html", [("xmlns", "urn:html")], [element("p", [], [picture])])
}

test "text can be grafted and extracted, but can't be grafted into" {
  var page = element("p")
  prefixes.graft(edit page, [0], :text("hello"), Rules.xml())
  expect prefixes.extract(page, [0], Rules.xml()) == :text("hello")
  expect prefixes.graft(edit page, [0, 0], element("b"), Rules.xml()) fails Problem {
    path: [0, 0],
    reason: :no_such_place,
  }

  expect page == element("p", [], [:text("hello")])
}
