fn declaring(prefix: Str) -> Bindings {
  var declared = Bindings()
  declared[prefix] = "urn:{prefix}"
  declared
}

test "a declaration holds for its own branch, and hides those above it" {
  var outline = Outline.new(declaring("xml"))
  outer = outline.add(outside, declaring("a"), ["a", "xml"])
  inner = outline.add(outer, declaring("a"), ["a"])
  leaf = outline.add(inner, declaring("b"), ["a", "b"])
  sibling = outline.add(outer, Bindings(), ["a", "b"])

  Resolution { sources, hidden } = outline.resolve()
  expect sources[outer] == [some(outer), some(outside)]
  expect sources[inner] == [some(inner)]
  expect sources[leaf] == [some(inner), some(leaf)]
  expect sources[sibling] == [some(outer), none]
  expect hidden[inner].get("a") == outer and hidden[leaf].is_empty()
}
