fn declaring(prefix: Str) -> Bindings {
  var declared = Bindings()
  declared[prefix] = "urn:{prefix}"
  declared
}

test "a declaration holds for its own branch, and hides those above it" {
  var outline = Outline.new(declaring("xml"))
  top = outline.add(outside, declaring("a"), ["a", "xml"])
  inner = outline.add(top, declaring("a"), ["a"])
  leaf = outline.add(inner, declaring("b"), ["a", "b"])
  sibling = outline.add(top, Bindings(), ["a", "b"])

  Resolution { sources, hidden } = outline.resolve()
  expect sources[top] == [some(top), some(outside)]
  expect sources[inner] == [some(inner)]
  expect sources[leaf] == [some(inner), some(leaf)]
  expect sources[sibling] == [some(top), none]
  expect hidden[inner].get("a") == top and hidden[leaf].is_empty()
}
