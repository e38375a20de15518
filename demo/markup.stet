// A small XML tree, and all that it takes to use the package on it.

import prefixes { Declaration, Node }

pub data QualifiedName { prefix: Text, local: Text }
pub data Attribute { name: QualifiedName, value: Text }

pub data Element {
  name: QualifiedName,
  namespaces: List<Declaration> = [],
  attributes: List<Attribute> = [],
  content: List<Markup> = [],
}

pub type Markup = element(Element) | text(Text)

pub Markup is Node {
  fn children(self) -> [Markup] {
    :element(tag) = self else return []
    tag.content
  }

  fn edit_children(edit self, change: fn(edit List<Markup>)) {
    if edit self is :element(tag) { change(edit tag.content) }
  }

  fn can_declare(self) -> Bool { self is :element(_) }

  fn declarations(self) -> List<Declaration> {
    :element(tag) = self else return []
    tag.namespaces
  }

  fn set_declarations(edit self, take declarations: List<Declaration>) {
    if edit self is :element(tag) { tag.namespaces = declarations }
  }

  // An attribute with no prefix isn't in the default namespace, so it's left out.
  fn prefixes(self) -> List<Text> {
    :element(tag) = self else return []
    [tag.name.prefix] + tag.attributes.map(each => each.name.prefix).filter(prefix => prefix != "")
  }

  fn rename_prefixes(edit self, renamed: fn(Str) -> Text) {
    :element(tag) = edit self else return
    tag.name.prefix = renamed(tag.name.prefix)
    for edit each in tag.attributes {
      if each.name.prefix != "" { each.name.prefix = renamed(each.name.prefix) }
    }
  }
}

// Builds an element from names as XML writes them, such as "dc:title" and "xmlns:dc".
pub fn element(
  name: Str,
  attributes: [(Str, Str)] = [],
  take content: List<Markup> = [],
) -> Markup {
  var tag = Element { name: split_name(name), content }
  for (key, value) in attributes {
    match key.cut(':') {
      ("xmlns", prefix) =>
        tag.namespaces.push(Declaration { prefix: prefix else "", namespace: value })
      else => tag.attributes.push(Attribute { name: split_name(key), value })
    }
  }

  :element(tag)
}

fn split_name(name: Str) -> QualifiedName {
  match name.cut(':') {
    (prefix, some(local)) => QualifiedName { prefix, local }
    (local, none) => QualifiedName { prefix: "", local }
  }
}

QualifiedName is Shown {
  fn text(self) -> Text {
    if @prefix == "" { @local } else { "{@prefix}:{@local}" }
  }
}

// Returns indented XML, with a line for each tag and each text.
pub fn Markup.lines(self) -> List<Text> {
  tag = match self {
    :text(text) => return [escaped(text)]
    :element(tag) => tag
  }

  var start = "<{tag.name}"
  for each in tag.namespaces {
    key = if each.prefix == "" { "xmlns" } else { "xmlns:{each.prefix}" }
    start.add(" {key}=\"{escaped(each.namespace)}\"")
  }

  for each in tag.attributes { start.add(" {each.name}=\"{escaped(each.value)}\"") }
  if tag.content.is_empty() { return ["{start}/>"] }
  inner = tag.content.flat_map(child => child.lines()).map(line => "  {line}")
  ["{start}>"] + inner + ["</{tag.name}>"]
}

fn escaped(text: Str) -> Text {
  text.replace("&", "&amp;").replace("<", "&lt;").replace("\"", "&quot;")
}
