// A node type for the tests, and a short way to write a tree of them.
//
// In "(a=X a (b=Y a b))", each pair of brackets is a node, "a=X" declares the prefix a for the
// namespace X, and a plain "a" is a name that uses it. "_" is the empty prefix, and "!" marks a
// node that can't declare.

import prefixes { Declaration, Node, Rules }

pub data Sample {
  declared: List<Declaration> = [],
  used: List<Text> = [],
  below: List<Sample> = [],
  is_bare: Bool = false,
  // Stands for all that a real node holds and the package can't see.
  content: Text = "",
}

pub Sample is Node {
  fn children(self) -> [Sample] { @below }
  fn declarations(self) -> List<Declaration> { @declared }
  fn prefixes(self) -> List<Text> { @used }
  fn can_declare(self) -> Bool { not @is_bare }
  fn edit_children(edit self, change: fn(edit List<Sample>)) { change(edit @below) }
  fn set_declarations(edit self, take declarations: List<Declaration>) { @declared = declarations }
  fn rename_prefixes(edit self, renamed: fn(Str) -> Text) {
    @used = @used.map(prefix => renamed(prefix))
  }
}

pub fn pinning(prefix: Str) -> Rules { Rules { pinned: Set.of([prefix]) } }

// Reads a style such as "a=X b=Y".
pub fn pairs(text: Str) -> List<Declaration> { tree("({text})").declared }

pub fn tree(text: Str) -> Sample {
  var open: List<Sample> = [Sample {}]
  spaced = text.replace("(", " ( ").replace(")", " ) ")
  for word in spaced.words() {
    if word == "(" {
      open.push(Sample {})
    } else if word == ")" {
      node = open.pop() else panic("the brackets match")
      open[open.size - 1].below.push(node)
    } else if word == "!" {
      open[open.size - 1].is_bare = true
    } else {
      edit node = open[open.size - 1]
      (written, rest) = word.cut('=')
      prefix = written.trim_prefix("_")
      match rest {
        some(namespace) => node.declared.push(Declaration { prefix, namespace })
        none => node.used.push(prefix)
      }
    }
  }

  open[0].below[0]
}
