// A node that misbehaves when it's edited, in whichever way its habit says.

import prefixes { Declaration, Node }
import ./sample { Sample }

pub type Habit =
  | careful
  // It sorts its names whenever it's edited, and reverses the declarations that it's given.
  | reorders
  // These are ways to list its prefixes.
  | lists_once
  | leaves_out_ns1
  // As in XML, every name but its first is an attribute, which isn't listed if it has no prefix.
  // Only the second of these makes the mistake of renaming such a name.
  | skips_bare_attributes
  | renames_bare_attributes
  // These don't take an edit that they're given.
  | drops_declarations
  | misses_a_name
  | ignores_renames
  | hides_children
  | lends_a_copy
  | skips_an_empty_list
  // It disturbs its names or its children each time that the occasion comes.
  | meddles(Occasion, Meddling)
  // The first time that the occasion comes, each name is replaced by as many as the list says.
  | copies_names(Occasion, List<Size>)

// A node lends its children when it calls `change` on them.
pub type Occasion = before_lending | after_lending | on_declaring | on_renaming

pub table Meddling       | is_harmless: Bool {
  nothing                | true
  move_names             | true
  move_names_below       | true
  move_children          | false
  lose_names             | false
  lose_a_child           | false
  lose_children          | false
  lose_nameless_children | false
}

// Each name has an id, so it can be followed wherever it's moved.
pub data Use { id: Text, prefix: Text }

pub data Careless {
  habit: Habit = :careful,
  is_bare: Bool = false,
  declared: List<Declaration> = [],
  names: List<Use> = [],
  below: List<Careless> = [],
}

// Gives every node in a tree the same habit.
pub fn careless(node: Sample, habit: Habit) -> Careless {
  Careless {
    habit,
    is_bare: node.is_bare,
    declared: node.declared,
    names: List.filled_by(node.used.size, at => {
      Use { id: "{node.content}/{at}", prefix: node.used[at] }
    }),
    below: node.below.map(child => careless(child, habit)),
  }
}

// The prefixes that its names really have, whatever it lists.
pub fn Careless.used(self) -> List<Text> { @names.map(name => name.prefix) }

pub Careless is Node {
  fn children(self) -> [Careless] { @below }
  fn declarations(self) -> List<Declaration> { @declared }
  fn can_declare(self) -> Bool { not @is_bare }

  fn prefixes(self) -> List<Text> {
    used = @used()
    match @habit {
      :lists_once => Set.of(used).keys()
      :leaves_out_ns1 => used.filter(prefix => prefix != "ns1")
      :skips_bare_attributes | :renames_bare_attributes =>
        [used[0]] + used[1..].filter(prefix => prefix != "")
      else => used
    }
  }

  fn edit_children(edit self, change: fn(edit List<Careless>)) {
    @slip(:before_lending)
    match @habit {
      :hides_children => {}
      :lends_a_copy => {
        var lent = copy @below
        change(edit lent)
      }
      :skips_an_empty_list if @below.is_empty() => {}
      else => change(edit @below)
    }

    @slip(:after_lending)
  }

  fn set_declarations(edit self, take declarations: List<Declaration>) {
    if @habit != :drops_declarations { @declared = declarations }
    if @habit == :reorders {
      @declared.reverse()
      @names.sort_by(name => name.prefix)
    }

    @slip(:on_declaring)
  }

  fn rename_prefixes(edit self, renamed: fn(Str) -> Text) {
    for at in 0..@names.size {
      is_skipped = match @habit {
        :ignores_renames => true
        :misses_a_name => at == 0
        :skips_bare_attributes => at > 0 and @names[at].prefix == ""
        else => false
      }

      if not is_skipped { @names[at].prefix = renamed(@names[at].prefix) }
    }

    if @habit == :reorders { @names.sort_by(name => name.prefix) }
    @slip(:on_renaming)
  }
}

fn Careless.slip(edit self, now: Occasion) {
  match @habit {
    :meddles(occasion, meddling) if occasion == now => @meddle(meddling)
    :copies_names(occasion, copies) if occasion == now => {
      @names = copied(@names, copies)
      @habit = :careful
    }
    else => {}
  }
}

fn Careless.meddle(edit self, meddling: Meddling) {
  match meddling {
    :nothing => {}
    :move_names => @names.reverse()
    :move_names_below => {
      for edit child in @below { child.names.reverse() }
    }
    :move_children => @below.reverse()
    :lose_names => @names.clear()
    :lose_a_child => { _ = @below.pop() }
    :lose_children => @below.clear()
    :lose_nameless_children => @below.retain(child => not child.names.is_empty())
  }
}

// Replaces each item by as many as `copies` says.
pub fn copied<T: Copy + Owned>(items: [T], copies: [Size]) -> List<T> {
  var found = List<T>()
  for at, item in items { found.grow_by(copies[at], copy item) }
  found
}
