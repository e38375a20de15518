import prefixes { Rules, lift_repeated, rename_clashes }
import random
import ./helpers/model { random_rules, random_tree, views }
import ./helpers/sample { Sample, pinning, tree }

fn lifted(text: Str, rules: Rules = Rules {}) -> Sample {
  var document = tree(text)
  lift_repeated(edit document, rules)
  document
}

test "repeated declarations go to their nearest common ancestor, and no higher" {
  expect lifted("(((a=X a) ((a=X a))) (b=Y b))") == tree("((a=X (a) ((a))) (b=Y b))")
  expect lifted("(((a=X a) (a=X a)) (a=X a))") == tree("(a=X ((a) (a)) (a))")
}

test "a declaration that repeats an ancestor's, a built-in one or its own node's is dropped" {
  expect lifted("((a=X (a=X a)))") == tree("((a=X (a)))")
  expect lifted("(a=X a=X a)") == tree("(a=X a)")
  expect lifted("((a=X a) (a=X a))", Rules { built_in: Map.of_pairs([("a", "X")]) })
    == tree("((a) (a))")
}

test "a prefix with two meanings isn't lifted, since it could capture a name" {
  expect lifted("(a=Y (a (a=X a) (a=X a (a=X a))))") == tree("(a=Y (a (a=X a) (a=X a (a))))")
  expect lifted("(a=X (a=Y (a=X a)))") == tree("(a=X (a=Y (a=X a)))")
}

test "a pinned prefix stays on each node that declares it" {
  expect lifted("((a=X (a=X a)) (a=X a))", pinning("a")) == tree("((a=X (a=X a)) (a=X a))")
}

test "a node that can't declare is passed over" {
  expect lifted("(((! (a=X a) (a=X a))))") == tree("((a=X (! (a) (a))))")
}

test "if no common ancestor can declare, each branch is lifted by itself" {
  expect lifted("(! ((a=X a) (a=X a)) (a=X a) ((a=X a) (a=X a)))")
    == tree("(! (a=X (a) (a)) (a=X a) (a=X (a) (a)))")
}

test "in a random tree, no lower node could hold a lifted declaration" (seed: u64) {
  var rng = random.new(seed)
  rules = random_rules(edit rng)
  var document = random_tree(edit rng, rules)
  if rng.below(2) == 0 { rename_clashes(edit document, rules) }

  before = views(document, rules)
  lift_repeated(edit document, rules)
  for at, home in views(document, rules) {
    for each in home.declared.filter(each => not before[at].declares(each.prefix)) {
      merged = before.filter(view => view.is_under(home.path) and view.declares(each.prefix))
      nearest = before.last_where(
        holder => not holder.is_bare and merged.all(view => view.is_under(holder.path))
      )

      expect merged.size >= 2 and nearest?.path == home.path
    }
  }
}
