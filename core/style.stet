// Checks the pairs that a user gives as a style.

import ../prefixes { Declaration, Problem }

// Maps each of its namespaces to the prefix that the user wants for it.
pub type Style { pub readonly prefixes: Map<Text, Text> }

// Fails at the first pair that makes the style bad.
pub fn Style.of(pairs: [Declaration], built_in: Map<Text, Text>) -> Style fails Problem {
  built_in_namespaces = Set.of(built_in.values())
  var prefixes = Map<Text, Text>(), taken = Set<Text>()
  for Declaration { prefix, namespace } in pairs {
    if prefixes.get(namespace) == prefix { continue }
    if prefix.is_empty()
        or built_in.has(prefix)
        or built_in_namespaces.has(namespace)
        or taken.has(prefix)
        or prefixes.has(namespace) {
      fail Problem { path: [], reason: :bad_style(prefix) }
    }

    prefixes[namespace] = prefix
    taken.add(prefix)
  }

  Style { prefixes }
}
