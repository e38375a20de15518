// Checks the pairs that a user gives as a style.

part promises/style

import ../prefixes { Declaration, Problem }

// Maps each of its namespaces to the prefix that the user wants for it.
pub type Style { pub readonly prefixes: Map<Text, Text> }
  claim every namespace, prefix in @prefixes {
    not prefix.is_empty() and every other, its_prefix in @prefixes {
      if its_prefix == prefix { other == namespace }
    }
  }

pub fn Style.empty() -> Style { Style { prefixes: Map() } }

// Fails at the first pair that makes the style bad.
pub fn Style.of(pairs: [Declaration], built_in: Map<Text, Text>) -> Style fails Problem {
  claim if succeeds { is_good(pairs, built_in) and result.has_just(pairs) }
  claim if fails Problem { path, reason } {
    path.is_empty() and reason is :bad_style(prefix) and is_at_fault(pairs, built_in, prefix)
  }

  built_in_namespaces = Set.of(built_in.values())
  var prefixes = Map<Text, Text>(), taken = Set<Text>()
  for at, Declaration { prefix, namespace } in pairs {
    invariant every pair in pairs[..at] {
      prefixes.get(pair.namespace) == pair.prefix and not is_forbidden(pair, built_in)
    }

    invariant every its_namespace, its_prefix in prefixes {
      taken.has(its_prefix)
        and (any pair in pairs[..at] {
          pair.prefix == its_prefix and pair.namespace == its_namespace
        })
        and every other, others_prefix in prefixes {
          if others_prefix == its_prefix { other == its_namespace }
        }
    }

    invariant every its_prefix in taken {
      any pair in pairs[..at] { pair.prefix == its_prefix }
    }

    if prefixes.get(namespace) == prefix { continue }
    if prefix.is_empty()
        or built_in.has(prefix)
        or built_in_namespaces.has(namespace)
        or taken.has(prefix)
        or prefixes.has(namespace) {
      fail Problem { path: [], reason: :bad_style(prefix) }
    }

    prefixes[namespace] = prefix
    taken.add(prefix)
  }

  Style { prefixes }
}
