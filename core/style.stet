// Checks the pairs that a user gives as a style.

import ../prefixes { Declaration, Problem }

// Maps each of its namespaces to the prefix that the user wants for it.
pub type Style { pub readonly prefixes: Map<Text, Text> }
  claim every namespace, prefix in @prefixes {
    not prefix.is_empty() and every other, its_prefix in @prefixes {
      if its_prefix == prefix { other == namespace }
    }
  }

// Fails at the first pair that makes the style bad.
pub fn Style.of(pairs: [Declaration], built_in: Map<Text, Text>) -> Style fails Problem {
  claim if succeeds { is_good(pairs, built_in) and result.has_just(pairs) }
  claim if fails Problem { path, reason } {
    path.is_empty() and reason is :bad_style(prefix) and is_at_fault(pairs, built_in, prefix)
  }

  built_in_namespaces = Set.of(built_in.values())
  var prefixes = Map<Text, Text>(), taken = Set<Text>()
  for at, Declaration { prefix, namespace } in pairs {
    invariant every pair in pairs[..at] {
      prefixes.get(pair.namespace) == pair.prefix and not is_forbidden(pair, built_in)
    }

    invariant every its_namespace, its_prefix in prefixes {
      taken.has(its_prefix)
        and (any pair in pairs[..at] {
          pair.prefix == its_prefix and pair.namespace == its_namespace
        })
        and every other, others_prefix in prefixes {
          if others_prefix == its_prefix { other == its_namespace }
        }
    }

    invariant every its_prefix in taken {
      any pair in pairs[..at] { pair.prefix == its_prefix }
    }

    if prefixes.get(namespace) == prefix { continue }
    if prefix.is_empty()
        or built_in.has(prefix)
        or built_in_namespaces.has(namespace)
        or taken.has(prefix)
        or prefixes.has(namespace) {
      fail Problem { path: [], reason: :bad_style(prefix) }
    }

    prefixes[namespace] = prefix
    taken.add(prefix)
  }

  Style { prefixes }
}

// The claims are written in terms of these definitions, which are never compiled.

pub spec fn is_good(pairs: [Declaration], built_in: Map<Text, Text>) -> Bool {
  every pair in pairs { not is_bad_pair(pair, pairs, built_in) }
}

pub spec fn is_at_fault(pairs: [Declaration], built_in: Map<Text, Text>, prefix: Text) -> Bool {
  any pair in pairs { pair.prefix == prefix and is_bad_pair(pair, pairs, built_in) }
}

// No style may have the pair, or this one has another that shares just its prefix or its namespace.
pub spec fn is_bad_pair(
  pair: Declaration,
  pairs: [Declaration],
  built_in: Map<Text, Text>,
) -> Bool {
  is_forbidden(pair, built_in) or any other in pairs {
    (other.prefix == pair.prefix) != (other.namespace == pair.namespace)
  }
}

pub spec fn is_forbidden(pair: Declaration, built_in: Map<Text, Text>) -> Bool {
  pair.prefix.is_empty()
    or any prefix, namespace in built_in { prefix == pair.prefix or namespace == pair.namespace }
}

pub spec fn Style.has_just(self, pairs: [Declaration]) -> Bool {
  (every pair in pairs { @prefixes.get(pair.namespace) == pair.prefix })
    and every namespace, prefix in @prefixes {
      any pair in pairs { pair.prefix == prefix and pair.namespace == namespace }
    }
}

// The style leaves alone whatever is built in, and `reserved` is that and the pins.
pub spec fn Style.suits(
  self,
  built_in: Map<Text, Text>,
  pinned: Set<Text>,
  reserved: Set<Text>,
) -> Bool {
  (every prefix: Text {
    reserved.has(prefix) == (pinned.has(prefix) or built_in.has(prefix))
  })
    and (every _, prefix in @prefixes { not built_in.has(prefix) })
    and every _, namespace in built_in { not @prefixes.has(namespace) }
}

// The style has this pair, or neither its prefix nor its namespace.
pub spec fn Style.allows(self, prefix: Text, namespace: Text) -> Bool {
  every its_namespace, its_prefix in @prefixes {
    (its_prefix == prefix) == (its_namespace == namespace)
  }
}
