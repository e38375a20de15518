// Says which styles are good, and what holds of one that has been checked.
part of style

pub spec fn is_good(pairs: [Declaration], built_in: Map<Text, Text>) -> Bool {
  every pair in pairs { not is_bad_pair(pair, pairs, built_in) }
}

pub spec fn is_at_fault(pairs: [Declaration], built_in: Map<Text, Text>, prefix: Text) -> Bool {
  any pair in pairs { pair.prefix == prefix and is_bad_pair(pair, pairs, built_in) }
}

// No style may have the pair, or this one has another that shares just its prefix or its namespace.
pub spec fn is_bad_pair(
  pair: Declaration,
  pairs: [Declaration],
  built_in: Map<Text, Text>,
) -> Bool {
  is_forbidden(pair, built_in) or any other in pairs {
    (other.prefix == pair.prefix) != (other.namespace == pair.namespace)
  }
}

pub spec fn is_forbidden(pair: Declaration, built_in: Map<Text, Text>) -> Bool {
  pair.prefix.is_empty()
    or any prefix, namespace in built_in { prefix == pair.prefix or namespace == pair.namespace }
}

pub spec fn Style.has_just(self, pairs: [Declaration]) -> Bool {
  (every pair in pairs { @prefixes.get(pair.namespace) == pair.prefix })
    and every namespace, prefix in @prefixes {
      any pair in pairs { pair.prefix == prefix and pair.namespace == namespace }
    }
}

// The style leaves alone whatever is built in, and `reserved` is that and the pins.
pub spec fn Style.suits(
  self,
  built_in: Map<Text, Text>,
  pinned: Set<Text>,
  reserved: Set<Text>,
) -> Bool {
  (every prefix: Text {
    reserved.has(prefix) == (pinned.has(prefix) or built_in.has(prefix))
  })
    and (every _, prefix in @prefixes { not built_in.has(prefix) })
    and every _, namespace in built_in { not @prefixes.has(namespace) }
}

// The style has this pair, or neither its prefix nor its namespace.
pub spec fn Style.allows(self, prefix: Text, namespace: Text) -> Bool {
  every its_namespace, its_prefix in @prefixes {
    (its_prefix == prefix) == (its_namespace == namespace)
  }
}
