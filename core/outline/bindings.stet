// The declarations of one node, or those that are in scope on it.
part of outline

// Maps each prefix to its namespace.
pub type Bindings = Map<Text, Text>

pub fn declare_all(edit bindings: Bindings, more: Bindings) {
  claim every prefix: Text {
    bindings.get(prefix) == (more.get(prefix) else (old bindings).get(prefix))
  }

  for prefix, namespace in more { bindings[prefix] = namespace }
}

// Like `retain`, but the prover can see that it leaves a map untouched if it removes nothing.
fn keep_only(edit bindings: Bindings, is_kept: pure fn(Text, Text) -> Bool) {
  if not bindings.all(is_kept) { bindings.retain(is_kept) }
}
