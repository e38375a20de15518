// Finds the declaration that each name refers to, in one pass however deep the tree is.
part of outline

// Maps each prefix to the node whose declaration of it is in effect.
pub type Scope = Map<Text, Size>

pub data Resolution {
  // For each name on each node, the node that declares its prefix, if any does.
  sources: List<List<Size?>>,
  // For each node, the declarations further up that its own ones hide.
  hidden: List<Scope>,
}

pub fn Outline.resolve(self) -> Resolution {
  claim result.sources.size == @parents.size and result.hidden.size == @parents.size
  claim every node in 0..@parents.size { @are_sources(node, result.sources[node]) }
  claim every node in 1..@parents.size { @is_hidden_by(node, result.hidden[node]) }

  var scope = Scope(), sources = List<List<Size?>>(), hidden = List<Scope>()
  for node in 0..@parents.size {
    invariant sources.size == node and hidden.size == node
    invariant if node == outside { scope.is_empty() } else { @is_scope_of(node - 1, scope) }
    invariant every done in 0..node { @are_sources(done, sources[done]) }
    invariant every done in 1..node { @is_hidden_by(done, hidden[done]) }

    if node != outside {
      var open: Size = node - 1
      while open > @parents[node] {
        invariant @parents[node] <= open < node and @is_scope_of(open, scope)
        decreases open

        leave(edit scope, @declared[open], hidden[open])
        open = @parents[open]
      }
    }

    hidden.push(enter(edit scope, node, @declared[node]))
    sources.push(@used[node].map(prefix => scope.get(prefix)))
  }

  Resolution { sources, hidden }
}

// Returns the namespace of a name that resolves, given its source.
pub fn Outline.namespace_of(self, source: Size?, prefix: Text) -> read Text {
  @declared[source else panic("an undeclared prefix has been refused already")][prefix]
}

// Returns the first name that doesn't resolve, as its node and its position there.
pub fn Outline.first_undeclared(self) -> (Size, Size)? {
  claim match result {
    some((node, at)) => node < @used.size
      and at < @used[node].size
      and meaning(@parents, @declared, node, @used[node][at]) is none
    none => @resolves_all()
  }

  for node, sources in @resolve().sources {
    if sources.find_where(source => source is none) is some(at) { return (node, at) }
  }

  none
}

// Returns the declarations that names refer to, each as its node and its prefix.
fn Outline.needed(self) -> Set<(Int, Text)> {
  claim every node in 0..@parents.size { @are_among(node, @used[node], result) }
  claim every (source, prefix) in result { @is_used(source, prefix) }

  var needed = Set<(Int, Text)>()
  for node, sources in @resolve().sources {
    for at, prefix in @used[node] {
      invariant every done in 0..node { @are_among(done, @used[done], needed) }
      invariant @are_among(node, @used[node][..at], needed)

      if sources[at] is some(source) { needed.add((source, prefix)) }
    }
  }

  needed
}

// Brings a node's declarations into scope, and returns those that they hide.
fn enter(edit scope: Scope, node: Size, declared: Bindings) -> Scope {
  claim every prefix: Text {
    if declared.has(prefix) {
      scope.get(prefix) == node and result.get(prefix) == (old scope).get(prefix)
    } else {
      scope.get(prefix) == (old scope).get(prefix) and not result.has(prefix)
    }
  }

  var hidden = Scope()
  for prefix, _ in declared {
    if scope.put(prefix, node) is some(outer) { hidden[prefix] = outer }
  }

  hidden
}

// Undoes `enter`.
fn leave(edit scope: Scope, declared: Bindings, hidden: Scope) {
  claim every prefix: Text {
    scope.get(prefix)
      == if declared.has(prefix) { hidden.get(prefix) } else { (old scope).get(prefix) }
  }

  for prefix, _ in declared {
    if hidden.get(prefix) is some(outer) {
      scope[prefix] = outer
    } else {
      scope.swap_remove(prefix)
    }
  }
}
