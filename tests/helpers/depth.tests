// Makes trees that reach the depth where nodes are detached from their children to be edited.

import prefixes { Node }
import random

// The README promises that a node in this many levels always finds its children. The number isn't
// taken from the code, so that a change there shows.
pub const promised_levels = 256

// Returns a tree that has this one at the end of a chain of copies of `link`.
pub fn buried<T: Node + Copy>(take node: T, depth: Int, link: T) -> T {
  var chain = node
  for _ in 0..depth {
    var below: List<T> = [replace(edit chain, copy link)]
    chain.edit_children((edit children) => { children = below.take() })
  }

  chain
}

// A random tree that's buried this deep is shallow, or near the limit on either side of it.
pub fn random_depth(edit rng: random.Rng) -> Int {
  if rng.below(2) == 0 { 0 } else { promised_levels - 5 + rng.below(8) }
}
