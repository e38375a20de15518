// Lets one test try each of the calls that edit a whole document.

import prefixes { Declaration, Node, Problem, Rules }

pub type Call = tidy | remove_unused | rename_clashes | lift_repeated | restyle | gather

// Only restyling uses the style. A random one may be refused, which isn't counted as a failure.
pub fn Call.apply<T: Node>(self, edit document: T, rules: Rules, style: [Declaration] = [])
    fails Problem {
  match self {
    :tidy => prefixes.tidy(edit document, rules)
    :remove_unused => prefixes.remove_unused(edit document, rules)
    :rename_clashes => prefixes.rename_clashes(edit document, rules)
    :lift_repeated => prefixes.lift_repeated(edit document, rules)
    :restyle => {
      _ = prefixes.restyle(edit document, style, rules) catch problem {
        if problem.reason is :bad_style(_) | :pin_clash(_) { return }
        fail problem
      }
    }
    :gather => prefixes.gather(edit document, rules)
  }
}
