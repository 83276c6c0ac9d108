// The rule that a template has to meet. The checker claims to accept just the templates that meet
// it, and none of this is compiled. It mustn't call the checker's code, or a slip there would
// change the rule too.

import ./chars { lead }
import ./parts { Branch, Part, Repeated, Rest }
import ./sharing { at_fork, whole }

// No character can both continue a part and start what follows it, at any depth.
pub spec fn is_sound(parts: [Part]) -> Bool {
  (every part in parts { part_is_sound(part) })
    and (every i in 0..parts.size { not clashes(parts[i], parts[i + 1..]) })
    and has_distinct_names(parts)
}

pub spec fn part_is_sound(part: Part) -> Bool {
  match part {
    :literal(_) => true
    :field(field) => field.is_sound()
    :optional(option) => is_sound(option.body) and not may_be_empty(option.body)
    :repeated(repetition) => {
      0 <= repetition.min <= repetition.max
        and repetition.max > 0
        and is_sound(repetition.body)
        and not may_be_empty(repetition.body)
        and not items_clash(repetition)
    }
    :alternatives(alternatives) => {
      alternatives.branches.size > 0
        and (every branch in alternatives.branches {
          is_sound(branch.body) and not may_be_empty(branch.body)
        })
        and have_distinct_names(alternatives.branches)
        and are_told_apart(alternatives.branches)
    }
  }
}

pub spec fn have_distinct_names(branches: [Branch]) -> Bool {
  every i in 0..branches.size {
    every j in 0..i { branches[i].name != branches[j].name }
  }
}

pub spec fn clashes(part: Part, following: [Part]) -> Bool {
  any c: Char { part_may_continue(part, c) and may_start(following, c) }
}

pub spec fn items_clash(repetition: Repeated) -> Bool {
  repetition.max != 1 and any c: Char {
    may_continue(repetition.body, c) and may_start_later_item(repetition, c)
  }
}

pub spec fn has_distinct_names(parts: [Part]) -> Bool {
  every i in 0..parts.size {
    every j in 0..i {
      parts[i].name() is none or parts[i].name() != parts[j].name()
    }
  }
}

pub spec fn may_be_empty(parts: [Part]) -> Bool {
  every part in parts { part_may_be_empty(part) }
}

pub spec fn part_may_be_empty(part: Part) -> Bool {
  match part {
    :literal(text) => text.size == 0
    :field(field) => field.may_be_empty()
    :optional(_) => true
    :repeated(repetition) => repetition.min == 0
    :alternatives(_) => false
  }
}

// Whether a text of the parts may start with `c`.
pub spec fn may_start(parts: [Part], c: Char) -> Bool {
  parts.size > 0
    and (part_may_start(parts[0], c) or part_may_be_empty(parts[0]) and may_start(parts[1..], c))
}

pub spec fn part_may_start(part: Part, c: Char) -> Bool {
  match part {
    :literal(text) => lead(text) == c
    :field(field) => field.may_start(c)
    :optional(option) => may_start(option.body, c)
    :repeated(repetition) => may_start(repetition.body, c)
    :alternatives(alternatives) => any branch in alternatives.branches { may_start(branch.body, c) }
  }
}

pub spec fn may_start_later_item(repetition: Repeated, c: Char) -> Bool {
  if repetition.separator.size > 0 {
    lead(repetition.separator) == c
  } else {
    may_start(repetition.body, c)
  }
}

// Whether `c`, coming right after a whole text of the parts, may be read as more of them.
pub spec fn may_continue(parts: [Part], c: Char) -> Bool {
  parts.size > 0
    and (may_continue(parts[1..], c) or may_be_empty(parts[1..]) and part_may_continue(parts[0], c))
}

pub spec fn part_may_continue(part: Part, c: Char) -> Bool {
  match part {
    :literal(_) => false
    :field(field) => field.may_continue(c)
    :optional(option) => may_start(option.body, c) or may_continue(option.body, c)
    :repeated(repetition) => {
      may_continue(repetition.body, c)
        or repetition.min == 0 and may_start(repetition.body, c)
        or repetition.max > max(repetition.min, 1) and may_start_later_item(repetition, c)
    }
    :alternatives(alternatives) => {
      (any branch in alternatives.branches { may_continue(branch.body, c) })
        or some_fork_continues(alternatives.branches, c)
    }
  }
}

// ## Where branches fork

pub spec fn are_told_apart(branches: [Branch]) -> Bool {
  every i in 0..branches.size {
    every j in 0..branches.size {
      i == j or fork_is_settled(whole(branches[i]), whole(branches[j]))
    }
  }
}

pub spec fn fork_is_settled(a: Rest, b: Rest) -> Bool { differ_next(at_fork(a, b), at_fork(b, a)) }

// No character may start both, and they may not both end.
pub spec fn differ_next(a: Rest, b: Rest) -> Bool {
  not (may_end(a) and may_end(b))
    and every c: Char { not (rest_may_start(a, c) and rest_may_start(b, c)) }
}

pub spec fn some_fork_continues(branches: [Branch], c: Char) -> Bool {
  any i in 0..branches.size {
    any j in 0..branches.size {
      i != j and fork_continues(whole(branches[i]), whole(branches[j]), c)
    }
  }
}

// Whether `a` may end where they fork, and `b` may go on from there with `c`.
pub spec fn fork_continues(a: Rest, b: Rest, c: Char) -> Bool {
  may_end(at_fork(a, b)) and rest_may_start(at_fork(b, a), c)
}

pub spec fn may_end(rest: Rest) -> Bool { rest.text.size == 0 and may_be_empty(rest.parts) }

pub spec fn rest_may_start(rest: Rest, c: Char) -> Bool {
  if rest.text.size > 0 { lead(rest.text) == c } else { may_start(rest.parts, c) }
}
