// Why the order of branches doesn't matter, to the rule or to what a template means.

import ../meaning {
  branch_index, fit, gap, items_text, spells, spells_items, spells_value, text_of, value_fits,
  value_text,
}
import ../parts { Branch, Part, Repeated, Rest }
import ../sharing { at_fork, past_next, normalised, share_next, whole }
import ../soundness {
  are_told_apart, clashes, fork_continues, fork_is_settled, have_distinct_names, is_sound,
  items_clash, may_be_empty, may_continue, may_end, may_start, part_is_sound, part_may_be_empty,
  part_may_continue, part_may_start, rest_may_start, some_fork_continues,
}
import ../values { Entry, Value, Values }
import ./round_trip { first_cut, item_cut }

// Whether the two lists are the same but for the order of branches, at any depth.
pub spec fn reordered(a: [Part], b: [Part]) -> Bool {
  a.size == b.size and every i in 0..a.size { part_reordered(a[i], b[i]) }
}

spec fn part_reordered(a: Part, b: Part) -> Bool {
  match (a, b) {
    (:optional(x), :optional(y)) => x.name == y.name and reordered(x.body, y.body)
    (:repeated(x), :repeated(y)) => {
      (x.name, x.separator, x.min, x.max) == (y.name, y.separator, y.min, y.max)
        and reordered(x.body, y.body)
    }
    (:alternatives(x), :alternatives(y)) => {
      x.name == y.name
        and is_permutation(x.branches.map(p => p.name), y.branches.map(q => q.name))
        and (every p in x.branches {
          any q in y.branches { p.name == q.name and reordered(p.body, q.body) }
        })
        and every q in y.branches {
          any p in x.branches { p.name == q.name and reordered(p.body, q.body) }
        }
    }
    else => a == b
  }
}

// ## `reordered` means what it says

pub proof fn is_reflexive(parts: [Part]) {
  claim reordered(parts, parts)

  prove every i in 0..parts.size { part_reordered(parts[i], parts[i]) } by {
    part_is_reflexive(parts[i])
  }
}

proof fn part_is_reflexive(part: Part) {
  claim part_reordered(part, part)

  // By induction, it holds for each body inside the part.
  match part {
    :optional(option) => is_reflexive(option.body)
    :repeated(repetition) => is_reflexive(repetition.body)
    :alternatives(all) => {
      prove every p in all.branches { reordered(p.body, p.body) } by { is_reflexive(p.body) }
    }
    else => {}
  }
}

pub proof fn is_symmetric(a: [Part], b: [Part]) {
  require reordered(a, b)

  claim reordered(b, a)

  prove every i in 0..a.size { part_reordered(b[i], a[i]) } by { part_is_symmetric(a[i], b[i]) }
}

proof fn part_is_symmetric(a: Part, b: Part) {
  require part_reordered(a, b)

  claim part_reordered(b, a)

  // By induction, it holds for each body inside the part.
  match (a, b) {
    (:optional(x), :optional(y)) => is_symmetric(x.body, y.body)
    (:repeated(x), :repeated(y)) => is_symmetric(x.body, y.body)
    (:alternatives(x), :alternatives(y)) => {
      prove every p in x.branches {
        every q in y.branches {
          if reordered(p.body, q.body) { reordered(q.body, p.body) }
        }
      } by {
        is_symmetric(p.body, q.body)
      }
    }
    else => {}
  }
}

// ## Looking ahead

proof fn same_starts(a: [Part], b: [Part], c: Char) {
  require reordered(a, b)

  claim may_be_empty(a) == may_be_empty(b) and may_start(a, c) == may_start(b, c)

  if a.size == 0 { return }
  same_starts(a[1..], b[1..], c)
  same_part_starts(a[0], b[0], c)
}

proof fn same_part_starts(a: Part, b: Part, c: Char) {
  require part_reordered(a, b)

  claim part_may_be_empty(a) == part_may_be_empty(b)
    and part_may_start(a, c) == part_may_start(b, c)

  // By induction, it holds for each body inside the part.
  match (a, b) {
    (:optional(x), :optional(y)) => same_starts(x.body, y.body, c)
    (:repeated(x), :repeated(y)) => same_starts(x.body, y.body, c)
    (:alternatives(x), :alternatives(y)) => {
      prove every p in x.branches {
        every q in y.branches {
          if reordered(p.body, q.body) { may_start(p.body, c) == may_start(q.body, c) }
        }
      } by {
        same_starts(p.body, q.body, c)
      }
    }
    else => {}
  }
}

spec fn rest_reordered(a: Rest, b: Rest) -> Bool {
  a.text == b.text and reordered(a.parts, b.parts)
}

proof fn normalising_keeps_reordered(a: Rest, b: Rest) {
  require rest_reordered(a, b)

  decreases a.parts.size

  claim rest_reordered(normalised(a), normalised(b))

  if a.text.size == 0 and a.parts.first() is some(:literal(text)) {
    normalising_keeps_reordered(
      Rest { text, parts: a.parts[1..] },
      Rest { text, parts: b.parts[1..] },
    )
  }
}

proof fn same_next(a: Rest, b: Rest) {
  require rest_reordered(a, b)

  claim rest_reordered(past_next(a), past_next(b))

  if a.text.size > 0 {
    text = a.text[utf8_width(a.text[0])..]
    normalising_keeps_reordered(Rest { ..a, text }, Rest { ..b, text })
  } else if a.parts.size > 0 {
    normalising_keeps_reordered(
      Rest { ..a, parts: a.parts[1..] },
      Rest { ..b, parts: b.parts[1..] },
    )
  }
}

proof fn same_fork(a: Rest, b: Rest, other_a: Rest, other_b: Rest) {
  require rest_reordered(a, b), rest_reordered(other_a, other_b)

  decreases (a.parts.size, a.text.size)

  claim rest_reordered(at_fork(a, other_a), at_fork(b, other_b))

  if not share_next(a, other_a) { return }
  same_next(a, b)
  same_next(other_a, other_b)  // Both branches take the step, in either order.
  same_fork(past_next(a), past_next(b), past_next(other_a), past_next(other_b))
}

// For two branches `p` and `r`, which have been reordered inside as `q` and `s`.
proof fn same_ways_on(p: Branch, q: Branch, r: Branch, s: Branch) {
  require reordered(p.body, q.body), reordered(r.body, s.body)

  spec a = at_fork(whole(p), whole(r))
  spec b = at_fork(whole(q), whole(s))

  claim may_end(a) == may_end(b) and every c: Char { rest_may_start(a, c) == rest_may_start(b, c) }

  normalising_keeps_reordered(Rest { text: "", parts: p.body }, Rest { text: "", parts: q.body })
  normalising_keeps_reordered(Rest { text: "", parts: r.body }, Rest { text: "", parts: s.body })
  same_fork(whole(p), whole(q), whole(r), whole(s))
  same_starts(a.parts, b.parts, 'a')
}

// ## The rule

pub proof fn still_sound(a: [Part], b: [Part]) {
  require reordered(a, b), is_sound(a)

  claim is_sound(b) and every c: Char {
    if may_continue(b, c) { may_continue(a, c) }
  }

  if a.size == 0 { return }
  still_sound(a[1..], b[1..])
  part_still_sound(a[0], b[0])
  same_starts(a[1..], b[1..], 'a')

  prove not clashes(b[0], b[1..])
  prove every i in 0..a.size { a[i].name() == b[i].name() }
}

proof fn part_still_sound(a: Part, b: Part) {
  require part_reordered(a, b), part_is_sound(a)

  claim part_is_sound(b) and every c: Char {
    if part_may_continue(b, c) { part_may_continue(a, c) }
  }

  match (a, b) {
    (:optional(x), :optional(y)) => body_still_sound(x.body, y.body)
    (:repeated(x), :repeated(y)) => body_still_sound(x.body, y.body)
    (:alternatives(x), :alternatives(y)) => {
      prove every p in x.branches {
        every q in y.branches {
          if reordered(p.body, q.body) { body_is_as_good(p.body, q.body) }
        }
      }

      names_still_distinct(x.branches, y.branches)
      forks_still_settled(x.branches, y.branches)
    }
    else => {}
  }
}

spec fn body_is_as_good(a: [Part], b: [Part]) -> Bool {
  is_sound(b) and may_be_empty(a) == may_be_empty(b) and every c: Char {
    may_start(a, c) == may_start(b, c) and if may_continue(b, c) { may_continue(a, c) }
  }
}

proof fn body_still_sound(a: [Part], b: [Part]) {
  require reordered(a, b), is_sound(a)

  claim body_is_as_good(a, b)

  still_sound(a, b)
  same_starts(a, b, 'a')
}

proof fn names_still_distinct(a: [Branch], b: [Branch]) {
  require have_distinct_names(a), is_permutation(a.map(p => p.name), b.map(q => q.name))

  claim have_distinct_names(b) and a.size == b.size
}

proof fn forks_still_settled(a: [Branch], b: [Branch]) {
  require are_told_apart(a), have_distinct_names(b)
  require every q in b {
    any p in a { p.name == q.name and reordered(p.body, q.body) }
  }

  claim are_told_apart(b) and every c: Char {
    if some_fork_continues(b, c) { some_fork_continues(a, c) }
  }

  prove every i in 0..b.size {
    every j in 0..b.size {
      if i != j {
        fork_is_settled(whole(b[i]), whole(b[j])) and every c: Char {
          if fork_continues(whole(b[i]), whole(b[j]), c) { some_fork_continues(a, c) }
        }
      }
    }
  } by {
    if a.find_where(p => p.name == b[i].name and reordered(p.body, b[i].body)) is some(k)
        and a.find_where(p => p.name == b[j].name and reordered(p.body, b[j].body)) is some(l) {
      same_ways_on(a[k], b[i], a[l], b[j])
      same_ways_on(a[l], b[j], a[k], b[i])
      prove k != l and fork_is_settled(whole(a[k]), whole(a[l]))
    }
  }
}

// ## What's printed and read

pub proof fn same_text(a: [Part], b: [Part], entries: [Entry]) {
  require reordered(a, b), is_sound(a), fit(a, entries)

  claim fit(b, entries) and text_of(b, entries) == text_of(a, entries)

  if a.size == 0 { return }
  if a[0] is :literal(_) {
    same_text(a[1..], b[1..], entries)
    return
  }

  same_value_text(a[0], b[0], entries[0].value)
  same_text(a[1..], b[1..], entries[1..])
}

proof fn same_value_text(a: Part, b: Part, value: Value) {
  require part_reordered(a, b), part_is_sound(a), value_fits(a, value)

  claim value_fits(b, value) and value_text(b, value) == value_text(a, value)

  // Since names differ, a branch's name finds the same branch in either order.
  match (a, b, value) {
    (:optional(x), :optional(y), :optional(some(values))) =>
      same_text(x.body, y.body, values.entries)
    (:repeated(x), :repeated(y), :repeated(items)) => same_items_text(x, y, items, 0)
    (:alternatives(x), :alternatives(y), :branch(chosen)) => {
      i = branch_index(x, chosen.name) else return
      j = branch_index(y, chosen.name) else return
      same_text(x.branches[i].body, y.branches[j].body, chosen.values.entries)
    }
    else => {}
  }
}

proof fn same_items_text(a: Repeated, b: Repeated, items: [Values], index: Int) {
  require reordered(a.body, b.body),
    a.separator == b.separator,
    is_sound(a.body),
    0 <= index <= items.size
  require every item in items { fit(a.body, item.entries) }

  claim items_text(b, items, index) == items_text(a, items, index)
  claim every i in index..items.size { fit(b.body, items[i].entries) }

  if index == items.size { return }
  same_text(a.body, b.body, items[index].entries)
  same_items_text(a, b, items, index + 1)
}

pub proof fn same_spelling(a: [Part], b: [Part], entries: [Entry], text: [u8]) {
  require reordered(a, b), is_sound(a), spells(a, entries, text)

  claim spells(b, entries, text)

  if a.size == 0 { return }
  if a[0] is :literal(literal) {
    same_spelling(a[1..], b[1..], entries, text[literal.size..])
    return
  }

  cut = first_cut(a, entries, text)
  same_value_spelling(a[0], b[0], entries[0].value, text[..cut])
  same_spelling(a[1..], b[1..], entries[1..], text[cut..])
}

proof fn same_value_spelling(a: Part, b: Part, value: Value, text: [u8]) {
  require part_reordered(a, b), part_is_sound(a), spells_value(a, value, text)

  claim spells_value(b, value, text)

  // Since names differ, a branch's name finds the same branch in either order.
  match (a, b, value) {
    (:optional(x), :optional(y), :optional(some(values))) =>
      same_spelling(x.body, y.body, values.entries, text)
    (:repeated(x), :repeated(y), :repeated(items)) => same_items_spelling(x, y, items, 0, text)
    (:alternatives(x), :alternatives(y), :branch(chosen)) => {
      i = branch_index(x, chosen.name) else return
      j = branch_index(y, chosen.name) else return
      same_spelling(x.branches[i].body, y.branches[j].body, chosen.values.entries, text)
    }
    else => {}
  }
}

proof fn same_items_spelling(a: Repeated, b: Repeated, items: [Values], index: Int, text: [u8]) {
  require reordered(a.body, b.body), a.separator == b.separator, is_sound(a.body), index >= 0
  require spells_items(a, items, index, text)

  claim spells_items(b, items, index, text)

  if items.size == 0 { return }
  cut = item_cut(a, items, index, text)
  same_spelling(a.body, b.body, items[0].entries, text[gap(a, index).size..cut])
  same_items_spelling(a, b, items[1..], index + 1, text[cut..])
}
