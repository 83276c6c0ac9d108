// When the start of a text reads as some given values, if every decision goes by the next
// character. Each `after` function returns the text that's then left, or none if it doesn't read
// that way. The parser's claims are stated in these terms, and none of this is compiled.

import ./chars { lead }
import ./meaning { branch_index, gap }
import ./parts { Branch, Part, Repeated, Rest }
import ./sharing { past_next, share_next, whole }
import ./soundness { may_start, rest_may_start }
import ./values { Entry, Value, Values }

pub spec fn after(parts: [Part], entries: [Entry], input: [u8]) -> [u8]? {
  if parts.size == 0 {
    return if entries.size == 0 { input } else { none }
  }

  if parts[0] is :literal(text) {
    return after(parts[1..], entries, try after_literal(text, input))
  }

  if entries.size == 0 or parts[0].name() != entries[0].name { return none }
  after(parts[1..], entries[1..], try after_value(parts[0], entries[0].value, input))
}

pub spec fn after_literal(text: [u8], input: [u8]) -> [u8]? {
  if input.starts_with(text) { input[text.size..] } else { none }
}

pub spec fn after_value(part: Part, value: Value, input: [u8]) -> [u8]? {
  match (part, value) {
    (:field(field), _) => field.after(value, input)
    (:optional(option), :optional(none)) if not opens(option.body, input) => input
    (:optional(option), :optional(some(values))) if opens(option.body, input) => {
      after(option.body, values.entries, input)
    }
    (:repeated(repetition), :repeated(items)) => after_items(repetition, items, 0, input)
    (:alternatives(alternatives), :branch(chosen)) => {
      i = try branch_index(alternatives, chosen.name)
      if not has_no_rival(alternatives.branches, i, input) { return none }
      after(alternatives.branches[i].body, chosen.values.entries, input)
    }
    else => none
  }
}

// For the items that are left, of which the first is at `index` in the repetition.
pub spec fn after_items(repetition: Repeated, items: [Values], index: Int, input: [u8]) -> [u8]? {
  if takes_item(repetition, index, input) != (items.size > 0) { return none }
  if items.size == 0 { return input }

  item_input = try after_literal(gap(repetition, index), input)
  after_items(
    repetition,
    items[1..],
    index + 1,
    try after(repetition.body, items[0].entries, item_input),
  )
}

pub spec fn takes_item(repetition: Repeated, index: Int, input: [u8]) -> Bool {
  index < repetition.max
    and (index < repetition.min or opens_item(gap(repetition, index), repetition.body, input))
}

pub spec fn opens_item(separator: [u8], body: [Part], input: [u8]) -> Bool {
  if separator.size == 0 { opens(body, input) } else { lead(input) == lead(separator) }
}

pub spec fn opens(parts: [Part], input: [u8]) -> Bool {
  lead(input) is some(c) and may_start(parts, c)
}

pub spec fn has_no_rival(branches: [Branch], i: Int, input: [u8]) -> Bool {
  0 <= i < branches.size and every j in 0..branches.size {
    j == i or not is_rival(whole(branches[j]), whole(branches[i]), input)
  }
}

// Whether, once what the two branches share has been read, the next character picks `other`.
pub spec fn is_rival(other: Rest, own: Rest, input: [u8]) -> Bool {
  decreases (own.parts.size, own.text.size)

  if not share_next(own, other) { return opens_rest(other, input) }
  is_rival(past_next(other), past_next(own), input[next_size(own, input)..])
}

// How much of `input` the next character or field of a branch takes.
pub spec fn next_size(rest: Rest, input: [u8]) -> Int {
  claim 0 <= result <= input.size

  if rest.text.size > 0 { return min(utf8_width(rest.text[0]), input.size) }
  if rest.parts.first() is some(:field(field)) { field.reach(input) } else { 0 }
}

pub spec fn opens_rest(rest: Rest, input: [u8]) -> Bool {
  lead(input) is some(c) and rest_may_start(rest, c)
}

pub spec fn after_rest(rest: Rest, entries: [Entry], input: [u8]) -> [u8]? {
  after(rest.parts, entries, try after_literal(rest.text, input))
}

pub proof fn after_joins(
  parts: [Part],
  entries: [Entry],
  more_parts: [Part],
  more_entries: [Entry],
  input: [u8],
) {
  claim if after(parts, entries, input) is some(rest) {
    after(parts + more_parts, entries + more_entries, input)
      == after(more_parts, more_entries, rest)
  }

  if parts.size == 0 { return }
  if parts[0] is :literal(text) {
    rest = after_literal(text, input) else return
    after_joins(parts[1..], entries, more_parts, more_entries, rest)
  } else if entries.size > 0 {
    rest = after_value(parts[0], entries[0].value, input) else return
    after_joins(parts[1..], entries[1..], more_parts, more_entries, rest)
  }
}
