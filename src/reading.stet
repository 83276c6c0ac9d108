// When the start of a text reads as some given values, if every decision goes by the next
// character. Each `after` function returns the text that's then left, or none if it doesn't read
// that way. The parser's claims are stated in these terms, and none of this is compiled.

import ./chars { lead }
import ./meaning { gap }
import ./parts { Part, Repeated }
import ./soundness { may_start }
import ./values { Entry, Value, Values }

pub spec fn after(parts: [Part], entries: [Entry], input: [u8]) -> [u8]? {
  if parts.size == 0 {
    return if entries.size == 0 { input } else { none }
  }

  if parts[0] is :literal(text) {
    return after(parts[1..], entries, try after_literal(text, input))
  }

  if entries.size == 0 or parts[0].name() != entries[0].name { return none }
  after(parts[1..], entries[1..], try after_value(parts[0], entries[0].value, input))
}

pub spec fn after_literal(text: [u8], input: [u8]) -> [u8]? {
  if input.starts_with(text) { input[text.size..] } else { none }
}

pub spec fn after_value(part: Part, value: Value, input: [u8]) -> [u8]? {
  match (part, value) {
    (:field(field), _) => field.after(value, input)
    (:optional(option), :optional(none)) if not opens(option.body, input) => input
    (:optional(option), :optional(some(values))) if opens(option.body, input) => {
      after(option.body, values.entries, input)
    }
    (:repeated(repetition), :repeated(items)) => after_items(repetition, items, 0, input)
    else => none
  }
}

// For the items that are left, of which the first is at `index` in the repetition.
pub spec fn after_items(repetition: Repeated, items: [Values], index: Int, input: [u8]) -> [u8]? {
  if takes_item(repetition, index, input) != (items.size > 0) { return none }
  if items.size == 0 { return input }

  item_input = try after_literal(gap(repetition, index), input)
  after_items(
    repetition,
    items[1..],
    index + 1,
    try after(repetition.body, items[0].entries, item_input),
  )
}

pub spec fn takes_item(repetition: Repeated, index: Int, input: [u8]) -> Bool {
  index < repetition.max
    and (index < repetition.min or opens_item(gap(repetition, index), repetition.body, input))
}

pub spec fn opens_item(separator: [u8], body: [Part], input: [u8]) -> Bool {
  if separator.size == 0 { opens(body, input) } else { lead(input) == lead(separator) }
}

pub spec fn opens(parts: [Part], input: [u8]) -> Bool {
  lead(input) is some(c) and may_start(parts, c)
}

pub proof fn after_joins(
  parts: [Part],
  entries: [Entry],
  more_parts: [Part],
  more_entries: [Entry],
  input: [u8],
) {
  claim if after(parts, entries, input) is some(rest) {
    after(parts + more_parts, entries + more_entries, input)
      == after(more_parts, more_entries, rest)
  }

  if parts.size == 0 { return }
  if parts[0] is :literal(text) {
    rest = after_literal(text, input) else return
    after_joins(parts[1..], entries, more_parts, more_entries, rest)
  } else if entries.size > 0 {
    rest = after_value(parts[0], entries[0].value, input) else return
    after_joins(parts[1..], entries[1..], more_parts, more_entries, rest)
  }
}
