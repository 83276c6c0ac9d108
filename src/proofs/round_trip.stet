// Why the text of a sound template reads as the values that it was printed from.
//
// The induction is over the template. It allows any text after the printed one, as long as its
// first character can't continue the parts. Soundness says that this holds inside the template.

import ../chars { lead, text_has_lead }
import ../fields
import ../meaning { fit, gap, items_text, text_of, value_fits, value_text }
import ../parts { Part, Repeated }
import ../reading { after, after_items, after_value, opens, opens_item }
import ../soundness {
  clashes, is_sound, may_be_empty, may_continue, may_start_later_item, part_is_sound,
  part_may_be_empty, part_may_continue, part_may_start,
}
import ../values { Entry, Value, Values }

pub proof fn parts_read_back(parts: [Part], entries: [Entry], rest: [u8]) {
  require is_sound(parts), fit(parts, entries)
  require not (lead(rest) is some(c) and may_continue(parts, c))

  claim after(parts, entries, text_of(parts, entries) + rest) == rest

  if parts.size == 0 { return }
  if parts[0] is :literal(_) {
    parts_read_back(parts[1..], entries, rest)
    return
  }

  following = text_of(parts[1..], entries[1..])
  parts_read_back(parts[1..], entries[1..], rest)
  text_is_foreseen(parts[1..], entries[1..], rest)

  // What comes after the first part either starts the other parts or is `rest`, so it can't
  // continue the first part.
  prove not clashes(parts[0], parts[1..])
  value_reads_back(parts[0], entries[0].value, following + rest)
}

proof fn value_reads_back(part: Part, value: Value, rest: [u8]) {
  require part_is_sound(part), value_fits(part, value)
  require not (lead(rest) is some(c) and part_may_continue(part, c))

  claim after_value(part, value, value_text(part, value) + rest) == rest

  if part is :field(field) {
    fields.printed_is_spelling(field, value)
    fields.spelling_reads_back(field, value, field.spelling(value), rest)
  }

  if part is :optional(option) and value is :optional(some(values)) {
    text_is_foreseen(option.body, values.entries, rest)
    parts_read_back(option.body, values.entries, rest)
  }

  if part is :repeated(repetition) and value is :repeated(items) {
    items_read_back(repetition, items, 0, rest)
  }
}

proof fn items_read_back(repetition: Repeated, items: [Values], index: Int, rest: [u8]) {
  require part_is_sound(:repeated(repetition)), 0 <= index <= items.size
  require repetition.min <= items.size <= repetition.max
  require every item in items { fit(repetition.body, item.entries) }
  require not (lead(rest) is some(c) and part_may_continue(:repeated(repetition), c))

  claim after_items(repetition, items, index, items_text(repetition, items, index) + rest) == rest

  if repetition.separator.size > 0 { text_has_lead(repetition.separator.bytes) }
  if index == items.size { return }

  following = items_text(repetition, items, index + 1) + rest
  items_read_back(repetition, items, index + 1, rest)
  item_is_foreseen(repetition, items, index, rest)
  if index + 1 < items.size { item_is_foreseen(repetition, items, index + 1, rest) }
  parts_read_back(repetition.body, items[index].entries, following)
}

// ## The lookahead allows for every text

proof fn text_is_foreseen(parts: [Part], entries: [Entry], rest: [u8]) {
  require is_sound(parts), fit(parts, entries)

  spec text = text_of(parts, entries)

  claim if text.size == 0 { may_be_empty(parts) } else { opens(parts, text + rest) }

  if parts.size == 0 { return }
  if parts[0] is :literal(literal) {
    text_is_foreseen(parts[1..], entries, rest)
    if literal.size > 0 { text_has_lead(literal.bytes) }
  } else {
    following = text_of(parts[1..], entries[1..]) + rest
    text_is_foreseen(parts[1..], entries[1..], rest)
    value_is_foreseen(parts[0], entries[0].value, following)
  }
}

proof fn value_is_foreseen(part: Part, value: Value, rest: [u8]) {
  require part_is_sound(part), value_fits(part, value)

  spec text = value_text(part, value)

  claim if text.size == 0 {
    part_may_be_empty(part)
  } else {
    lead(text + rest) is some(c) and part_may_start(part, c)
  }

  if part is :field(field) {
    fields.printed_is_spelling(field, value)
    fields.spelling_is_foreseen(field, value, text)
  }

  if part is :optional(option) and value is :optional(some(values)) {
    text_is_foreseen(option.body, values.entries, rest)
  }

  if part is :repeated(repetition) and value is :repeated(items) and items.size > 0 {
    following = items_text(repetition, items, 1) + rest
    text_is_foreseen(repetition.body, items[0].entries, following)
  }
}

proof fn item_is_foreseen(repetition: Repeated, items: [Values], index: Int, rest: [u8]) {
  require part_is_sound(:repeated(repetition)), 0 <= index < items.size
  require fit(repetition.body, items[index].entries)

  spec input = items_text(repetition, items, index) + rest

  claim opens_item(gap(repetition, index), repetition.body, input)
  claim if index > 0 {
    lead(input) is some(c) and may_start_later_item(repetition, c)
  }

  following = items_text(repetition, items, index + 1) + rest
  text_is_foreseen(repetition.body, items[index].entries, following)
  if repetition.separator.size > 0 { text_has_lead(repetition.separator.bytes) }
}
