// Why the text that's read as some values is one of their spellings.

import ../meaning { branch_index, fit, gap, spells, spells_items, spells_value, value_fits }
import ../parts { Part, Repeated }
import ../reading { after, after_items, after_literal, after_value }
import ../soundness { is_sound, part_is_sound }
import ../values { Entry, Value, Values }

pub proof fn read_is_spelling(parts: [Part], entries: [Entry], input: [u8], rest: [u8]) {
  require fit(parts, entries), after(parts, entries, input) == rest

  spec size = input.size - rest.size

  claim size >= 0 and input[size..] == rest and spells(parts, entries, input[..size])

  if parts.size == 0 { return }
  if parts[0] is :literal(literal) {
    read_is_spelling(parts[1..], entries, input[literal.size..], rest)
    return
  }

  following = after_value(parts[0], entries[0].value, input) else return
  value_read_is_spelling(parts[0], entries[0].value, input, following)
  read_is_spelling(parts[1..], entries[1..], following, rest)
}

proof fn value_read_is_spelling(part: Part, value: Value, input: [u8], rest: [u8]) {
  require value_fits(part, value), after_value(part, value, input) == rest

  spec size = input.size - rest.size

  claim size >= 0 and input[size..] == rest and spells_value(part, value, input[..size])

  if part is :optional(option) and value is :optional(some(values)) {
    read_is_spelling(option.body, values.entries, input, rest)
  }

  if part is :repeated(repetition) and value is :repeated(items) {
    items_read_are_spelling(repetition, items, 0, input, rest)
  }

  if part is :alternatives(alternatives) and value is :branch(chosen) {
    i = branch_index(alternatives, chosen.name) else return
    read_is_spelling(alternatives.branches[i].body, chosen.values.entries, input, rest)
  }
}

proof fn items_read_are_spelling(
  repetition: Repeated,
  items: [Values],
  index: Int,
  input: [u8],
  rest: [u8],
) {
  require every item in items { fit(repetition.body, item.entries) }
  require after_items(repetition, items, index, input) == rest

  spec size = input.size - rest.size

  claim size >= 0
    and input[size..] == rest
    and spells_items(repetition, items, index, input[..size])

  if items.size == 0 { return }
  item_input = after_literal(gap(repetition, index), input) else return
  following = after(repetition.body, items[0].entries, item_input) else return
  read_is_spelling(repetition.body, items[0].entries, item_input, following)
  items_read_are_spelling(repetition, items[1..], index + 1, following, rest)
  text = input[..input.size - rest.size]
  cut = input.size - following.size
  prove text[cut..] == following[..following.size - rest.size]
}

// ## Values that are read fit their parts

pub proof fn read_fits(parts: [Part], entries: [Entry], input: [u8]) {
  require is_sound(parts), after(parts, entries, input) is not none

  claim fit(parts, entries)

  if parts.size == 0 { return }
  if parts[0] is :literal(literal) {
    read_fits(parts[1..], entries, input[literal.size..])
    return
  }

  following = after_value(parts[0], entries[0].value, input) else return
  value_read_fits(parts[0], entries[0].value, input)
  read_fits(parts[1..], entries[1..], following)
}

proof fn value_read_fits(part: Part, value: Value, input: [u8]) {
  require part_is_sound(part), after_value(part, value, input) is not none

  claim value_fits(part, value)

  if part is :optional(option) and value is :optional(some(values)) {
    read_fits(option.body, values.entries, input)
  }

  if part is :repeated(repetition) and value is :repeated(items) {
    items_read_fit(repetition, items, 0, input)
  }

  if part is :alternatives(alternatives) and value is :branch(chosen) {
    i = branch_index(alternatives, chosen.name) else return
    read_fits(alternatives.branches[i].body, chosen.values.entries, input)
  }
}

proof fn items_read_fit(repetition: Repeated, items: [Values], index: Int, input: [u8]) {
  require part_is_sound(:repeated(repetition)), index <= repetition.max
  require after_items(repetition, items, index, input) is not none

  claim repetition.min <= index + items.size <= repetition.max
  claim every item in items { fit(repetition.body, item.entries) }

  if items.size == 0 { return }
  item_input = after_literal(gap(repetition, index), input) else return
  following = after(repetition.body, items[0].entries, item_input) else return
  read_fits(repetition.body, items[0].entries, item_input)
  items_read_fit(repetition, items[1..], index + 1, following)
}
