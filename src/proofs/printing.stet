// Why the text that's printed is one of the spellings of its values.

import ../fields
import ../meaning {
  branch_index, fit, gap, items_text, spells, spells_items, spells_value, text_of, value_fits,
  value_text,
}
import ../parts { Part, Repeated }
import ../soundness { is_sound, part_is_sound }
import ../values { Entry, Value, Values }

pub proof fn text_is_spelling(parts: [Part], entries: [Entry]) {
  require is_sound(parts), fit(parts, entries)

  claim spells(parts, entries, text_of(parts, entries))

  if parts.size == 0 { return }
  if parts[0] is :literal(_) {
    text_is_spelling(parts[1..], entries)
    return
  }

  value_text_is_spelling(parts[0], entries[0].value)
  text_is_spelling(parts[1..], entries[1..])

  // The cut that `spells` asks for is where the first part's text ends.
  text = text_of(parts, entries)
  cut = value_text(parts[0], entries[0].value).size
  prove spells_value(parts[0], entries[0].value, text[..cut])
}

proof fn value_text_is_spelling(part: Part, value: Value) {
  require part_is_sound(part), value_fits(part, value)

  claim spells_value(part, value, value_text(part, value))

  if part is :field(field) { fields.printed_is_spelling(field, value) }
  if part is :optional(option) and value is :optional(some(values)) {
    text_is_spelling(option.body, values.entries)
  }

  if part is :repeated(repetition) and value is :repeated(items) {
    items_text_is_spelling(repetition, items, 0)
  }

  // The text is that of the chosen branch.
  if part is :alternatives(alternatives) and value is :branch(chosen) {
    i = branch_index(alternatives, chosen.name) else return
    text_is_spelling(alternatives.branches[i].body, chosen.values.entries)
  }
}

proof fn items_text_is_spelling(repetition: Repeated, items: [Values], index: Int) {
  require is_sound(repetition.body), 0 <= index <= items.size
  require every item in items { fit(repetition.body, item.entries) }

  claim spells_items(repetition, items[index..], index, items_text(repetition, items, index))

  if index == items.size { return }
  text_is_spelling(repetition.body, items[index].entries)
  items_text_is_spelling(repetition, items, index + 1)
}
