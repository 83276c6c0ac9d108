// What a template means: which values fit it, and what text stands for them. The claims of the
// printer and the parser are stated in these terms, and none of this is compiled.

import ./parts { Part, Repeated }
import ./values { Entry, Value, Values }

// Whether there's one entry for each part that has a name, in order, and its value fits that part.
pub spec fn fit(parts: [Part], entries: [Entry]) -> Bool {
  if parts.size == 0 { return entries.size == 0 }
  if parts[0] is :literal(_) { return fit(parts[1..], entries) }
  entries.size > 0
    and parts[0].name() == entries[0].name
    and value_fits(parts[0], entries[0].value)
    and fit(parts[1..], entries[1..])
}

pub spec fn value_fits(part: Part, value: Value) -> Bool {
  match part {
    :literal(_) => false
    :field(field) => field.holds(value)
    :optional(option) => {
      value is :optional(inner) and if inner is some(values) { fit(option.body, values.entries) }
    }
    :repeated(repetition) => {
      value is :repeated(items)
        and repetition.min <= items.size <= repetition.max
        and every item in items { fit(repetition.body, item.entries) }
    }
  }
}

// The text for entries that fit.
pub spec fn text_of(parts: [Part], entries: [Entry]) -> [u8] {
  if parts.size == 0 { return [] }
  if parts[0] is :literal(text) { return text.bytes + text_of(parts[1..], entries) }
  if entries.size == 0 { return [] }
  value_text(parts[0], entries[0].value) + text_of(parts[1..], entries[1..])
}

pub spec fn value_text(part: Part, value: Value) -> [u8] {
  match (part, value) {
    (:field(field), _) => field.spelling(value)
    (:optional(option), :optional(some(values))) => text_of(option.body, values.entries)
    (:repeated(repetition), :repeated(items)) => items_text(repetition, items, 0)
    else => []
  }
}

// The text of the items from `index` on.
pub spec fn items_text(repetition: Repeated, items: [Values], index: Int) -> [u8] {
  if not 0 <= index < items.size { return [] }
  gap(repetition, index)
    + text_of(repetition.body, items[index].entries)
    + items_text(repetition, items, index + 1)
}

// What comes before the item at `index`.
pub spec fn gap(repetition: Repeated, index: Int) -> [u8] {
  if index == 0 { [] } else { repetition.separator.bytes }
}

pub proof fn fit_joins(parts: [Part], entries: [Entry], more_parts: [Part], more_entries: [Entry]) {
  require fit(parts, entries), fit(more_parts, more_entries)

  claim fit(parts + more_parts, entries + more_entries)

  if parts.size > 0 {
    fit_joins(
      parts[1..],
      if parts[0] is :literal(_) { entries } else { entries[1..] },
      more_parts,
      more_entries,
    )
  }
}
