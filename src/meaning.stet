// What a template means: which values fit it, and what text stands for them. The claims of the
// printer and the parser are stated in these terms, and none of this is compiled.

import ./parts { Alternatives, Part, Repeated }
import ./values { Entry, Value, Values }

// Whether there's one entry for each part that has a name, in order, and its value fits that part.
pub spec fn fit(parts: [Part], entries: [Entry]) -> Bool {
  if parts.size == 0 { return entries.size == 0 }
  if parts[0] is :literal(_) { return fit(parts[1..], entries) }
  entries.size > 0
    and parts[0].name() == entries[0].name
    and value_fits(parts[0], entries[0].value)
    and fit(parts[1..], entries[1..])
}

pub spec fn value_fits(part: Part, value: Value) -> Bool {
  match part {
    :literal(_) => false
    :field(field) => field.holds(value)
    :optional(option) => {
      value is :optional(inner) and if inner is some(values) { fit(option.body, values.entries) }
    }
    :repeated(repetition) => {
      value is :repeated(items)
        and repetition.min <= items.size <= repetition.max
        and every item in items { fit(repetition.body, item.entries) }
    }
    :alternatives(alternatives) => {
      value is :branch(chosen)
        and branch_index(alternatives, chosen.name) is some(i)
        and fit(alternatives.branches[i].body, chosen.values.entries)
    }
  }
}

pub spec fn branch_index(alternatives: Alternatives, name: Str) -> Int? {
  alternatives.branches.find_where(branch => branch.name == name)
}

// The text for entries that fit.
pub spec fn text_of(parts: [Part], entries: [Entry]) -> [u8] {
  if parts.size == 0 { return [] }
  if parts[0] is :literal(text) { return text.bytes + text_of(parts[1..], entries) }
  if entries.size == 0 { return [] }
  value_text(parts[0], entries[0].value) + text_of(parts[1..], entries[1..])
}

pub spec fn value_text(part: Part, value: Value) -> [u8] {
  match (part, value) {
    (:field(field), _) => field.spelling(value)
    (:optional(option), :optional(some(values))) => text_of(option.body, values.entries)
    (:repeated(repetition), :repeated(items)) => items_text(repetition, items, 0)
    (:alternatives(alternatives), :branch(chosen)) => {
      i = branch_index(alternatives, chosen.name) else return []
      text_of(alternatives.branches[i].body, chosen.values.entries)
    }
    else => []
  }
}

// The text of the items from `index` on.
pub spec fn items_text(repetition: Repeated, items: [Values], index: Int) -> [u8] {
  if not 0 <= index < items.size { return [] }
  gap(repetition, index)
    + text_of(repetition.body, items[index].entries)
    + items_text(repetition, items, index + 1)
}

// Whether `text` is one of the ways to write the entries: it can be cut into a piece for each part,
// and each piece spells that part's value. This says nothing of how a parser would find the cuts.
pub spec fn spells(parts: [Part], entries: [Entry], text: [u8]) -> Bool {
  if parts.size == 0 { return entries.size == 0 and text.size == 0 }
  if parts[0] is :literal(literal) {
    return text.starts_with(literal) and spells(parts[1..], entries, text[literal.size..])
  }

  entries.size > 0 and parts[0].name() == entries[0].name and any cut in 0..=text.size {
    spells_value(parts[0], entries[0].value, text[..cut])
      and spells(parts[1..], entries[1..], text[cut..])
  }
}

pub spec fn spells_value(part: Part, value: Value, text: [u8]) -> Bool {
  match (part, value) {
    (:field(field), _) => field.spells(value, text)
    (:optional(_), :optional(none)) => text.size == 0
    (:optional(option), :optional(some(values))) => spells(option.body, values.entries, text)
    (:repeated(repetition), :repeated(items)) => {
      repetition.min <= items.size <= repetition.max and spells_items(repetition, items, 0, text)
    }
    (:alternatives(alternatives), :branch(chosen)) => {
      branch_index(alternatives, chosen.name) is some(i)
        and spells(alternatives.branches[i].body, chosen.values.entries, text)
    }
    else => false
  }
}

// For the items that are left, of which the first is at `index` in the repetition.
pub spec fn spells_items(repetition: Repeated, items: [Values], index: Int, text: [u8]) -> Bool {
  if items.size == 0 { return text.size == 0 }
  start = gap(repetition, index).size
  text.starts_with(gap(repetition, index)) and any cut in start..=text.size {
    spells(repetition.body, items[0].entries, text[start..cut])
      and spells_items(repetition, items[1..], index + 1, text[cut..])
  }
}

// What comes before the item at `index`.
pub spec fn gap(repetition: Repeated, index: Int) -> [u8] {
  if index == 0 { [] } else { repetition.separator.bytes }
}

pub proof fn fit_joins(parts: [Part], entries: [Entry], more_parts: [Part], more_entries: [Entry]) {
  require fit(parts, entries), fit(more_parts, more_entries)

  claim fit(parts + more_parts, entries + more_entries)

  if parts.size > 0 {
    fit_joins(
      parts[1..],
      if parts[0] is :literal(_) { entries } else { entries[1..] },
      more_parts,
      more_entries,
    )
  }
}
