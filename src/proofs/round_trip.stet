// Why each spelling of some values reads as those values, if the template is sound.
//
// The induction is over the template. It allows any text after the spelling, as long as its first
// character can't continue the parts. Soundness says that this holds inside the template.

import ../chars { lead, text_has_lead }
import ../fields
import ../meaning { branch_index, gap, spells, spells_items, spells_value }
import ../parts { Part, Repeated, Rest }
import ../sharing { past_next, normalised, share_next, whole }
import ./parsing
import ../reading {
  after, after_items, after_rest, after_value, is_rival, next_size, opens, opens_item, opens_rest,
}
import ../soundness {
  clashes, fork_continues, fork_is_settled, may_end, is_sound, may_be_empty, may_continue,
  may_start_later_item, part_is_sound, part_may_be_empty, part_may_continue, part_may_start,
}
import ../values { Entry, Value, Values }

pub proof fn parts_read_back(parts: [Part], entries: [Entry], text: [u8], rest: [u8]) {
  require is_sound(parts), spells(parts, entries, text)
  require not (lead(rest) is some(c) and may_continue(parts, c))

  claim after(parts, entries, text + rest) == rest

  if parts.size == 0 { return }
  if parts[0] is :literal(literal) {
    parts_read_back(parts[1..], entries, text[literal.size..], rest)
    return
  }

  cut = first_cut(parts, entries, text)
  parts_read_back(parts[1..], entries[1..], text[cut..], rest)
  text_is_foreseen(parts[1..], entries[1..], text[cut..], rest)

  // What comes after the first part either starts the other parts or is `rest`, so it can't
  // continue the first part.
  prove not clashes(parts[0], parts[1..])
  value_reads_back(parts[0], entries[0].value, text[..cut], text[cut..] + rest)
}

proof fn value_reads_back(part: Part, value: Value, text: [u8], rest: [u8]) {
  require part_is_sound(part), spells_value(part, value, text)
  require not (lead(rest) is some(c) and part_may_continue(part, c))

  claim after_value(part, value, text + rest) == rest

  if part is :field(field) { fields.spelling_reads_back(field, value, text, rest) }

  if part is :optional(option) and value is :optional(some(values)) {
    text_is_foreseen(option.body, values.entries, text, rest)

    // So the parser enters the option, and then reads its body.
    parts_read_back(option.body, values.entries, text, rest)
  }

  if part is :repeated(repetition) and value is :repeated(items) {
    items_read_back(repetition, items, 0, text, rest)
  }

  if part is :alternatives(alternatives) and value is :branch(chosen) {
    branches = alternatives.branches
    i = branch_index(alternatives, chosen.name) else return
    entries = chosen.values.entries
    parts_read_back(branches[i].body, entries, text, rest)
    normalising_keeps_reading(Rest { text: "", parts: branches[i].body }, entries, text + rest)
    prove every j in 0..branches.size {
      if j != i {
        not is_rival(whole(branches[j]), whole(branches[i]), text + rest)
      }
    } by {
      no_rival(whole(branches[j]), whole(branches[i]), entries, text + rest, rest)
    }
  }
}

// If a branch reads on its own, the character at a fork is either its own next or the one after its
// whole text. Neither can start the other branch.
proof fn no_rival(other: Rest, own: Rest, entries: [Entry], input: [u8], rest: [u8]) {
  require is_sound(own.parts), fork_is_settled(own, other), after_rest(own, entries, input) == rest
  require not (lead(rest) is some(c) and fork_continues(own, other, c))

  decreases (own.parts.size, own.text.size)

  claim not is_rival(other, own, input)

  if not share_next(own, other) {
    reading_is_foreseen(own, entries, input, rest)
    return
  }

  following = input[next_size(own, input)..]
  if own.text.size > 0 {
    left = Rest { ..own, text: own.text[utf8_width(own.text[0])..] }
    normalising_keeps_reading(left, entries, following)
    no_rival(past_next(other), past_next(own), entries, following, rest)
  } else {
    normalising_keeps_reading(Rest { ..own, parts: own.parts[1..] }, entries[1..], following)
    no_rival(past_next(other), past_next(own), entries[1..], following, rest)
  }
}

pub proof fn normalising_keeps_reading(rest: Rest, entries: [Entry], input: [u8]) {
  decreases rest.parts.size

  claim after_rest(normalised(rest), entries, input) == after_rest(rest, entries, input)
  claim if is_sound(rest.parts) { is_sound(normalised(rest).parts) }

  if rest.text.size == 0 and rest.parts.first() is some(:literal(text)) {
    normalising_keeps_reading(Rest { text, parts: rest.parts[1..] }, entries, input)
  }
}

proof fn items_read_back(
  repetition: Repeated,
  items: [Values],
  index: Int,
  text: [u8],
  rest: [u8],
) {
  require part_is_sound(:repeated(repetition)), index >= 0
  require repetition.min <= index + items.size <= repetition.max
  require spells_items(repetition, items, index, text)
  require not (lead(rest) is some(c) and part_may_continue(:repeated(repetition), c))

  claim after_items(repetition, items, index, text + rest) == rest

  if repetition.separator.size > 0 { text_has_lead(repetition.separator.bytes) }
  if items.size == 0 { return }

  start = gap(repetition, index).size
  cut = item_cut(repetition, items, index, text)
  items_read_back(repetition, items[1..], index + 1, text[cut..], rest)
  item_is_foreseen(repetition, items, index, text, rest)
  if items.size > 1 {
    item_is_foreseen(repetition, items[1..], index + 1, text[cut..], rest)
  }

  parts_read_back(repetition.body, items[0].entries, text[start..cut], text[cut..] + rest)
}

// ## The lookahead allows for every spelling

pub proof fn reading_is_foreseen(own: Rest, entries: [Entry], input: [u8], rest: [u8]) {
  require is_sound(own.parts), after_rest(own, entries, input) == rest

  claim if rest == input { may_end(own) } else { rest.size < input.size and opens_rest(own, input) }

  following = input[own.text.size..]
  parsing.read_fits(own.parts, entries, following)
  parsing.read_is_spelling(own.parts, entries, following, rest)
  if own.text.size > 0 {
    text_has_lead(own.text.bytes)
  } else {
    text_is_foreseen(own.parts, entries, input[..input.size - rest.size], rest)
  }
}

proof fn text_is_foreseen(parts: [Part], entries: [Entry], text: [u8], rest: [u8]) {
  require is_sound(parts), spells(parts, entries, text)

  claim if text.size == 0 { may_be_empty(parts) } else { opens(parts, text + rest) }

  if parts.size == 0 { return }
  if parts[0] is :literal(literal) {
    text_is_foreseen(parts[1..], entries, text[literal.size..], rest)
    if literal.size > 0 { text_has_lead(literal.bytes) }
  } else {
    cut = first_cut(parts, entries, text)
    text_is_foreseen(parts[1..], entries[1..], text[cut..], rest)
    value_is_foreseen(parts[0], entries[0].value, text[..cut], text[cut..] + rest)
  }
}

proof fn value_is_foreseen(part: Part, value: Value, text: [u8], rest: [u8]) {
  require part_is_sound(part), spells_value(part, value, text)

  claim if text.size == 0 {
    part_may_be_empty(part)
  } else {
    lead(text + rest) is some(c) and part_may_start(part, c)
  }

  // A field has a lemma of its own. The other kinds of part follow from their bodies.
  if part is :field(field) { fields.spelling_is_foreseen(field, value, text) }

  if part is :optional(option) and value is :optional(some(values)) {
    text_is_foreseen(option.body, values.entries, text, rest)
  }

  if part is :repeated(repetition) and value is :repeated(items) and items.size > 0 {
    cut = item_cut(repetition, items, 0, text)
    text_is_foreseen(repetition.body, items[0].entries, text[..cut], text[cut..] + rest)
  }

  if part is :alternatives(alternatives) and value is :branch(chosen) {
    i = branch_index(alternatives, chosen.name) else return
    text_is_foreseen(alternatives.branches[i].body, chosen.values.entries, text, rest)
  }
}

proof fn item_is_foreseen(
  repetition: Repeated,
  items: [Values],
  index: Int,
  text: [u8],
  rest: [u8],
) {
  require part_is_sound(:repeated(repetition)), index >= 0, items.size > 0
  require spells_items(repetition, items, index, text)

  claim opens_item(gap(repetition, index), repetition.body, text + rest)
  claim if index > 0 {
    lead(text + rest) is some(c) and may_start_later_item(repetition, c)
  }

  start = gap(repetition, index).size
  cut = item_cut(repetition, items, index, text)
  text_is_foreseen(repetition.body, items[0].entries, text[start..cut], text[cut..] + rest)
  if repetition.separator.size > 0 { text_has_lead(repetition.separator.bytes) }
}

// ## The cuts that a spelling is known to have

// Where the first part's text ends.
pub spec fn first_cut(parts: [Part], entries: [Entry], text: [u8]) -> Int {
  opaque

  require parts.size > 0 and parts[0] is not :literal(_), spells(parts, entries, text)

  claim 0 <= result <= text.size
    and spells_value(parts[0], entries[0].value, text[..result])
    and spells(parts[1..], entries[1..], text[result..])

  range_list(0, text.size + 1).first_where(cut => {
    spells_value(parts[0], entries[0].value, text[..cut])
      and spells(parts[1..], entries[1..], text[cut..])
  }) else 0
}

// Where the text of the item at `index` ends.
pub spec fn item_cut(repetition: Repeated, items: [Values], index: Int, text: [u8]) -> Int {
  opaque

  require index >= 0, items.size > 0, spells_items(repetition, items, index, text)

  spec start = gap(repetition, index).size

  claim start <= result <= text.size
    and spells(repetition.body, items[0].entries, text[start..result])
    and spells_items(repetition, items[1..], index + 1, text[result..])

  first = gap(repetition, index).size
  range_list(0, text.size + 1).first_where(cut => {
    first <= cut
      and spells(repetition.body, items[0].entries, text[first..cut])
      and spells_items(repetition, items[1..], index + 1, text[cut..])
  }) else 0
}
