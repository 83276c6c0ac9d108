// Why reading many branches together finds the one that reads on its own and has no rival.

import ../chars { lead }
import ../forks {
  Cursor, Step, pass_fork_check, all_take, are_at_start, are_past, both_take, past_step,
}
import ../meaning { branch_index, value_fits }
import ../parts { Alternatives, Part, Rest }
import ../reading { after_rest, after_value, has_no_rival, is_rival, opens_rest }
import ../sharing { past_next, normalised, share_next }
import ../soundness { fork_is_settled, is_sound, may_end, part_is_sound }
import ../values { Chosen, Entry, Value }
import ./parsing
import ./round_trip { reading_is_foreseen, normalising_keeps_reading }
import ./weights { heaviest, part_weight, weight }

// Where the parser has got to in some alternatives, which began at `start`.
pub spec data Progress {
  alternatives: Alternatives,
  start: [u8],
  cursors: [Cursor],
  shared: [Value],
  input: [u8],
}

// The parser's invariant: going on from here gives just what reading from the start would.
pub spec fn Progress.is_right(self) -> Bool {
  @is_in_order() and every chosen: Chosen { @whole_reading(chosen) == @reading(chosen) }
}

spec fn Progress.is_in_order(self) -> Bool {
  pass_fork_check(@cursors) and are_unique(@cursors) and every cursor in @cursors {
    is_sound(cursor.rest.parts)
      and weight(cursor.rest.parts) < part_weight(:alternatives(@alternatives))
      and has_passed_fields(cursor, @shared.size)
  }
}

spec fn are_unique(cursors: [Cursor]) -> Bool {
  every a in cursors {
    every b in cursors {
      a == b or a.index != b.index and a.branch.name != b.branch.name
    }
  }
}

pub spec fn has_passed_fields(cursor: Cursor, count: Int) -> Bool {
  names = names_of(cursor.branch.body)
  0 <= count <= names.size and names[count..] == names_of(cursor.rest.parts)
}

pub spec fn names_of(parts: [Part]) -> [Text] {
  claim result.size <= parts.size

  if parts.size == 0 { return [] }
  if parts[0].name() is some(name) {
    [copy name] + names_of(parts[1..])
  } else {
    names_of(parts[1..])
  }
}

pub spec fn Progress.whole_reading(self, chosen: Chosen) -> [u8]? {
  after_value(:alternatives(@alternatives), :branch(chosen), @start)
}

pub spec fn Progress.is_hopeless(self) -> Bool {
  every chosen: Chosen { @whole_reading(chosen) is none }
}

spec fn Progress.reading(self, chosen: Chosen) -> [u8]? {
  own = try @cursors.first_where(cursor => cursor.branch.name == chosen.name)
  if @is_unrivalled(own) { after_cursor(own, @shared, chosen, @input) } else { none }
}

spec fn Progress.is_unrivalled(self, own: Cursor) -> Bool {
  every other in @cursors {
    other.index == own.index or not is_rival(other.rest, own.rest, @input)
  }
}

// What's left of `input`, if `chosen` has the shared values and then those of the branch's rest.
pub spec fn after_cursor(cursor: Cursor, shared: [Value], chosen: Chosen, input: [u8]) -> [u8]? {
  entries = chosen.values.entries
  if chosen.name != cursor.branch.name
      or not begin_with(entries, names_of(cursor.branch.body), shared) {
    return none
  }

  after_rest(cursor.rest, entries[shared.size..], input)
}

pub spec fn begin_with(entries: [Entry], names: [Text], values: [Value]) -> Bool {
  values.size <= min(entries.size, names.size) and every i in 0..values.size {
    entries[i].name == names[i] and entries[i].value == values[i]
  }
}

// ## Starting

pub proof fn start_is_right(at: Progress) {
  require part_is_sound(:alternatives(at.alternatives))
  require are_at_start(at.cursors, at.alternatives.branches), pass_fork_check(at.cursors)
  require at.shared.size == 0, at.input == at.start

  claim at.is_right()

  branches = at.alternatives.branches
  prove every cursor in at.cursors {
    is_sound(cursor.rest.parts)
      and weight(cursor.rest.parts) < part_weight(:alternatives(at.alternatives))
      and has_passed_fields(cursor, 0)
  } by {
    normalising_keeps_parts(Rest { text: "", parts: cursor.branch.body })
  }

  prove every chosen: Chosen { at.whole_reading(chosen) == at.reading(chosen) } by {
    if branch_index(at.alternatives, chosen.name) is some(i) {
      normalising_keeps_reading(
        Rest { text: "", parts: branches[i].body },
        chosen.values.entries,
        at.input,
      )
    }
  }
}

pub proof fn start_keeps_parts(cursors: [Cursor], alternatives: Alternatives) {
  require part_is_sound(:alternatives(alternatives)), are_at_start(cursors, alternatives.branches)

  claim heaviest(cursors) < part_weight(:alternatives(alternatives))
  claim every cursor in cursors { is_sound(cursor.rest.parts) }

  prove every cursor in cursors {
    is_sound(cursor.rest.parts)
      and weight(cursor.rest.parts) < part_weight(:alternatives(alternatives))
  } by {
    normalising_keeps_parts(Rest { text: "", parts: cursor.branch.body })
  }
}

proof fn normalising_keeps_parts(rest: Rest) {
  decreases rest.parts.size

  claim names_of(normalised(rest).parts) == names_of(rest.parts)
  claim weight(normalised(rest).parts) <= weight(rest.parts)
  claim if is_sound(rest.parts) { is_sound(normalised(rest).parts) }

  if rest.text.size == 0 and rest.parts.first() is some(:literal(text)) {
    normalising_keeps_parts(Rest { text, parts: rest.parts[1..] })
  }
}

// ## Picking

pub spec fn leads(leader: Cursor, cursors: [Cursor], input: [u8]) -> Bool {
  opens_rest(leader.rest, input)
    or may_end(leader.rest) and every cursor in cursors { not opens_rest(cursor.rest, input) }
}

pub spec fn follows(cursor: Cursor, leader: Cursor) -> Bool {
  cursor.index == leader.index or share_next(leader.rest, cursor.rest)
}

proof fn reader_opens_or_ends(at: Progress, own: Cursor, chosen: Chosen) {
  require at.is_in_order(), at.cursors.has(own)

  claim after_cursor(own, at.shared, chosen, at.input) is none
    or opens_rest(own.rest, at.input)
    or may_end(own.rest)

  rest = after_cursor(own, at.shared, chosen, at.input) else return
  reading_is_foreseen(own.rest, chosen.values.entries[at.shared.size..], at.input, rest)
}

pub proof fn some_branch_leads(at: Progress) {
  require at.is_right()

  claim at.is_hopeless()
    or any cursor in at.cursors { opens_rest(cursor.rest, at.input) or may_end(cursor.rest) }

  if any cursor in at.cursors { opens_rest(cursor.rest, at.input) or may_end(cursor.rest) } {
    return
  }

  prove every chosen: Chosen { at.reading(chosen) is none } by {
    if at.cursors.first_where(cursor => cursor.branch.name == chosen.name) is some(own) {
      reader_opens_or_ends(at, own, chosen)
    }
  }
}

// A branch that's dropped has the leader as a rival or can't be read, and is no rival of one that's
// kept.
pub proof fn only_followers_matter(at: Progress, leader: Cursor, kept: [Cursor]) {
  require at.is_right(), at.cursors.has(leader), leads(leader, at.cursors, at.input)
  require every cursor in kept { at.cursors.has(cursor) and follows(cursor, leader) }
  require every cursor in at.cursors { kept.has(cursor) or not follows(cursor, leader) }

  spec now = Progress { ..at, cursors: kept }

  claim now.is_right()

  prove now.is_in_order()
  prove every other in at.cursors {
    if not follows(other, leader) { not opens_rest(other.rest, at.input) }
  }

  prove every chosen: Chosen { at.reading(chosen) == now.reading(chosen) } by {
    if at.cursors.first_where(cursor => cursor.branch.name == chosen.name) is some(own) {
      if follows(own, leader) {
        prove kept.first_where(cursor => cursor.branch.name == chosen.name) == own

        prove at.is_unrivalled(own) == now.is_unrivalled(own)
      } else {
        reader_opens_or_ends(at, own, chosen)
        prove not share_next(own.rest, leader.rest) and fork_is_settled(leader.rest, own.rest)
      }
    }
  }
}

pub proof fn last_branch_decides(at: Progress, leader: Cursor) {
  require at.is_right(), at.cursors.has(leader), every cursor in at.cursors { cursor == leader }

  claim every chosen: Chosen {
    at.whole_reading(chosen) == after_cursor(leader, at.shared, chosen, at.input)
  }
}

// ## Reading a step

// Whether the step can be read at all, as far as `chosen` is concerned.
pub spec fn step_reads(leader: Rest, step: Step, value: Value?, input: [u8]) -> [u8]? {
  match step {
    :literal(size) => reading.after_literal(leader.text.bytes.first_items(size), input)
    :field => if leader.parts.first() is some(:field(field)) {
      field.after(try value, input)
    } else {
      none
    }
  }
}

pub proof fn step_is_needed(at: Progress, leader: Cursor, step: Step) {
  require at.is_right(), all_take(at.cursors, step), at.cursors.has(leader)

  claim both_take(leader.rest, leader.rest, step)
  claim every chosen: Chosen {
    at.whole_reading(chosen) is none
      or step_reads(leader.rest, step, value_at(chosen, at.shared.size), at.input) is not none
  } by {
    if at.cursors.first_where(cursor => cursor.branch.name == chosen.name) is some(own) {
      cursor_needs_step(own, leader.rest, step, at.shared, chosen, at.input)
    }
  }
}

pub spec fn value_at(chosen: Chosen, index: Int) -> Value? {
  if 0 <= index < chosen.values.entries.size { chosen.values.entries[index].value } else { none }
}

proof fn cursor_needs_step(
  own: Cursor,
  leader: Rest,
  step: Step,
  shared: [Value],
  chosen: Chosen,
  input: [u8],
) {
  require both_take(leader, own.rest, step)

  claim after_cursor(own, shared, chosen, input) is none
    or step_reads(leader, step, value_at(chosen, shared.size), input) is not none
}

// Whether the step takes `input` to `rest`, and `added` is the one value that a field there has.
pub spec fn is_step_read(
  leader: Rest,
  step: Step,
  added: [Value],
  input: [u8],
  rest: [u8],
) -> Bool {
  match step {
    :literal(_) => added.size == 0 and step_reads(leader, step, none, input) == rest
    :field => {
      added.size == 1 and step_reads(leader, step, added[0], input) == rest and every value: Value {
        value == added[0] or step_reads(leader, step, value, input) is none
      }
    }
  }
}

pub proof fn step_stays_right(
  at: Progress,
  leader: Cursor,
  step: Step,
  added: [Value],
  now: Progress,
) {
  require at.is_right(), all_take(at.cursors, step), at.cursors.has(leader)
  require are_past(now.cursors, at.cursors, step),
    is_step_read(leader.rest, step, added, at.input, now.input)
  require now.alternatives == at.alternatives,
    now.start == at.start,
    now.shared == at.shared + added

  claim now.is_right()

  size = at.cursors.size
  step_keeps_order(at, step, now)
  prove every i in 0..size {
    every j in 0..size {
      is_rival(at.cursors[j].rest, at.cursors[i].rest, at.input)
        == is_rival(now.cursors[j].rest, now.cursors[i].rest, now.input)
    }
  } by {
    step_keeps_rival(at.cursors[j].rest, at.cursors[i].rest, step, added, at.input, now.input)
  }

  prove every chosen: Chosen { at.reading(chosen) == now.reading(chosen) } by {
    if at.cursors.find_where(cursor => cursor.branch.name == chosen.name) is some(i) {
      same_step_read(leader.rest, at.cursors[i].rest, step, added, at.input, now.input)
      step_keeps_reading(
        at.cursors[i],
        now.cursors[i],
        step,
        at.shared,
        added,
        chosen,
        at.input,
        now.input,
      )
      prove now.cursors.first_where(cursor => cursor.branch.name == chosen.name) == now.cursors[i]
      prove at.is_unrivalled(at.cursors[i]) == now.is_unrivalled(now.cursors[i])
    }
  }
}

proof fn same_step_read(a: Rest, b: Rest, step: Step, added: [Value], input: [u8], rest: [u8]) {
  require both_take(a, b, step), is_step_read(a, step, added, input, rest)

  claim is_step_read(b, step, added, input, rest)
}

proof fn step_keeps_order(at: Progress, step: Step, now: Progress) {
  require at.is_in_order(), all_take(at.cursors, step), are_past(now.cursors, at.cursors, step)
  require now.alternatives == at.alternatives
  require now.shared.size == at.shared.size + if step is :field { 1 } else { 0 }

  claim now.is_in_order()

  forks.step_keeps_forks(now.cursors, at.cursors, step)
  prove every i in 0..now.cursors.size {
    is_sound(now.cursors[i].rest.parts)
      and weight(now.cursors[i].rest.parts) <= weight(at.cursors[i].rest.parts)
      and has_passed_fields(now.cursors[i], now.shared.size)
  } by {
    step_keeps_parts(at.cursors[i].rest, step)
  }
}

pub proof fn step_keeps_parts(rest: Rest, step: Step) {
  require both_take(rest, rest, step)

  spec parts = past_step(rest, step).parts

  claim weight(parts) <= weight(rest.parts) and if is_sound(rest.parts) { is_sound(parts) }
  claim if step is :field {
    names_of(rest.parts).size > 0 and names_of(parts) == names_of(rest.parts)[1..]
  } else {
    names_of(parts) == names_of(rest.parts)
  }

  match step {
    :literal(size) => normalising_keeps_parts(Rest { ..rest, text: rest.text[size..] })
    :field => normalising_keeps_parts(Rest { ..rest, parts: rest.parts[1..] })
  }
}

proof fn step_keeps_rival(
  other: Rest,
  own: Rest,
  step: Step,
  added: [Value],
  input: [u8],
  rest: [u8],
) {
  require both_take(own, other, step), is_step_read(own, step, added, input, rest)

  claim is_rival(other, own, input) == is_rival(past_step(other, step), past_step(own, step), rest)

  if step is :literal(size) { literal_keeps_rival(other, own, size, input) }
}

proof fn literal_keeps_rival(other: Rest, own: Rest, size: Size, input: [u8]) {
  require both_take(own, other, :literal(size)), size <= input.size

  decreases size

  claim is_rival(other, own, input)
    == is_rival(past_step(other, :literal(size)), past_step(own, :literal(size)), input[size..])

  forks.step_begins_with_a_character(own, other, size)
  width = utf8_width(own.text[0])
  if width < size {
    literal_keeps_rival(past_next(other), past_next(own), size - width, input[width..])
  }
}

proof fn step_keeps_reading(
  own: Cursor,
  moved: Cursor,
  step: Step,
  shared: [Value],
  added: [Value],
  chosen: Chosen,
  input: [u8],
  rest: [u8],
) {
  require both_take(own.rest, own.rest, step), is_step_read(own.rest, step, added, input, rest)
  require moved.branch == own.branch, moved.rest == past_step(own.rest, step)
  require has_passed_fields(own, shared.size)

  claim after_cursor(own, shared, chosen, input)
    == after_cursor(moved, shared + added, chosen, rest)

  entries = chosen.values.entries
  if entries.size < shared.size + added.size { return }
  left = entries[shared.size + added.size..]
  match step {
    :literal(size) =>
      normalising_keeps_reading(Rest { ..own.rest, text: own.rest.text[size..] }, left, rest)
    :field => normalising_keeps_reading(Rest { ..own.rest, parts: own.rest.parts[1..] }, left, rest)
  }
}

// ## Finishing

pub proof fn branch_read_fits_and_moves(
  alternatives: Alternatives,
  value: Value,
  input: [u8],
  rest: [u8],
) {
  require part_is_sound(:alternatives(alternatives))
  require after_value(:alternatives(alternatives), value, input) == rest

  claim value_fits(:alternatives(alternatives), value) and rest.size < input.size

  :branch(chosen) = value else return
  i = branch_index(alternatives, chosen.name) else return
  body = alternatives.branches[i].body
  parsing.read_fits(body, chosen.values.entries, input)
  reading_is_foreseen(Rest { text: "", parts: body }, chosen.values.entries, input, rest)
}
