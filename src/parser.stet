// Turns text into values, in one pass from left to right that never goes back.

import ./chars
import ./fields { Field }
import ./forks { Cursor, Step }
import ./lookahead
import ./meaning { fit, value_fits }
import ./mismatches { Mismatch, Tried }
import ./parts { Alternatives, Optional, Part, Repeated, Rest }
import ./proofs/branches { Progress, after_cursor, names_of, step_reads }
import ./proofs/weights { part_weight, weight }
import ./reading { after, after_items, after_literal, after_value, opens, opens_item }
import ./soundness { is_sound, may_be_empty, part_is_sound, part_may_be_empty }
import ./values { Chosen, Entry, Value, Values }

// `tried` has what's been looked for at `rest`. It's only for the Mismatch.
type Reader { size: Size, rest: Str, tried: Tried } where rest.size <= size

// The parser never goes back, and only stands still at a part that can be empty.
spec fn moved_on(before: Str, now: Str, may_stay: Bool) -> Bool {
  now.size < before.size or may_stay and now.size == before.size
}

// Parses the whole of `text`.
pub fn parse(parts: [Part], text: Str) -> Values fails Mismatch {
  proved require is_sound(parts)

  claim if succeeds { fit(parts, result.entries) }
  claim if succeeds {
    after(parts, result.entries, text) is some(rest) and rest.size == 0
  }

  claim every expected: Values {
    if after(parts, expected.entries, text) is some(rest) and rest.size == 0 {
      succeeds and result == expected
    }
  }

  var reader = Reader { size: text.size, rest: text, tried: Tried() }
  values = reader.read_parts(parts)
  if not reader.rest.is_empty() { fail reader.tried.mismatch_for(:end, reader.offset()) }
  values
}

fn Reader.read_parts(edit self, parts: [Part]) -> Values fails Mismatch {
  from parts

  proved require is_sound(parts)

  decreases (weight(parts), 1)

  claim if succeeds {
    fit(parts, result.entries) and moved_on(old @rest, @rest, may_be_empty(parts))
  }

  claim if succeeds { after(parts, result.entries, old @rest) == @rest.bytes }
  claim every values: Values {
    if after(parts, values.entries, old @rest) is some(rest) {
      succeeds and result == values and @rest == rest
    }
  }

  var entries = List<Entry>()
  for index, part in parts {
    invariant after(parts[..index], entries, old @rest) == @rest.bytes
    invariant every values: Values {
      if after(parts, values.entries, old @rest) is some(rest) {
        entries.is_prefix_of(values.entries)
          and after(parts[index..], values.entries[entries.size..], @rest) == rest
      }
    }

    spec before = entries
    match part {
      :literal(text) => @read_literal(text)
      :field(field) => entries.push(Entry { name: field.name, value: @read_field(field) })
      // allow(deep-input): it goes no deeper than the template is nested.
      :optional(option) => entries.push(Entry { name: option.name, value: @read_optional(option) })
      :repeated(repetition) => {
        entries.push(Entry { name: repetition.name, value: @read_repeated(repetition) })
      }
      :alternatives(alternatives) => {
        entries.push(Entry { name: alternatives.name, value: @read_branch(alternatives) })
      }
    }

    proof meaning.fit_joins(parts[..index], before, [part], entries[before.size..])
    proof reading.after_joins(parts[..index], before, [part], entries[before.size..], old @rest)
  }

  Values { entries }
}

fn Reader.read_literal(edit self, text: Str) fails Mismatch {
  claim if after_literal(text, old @rest) is some(rest) {
    succeeds and @rest == rest
  } else {
    fails
  }

  @move_to(@rest.strip_prefix(text) else fail @tried.mismatch_for(:literal(text), @offset()))
}

fn Reader.read_field(edit self, field: Field) -> Value fails Mismatch {
  from field

  proved require field.is_sound()

  claim if succeeds { value_fits(:field(field), result) }
  claim if succeeds { moved_on(old @rest, @rest, part_may_be_empty(:field(field))) }
  claim if succeeds { after_value(:field(field), result, old @rest) == @rest.bytes }
  claim every value: Value {
    if after_value(:field(field), value, old @rest) is some(rest) {
      succeeds and result == value and @rest == rest
    }
  }

  (value, rest) = field.read(@rest) else fail @tried.mismatch_for(:field(field), @offset())
  if rest.size == @rest.size { @tried.add(:field(field)) }
  @move_to(rest)
  value
}

fn Reader.read_optional(edit self, option: Optional) -> Value fails Mismatch {
  from option

  proved require part_is_sound(:optional(option))

  decreases (part_weight(:optional(option)), 0)

  claim if succeeds { value_fits(:optional(option), result) }
  claim if succeeds {
    moved_on(old @rest, @rest, part_may_be_empty(:optional(option)))
  }

  claim if succeeds {
    after_value(:optional(option), result, old @rest) == @rest.bytes
  }

  claim every value: Value {
    if after_value(:optional(option), value, old @rest) is some(rest) {
      succeeds and result == value and @rest == rest
    }
  }

  :optional(if @enters(option.body) { @read_parts(option.body) } else { none })
}

fn Reader.read_repeated(edit self, repetition: Repeated) -> Value fails Mismatch {
  from repetition

  proved require part_is_sound(:repeated(repetition))

  decreases (part_weight(:repeated(repetition)), 0)

  claim if succeeds { value_fits(:repeated(repetition), result) }
  claim if succeeds {
    moved_on(old @rest, @rest, part_may_be_empty(:repeated(repetition)))
  }

  claim if succeeds {
    after_value(:repeated(repetition), result, old @rest) == @rest.bytes
  }

  claim every value: Value {
    if after_value(:repeated(repetition), value, old @rest) is some(rest) {
      succeeds and result == value and @rest == rest
    }
  }

  var items = List<Values>()
  while items.size < repetition.max {
    decreases @rest.size  // The text limits the items, however large `max` is.
    invariant items.size <= repetition.max and moved_on(old @rest, @rest, items.is_empty())
    invariant every all: List<Values> {
      if items.is_prefix_of(all) {
        after_items(repetition, all, 0, old @rest)
          == after_items(repetition, all[items.size..], items.size, @rest)
      }
    }

    invariant every value: Value {
      if value is :repeated(all) and after_items(repetition, all, 0, old @rest) is some(rest) {
        items.is_prefix_of(all)
          and after_items(repetition, all[items.size..], items.size, @rest) == rest
      }
    }

    separator = if items.is_empty() { "" } else { repetition.separator[..] }
    if items.size >= repetition.min and not @enters_item(separator, repetition.body) { break }
    @read_literal(separator)
    items.push(@read_parts(repetition.body))
  }

  :repeated(items)
}

fn Reader.read_branch(edit self, alternatives: Alternatives) -> Value fails Mismatch {
  from alternatives

  proved require part_is_sound(:alternatives(alternatives))

  decreases (part_weight(:alternatives(alternatives)), 0)

  claim if succeeds {
    after_value(:alternatives(alternatives), result, old @rest) == @rest.bytes
  }

  claim if succeeds {
    value_fits(:alternatives(alternatives), result) and moved_on(old @rest, @rest, false)
  } by {
    branches.branch_read_fits_and_moves(alternatives, result, old @rest, @rest)
  }

  claim every value: Value {
    if after_value(:alternatives(alternatives), value, old @rest) is some(rest) {
      succeeds and result == value and @rest == rest
    }
  }

  claim terminates

  // The branches that are still possible are read together, so that a field that they share is
  // read once. Its value gets a name when only one of them is left.
  var cursors = forks.start(alternatives.branches), shared = List<Value>()
  spec start = @rest.bytes
  proof branches.start_is_right(Progress { alternatives, start, cursors, shared, input: @rest })
  @tried.add_branches(cursors)
  loop {
    // Each step reads some of a literal, or adds a value.
    decreases (@rest.size, Size.largest() - shared.size)

    // The branches that are left read the rest of the text as all of them would read the whole.
    invariant Progress { alternatives, start, cursors, shared, input: @rest }.is_right()

    spec at = Progress { alternatives, start, cursors, shared, input: @rest }
    proof branches.some_branch_leads(at)
    leader = cursors[pick(cursors, @rest) else fail @tried.mismatch(@offset())]
    keep_followers(edit cursors, leader)
    proof branches.only_followers_matter(at, leader, cursors)
    spec picked = Progress { ..at, cursors }
    step = forks.shared_step(cursors) else {
      proof branches.last_branch_decides(picked, leader)
      return :branch(Box.of(@finish_branch(leader, shared)))
    }

    size_before = @rest.size
    proof branches.step_is_needed(picked, leader, step)
    if @read_step(leader.rest, step) is some(value) { shared.push(value) }
    cursors = forks.past(cursors, step)
    spec now = Progress { alternatives, start, cursors, shared, input: @rest }
    proof branches.step_stays_right(picked, leader, step, shared[at.shared.size..], now)

    // What's behind a field that was read as empty has been added already.
    if @rest.size < size_before { @tried.add_branches(cursors) }
  }
}

// A branch that goes on with the next character of `input`, or else one that can end before it.
fn pick(cursors: [Cursor], input: Str) -> Size? {
  claim if result is some(i) {
    i < cursors.size and branches.leads(cursors[i], cursors, input)
  } else {
    every cursor in cursors {
      not reading.opens_rest(cursor.rest, input) and not soundness.may_end(cursor.rest)
    }
  }

  if chars.first_char(input) is some(c)
      and cursors.find_where(cursor => lookahead.rest_can_start(cursor.rest, c)) is some(found) {
    return found
  }

  cursors.find_where(cursor => lookahead.can_end(cursor.rest))
}

// Drops the branches that fork from the leader here.
fn keep_followers(edit cursors: List<Cursor>, leader: Cursor) {
  proved require forks.can_be_compared_quickly(cursors) and cursors.has(leader)

  claim every cursor in cursors {
    (old cursors).has(cursor) and branches.follows(cursor, leader)
  }

  claim every cursor in old cursors { cursors.has(cursor) or not branches.follows(cursor, leader) }

  cursors.retain(cursor => {
    cursor.index == leader.index or forks.begin_alike_once_checked(leader.rest, cursor.rest)
  })
}

// Reads what several branches have next, as `rest` has it, and returns the value if it's a field.
fn Reader.read_step(edit self, take rest: Rest, step: Step) -> Value? fails Mismatch {
  proved require forks.both_take(rest, rest, step) and is_sound(rest.parts)

  claim if succeeds {
    branches.is_step_read(
      rest,
      step,
      if result is some(value) { [value] } else { [] },
      old @rest,
      @rest,
    ) and moved_on(old @rest, @rest, result is not none)
  }

  claim if fails {
    every value: Value? { step_reads(rest, step, value, old @rest) is none }
  }

  :literal(size) =
    step else return @read_field(forks.next_field(rest) else panic("they share a field"))

  piece = rest.text[..size]
  prove every value: Value? {
    step_reads(rest, step, value, @rest) == after_literal(piece, @rest)
  }

  // What each branch has next is among what's been tried, so the piece isn't added.
  @move_to(@rest.strip_prefix(piece) else fail @tried.mismatch(@offset()))
  none
}

// Reads the rest of the only branch that's left. `shared` has the values of its fields so far.
fn Reader.finish_branch(edit self, take cursor: Cursor, take shared: List<Value>) -> Chosen
    fails Mismatch {
  proved require is_sound(cursor.rest.parts) and branches.has_passed_fields(cursor, shared.size)

  decreases (weight(cursor.rest.parts), 2)

  claim if succeeds {
    after_cursor(cursor, old shared, result, old @rest) == @rest.bytes
  }

  claim every chosen: Chosen {
    if after_cursor(cursor, old shared, chosen, old @rest) is some(rest) {
      succeeds and result == chosen and @rest == rest
    }
  }

  var entries = named(cursor.branch.body, shared)
  @read_literal(cursor.rest.text)
  entries.append(@read_parts(cursor.rest.parts).entries)
  Chosen { name: cursor.branch.name, values: Values { entries } }
}

// Gives the values the first names among `parts`.
fn named(parts: [Part], take values: List<Value>) -> List<Entry> {
  proved require values.size <= names_of(parts).size

  claim result.size == (old values).size
    and branches.begin_with(result, names_of(parts), old values)

  names = parts.filter_map(part => part.name())
  prove names.size == names_of(parts).size
    and every i in 0..names.size { names[i] == names_of(parts)[i] }
  var entries = List<Entry>()
  for index, value in take values {
    invariant entries.size == index
      and branches.begin_with(entries, names_of(parts), (old values)[..index])

    entries.push(Entry { name: names[index], value })
  }

  entries
}

// Decides from the next character whether an item comes next, after its separator if it has one.
fn Reader.enters_item(edit self, separator: Str, body: [Part]) -> Bool {
  from separator, body
  proved require is_sound(body)

  claim result == opens_item(separator, body, @rest) and @rest == old @rest

  if separator.is_empty() { return @enters(body) }
  if chars.first_char(@rest) == chars.first_char(separator) { return true }
  @tried.add(:literal(separator))
  false
}

// Decides from the next character whether `parts` come next.
fn Reader.enters(edit self, parts: [Part]) -> Bool {
  from parts
  proved require is_sound(parts)

  claim result == opens(parts, @rest) and @rest == old @rest

  if chars.first_char(@rest) is some(c) and lookahead.can_start(parts, c) { return true }
  @tried.add_beginnings(parts)
  false
}

fn Reader.move_to(edit self, rest: Str) {
  from rest
  proved require rest.size <= @rest.size

  if rest.size < @rest.size { @tried.clear() }
  @rest = rest
}

fn Reader.offset(self) -> Size { @size - @rest.size }
