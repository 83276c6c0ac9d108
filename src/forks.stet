// Walks along several branches together, over the beginning that they share, to where they fork.

part proofs/forks

import ./chars
import ./fields { Field }
import ./parts { Branch, Part, Rest }
import ./sharing { at_fork, past_next, normalised, share_next, whole }
import ./soundness { differ_next, fork_continues, fork_is_settled, may_end, rest_may_start }

// A place in the branch at `index` among some alternatives.
pub data Cursor { index: Size, branch: read Branch, rest: Rest }

// How many of the branch's parts are behind the cursor, counting a literal that it has begun.
pub fn Cursor.parts_passed(self) -> Int { @branch.body.size - @rest.parts.size }

// What several branches all have next: so many bytes of literal, or a field.
pub type Step = literal(Size) | field

// A cursor at the start of each branch.
pub fn start(branches: [Branch]) -> List<Cursor> {
  from branches

  claim are_at_start(result, branches) and are_distinct(result)
  claim pass_fork_check(result) == soundness.are_told_apart(branches)
  claim every c: Char {
    some_continues(result, c) == soundness.some_fork_continues(branches, c)
  }

  List.filled_by(branches.size, index => {
    Cursor { index, branch: branches[index], rest: rest_of("", branches[index].body) }
  })
}

// Moves on to the next literal whenever one is used up, so that their division doesn't matter.
fn rest_of(text: Str, parts: [Part]) -> Rest {
  from text, parts

  claim result == normalised(Rest { text, parts })

  var rest = Rest { text, parts }
  while rest.text.is_empty() and rest.parts.size > 0 {
    :literal(next) = rest.parts[0] else break
    rest = Rest { text: next, parts: rest.parts[1..] }
  }

  rest
}

// Whether the two share their next character, or their next field. This is for building a template,
// when nothing is known of the branches yet.
fn begin_alike(a: Rest, b: Rest) -> Bool {
  claim result == share_next(a, b)

  begin_alike_by(a, b, (field, other) => field.is_like(other))
}

// The same answer for parsing. The branches have passed the check by then, so their choices needn't
// be compared word by word.
pub fn begin_alike_once_checked(a: Rest, b: Rest) -> Bool {
  proved require a == b or fork_is_settled(a, b)

  claim result == share_next(a, b)

  begin_alike_by(a, b, (field, other) => fields.is_like_once_checked(field, other))
}

inline fn begin_alike_by(a: Rest, b: Rest, are_alike: fn(Field, Field) -> Bool) -> Bool {
  if chars.first_char(a.text) is some(c) { return chars.first_char(b.text) == c }
  next_field(a) is some(field) and next_field(b) is some(other) and are_alike(field, other)
}

pub fn next_field(take rest: Rest) -> read Field? {
  if rest.text.is_empty() and rest.parts.first() is some(:field(field)) { field } else { none }
}

// The next step of branches that have passed the check. It's none at a fork, and if there aren't
// two of them.
pub fn shared_step(cursors: [Cursor]) -> Step? {
  proved require can_be_compared_quickly(cursors)

  claim if result is some(step) {
    cursors.size >= 2 and all_take(cursors, step)
  } else {
    cursors.size < 2 or any cursor in cursors { not share_next(cursors[0].rest, cursor.rest) }
  }

  if cursors.size < 2 { return none }
  first = cursors[0].rest
  if cursors.all(cursor => begin_alike_once_checked(first, cursor.rest)) {
    next_step(cursors)
  } else {
    none
  }
}

// The field that all the cursors have next, or as much as they share of the literals that they're
// in.
fn next_step(cursors: [Cursor]) -> Step {
  proved require cursors.size > 0
    and every cursor in cursors { share_next(cursors[0].rest, cursor.rest) }

  claim all_take(cursors, result)

  first = cursors[0].rest
  if first.text.is_empty() { return :field }

  var text = first.text
  for index, cursor in cursors {
    invariant text.size > 0 and first.text.starts_with(text)  // It only ever gets shorter.
    invariant every earlier in cursors[..index] { earlier.rest.text.starts_with(text) }

    // They all have the same first character, so what they share is never empty.
    proof chars.same_start_same_lead(text, first.text, text.size)
    text = chars.common_start(text, cursor.rest.text)
  }

  :literal(text.size)
}

// Moves each cursor past a step that they all have next.
pub fn past(take cursors: List<Cursor>, step: Step) -> List<Cursor> {
  proved require all_take(cursors, step)

  claim are_past(result, old cursors, step)

  cursors.map(cursor => {
    rest = match step {
      :literal(size) => rest_of(cursor.rest.text[size..], cursor.rest.parts)
      :field => rest_of("", cursor.rest.parts[1..])
    }

    Cursor { ..cursor, rest }
  })
}

// Moves the cursors to their next fork, and groups those that go the same way from there. Taking a
// way at a time saves comparing every pair of branches in a large table.
pub fn ways(take cursors: List<Cursor>) -> List<List<Cursor>> {
  proved require are_distinct(cursors)

  claim every way in result { are_distinct(way) and way.size < (old cursors).size }
  claim pass_fork_check(old cursors)
    == (ways_differ(result) and every way in result { pass_fork_check(way) })
  claim every c: Char {
    some_continues(old cursors, c)
      == (ways_continue(result, c) or any way in result { some_continues(way, c) })
  }

  if cursors.size < 2 { return [] }
  var left = cursors
  while left.all(cursor => begin_alike(left[0].rest, cursor.rest)) {
    decreases (left[0].rest.parts.size, left[0].rest.text.size)
    invariant fork_alike(left, old cursors)  // Passing what they all share moves no fork.

    spec before = left
    step = next_step(left)
    left = past(left, step)
    proof step_keeps_forks(left, before, step)
  }

  spec here = left
  found = grouped(left)
  proof alike_forks_agree(here, old cursors)
  proof groups_cover_forks(here, found)
  found
}

fn grouped(take cursors: List<Cursor>) -> List<List<Cursor>> {
  proved require are_distinct(cursors)

  claim are_groups(result, old cursors)
  claim every way in result { are_distinct(way) }
  claim if cursors_fork(old cursors) {
    every way in result { way.size < (old cursors).size }
  }

  var left = cursors, found = List<List<Cursor>>()
  while not left.is_empty() {
    decreases left.size
    invariant every cursor in old cursors {
      left.has(cursor) or any way in found { way.has(cursor) }
    }

    invariant every way in found { part_here(way, left) }
    invariant if found.size == 0 { left == old cursors } else { left.size < (old cursors).size }

    (way, others) = first_way(left)
    found.push(way)
    left = others
  }

  found
}

// The first cursor with those that begin as it does, and then the others.
fn first_way(take cursors: List<Cursor>) -> (List<Cursor>, List<Cursor>) {
  proved require cursors.size > 0 and are_distinct(cursors)

  claim are_distinct(result.0) and are_distinct(result.1) and part_here(result.0, result.1)
  claim every cursor in old cursors { result.0.has(cursor) or result.1.has(cursor) }
  claim every cursor in result.0 { (old cursors).has(cursor) }
  claim every cursor in result.1 { (old cursors).has(cursor) }
  claim result.1.size < (old cursors).size and result.0.size <= (old cursors).size
  claim if cursors_fork(old cursors) { result.0.size < (old cursors).size }

  first = cursors[0]
  way = [first] + cursors[1..].filter(cursor => begin_alike(first.rest, cursor.rest))
  (way, cursors[1..].filter(cursor => not begin_alike(first.rest, cursor.rest)))
}
