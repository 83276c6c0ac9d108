// Walks along several branches together, over the beginning that they share, to where they fork.

import ./chars
import ./fields { Field }
import ./parts { Branch, Part, Rest }

// A place in the branch at `index` among some alternatives.
pub data Cursor { index: Size, branch: read Branch, rest: Rest }

// How many of the branch's parts are behind the cursor, counting a literal that it has begun.
pub fn Cursor.parts_passed(self) -> Int { @branch.body.size - @rest.parts.size }

// What several branches all have next: so many bytes of literal, or a field.
pub type Step = literal(Size) | field

// A cursor at the start of each branch.
pub fn start(branches: [Branch]) -> List<Cursor> {
  from branches

  List.filled_by(branches.size, index => {
    Cursor { index, branch: branches[index], rest: rest_of("", branches[index].body) }
  })
}

// Moves on to the next literal whenever one is used up, so that their division doesn't matter.
fn rest_of(text: Str, parts: [Part]) -> Rest {
  from text, parts

  var rest = Rest { text, parts }
  while rest.text.is_empty() and rest.parts.size > 0 {
    :literal(next) = rest.parts[0] else break
    rest = Rest { text: next, parts: rest.parts[1..] }
  }

  rest
}

// Whether the two share their next character, or their next field.
pub fn begin_alike(a: Rest, b: Rest) -> Bool {
  if chars.first_char(a.text) is some(c) { return chars.first_char(b.text) == c }
  next_field(a) is some(field) and next_field(b) is some(other) and field.is_like(other)
}

pub fn next_field(take rest: Rest) -> read Field? {
  if rest.text.is_empty() and rest.parts.first() is some(:field(field)) { field } else { none }
}

// The field that all the cursors have next, or as much as they share of the literals that they're
// in. It's none at a fork, and if there aren't two of them.
pub fn shared_step(cursors: [Cursor]) -> Step? {
  if cursors.size < 2 { return none }
  first = cursors[0].rest
  if not cursors.all(cursor => begin_alike(first, cursor.rest)) { return none }
  if first.text.is_empty() { return :field }

  var text = first.text
  for cursor in cursors { text = text.common_prefix(cursor.rest.text) }
  :literal(text.size)
}

// Moves each cursor past a step that they all have next.
pub fn past(take cursors: List<Cursor>, step: Step) -> List<Cursor> {
  cursors.map(cursor => {
    rest = match step {
      :literal(size) => rest_of(cursor.rest.text[size..], cursor.rest.parts)
      :field => rest_of("", cursor.rest.parts[1..])
    }

    Cursor { ..cursor, rest }
  })
}

// Moves the cursors to their next fork, and groups those that go the same way from there. Taking a
// way at a time saves comparing every pair of branches in a large table.
pub fn ways(take cursors: List<Cursor>) -> List<List<Cursor>> {
  if cursors.size < 2 { return [] }
  var left = cursors
  while shared_step(left) is some(step) { left = past(left, step) }

  var found = List<List<Cursor>>()
  while not left.is_empty() {
    first = left[0]
    found.push([first] + left[1..].filter(cursor => begin_alike(first.rest, cursor.rest)))
    left = left[1..].filter(cursor => not begin_alike(first.rest, cursor.rest))
  }

  found
}
