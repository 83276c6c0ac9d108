// Keeps track of what the parser has looked for, so that a Mismatch can list it.

import json
import ./fields { Field, FieldSummary }
import ./forks { Cursor }
import ./lookahead
import ./parts { Part }
import ./proofs/branches
import ./proofs/weights { heaviest, weight }
import ./soundness { is_sound }

// Why a text couldn't be parsed. `offset` counts the bytes before the part that didn't match, and
// `expected` has all that the parser looked for there.
pub data Mismatch { offset: Size, expected: List<Expected> }

pub type Expected = literal(Text) | field(FieldSummary) | end

Expected is Shown {
  fn text(self) -> Text {
    match self {
      :literal(text) => json.quote(text)
      :field(field) => "{field.name} ({field.description})"
      :end => "the end of the text"
    }
  }
}

Mismatch is Shown {
  fn text(self) -> Text {
    "at byte {@offset}, expected {@expected.map(each => "{each}").join(" or ")}"
  }
}

// What the parser looks for. It borrows from the template, so that a text that matches costs no
// copies.
pub type Sought = literal(Str) | field(read Field) | end

fn Sought.expected(self) -> Expected {
  match self {
    :literal(text) => :literal(text)
    :field(field) => {
      :field(FieldSummary { name: field.name, description: field.spelling_description() })
    }
    :end => :end
  }
}

// All that has been looked for at one offset in the text, in order.
pub type Tried { sought: List<Sought>, has_branches: Bool }

pub fn Tried.new() -> Tried { Tried { sought: [], has_branches: false } }

pub fn Tried.add(edit self, take sought: Sought) {
  from sought

  @sought.push(sought)
}

pub fn Tried.clear(edit self) {
  @sought.clear()
  @has_branches = false
}

// Adds each literal and field that a text of `parts` could begin with.
pub fn Tried.add_beginnings(edit self, parts: [Part]) {
  from parts
  proved require is_sound(parts)

  decreases (weight(parts), 0)

  for part in parts {
    match part {
      :literal(text) => if not text.is_empty() { @add(:literal(text)) }
      :field(field) => @add(:field(field))
      // allow(deep-input): it goes no deeper than the template is nested.
      :optional(_) | :repeated(_) => @add_beginnings(part.body())
      :alternatives(alternatives) => {
        cursors = forks.start(alternatives.branches)
        proof branches.start_keeps_parts(cursors, alternatives)
        @add_branches(cursors)
      }
    }

    if not lookahead.part_can_be_empty(part) { return }
  }
}

// Adds what each of the branches has next. Before they fork, a literal only counts as far as they
// all share it.
pub fn Tried.add_branches(edit self, take cursors: List<Cursor>) {
  proved require forks.can_be_compared_quickly(cursors)
  proved require every cursor in cursors { is_sound(cursor.rest.parts) }

  decreases (heaviest(cursors), 1)

  claim terminates

  @has_branches = true
  var left = cursors
  while forks.shared_step(left) is some(step) {
    decreases left[0].rest.parts.size

    // So their choices still needn't be compared word by word.
    invariant forks.can_be_compared_quickly(left)
    invariant every cursor in left {
      is_sound(cursor.rest.parts) and weight(cursor.rest.parts) <= heaviest(old cursors)
    }

    prove every cursor in left {
      parts = forks.past_step(cursor.rest, step).parts
      is_sound(parts) and weight(parts) <= weight(cursor.rest.parts)
    } by {
      branches.step_keeps_parts(cursor.rest, step)
    }

    first = left[0].rest
    if step is :literal(size) { return @add(:literal(first.text[..size])) }
    for cursor in left {
      @add(:field(forks.next_field(cursor.rest) else panic("they share a field")))
    }

    if not lookahead.part_can_be_empty(first.parts[0]) { return }
    spec before = left
    left = forks.past(left, step)
    proof forks.step_keeps_forks(left, before, step)
  }

  for cursor in left {
    if cursor.rest.text.is_empty() {
      @add_beginnings(cursor.rest.parts)
    } else {
      @add(:literal(cursor.rest.text))
    }
  }
}

// The Mismatch where none of what was tried came next.
pub fn Tried.mismatch(self, offset: Size) -> Mismatch {
  @listed(offset, @sought.map(sought => sought.expected()))
}

// The same, and then `needed` didn't either. Adding that first would cost most failures an
// allocation.
pub fn Tried.mismatch_for(self, needed: Sought, offset: Size) -> Mismatch {
  var all = @sought.map(sought => sought.expected())
  all.push(needed.expected())
  @listed(offset, all)
}

// Many branches may look for the same thing, so a list that has any branches drops its repeats.
fn Tried.listed(self, offset: Size, take all: List<Expected>) -> Mismatch {
  Mismatch { offset, expected: if @has_branches { Set.of(all).into_list() } else { all } }
}
