// Turns text into values, in one pass from left to right that never goes back.

import json
import ./fields { Field }
import ./parts { Part }
import ./values { Entry, Value, Values }

// Why a text couldn't be parsed. `offset` counts the bytes before the part that didn't match, and
// `expected` has all that could have begun there.
pub data Mismatch { offset: Size, expected: List<Expected> }

pub type Expected = literal(Text) | field(Field) | end

Expected is Shown {
  fn text(self) -> Text {
    match self {
      :literal(text) => json.quote(text)
      :field(field) => "{field.name} ({field.description()})"
      :end => "the end of the text"
    }
  }
}

Mismatch is Shown {
  fn text(self) -> Text {
    "at byte {@offset}, expected {@expected.map(each => "{each}").join(" or ")}"
  }
}

type Reader { size: Size, rest: Str } where rest.size <= size

// Parses the whole of `text`.
pub fn parse(parts: [Part], text: Str) -> Values fails Mismatch {
  var reader = Reader { size: text.size, rest: text }
  values = reader.read_parts(parts)
  if not reader.rest.is_empty() { fail reader.mismatch(:end) }
  values
}

fn Reader.read_parts(edit self, parts: [Part]) -> Values fails Mismatch {
  var entries = List<Entry>()
  for part in parts {
    match part {
      :literal(text) => @read_literal(text)
      :field(field) => entries.push(Entry { name: field.name, value: @read_field(field) })
    }
  }

  Values { entries }
}

fn Reader.read_literal(edit self, text: Str) fails Mismatch {
  @rest = @rest.strip_prefix(text) else fail @mismatch(:literal(text))
}

fn Reader.read_field(edit self, field: Field) -> Value fails Mismatch {
  (value, rest) = field.read(@rest) else fail @mismatch(:field(field))
  @rest = rest
  value
}

fn Reader.mismatch(self, take needed: Expected) -> Mismatch {
  Mismatch { offset: @size - @rest.size, expected: [needed] }
}
