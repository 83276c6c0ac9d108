// A slow, plain model of each literal and field, which the models of whole templates share. It
// calls none of the package's code.

import twoway { Value }
import ./shapes { FieldShape, Shape, ascii_characters, unlimited }

// The value that the whole of `text` spells, if any.
pub fn field_value(shape: FieldShape, text: Str) -> Value? {
  is_spelling = match shape {
    :int(min, max, _) => {
      text.to_int() is some(n) and min <= n <= max and (min < 0 or not text.has('-'))
    }
    :digits(width, min, max) => {
      text.size == width
        and text.bytes.all(c => c.is_digit())
        and text.to_int() is some(n)
        and min <= n <= (max else n)
    }
    :word(alphabet, min, max) => min <= text.size <= max and text.bytes.all(c => alphabet.has(c))
    :text(_, may_be_empty, _) => {
      (may_be_empty or text != "") and text.char_list().all(c => may_spell_with(shape, c))
    }
    :segment(_, stand_in) => {
      text.char_list().all(c => may_spell_with(shape, c))
        and is_segment(try text.percent_decode())  // This is what a browser sees.
        and is_segment(try unescaped(text, stand_in))
    }
    :choice(words) => words.any(word => word == text)
  }

  if not is_spelling { return none }
  match shape {
    :int(_, _, _) | :digits(_, _, _) => :int(try text.to_int())
    :text(_, _, stand_in) | :segment(_, stand_in) => :text(try unescaped(text, stand_in))
    :word(_, _, _) | :choice(_) => :text(text)
  }
}

// A stand-in means just what %20 does.
fn unescaped(text: Str, stand_in: Char?) -> Text? {
  text.char_list().map(c => if c == stand_in { "%20" } else { "{c}" }).join("").percent_decode()
}

// Whether a spelling of a text or a segment may have the character.
pub fn may_spell_with(field: FieldShape, c: Char) -> Bool {
  c == '%'
    or Int(c) < 128 and match field {
      :text(keep, _, stand_in) => c == stand_in or is_kept(u8(Int(c)), keep)
      :segment(keep, stand_in) => c == stand_in or segment_keeps(u8(Int(c)), keep)
      else => panic("it has no escapes")
    }
}

// Whether a text field with no stand-in writes the byte as it is.
pub fn is_kept(c: u8, keep: Str) -> Bool {
  c.is_letter() or c.is_digit() or keep.has(c) and c != '%'
}

pub fn segment_keeps(c: u8, keep: Str) -> Bool { is_kept(c, keep) and not "/\\\0".has(c) }

pub fn escaped(text: Str, stand_in: Char?, keeps: fn(u8) -> Bool) -> Text {
  text.bytes
    .map(c => {
      if c == ' ' and stand_in is some(mark) { return "{mark}" }
      if keeps(c) and Char(c) != stand_in { "{Char(c)}" } else { "%{Int(c).hex(2).upper_ascii()}" }
    })
    .join("")
}

pub fn segment_spelling(text: Str, keep: Str, stand_in: Char?) -> Text {
  usual = escaped(text, stand_in, c => segment_keeps(c, keep))
  left = usual.cut('?').0.cut('#').0.char_list().filter(c => c > ' ').map(c => "{c}").join("")
  if left.replace("%2E", ".") is "" | "." | ".." {
    escaped(text, none, c => is_kept(c, ""))
  } else {
    usual
  }
}

pub fn is_segment(text: Str) -> Bool {
  not (["", ".", ".."].has(text) or text.has('/') or text.has('\\') or text.has(0))
}

pub fn can_be_empty(shape: Shape) -> Bool {
  match shape {
    :literal(text) => text == ""
    :field(field) => field_value(field, "") is not none
    :optional(_) => true
    :repeated(_, _, min, _) => min == 0
    :alternatives(_) => false
  }
}

// Whether a literal or a field counts as starting with `c`.
pub fn can_start(shape: Shape, c: Char) -> Bool {
  match shape {
    :literal(text) => text.starts_with("{c}")
    :field(:int(min, _, _)) => c.is_digit() or c == '-' and min < 0
    :field(:digits(_, _, _)) => c.is_digit()
    :field(:word(alphabet, _, _)) => alphabet.contains("{c}")
    :field(:choice(words)) => words.any(word => word.starts_with("{c}"))
    :field(field) => may_spell_with(field, c)
    :optional(_) | :repeated(_, _, _, _) | :alternatives(_) => panic("it starts as a body does")
  }
}

// Whether two branches that have these next, with literals cut to one character, share them.
pub fn are_shared(a: Shape, b: Shape) -> Bool {
  match (a, b) {
    (:literal(x), :literal(y)) => x == y
    (:field(x), :field(y)) => settings(x) == settings(y)
    else => false
  }
}

// One form for all the arguments that make the same field.
fn settings(field: FieldShape) -> FieldShape {
  match field {
    :int(_, _, _) | :choice(_) => field
    :digits(width, min, max) => :digits(width, min, greatest_digits(width, max))
    :word(alphabet, min, max) => :word(ascii_where(c => alphabet.has(c)), min, max)
    :text(_, may_be_empty, stand_in) => {
      :text(ascii_where(c => may_spell_with(field, Char(c))), may_be_empty, stand_in)
    }
    :segment(_, stand_in) => :segment(ascii_where(c => may_spell_with(field, Char(c))), stand_in)
  }
}

fn ascii_where(has: fn(u8) -> Bool) -> Text { ascii_characters.filter(c => has(c[0])).join("") }

pub fn greatest_digits(width: Int, max: Int?) -> Int {
  max else "9".repeat(width).to_int() else unlimited
}
