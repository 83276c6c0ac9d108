// Random templates, with values and texts for them. They use so few characters that their parts
// often clash.

import random { Rng }
import twoway { Chosen, Entry, Part, Value, Values }

pub const characters: List<Text> = ["a", "0", "1", "-", "%", ".", "/", " ", "µ", "°"]

const ascii_characters = characters.filter(c => c.is_ascii())
const unlimited = Int.max_value()

// The model's own description of a part, since it can't look inside a Field. Each case holds the
// arguments of the function that makes the part.
pub type Shape =
  | literal(Text)
  | field(FieldShape)
  | optional(List<Shape>)
  | repeated(List<Shape>, Text, Int, Int)
  | alternatives(List<List<Shape>>)

pub type FieldShape =
  | int(Int, Int, Int)
  | digits(Int, Int, Int?)
  | word(Text, Int, Int)
  | text(Text, Bool, Char?)
  | segment(Text, Char?)
  | choice(List<Text>)

pub fn parts_of(shapes: [Shape]) -> List<Part> {
  List.filled_by(shapes.size, index => {
    name = "p{index}"
    match shapes[index] {
      :literal(text) => twoway.literal(text)
      :field(:int(min, max, width)) => twoway.int(name, min, max, width)
      :field(:digits(width, min, max)) => twoway.digits(name, width, min, max)
      :field(:word(alphabet, min, max)) => {
        twoway.word(name, ascii_set_where(c => alphabet.has(c)), min, max)
      }
      :field(:text(keep, may_be_empty, stand_in)) => {
        twoway.text(name, ascii_set_where(c => keep.has(c)), may_be_empty, stand_in)
      }
      :field(:segment(keep, stand_in)) => {
        twoway.segment(name, ascii_set_where(c => keep.has(c)), stand_in)
      }
      :field(:choice(words)) => twoway.choice(name, words)
      :optional(body) => twoway.optional(name, parts_of(body))
      :repeated(body, separator, min, max) => {
        twoway.repeated(name, parts_of(body), separator, min, max)
      }
      :alternatives(bodies) => {
        branches = List.filled_by(bodies.size, i => twoway.branch("b{i}", parts_of(bodies[i])))
        twoway.alternatives(name, branches)
      }
    }
  })
}

// The value that the whole of `text` spells, if any.
pub fn field_value(shape: FieldShape, text: Str) -> Value? {
  is_spelling = match shape {
    :int(min, max, _) => {
      text.to_int() is some(n) and min <= n <= max and (min < 0 or not text.has('-'))
    }
    :digits(width, min, max) => {
      text.size == width
        and text.bytes.all(c => c.is_digit())
        and text.to_int() is some(n)
        and min <= n <= (max else n)
    }
    :word(alphabet, min, max) => min <= text.size <= max and text.bytes.all(c => alphabet.has(c))
    :text(_, may_be_empty, _) => {
      (may_be_empty or text != "") and text.char_list().all(c => may_spell_with(shape, c))
    }
    :segment(_, stand_in) => {
      text.char_list().all(c => may_spell_with(shape, c))
        and is_segment(try text.percent_decode())  // This is what a browser sees.
        and is_segment(try unescaped(text, stand_in))
    }
    :choice(words) => words.any(word => word == text)
  }

  if not is_spelling { return none }
  match shape {
    :int(_, _, _) | :digits(_, _, _) => :int(try text.to_int())
    :text(_, _, stand_in) | :segment(_, stand_in) => :text(try unescaped(text, stand_in))
    :word(_, _, _) | :choice(_) => :text(text)
  }
}

// A stand-in means just what %20 does.
fn unescaped(text: Str, stand_in: Char?) -> Text? {
  text.char_list().map(c => if c == stand_in { "%20" } else { "{c}" }).join("").percent_decode()
}

// Whether a spelling of a text or a segment may have the character.
pub fn may_spell_with(field: FieldShape, c: Char) -> Bool {
  c == '%'
    or Int(c) < 128 and match field {
      :text(keep, _, stand_in) => c == stand_in or is_kept(u8(Int(c)), keep)
      :segment(keep, stand_in) => c == stand_in or segment_keeps(u8(Int(c)), keep)
      else => panic("it has no escapes")
    }
}

// Whether a text field with no stand-in writes the byte as it is.
pub fn is_kept(c: u8, keep: Str) -> Bool {
  c.is_letter() or c.is_digit() or keep.has(c) and c != '%'
}

pub fn segment_keeps(c: u8, keep: Str) -> Bool { is_kept(c, keep) and not "/\\\0".has(c) }

pub fn escaped(text: Str, stand_in: Char?, keeps: fn(u8) -> Bool) -> Text {
  text.bytes
    .map(c => {
      if c == ' ' and stand_in is some(mark) { return "{mark}" }
      if keeps(c) and Char(c) != stand_in { "{Char(c)}" } else { "%{Int(c).hex(2).upper_ascii()}" }
    })
    .join("")
}

pub fn segment_spelling(text: Str, keep: Str, stand_in: Char?) -> Text {
  usual = escaped(text, stand_in, c => segment_keeps(c, keep))
  left = usual.cut('?').0.cut('#').0.char_list().filter(c => c > ' ').map(c => "{c}").join("")
  if left.replace("%2E", ".") is "" | "." | ".." {
    escaped(text, none, c => is_kept(c, ""))
  } else {
    usual
  }
}

pub fn is_segment(text: Str) -> Bool {
  not (["", ".", ".."].has(text) or text.has('/') or text.has('\\') or text.has(0))
}

pub fn can_be_empty(shape: Shape) -> Bool {
  match shape {
    :literal(text) => text == ""
    :field(field) => field_value(field, "") is not none
    :optional(_) => true
    :repeated(_, _, min, _) => min == 0
    :alternatives(_) => false
  }
}

// Whether a literal or a field counts as starting with `c`.
pub fn can_start(shape: Shape, c: Char) -> Bool {
  match shape {
    :literal(text) => text.starts_with("{c}")
    :field(:int(min, _, _)) => c.is_digit() or c == '-' and min < 0
    :field(:digits(_, _, _)) => c.is_digit()
    :field(:word(alphabet, _, _)) => alphabet.contains("{c}")
    :field(:choice(words)) => words.any(word => word.starts_with("{c}"))
    :field(field) => may_spell_with(field, c)
    :optional(_) | :repeated(_, _, _, _) | :alternatives(_) => panic("it starts as a body does")
  }
}

// Whether two branches that have these next, with literals cut to one character, share them.
pub fn are_shared(a: Shape, b: Shape) -> Bool {
  match (a, b) {
    (:literal(x), :literal(y)) => x == y
    (:field(x), :field(y)) => settings(x) == settings(y)
    else => false
  }
}

// One form for all the arguments that make the same field.
fn settings(field: FieldShape) -> FieldShape {
  match field {
    :int(_, _, _) | :choice(_) => field
    :digits(width, min, max) => :digits(width, min, greatest_digits(width, max))
    :word(alphabet, min, max) => :word(ascii_where(c => alphabet.has(c)), min, max)
    :text(_, may_be_empty, stand_in) => {
      :text(ascii_where(c => may_spell_with(field, Char(c))), may_be_empty, stand_in)
    }
    :segment(_, stand_in) => :segment(ascii_where(c => may_spell_with(field, Char(c))), stand_in)
  }
}

fn ascii_where(has: fn(u8) -> Bool) -> Text { ascii_characters.filter(c => has(c[0])).join("") }

fn greatest_digits(width: Int, max: Int?) -> Int {
  max else "9".repeat(width).to_int() else unlimited
}

// Every text that's made of up to `count` of the pieces.
pub fn all_texts(pieces: [Str], count: Int) -> List<Text> {
  if count == 0 { return [""] }
  [""] + all_texts(pieces, count - 1).flat_map(rest => pieces.map(piece => "{piece}{rest}"))
}

// ## Random templates, values and texts

pub fn random_text(edit rng: Rng, from: [Text], min: Int, max: Int) -> Text {
  List.filled_by(random_count(edit rng, min, max), _ => from[rng.below(from.size)]).join("")
}

fn rarely(edit rng: Rng, unusual: [Int], usual: Int) -> Int {
  if rng.below(4) == 0 { unusual[rng.below(unusual.size)] } else { usual }
}

// A number near one end of the range, or near zero.
fn random_int(edit rng: Rng, min: Int, max: Int) -> Int {
  n = i128([min, max, 0][rng.below(3)]) + rng.below(25) - 12
  if n < min { min } else if n > max { max } else { Int(n) }
}

// A size or a count that's small, even if its limit isn't.
fn random_count(edit rng: Rng, least: Int, most: Int) -> Int {
  least + rng.below(min(most - least, 4) + 1)
}

// It has many dots, so that a little damage often makes it "." or "..".
fn random_segment(edit rng: Rng) -> Text {
  loop {
    text = random_text(edit rng, characters + [".", "."], 1, 3)
    if is_segment(text) { return text }
  }
}

// Now and then it's one that isn't allowed.
fn random_stand_in(edit rng: Rng) -> Char? {
  match rng.below(20) {
    0 => "%/ µ".char_list()[rng.below(4)]
    1..=4 => '-'
    5..=8 => '.'
    else => none
  }
}

// A branch often begins as an earlier one does, perhaps with a literal divided in two.
fn random_branches(edit rng: Rng, depth: Int) -> List<List<Shape>> {
  var bodies = List<List<Shape>>()
  for _ in 0..rarely(edit rng, [0, 1, 4, 5], 2 + rng.below(2)) {
    var body = List<Shape>()
    if not bodies.is_empty() and rng.below(4) > 0 {
      earlier = bodies[rng.below(bodies.size)]
      body = earlier[..1 + rng.below(earlier.size)].flat_map(shape => divided(edit rng, shape))
    }

    if rng.below(3) > 0 { body.push(:literal(random_text(edit rng, characters, 1, 3))) }
    if body.is_empty() or rng.below(2) == 0 {
      body.extend(random_shapes(edit rng, rng.below(depth), true).first_items(1 + rng.below(2)))
    }

    bodies.push(body)
  }

  bodies
}

fn divided(edit rng: Rng, shape: Shape) -> List<Shape> {
  :literal(text) = shape else return [shape]
  head = text.first_chars(rng.below(4))
  tail = text[head.size..]
  if rng.below(2) == 0 { [shape] } else { [:literal(head), :literal(tail)] }
}

pub fn random_shapes(edit rng: Rng, depth: Int, with_branches: Bool = false) -> List<Shape> {
  List.filled_by(1 + rng.below(3), _ => {
    if with_branches and depth > 0 and rng.below(2) == 0 {
      return Shape.alternatives(random_branches(edit rng, depth))
    }

    low = rng.below(3)
    high = low + rng.below(3)
    match rng.below(if depth == 0 { 9 } else { 15 }) {
      0..=2 => Shape.literal(random_text(edit rng, characters, 0, 2))
      3 => {
        least = rarely(edit rng, [Int.min_value(), -1, 1], low * 10 - 10)
        most = rarely(edit rng, [unlimited, -1], high * 10)
        :field(:int(least, most, rarely(edit rng, [21], rng.below(3))))
      }
      4 => {
        width = rarely(edit rng, [17, 18, 19, 20], low + 1)
        least = rarely(edit rng, [1, 9], 0)
        :field(:digits(width, least, if rng.below(3) == 0 { high * 5 } else { none }))
      }
      5 => {
        alphabet = random_text(edit rng, ascii_characters, 1, 2)
        :field(:word(alphabet, low, rarely(edit rng, [unlimited], high)))
      }
      6 => {
        keep = random_text(edit rng, ascii_characters, 0, 2)
        :field(:text(keep, low == 0, random_stand_in(edit rng)))
      }
      7 => :field(:choice(List.filled_by(low + 1, _ => random_text(edit rng, characters, 0, 2))))
      8 => {
        keep = random_text(edit rng, ascii_characters, 0, 3)
        :field(:segment(keep, random_stand_in(edit rng)))
      }
      9..=11 => :optional(random_shapes(edit rng, depth - 1, with_branches))
      else => {
        separator = random_text(edit rng, characters, 0, 2)
        most = rarely(edit rng, [unlimited], high)
        :repeated(random_shapes(edit rng, depth - 1, with_branches), separator, low, most)
      }
    }
  })
}

pub fn random_values(edit rng: Rng, shapes: [Shape]) -> Values {
  var entries = List<Entry>()
  for index, shape in shapes {
    value: Value = match shape {
      :literal(_) => continue
      :field(:int(min, max, _)) => :int(random_int(edit rng, min, max))
      :field(:digits(width, min, max)) => {
        :int(random_int(edit rng, min, greatest_digits(width, max)))
      }
      :field(:word(alphabet, min, max)) => {
        :text(random_text(edit rng, alphabet.char_list().map(c => "{c}"), min, max))
      }
      :field(:text(_, may_be_empty, _)) => {
        :text(random_text(edit rng, characters, if may_be_empty { 0 } else { 1 }, 2))
      }
      :field(:segment(_, _)) => :text(random_segment(edit rng))
      :field(:choice(words)) => :text(words[rng.below(words.size)])
      :optional(body) => {
        :optional(if rng.below(2) == 0 { none } else { random_values(edit rng, body) })
      }
      :repeated(body, _, min, max) => {
        :repeated(
          List.filled_by(random_count(edit rng, min, max), _ => random_values(edit rng, body))
        )
      }
      :alternatives(bodies) => {
        i = rng.below(bodies.size)
        :branch(Box.of(Chosen { name: "b{i}", values: random_values(edit rng, bodies[i]) }))
      }
    }

    entries.push(Entry { name: "p{index}", value })
  }

  Values { entries }
}

// Replaces up to one character with up to one other.
pub fn damaged(edit rng: Rng, text: Str) -> Text {
  before = text.first_chars(rng.below(text.char_count() + 1))
  after = text[before.size..]
  removed = after.first_chars(rng.below(2))
  "{before}{random_text(edit rng, characters, 0, 1)}{after[removed.size..]}"
}
