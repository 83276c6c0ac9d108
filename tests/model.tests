// Compares the package with a slow matcher that tries every way of cutting a text into parts. The
// templates are random, and use so few characters that their parts often clash.

import random { Rng }
import twoway { Entry, Part, Template, Value, Values }

const characters: List<Text> = ["a", "0", "1", "-", "%", "µ", "°"]

// The model's own description of a part, since it can't look inside a Field.
type Shape =
  | literal(Text)
  | field(FieldShape)
  | optional(List<Shape>)
  | repeated(List<Shape>, Text, Int, Int)

type FieldShape =
  | int(Int, Int, Int)
  | digits(Int)
  | word(Text, Int, Int)
  | text(Bool)
  | choice(List<Text>)

fn parts_of(shapes: [Shape]) -> List<Part> {
  List.filled_by(shapes.size, index => {
    name = "p{index}"
    match shapes[index] {
      :literal(text) => twoway.literal(text)
      :field(:int(min, max, width)) => twoway.int(name, min, max, width)
      :field(:digits(width)) => twoway.digits(name, width)
      :field(:word(alphabet, min, max)) => {
        twoway.word(name, ascii_set_where(c => alphabet.has(c)), min, max)
      }
      :field(:text(may_be_empty)) => twoway.text(name, may_be_empty: may_be_empty)
      :field(:choice(words)) => twoway.choice(name, words)
      :optional(body) => twoway.optional(name, parts_of(body))
      :repeated(body, separator, min, max) => {
        twoway.repeated(name, parts_of(body), separator, min, max)
      }
    }
  })
}

// ## The model

// The value that the whole of `text` spells, if any.
fn field_value(shape: FieldShape, text: Str) -> Value? {
  is_spelling = match shape {
    :int(min, max, _) => {
      text.to_int() is some(n) and min <= n <= max and (min < 0 or not text.has('-'))
    }
    :digits(width) => text.size == width and text.bytes.all(c => c.is_digit())
    :word(alphabet, min, max) => min <= text.size <= max and text.bytes.all(c => alphabet.has(c))
    :text(may_be_empty) => {
      (may_be_empty or text != "")
        and text.bytes.all(c => c.is_letter() or c.is_digit() or c == '%')
    }
    :choice(words) => words.any(word => word == text)
  }

  if not is_spelling { return none }
  match shape {
    :int(_, _, _) | :digits(_) => :int(try text.to_int())
    :text(_) => :text(try text.percent_decode())
    :word(_, _, _) | :choice(_) => :text(text)
  }
}

// Every way of reading `shapes` from `start`, each with where it ends.
fn readings(shapes: [Shape], text: Str, start: Int) -> List<(Values, Int)> {
  var found: List<(Values, Int)> = [(Values(), start)]
  for index, shape in shapes {
    found = found.flat_map(((values, at)) => {
      if shape is :literal(literal) {
        return if text[at..].starts_with(literal) { [(values, at + literal.size)] } else { [] }
      }

      value_readings(shape, text, at).map(((value, end)) => {
        (Values { entries: values.entries + [Entry { name: "p{index}", value }] }, end)
      })
    })
  }

  found
}

fn value_readings(shape: Shape, text: Str, start: Int) -> List<(Value, Int)> {
  var found = List<(Value, Int)>()
  match shape {
    :literal(_) => panic("a literal has no value")
    :field(field) => for end in start..=text.size {
      if text.slice(start, end) is some(token) and field_value(field, token) is some(value) {
        found.push((value, end))
      }
    }
    :optional(body) => {
      found.push((:optional(none), start))
      for (values, end) in readings(body, text, start) { found.push((:optional(values), end)) }
    }
    :repeated(body, separator, min, max) => {
      var lists: List<(List<Values>, Int)> = [([], start)]
      for count in 0..=max {
        if count >= min {
          found.append(lists.map(((items, end)) => (Value.repeated(items), end)))
        }

        gap = if count == 0 { "" } else { separator[..] }
        lists = lists.filter(((_, at)) => text[at..].starts_with(gap)).flat_map(((items, at)) => {
          readings(body, text, at + gap.size).map(((item, end)) => (items + [item], end))
        })
      }
    }
  }

  found
}

// ## Random templates, values and texts

fn random_text(edit rng: Rng, from: [Text], min: Int, max: Int) -> Text {
  List.filled_by(min + rng.below(max - min + 1), _ => from[rng.below(from.size)]).join("")
}

fn random_shapes(edit rng: Rng, depth: Int) -> List<Shape> {
  List.filled_by(1 + rng.below(3), _ => {
    low = rng.below(3)
    high = low + rng.below(3)
    match rng.below(if depth == 0 { 8 } else { 14 }) {
      0..=2 => Shape.literal(random_text(edit rng, characters, 0, 2))
      3 => :field(:int(low * 10 - 10, high * 10, rng.below(3)))
      4 => :field(:digits(low + 1))
      5 => :field(:word(random_text(edit rng, characters[..5], 1, 2), low, high))
      6 => :field(:text(low == 0))
      7 => :field(:choice(List.filled_by(low + 1, _ => random_text(edit rng, characters, 0, 2))))
      8..=10 => :optional(random_shapes(edit rng, depth - 1))
      else => {
        separator = random_text(edit rng, characters, 0, 2)
        :repeated(random_shapes(edit rng, depth - 1), separator, low, high)
      }
    }
  })
}

fn random_values(edit rng: Rng, shapes: [Shape]) -> Values {
  var entries = List<Entry>()
  for index, shape in shapes {
    value: Value = match shape {
      :literal(_) => continue
      :field(:int(min, max, _)) => :int(min + rng.below(max - min + 1))
      :field(:digits(width)) => :int(rng.below(Int(10).pow(width)))
      :field(:word(alphabet, min, max)) => {
        :text(random_text(edit rng, alphabet.char_list().map(c => "{c}"), min, max))
      }
      :field(:text(may_be_empty)) => {
        :text(random_text(edit rng, characters, if may_be_empty { 0 } else { 1 }, 2))
      }
      :field(:choice(words)) => :text(words[rng.below(words.size)])
      :optional(body) => {
        :optional(if rng.below(2) == 0 { none } else { random_values(edit rng, body) })
      }
      :repeated(body, _, min, max) => {
        :repeated(
          List.filled_by(min + rng.below(max - min + 1), _ => random_values(edit rng, body))
        )
      }
    }

    entries.push(Entry { name: "p{index}", value })
  }

  Values { entries }
}

// Replaces up to one character with up to one other.
fn damaged(edit rng: Rng, text: Str) -> Text {
  before = text.first_chars(rng.below(text.char_count() + 1))
  after = text[before.size..]
  removed = after.first_chars(rng.below(2))
  "{before}{random_text(edit rng, characters, 0, 1)}{after[removed.size..]}"
}

// ## The comparison

fn expect_agreement(template: Template, shapes: [Shape], text: Str) {
  all = readings(shapes, text, 0)
    .filter(((_, end)) => end == text.size)
    .map(((values, _)) => values)
  values = template.parse_values(text) catch e {
    expect all == []
    expect text.is_boundary(e.offset) and not e.expected.is_empty()
    return
  }

  expect all == [values]
  expect template.parse_values(template.print_values(values)) == values
}

test "an accepted template reads each text in at most one way, and the parser finds that way" {
  var rng = random.new(2027), accepted = 0, nested = 0
  for _ in 0..4000 {
    shapes = random_shapes(edit rng, 2)
    template = Template(parts_of(shapes)) catch _ { continue }
    accepted += 1
    if template.parts.any(part => part.body().any(inner => not inner.body().is_empty())) {
      nested += 1
    }

    for _ in 0..8 {
      values = random_values(edit rng, shapes)
      text = template.print_values(values)
      expect template.parse_values(text) == values
      expect_agreement(template, shapes, text)
      expect_agreement(template, shapes, damaged(edit rng, text))
      expect_agreement(template, shapes, random_text(edit rng, characters, 0, 4))
    }
  }

  // The test would show nothing if nearly every template were refused.
  expect accepted > 1000 and nested > 100
}
