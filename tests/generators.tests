// Random templates, with values and texts for them.

import random { Rng }
import twoway { Chosen, Entry, Value, Values }
import ./field_model { greatest_digits, is_segment }
import ./shapes { Shape, ascii_characters, characters, unlimited }

// Every text that's made of up to `count` of the pieces.
pub fn all_texts(pieces: [Str], count: Int) -> List<Text> {
  if count == 0 { return [""] }
  [""] + all_texts(pieces, count - 1).flat_map(rest => pieces.map(piece => "{piece}{rest}"))
}

pub fn random_text(edit rng: Rng, from: [Text], min: Int, max: Int) -> Text {
  List.filled_by(random_count(edit rng, min, max), _ => from[rng.below(from.size)]).join("")
}

fn rarely(edit rng: Rng, unusual: [Int], usual: Int) -> Int {
  if rng.below(4) == 0 { unusual[rng.below(unusual.size)] } else { usual }
}

// A number near one end of the range, or near zero.
fn random_int(edit rng: Rng, min: Int, max: Int) -> Int {
  n = i128([min, max, 0][rng.below(3)]) + rng.below(25) - 12
  if n < min { min } else if n > max { max } else { Int(n) }
}

// A size or a count that's small, even if its limit isn't.
fn random_count(edit rng: Rng, least: Int, most: Int) -> Int {
  least + rng.below(min(most - least, 4) + 1)
}

// It has many dots, so that a little damage often makes it "." or "..".
fn random_segment(edit rng: Rng) -> Text {
  loop {
    text = random_text(edit rng, characters + [".", "."], 1, 3)
    if is_segment(text) { return text }
  }
}

// Now and then it's one that isn't allowed.
fn random_stand_in(edit rng: Rng) -> Char? {
  match rng.below(20) {
    0 => "%/ µ".char_list()[rng.below(4)]
    1..=4 => '-'
    5..=8 => '.'
    else => none
  }
}

// A branch often begins as an earlier one does, perhaps with a literal divided in two.
fn random_branches(edit rng: Rng, depth: Int) -> List<List<Shape>> {
  var bodies = List<List<Shape>>()
  for _ in 0..rarely(edit rng, [0, 1, 4, 5], 2 + rng.below(2)) {
    var body = List<Shape>()
    if not bodies.is_empty() and rng.below(4) > 0 {
      earlier = bodies[rng.below(bodies.size)]
      body = earlier[..1 + rng.below(earlier.size)].flat_map(shape => divided(edit rng, shape))
    }

    if rng.below(3) > 0 { body.push(:literal(random_text(edit rng, characters, 1, 3))) }
    if body.is_empty() or rng.below(2) == 0 {
      body.extend(random_shapes(edit rng, rng.below(depth), true).first_items(1 + rng.below(2)))
    }

    bodies.push(body)
  }

  bodies
}

fn divided(edit rng: Rng, shape: Shape) -> List<Shape> {
  :literal(text) = shape else return [shape]
  head = text.first_chars(rng.below(4))
  tail = text[head.size..]
  if rng.below(2) == 0 { [shape] } else { [:literal(head), :literal(tail)] }
}

pub fn random_shapes(edit rng: Rng, depth: Int, with_branches: Bool = false) -> List<Shape> {
  List.filled_by(1 + rng.below(3), _ => {
    if with_branches and depth > 0 and rng.below(2) == 0 {
      return Shape.alternatives(random_branches(edit rng, depth))
    }

    low = rng.below(3)
    high = low + rng.below(3)
    match rng.below(if depth == 0 { 9 } else { 15 }) {
      0..=2 => Shape.literal(random_text(edit rng, characters, 0, 2))
      3 => {
        least = rarely(edit rng, [Int.min_value(), -1, 1], low * 10 - 10)
        most = rarely(edit rng, [unlimited, -1], high * 10)
        :field(:int(least, most, rarely(edit rng, [21], rng.below(3))))
      }
      4 => {
        width = rarely(edit rng, [17, 18, 19, 20], low + 1)
        least = rarely(edit rng, [1, 9], 0)
        :field(:digits(width, least, if rng.below(3) == 0 { high * 5 } else { none }))
      }
      5 => {
        alphabet = random_text(edit rng, ascii_characters, 1, 2)
        :field(:word(alphabet, low, rarely(edit rng, [unlimited], high)))
      }
      6 => {
        keep = random_text(edit rng, ascii_characters, 0, 2)
        :field(:text(keep, low == 0, random_stand_in(edit rng)))
      }
      7 => :field(:choice(List.filled_by(low + 1, _ => random_text(edit rng, characters, 0, 2))))
      8 => {
        keep = random_text(edit rng, ascii_characters, 0, 3)
        :field(:segment(keep, random_stand_in(edit rng)))
      }
      9..=11 => :optional(random_shapes(edit rng, depth - 1, with_branches))
      else => {
        separator = random_text(edit rng, characters, 0, 2)
        most = rarely(edit rng, [unlimited], high)
        :repeated(random_shapes(edit rng, depth - 1, with_branches), separator, low, most)
      }
    }
  })
}

pub fn random_values(edit rng: Rng, shapes: [Shape]) -> Values {
  var entries = List<Entry>()
  for index, shape in shapes {
    value: Value = match shape {
      :literal(_) => continue
      :field(:int(min, max, _)) => :int(random_int(edit rng, min, max))
      :field(:digits(width, min, max)) => {
        :int(random_int(edit rng, min, greatest_digits(width, max)))
      }
      :field(:word(alphabet, min, max)) => {
        :text(random_text(edit rng, alphabet.char_list().map(c => "{c}"), min, max))
      }
      :field(:text(_, may_be_empty, _)) => {
        :text(random_text(edit rng, characters, if may_be_empty { 0 } else { 1 }, 2))
      }
      :field(:segment(_, _)) => :text(random_segment(edit rng))
      :field(:choice(words)) => :text(words[rng.below(words.size)])
      :optional(body) => {
        :optional(if rng.below(2) == 0 { none } else { random_values(edit rng, body) })
      }
      :repeated(body, _, min, max) => {
        :repeated(
          List.filled_by(random_count(edit rng, min, max), _ => random_values(edit rng, body))
        )
      }
      :alternatives(bodies) => {
        i = rng.below(bodies.size)
        :branch(Box.of(Chosen { name: "b{i}", values: random_values(edit rng, bodies[i]) }))
      }
    }

    entries.push(Entry { name: "p{index}", value })
  }

  Values { entries }
}

// Replaces up to one character with up to one other.
pub fn damaged(edit rng: Rng, text: Str) -> Text {
  before = text.first_chars(rng.below(text.char_count() + 1))
  after = text[before.size..]
  removed = after.first_chars(rng.below(2))
  "{before}{random_text(edit rng, characters, 0, 1)}{after[removed.size..]}"
}
