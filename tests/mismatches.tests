// Compares each Mismatch with a model's. At every step, the model lists all the literals and fields
// that may come next, and then tries the first that could take the next character.

import random
import twoway { Expected, FieldSummary, Mismatch, Part, Template }
import ./shapes {
  FieldShape, Shape, can_be_empty, can_start, characters, damaged, field_value, is_kept, parts_of,
  random_shapes, random_text, random_values, segment_keeps,
}

// A shape whose literals and fields have what a Mismatch calls them.
type Node = leaf(Shape, Expected) | optional(List<Node>) | repeated(List<Node>, Text, Int, Int)

// A literal, a field or the end, with all that's left to read after it.
data Step { shape: Shape?, expected: Expected, rest: List<Node> }

fn nodes_of(shapes: [Shape], parts: [Part]) -> List<Node> {
  List.filled_by(shapes.size, index => match (shapes[index], parts[index]) {
    (:literal(text), _) => literal_node(text)
    (:field(shape), :field(field)) => {
      summary = FieldSummary { name: field.name, description: field.spelling_description() }
      :leaf(:field(shape), :field(summary))
    }
    (:optional(body), part) => :optional(nodes_of(body, part.body()))
    (:repeated(body, separator, min, max), part) => {
      :repeated(nodes_of(body, part.body()), separator, min, max)
    }
    else => panic("the parts were made from the shapes")
  })
}

fn literal_node(text: Str) -> Node { :leaf(:literal(text), :literal(text)) }

// All that may come first in `nodes`, in the template's order.
fn next_steps(nodes: [Node]) -> List<Step> {
  first = nodes.first() else return [Step { shape: none, expected: :end, rest: [] }]
  rest = nodes[1..]
  match first {
    :leaf(:literal(""), _) | :repeated(_, _, _, 0) => next_steps(rest)
    :leaf(shape, expected) => {
      steps: List<Step> = [Step { shape, expected, rest }]
      if can_be_empty(shape) { steps + next_steps(rest) } else { steps }
    }
    :optional(body) => next_steps(body + rest) + next_steps(rest)
    :repeated(body, separator, min, max) => {
      later_items = Node.repeated([literal_node(separator)] + body, "", min - 1, max - 1)
      steps = next_steps(body + [later_items] + rest)
      if min > 0 { steps } else { steps + next_steps(rest) }
    }
  }
}

fn Step.takes(self, next: Char?) -> Bool {
  shape = @shape else return next is none
  next is some(c) and can_start(shape, c)
}

// The text that a field judges, which is as much of `input` as could belong to it.
fn field_token(field: FieldShape, input: Str) -> Str {
  from input

  var token = input[..0]
  for size in 1..=input.size {
    longer = input.slice(0, size) else continue
    belongs = match field {
      :int(min, _, _) => {
        (if min < 0 { longer.trim_prefix("-") } else { longer }).bytes.all(c => c.is_digit())
      }
      :digits(width, _, _) => size <= width
      :word(alphabet, _, max) => size <= max and longer.bytes.all(c => alphabet.has(c))
      :text(keep, _) => longer.bytes.all(c => is_kept(c, keep) or c == '%')
      :segment(keep) => longer.bytes.all(c => segment_keeps(c, keep) or c == '%')
      :choice(words) => words.any(word => word == longer)
    }

    if belongs { token = longer }
  }

  token
}

// How many bytes of `input` a literal or a field reads, if it matches.
fn size_read(shape: Shape, input: Str) -> Int? {
  match shape {
    :literal(text) if input.starts_with(text) => text.size
    :field(field) => {
      token = field_token(field, input)
      field_value(field, token).map(_ => token.size)
    }
    else => none
  }
}

fn model_mismatch(nodes: [Node], text: Str) -> Mismatch? {
  var left = copy nodes, offset: Size = 0, expected = List<Expected>()
  loop {
    input = text[offset..]
    steps = next_steps(left)
    chosen = steps.find_where(step => step.takes(input.char_list().first()))
      else return Mismatch { offset, expected: expected + steps.map(step => step.expected) }

    expected += steps[..=chosen].map(step => step.expected)
    shape = steps[chosen].shape else return none
    size = size_read(shape, input) else return Mismatch { offset, expected }
    if size > 0 { expected.clear() }
    offset += size
    left = steps[chosen].rest
  }
}

fn mismatch(template: Template, text: Str) -> Mismatch? {
  _ = template.parse_values(text) catch e { return e }
  none
}

test "a mismatch is at the part that failed, and lists all that was looked for there" {
  var rng = random.new(6), inside = 0, long_lists = 0
  for _ in 0..10_000 {
    shapes = random_shapes(edit rng, 2)
    template = Template(parts_of(shapes)) catch _ { continue }
    nodes = nodes_of(shapes, template.parts)
    for _ in 0..4 {
      good = template.print_values(random_values(edit rng, shapes))
      cut_short = good.first_chars(rng.below(good.char_count() + 1))
      stray = random_text(edit rng, characters, 0, 2)
      for text in [damaged(edit rng, good), "{cut_short}{stray}", "{cut_short}?"] {
        found = mismatch(template, text)
        expect found == model_mismatch(nodes, text)
        if found is some(e) and e.offset > 0 { inside += 1 }
        if found is some(e) and e.expected.size > 2 { long_lists += 1 }
      }
    }
  }

  expect inside > 10_000 and long_lists > 500
}
