// Compares the package with a slow matcher that tries every way of cutting a text into parts.

import random { Rng }
import twoway { Chosen, Entry, Part, Template, Value, Values }
import ./field_model { escaped, field_value, is_kept, segment_spelling }
import ./generators { damaged, random_shapes, random_text, random_values }
import ./helpers { verdict }
import ./shapes { Shape, characters, parts_of }

// ## The model

// Every way of reading `shapes` from `start`, each with where it ends.
fn readings(shapes: [Shape], text: Str, start: Int) -> List<(Values, Int)> {
  var found: List<(Values, Int)> = [(Values(), start)]
  for index, shape in shapes {
    found = found.flat_map(((values, at)) => {
      if shape is :literal(literal) {
        return if text[at..].starts_with(literal) { [(values, at + literal.size)] } else { [] }
      }

      value_readings(shape, text, at).map(((value, end)) => {
        (Values { entries: values.entries + [Entry { name: "p{index}", value }] }, end)
      })
    })
  }

  found
}

fn value_readings(shape: Shape, text: Str, start: Int) -> List<(Value, Int)> {
  var found = List<(Value, Int)>()
  match shape {
    :literal(_) => panic("a literal has no value")
    :field(field) => for end in start..=text.size {
      if text.slice(start, end) is some(token) and field_value(field, token) is some(value) {
        found.push((value, end))
      }
    }
    :optional(body) => {
      found.push((:optional(none), start))
      for (values, end) in readings(body, text, start) { found.push((:optional(values), end)) }
    }
    :repeated(body, separator, min, max) => {
      var lists: List<(List<Values>, Int)> = [([], start)]
      for count in 0..=max {
        if lists.is_empty() { break }
        if count >= min {
          found.append(lists.map(((items, end)) => (Value.repeated(items), end)))
        }

        gap = if count == 0 { "" } else { separator[..] }
        lists = lists.filter(((_, at)) => text[at..].starts_with(gap)).flat_map(((items, at)) => {
          readings(body, text, at + gap.size).map(((item, end)) => (items + [item], end))
        })
      }
    }
    :alternatives(bodies) => for i, body in bodies {
      for (values, end) in readings(body, text, start) {
        found.push((:branch(Box.of(Chosen { name: "b{i}", values })), end))
      }
    }
  }

  found
}

// The text for values that fit.
fn text_of(shapes: [Shape], values: Values) -> Text {
  List
    .filled_by(shapes.size, index => {
      name = "p{index}"
      match shapes[index] {
        :literal(text) => text
        :field(:int(_, _, width) | :digits(width, _, _)) => values.int(name).zero_pad(width)
        :field(:text(keep, _, stand_in)) => {
          escaped(values.text(name), stand_in, c => is_kept(c, keep))
        }
        :field(:segment(keep, stand_in)) => segment_spelling(values.text(name), keep, stand_in)
        :field(:word(_, _, _) | :choice(_)) => copy values.text(name)
        :optional(body) => values.optional(name).map(inner => text_of(body, inner)) else ""
        :repeated(body, separator, _, _) => {
          values.repeated(name).map(item => text_of(body, item)).join(separator)
        }
        :alternatives(bodies) => {
          chosen = values.branch(name)
          text_of(
            bodies[chosen.name[1..].to_int() else panic("it's b and an index")],
            chosen.values,
          )
        }
      }
    })
    .join("")
}

// ## The comparison

fn expect_agreement(template: Template, shapes: [Shape], text: Str) {
  all = readings(shapes, text, 0)
    .filter(((_, end)) => end == text.size)
    .map(((values, _)) => values)
  values = template.parse_values(text) catch e {
    expect all == []
    expect text.is_boundary(e.offset) and not e.expected.is_empty()
    return
  }

  expect all == [values]
  expect template.parse_values(template.print_values(values)) == values
}

fn expect_agreement_on_random_texts(edit rng: Rng, template: Template, shapes: [Shape]) {
  for _ in 0..8 {
    values = random_values(edit rng, shapes)
    text = template.print_values(values)
    expect text == text_of(shapes, values)
    expect template.parse_values(text) == values
    expect_agreement(template, shapes, text)
    expect_agreement(template, shapes, damaged(edit rng, text))
    expect_agreement(template, shapes, random_text(edit rng, characters, 0, 4))
  }
}

test "an accepted template reads each text in at most one way, and the parser finds that way" {
  var rng = random.new(2027), accepted = 0, nested = 0
  for _ in 0..4000 {
    shapes = random_shapes(edit rng, 2)
    template = Template(parts_of(shapes)) catch _ { continue }
    accepted += 1
    if template.parts.any(part => part.body().any(inner => not inner.body().is_empty())) {
      nested += 1
    }

    expect_agreement_on_random_texts(edit rng, template, shapes)
  }

  // The test would show nothing if nearly every template were refused.
  expect accepted > 1000 and nested > 100
}

test "a text belongs to at most one branch, and the parser finds that branch" {
  var rng = random.new(14), tables = 0
  for _ in 0..15_000 {
    shapes = random_shapes(edit rng, 2, with_branches: true)
    template = Template(parts_of(shapes)) catch _ { continue }
    if not template.parts.any(part => part.branches().size > 1) { continue }
    tables += 1
    expect_agreement_on_random_texts(edit rng, template, shapes)
  }

  expect tables > 1000
}

// The same parts, with the branches of all their alternatives in a random order.
fn shuffled(edit rng: Rng, parts: [Part]) -> List<Part> {
  parts.map(part => match part {
    :literal(_) | :field(_) => part
    :optional(option) => twoway.optional(option.name, shuffled(edit rng, option.body))
    :repeated(r) => twoway.repeated(r.name, shuffled(edit rng, r.body), r.separator, r.min, r.max)
    :alternatives(all) => {
      var branches = all.branches.map(b => twoway.branch(b.name, shuffled(edit rng, b.body)))
      rng.shuffle(edit branches)
      twoway.alternatives(all.name, branches)
    }
  })
}

// What a text reads as, or else where it fails.
fn outcome(template: Template, text: Str) -> (Values?, Int) {
  (template.parse_values(text) catch e { return (none, e.offset) }, text.size)
}

test "the order of branches never changes what's accepted, read or printed" {
  var rng = random.new(15), reordered = 0
  for _ in 0..15_000 {
    shapes = random_shapes(edit rng, 2, with_branches: true)
    parts = parts_of(shapes)
    other_parts = shuffled(edit rng, parts)
    template = Template(parts) catch _ {
      expect verdict(other_parts) != "accepted"
      continue
    }

    other = Template(other_parts)
    if other == template { continue }
    reordered += 1
    for _ in 0..4 {
      values = random_values(edit rng, shapes)
      text = template.print_values(values)
      expect other.print_values(values) == text and other.parse_values(text) == values
      near_miss = damaged(edit rng, text)
      expect outcome(other, near_miss) == outcome(template, near_miss)
    }
  }

  expect reordered > 500
}
