// A choice may hold a whole catalogue, wherever it is in a template. A test counts work in steps
// and memory in bytes, so these limits don't depend on the machine.

import random
import tasks { Limits }
import twoway { Template, Values }
import ./helpers { verdict }
import ./shapes { Shape, damaged, parts_of, random_shapes, random_values }

// The same shapes, with `extra` added to each choice.
fn with_words(shapes: [Shape], extra: [Text]) -> List<Shape> {
  shapes.map(shape => match shape {
    :field(:choice(words)) => Shape.field(:choice(words + extra))
    :optional(body) => :optional(with_words(body, extra))
    :repeated(body, separator, min, max) => :repeated(with_words(body, extra), separator, min, max)
    :alternatives(bodies) => :alternatives(bodies.map(body => with_words(body, extra)))
    else => shape
  })
}

fn has_choice(shapes: [Shape]) -> Bool { with_words(shapes, ["x"]) != shapes }

test "printing and parsing need no memory for a choice's words, whether or not they succeed" {
  limits = Limits { memory: 50_000 }
  huge_word = "§".repeat(limits.memory)
  with_branches = each(false, true)
  var rng = random.new(8), tried = 0
  for _ in 0..(if with_branches { 4000 } else { 2000 }) {
    shapes = random_shapes(edit rng, 2, with_branches)
    if not has_choice(shapes) { continue }
    template = Template(parts_of(with_words(shapes, [huge_word]))) catch _ { continue }
    tried += 1

    // These values fit the template, and those of other shapes seldom do.
    values = random_values(edit rng, shapes)
    others = random_values(edit rng, random_shapes(edit rng, 2))
    text = template.print_values(values)
    near_miss = damaged(edit rng, text)
    tasks.isolated(limits: limits, () => {
      expect template.parse_values(template.print_values(values)) == values
      _ = template.print_values(others) catch _ {}
      _ = template.parse_values(near_miss) catch _ {}
    })
  }

  expect tried > 100
}

test "building or refusing a template takes work in proportion to its choices' words" {
  // Each word lengthens the first by a different character, so a check that tried every pair of
  // words, or every such character with every word, would be far over the limit.
  var catalogue: List<Text> = ["§"]
  for code in u32(0x4E00)..0x5E00 { catalogue.push("§{try Char.of(code)}") }

  with_branches = each(false, true)
  var rng = random.new(9), accepted = 0, refused = 0
  for _ in 0..(if with_branches { 2000 } else { 1000 }) {
    shapes = random_shapes(edit rng, 2, with_branches)
    if not has_choice(shapes) { continue }
    parts = parts_of(with_words(shapes, catalogue))
    is_accepted =
      tasks.isolated(limits: Limits { cpu: :total(100ms) }, () => { verdict(parts) == "accepted" })

    if is_accepted { accepted += 1 } else { refused += 1 }
  }

  expect accepted > 50 and refused > 50
}
