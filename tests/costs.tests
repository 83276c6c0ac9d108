// A choice may hold a whole catalogue, wherever it is in a template. A test counts work in steps
// and memory in bytes, so these limits don't depend on the machine.

import random
import tasks { Limits }
import twoway { Template, Values }
import ./helpers { ends_within, parsing_work, verdict }
import ./shapes { Shape, damaged, parts_of, random_shapes, random_values }

// The same shapes, with `extra` added to each choice.
fn with_words(shapes: [Shape], extra: [Text]) -> List<Shape> {
  shapes.map(shape => match shape {
    :field(:choice(words)) => Shape.field(:choice(words + extra))
    :optional(body) => :optional(with_words(body, extra))
    :repeated(body, separator, min, max) => :repeated(with_words(body, extra), separator, min, max)
    :alternatives(bodies) => :alternatives(bodies.map(body => with_words(body, extra)))
    else => shape
  })
}

fn has_choice(shapes: [Shape]) -> Bool { with_words(shapes, ["x"]) != shapes }

test "printing and parsing need no memory for a choice's words, whether or not they succeed" {
  limits = Limits { memory: 50_000 }
  huge_word = "§".repeat(limits.memory)
  with_branches = each(false, true)
  var rng = random.new(8), tried = 0
  for _ in 0..(if with_branches { 4000 } else { 2000 }) {
    shapes = random_shapes(edit rng, 2, with_branches)
    if not has_choice(shapes) { continue }
    template = Template(parts_of(with_words(shapes, [huge_word]))) catch _ { continue }
    tried += 1

    // These values fit the template, and those of other shapes seldom do.
    values = random_values(edit rng, shapes)
    others = random_values(edit rng, random_shapes(edit rng, 2))
    text = template.print_values(values)
    near_miss = damaged(edit rng, text)
    tasks.isolated(limits: limits, () => {
      expect template.parse_values(template.print_values(values)) == values
      _ = template.print_values(others) catch _ {}
      _ = template.parse_values(near_miss) catch _ {}
    })
  }

  expect tried > 100
}

test "building or refusing a template takes work in proportion to its choices' words" {
  // Each word lengthens the first by a different character, so a check that tried every pair of
  // words, or every such character with every word, would be far over the limit.
  var catalogue: List<Text> = ["§"]
  for code in u32(0x4E00)..0x5E00 { catalogue.push("§{try Char.of(code)}") }

  with_branches = each(false, true)
  var rng = random.new(9), accepted = 0, refused = 0
  for _ in 0..(if with_branches { 2000 } else { 1000 }) {
    shapes = random_shapes(edit rng, 2, with_branches)
    if not has_choice(shapes) { continue }
    parts = parts_of(with_words(shapes, catalogue))
    is_accepted =
      tasks.isolated(limits: Limits { cpu: :total(100ms) }, () => { verdict(parts) == "accepted" })

    if is_accepted { accepted += 1 } else { refused += 1 }
  }

  expect accepted > 50 and refused > 50
}

// The same shapes, but each branch that has only literals and fields becomes `count` branches,
// which share all of it. Those of different branches are mixed together.
fn fanned_out(shapes: [Shape], count: Int) -> List<Shape> {
  shapes.map(shape => match shape {
    :optional(body) => Shape.optional(fanned_out(body, count))
    :repeated(body, separator, min, max) => :repeated(fanned_out(body, count), separator, min, max)
    :alternatives(bodies) => {
      var all = bodies.filter(body => not is_flat(body)).map(body => fanned_out(body, count))
      for i in 0..count {
        all += bodies.filter(body => is_flat(body)).map(body => body + [Shape.literal("¤{i};")])
      }

      :alternatives(all)
    }
    else => shape
  })
}

fn is_flat(shapes: [Shape]) -> Bool { shapes.all(shape => shape is :literal(_) | :field(_)) }

test "parsing doesn't pay for a choice's words again for each branch that shares it" {
  // The words all start alike, or all differently, or are all empty.
  catalogue = each(
    List.filled_by(2000, i => "§{i}"),
    List.filled_by(2000, i => "{Char.of(u32(0x4E00 + i)) else panic("it's an ideograph")}"),
    List<Text>.filled(2000, ""),
  )

  var rng = random.new(10), tried = 0
  while tried < 30 {
    shapes = random_shapes(edit rng, 2, with_branches: true)
    (narrow, wide) = (fanned_out(shapes, 1), fanned_out(shapes, 30))
    if count_choices(wide) == count_choices(narrow) { continue }
    few_words = Template(parts_of(with_words(wide, catalogue[..100]))) catch _ { continue }
    few_branches = Template(parts_of(with_words(narrow, catalogue)))
    many_of_both = Template(parts_of(with_words(wide, catalogue)))
    tried += 1

    // The costs of the branches and of the words should add up, and not multiply.
    good = few_branches.print_values(random_values(edit rng, narrow))
    for text in [good, damaged(edit rng, good), "", "?"] {
      work = parsing_work(few_words, text) + parsing_work(few_branches, text)
      expect ends_within(work * 2, many_of_both, text)
    }
  }
}

fn count_choices(shapes: [Shape]) -> Int {
  shapes.sum(shape => match shape {
    :field(:choice(_)) => 1
    :optional(body) | :repeated(body, _, _, _) => count_choices(body)
    :alternatives(bodies) => bodies.sum(body => count_choices(body))
    else => 0
  })
}
