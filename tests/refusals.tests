// Compares construction with a model that lists every fault in a template. The checker works
// outward from each part, and the model works inward, telling each part what can come after it.

import json
import random
import twoway { Clash, Place, Refusal, Template }
import ./shapes {
  Shape, can_be_empty, can_start, characters, is_kept, parts_of, random_shapes, segment_keeps,
}

fn place(shape: Shape, path: [Int]) -> Place {
  name = "p{path[path.size - 1]}"
  description = match shape {
    :literal(text) => "the literal {json.quote(text)}"
    :field(_) => "the field {name}"
    :optional(_) => "the option {name}"
    :repeated(_, _, _, _) => "the repetition {name}"
  }

  Place { path, description }
}

// The literals and fields that could take `c`, if the text of `shapes[first..]` began with it.
fn starters(shapes: [Shape], first: Int, outer: [Int], c: Char) -> List<Place> {
  var found = List<Place>()
  for index in first..shapes.size {
    shape = shapes[index]
    match shape {
      :optional(body) | :repeated(body, _, _, _) => found += starters(body, 0, outer + [index], c)
      else => if can_start(shape, c) { found.push(place(shape, outer + [index])) }
    }

    if not can_be_empty(shape) { break }
  }

  found
}

fn begins_with(shapes: [Shape], c: Char) -> Bool { not starters(shapes, 0, [], c).is_empty() }

fn begins_next_item(body: [Shape], separator: Str, c: Char) -> Bool {
  begins_with([Shape.literal(separator)] + body, c)
}

// Whether the part itself, and not one inside it, has to choose between taking `c` and stopping.
fn hesitates(shape: Shape, c: Char) -> Bool {
  match shape {
    :literal(_) | :field(:digits(_, _, _)) => false
    :field(:int(_, _, _)) => c.is_digit()
    :field(:word(alphabet, min, max)) => min < max and alphabet.contains("{c}")
    :field(:text(keep, _)) => c == '%' or Int(c) < 128 and is_kept(u8(Int(c)), keep)
    :field(:segment(keep)) => c == '%' or Int(c) < 128 and segment_keeps(u8(Int(c)), keep)
    :field(:choice(words)) => words.any(word => words.any(other => other.starts_with("{word}{c}")))
    :optional(body) => begins_with(body, c)
    :repeated(body, separator, min, max) => {
      min == 0 and begins_with(body, c)
        or min < max and max > 1 and begins_next_item(body, separator, c)
    }
  }
}

fn has_impossible_limits(shape: Shape) -> Bool {
  match shape {
    :field(:int(min, max, _)) => min > max
    :field(:digits(width, min, some(max))) => min > max or "{max}".size > width
    :repeated(_, _, min, max) => min > max or max == 0
    else => false
  }
}

// All the faults in `shapes`, of clashes only those over `c`. `beyond` has the parts that could
// take `c` right after them.
fn faults(shapes: [Shape], outer: [Int], beyond: [Place], c: Char) -> List<Refusal> {
  var found = List<Refusal>()
  for index, shape in shapes {
    path = outer + [index]
    here = place(shape, path)
    var next = starters(shapes, index + 1, outer, c)
    if shapes[index + 1..].all(later => can_be_empty(later)) { next.extend(beyond) }

    if has_impossible_limits(shape) { found.push(:invalid_limits(here)) }
    if hesitates(shape, c) {
      found += next.map(second => Refusal.clash(Clash { first: here, second, character: c }))
    }

    if shape is :repeated(body, separator, _, max)
        and max > 1
        and begins_next_item(body, separator, c) {
      next.push(Place { path, description: "another item of {here.description}" })
    }

    if shape is :optional(body) | :repeated(body, _, _, _) {
      if body.all(inner => can_be_empty(inner)) { found.push(:empty_body(here)) }
      found += faults(body, path, next, c)
    }
  }

  found
}

test "a template is refused only for a fault that it has, and accepted only if it has none" {
  // "Z" and "7" stand for the letters and digits that only a field can take.
  candidates = "Z7{characters.join("")}".char_list()
  var rng = random.new(3), accepted = 0, clashes = 0, nested_clashes = 0
  for _ in 0..20_000 {
    shapes = random_shapes(edit rng, 2)
    _ = Template(parts_of(shapes)) catch refusal {
      if refusal is :clash(clash) {
        expect faults(shapes, [], [], clash.character).has(refusal)
        clashes += 1
        if clash.first.path.size != clash.second.path.size { nested_clashes += 1 }
      } else {
        expect faults(shapes, [], [], 'a').has(refusal)
      }

      continue
    }

    expect candidates.flat_map(c => faults(shapes, [], [], c)) == []
    accepted += 1
  }

  expect accepted > 5000 and clashes > 3000 and nested_clashes > 1000
}
