// Compares construction with a model that lists every fault in a template. The checker works
// outward from each part, and the model works inward, telling each part what can come after it.

import json
import random
import twoway { Clash, Place, Refusal, Template }
import ./field_model { are_shared, can_be_empty, can_start, may_spell_with }
import ./generators { random_shapes }
import ./shapes { Shape, characters, parts_of }

fn place(shape: Shape, path: [Int]) -> Place {
  name = "p{path[path.size - 1]}"
  description = match shape {
    :literal(text) => "the literal {json.quote(text)}"
    :field(_) => "the field {name}"
    :optional(_) => "the option {name}"
    :repeated(_, _, _, _) => "the repetition {name}"
    :alternatives(_) => "the alternatives {name}"
  }

  Place { path, description }
}

// The literals and fields that could take `c`, if the text of `shapes[first..]` began with it.
fn starters(shapes: [Shape], first: Int, outer: [Int], c: Char) -> List<Place> {
  var found = List<Place>()
  for index in first..shapes.size {
    shape = shapes[index]
    match shape {
      :optional(body) | :repeated(body, _, _, _) => found += starters(body, 0, outer + [index], c)
      :alternatives(bodies) => for i, body in bodies {
        found += starters(body, 0, outer + [index, i], c)
      }
      else => if can_start(shape, c) { found.push(place(shape, outer + [index])) }
    }

    if not can_be_empty(shape) { break }
  }

  found
}

fn begins_with(shapes: [Shape], c: Char) -> Bool { not starters(shapes, 0, [], c).is_empty() }

fn begins_next_item(body: [Shape], separator: Str, c: Char) -> Bool {
  begins_with([Shape.literal(separator)] + body, c)
}

// What's left of a branch at a fork: its parts from `first` on, of which a literal may be cut
// short.
data Left { branch: Int, shapes: List<Shape>, first: Int }

fn Left.can_end(self) -> Bool { @shapes[@first..].all(shape => can_be_empty(shape)) }

fn Left.starters(self, outer: [Int], c: Char) -> List<Place> {
  starters(@shapes, @first, outer + [@branch], c)
}

// Takes off the next character of a literal, or the next part of another kind.
fn Left.pop(edit self) -> Shape? {
  while @shapes.get(@first) is some(:literal("")) { @first += 1 }
  shape = copy try @shapes.get(@first)
  :literal(text) = shape else {
    @first += 1
    return shape
  }

  head = text.first_chars(1)
  @shapes[@first] = :literal(text[head.size..])
  :literal(head)
}

// The fork of every two branches, both ways round.
fn forks(bodies: [List<Shape>]) -> List<(Left, Left)> {
  var found = List<(Left, Left)>()
  for i in 0..bodies.size {
    for j in 0..bodies.size {
      if i == j { continue }
      var a = Left { branch: i, shapes: bodies[i], first: 0 }
      var b = Left { branch: j, shapes: bodies[j], first: 0 }
      var fork = (a, b)
      while a.pop() is some(x) and b.pop() is some(y) and are_shared(x, y) { fork = (a, b) }
      found.push(fork)
    }
  }

  found
}

fn branch_place(outer: [Int], i: Int) -> Place {
  Place { path: outer + [i], description: "the branch b{i}" }
}

fn fork_faults(a: Left, b: Left, outer: [Int], c: Char) -> List<Refusal> {
  var found = List<Refusal>()
  if a.can_end() and b.can_end() {
    found.push(:same_end(branch_place(outer, a.branch), branch_place(outer, b.branch)))
  }

  for x in a.starters(outer, c) {
    for y in b.starters(outer, c) {
      first = Place { ..x, description: "the branch b{a.branch} with {x.description}" }
      second = Place { ..y, description: "{y.description} in the branch b{b.branch}" }
      found.push(:clash(Clash { first, second, character: c }))
    }
  }

  found
}

// Whether the part itself, and not one inside it, has to choose between taking `c` and stopping.
fn hesitates(shape: Shape, c: Char) -> Bool {
  match shape {
    :literal(_) | :field(:digits(_, _, _)) => false
    :field(:int(_, _, _)) => c.is_digit()
    :field(:word(alphabet, min, max)) => min < max and alphabet.contains("{c}")
    :field(:choice(words)) => words.any(word => words.any(other => other.starts_with("{word}{c}")))
    :field(escaped) => may_spell_with(escaped, c)
    :optional(body) => begins_with(body, c)
    :repeated(body, separator, min, max) => {
      min == 0 and begins_with(body, c)
        or min < max and max > 1 and begins_next_item(body, separator, c)
    }
    :alternatives(bodies) => {
      forks(bodies).any(((a, b)) => a.can_end() and not b.starters([], c).is_empty())
    }
  }
}

fn has_impossible_limits(shape: Shape) -> Bool {
  match shape {
    :field(:int(min, max, _)) => min > max
    :field(:digits(width, min, some(max))) => min > max or "{max}".size > width
    :repeated(_, _, min, max) => min > max or max == 0
    else => false
  }
}

fn bad_stand_in(shape: Shape) -> Char? {
  :field(:text(_, _, some(c)) | :segment(_, some(c))) = shape else return none
  if "+-_.".contains("{c}") { none } else { c }
}

fn shape_at(shapes: [Shape], path: [Int]) -> Shape {
  match shapes[path[0]] {
    shape if path.size == 1 => shape
    :optional(body) | :repeated(body, _, _, _) => shape_at(body, path[1..])
    :alternatives(bodies) => shape_at(bodies[path[1]], path[2..])
    else => panic("it has no parts inside it")
  }
}

// All the faults in `shapes`, of clashes only those over `c`. `beyond` has the parts that could
// take `c` right after them.
fn faults(shapes: [Shape], outer: [Int], beyond: [Place], c: Char) -> List<Refusal> {
  var found = List<Refusal>()
  for index, shape in shapes {
    path = outer + [index]
    here = place(shape, path)
    var next = starters(shapes, index + 1, outer, c)
    if shapes[index + 1..].all(later => can_be_empty(later)) { next.extend(beyond) }

    if has_impossible_limits(shape) { found.push(:invalid_limits(here)) }
    if bad_stand_in(shape) is some(mark) {
      description = "the stand-in \"{mark}\" of {here.description}"
      found.push(:invalid_limits(Place { path, description }))
    }

    if hesitates(shape, c) {
      found += next.map(second => Refusal.clash(Clash { first: here, second, character: c }))
    }

    if shape is :repeated(body, separator, _, max)
        and max > 1
        and begins_next_item(body, separator, c) {
      next.push(Place { path, description: "another item of {here.description}" })
    }

    if shape is :optional(body) | :repeated(body, _, _, _) {
      if body.all(inner => can_be_empty(inner)) { found.push(:empty_body(here)) }
      found += faults(body, path, next, c)
    }

    if shape is :alternatives(bodies) {
      if bodies.is_empty() { found.push(:no_branch(here)) }
      for (a, b) in forks(bodies) { found += fork_faults(a, b, path, c) }
      for i, body in bodies {
        if body.all(inner => can_be_empty(inner)) { found.push(:empty_body(branch_place(path, i))) }
        found += faults(body, path + [i], next, c)
      }
    }
  }

  found
}

// Returns why the template was refused, if it was.
fn expect_agreement(shapes: [Shape]) -> Refusal? {
  _ = Template(parts_of(shapes)) catch refusal {
    if refusal is :invalid_limits(at) {
      shape = shape_at(shapes, at.path)
      expect "{refusal}".contains("limits") == has_impossible_limits(shape)
      expect "{refusal}".contains(`"+", "-", "_" or "."`) == (bad_stand_in(shape) is not none)
    }

    c = if refusal is :clash(clash) { clash.character } else { 'a' }
    expect faults(shapes, [], [], c).has(refusal)
    return refusal
  }

  // "Z" and "7" stand for the letters and digits that only a field can take.
  candidates = "Z7{characters.join("")}".char_list()
  expect candidates.flat_map(c => faults(shapes, [], [], c)) == []
  none
}

test "a template is refused only for a fault that it has, and accepted only if it has none" {
  var rng = random.new(3), accepted = 0, clashes = 0, nested_clashes = 0
  for _ in 0..20_000 {
    refusal = expect_agreement(random_shapes(edit rng, 2))
    if refusal is none { accepted += 1 }
    if refusal is some(:clash(clash)) {
      clashes += 1
      if clash.first.path.size != clash.second.path.size { nested_clashes += 1 }
    }
  }

  expect accepted > 5000 and clashes > 3000 and nested_clashes > 1000
}

test "alternatives are refused just where the model, taking their branches in pairs, finds a fault" {
  var rng = random.new(4), accepted = 0, same_ends = 0, at_forks = 0, past_forks = 0
  for _ in 0..15_000 {
    shapes = random_shapes(edit rng, 2, with_branches: true)
    match expect_agreement(shapes) {
      none => if shapes.any(shape => shape is :alternatives(_)) { accepted += 1 }
      some(:same_end(_, _)) => same_ends += 1
      some(:clash(clash)) => {
        if clash.first.description.starts_with("the branch") { at_forks += 1 }
        if clash.first.description.starts_with("the alternatives") { past_forks += 1 }
      }
      else => {}
    }
  }

  expect accepted > 1000 and same_ends > 500 and at_forks > 1000 and past_forks > 50
}
