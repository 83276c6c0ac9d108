// What building, printing and parsing cost. The package sets no limits, so large inputs have to
// stay quick and off the stack. A test counts work in steps and memory in bytes, so the limits here
// don't depend on the machine.

import random
import sim
import tasks { Limits }
import twoway {
  FieldSummary, Mismatch, Part, Template, Values, alternatives, branch, choice, digits, int,
  letters, literal, optional, repeated, segment, text, word,
}
import ./generators { damaged, random_shapes, random_values }
import ./helpers { verdict }
import ./shapes { Shape, parts_of }

fn table_of(size: Int, body: fn(Int) -> List<Part>) -> Part {
  alternatives("route", List.filled_by(size, i => branch("r{i}", body(i))))
}

fn genes(count: Int) -> Part { choice("gene", List.filled_by(count, i => "GENE{i}")) }

// The work that it takes to parse the text or refuse it, to within a tenth. It's only good for
// comparing.
fn parsing_work(template: Template, text: Str) -> Duration {
  var limit = 10us
  while not ends_within(limit, template, text) { limit += limit / 10 }
  limit
}

// Whether the text is parsed or refused with no more work than `limit`.
fn ends_within(limit: Duration, template: Template, text: Str) -> Bool {
  sim.allow_panics(1)  // Going over the limit counts as one.
  tasks.isolated(limits: Limits { cpu: :total(limit) }, () => {
    _ = template.parse_values(text) catch _ {}
    true
  }) catch tasks.StopReport { reason: :cpu, .. } {
    false
  }
}

// ## Large texts and templates

test "a repetition of a million items reads back" {
  template =
    Template([repeated("all", [word("letter", letters, 1, 1), optional("loud", [literal("!")])])])
  line = "ab!".repeat(500_000)
  values = template.parse_values(line)
  expect values.repeated("all").size == 1_000_000 and template.print_values(values) == line
  expect template.parse_values("{line}?") fails Mismatch { offset: 1_500_000, .. }
}

test "a parsed field takes at most 85 bytes, with its name and its share of the item" {
  template = Template([repeated("all", List.filled_by(8, i => digits("n{i}", 1)))])
  line = "12345678".repeat(50_000)
  limits = Limits { memory: 85 * line.size }
  values = tasks.isolated(limits: limits, () => template.parse_values(line))
  expect values.repeated("all").size == 50_000
}

test "a field of several megabytes reads back, or is refused" {
  escaped = "%C3%ABx".repeat(1_000_000)
  template = Template([text("body")])
  expect template.print_values(template.parse_values(escaped)) == escaped
  expect Template([int("n")]).parse_values("9".repeat(5_000_000)) fails Mismatch { offset: 0, .. }
}

test "a segment of several megabytes reads back, or is refused for its last character" {
  escaped = "%C3%AB.".repeat(1_000_000)
  template = Template([segment("name", ".")])
  expect template.print_values(template.parse_values(escaped)) == escaped
  expect template.parse_values("{escaped}%2F") fails Mismatch { offset: 0, .. }
}

test "millions of stand-ins read back" {
  spaced = "a..%2E.".repeat(1_000_000)
  template = Template([each(text("name", stand_in: '.'), segment("name", stand_in: '.'))])
  values = template.parse_values(spaced)
  expect values.text("name") == "a  . ".repeat(1_000_000)
  expect template.print_values(values) == spaced
}

test "a template may have many parts, and a choice many words" {
  wide = Template(List.filled_by(20_000, i => if i % 2 == 0 { int("n{i}") } else { literal("/") }))
  expect wide.parse_values("7/".repeat(10_000)).int("n19998") == 7

  codes = Template([choice("code", List.filled_by(2000, i => "w{i}")), literal("/")])
  expect codes.parse_values("w199/").text("code") == "w199"
}

test "a template may be nested a thousand deep" {
  var part = int("n")
  for _ in 0..1000 { part = optional("inner", [literal("("), part, literal(")")]) }
  template = Template([part])
  line = "{"(".repeat(1000)}1{")".repeat(1000)}"
  expect template.print_values(template.parse_values(line)) == line
}

// ## Tables of routes

test "a table of routes is built in time that's in proportion to its size" {
  size = each(1000, 20_000)
  parts: List<Part> = [
    table_of(size, i => [literal("/api/"), segment("org"), literal("/things{i}/"), int("id")]),
  ]
  template = tasks.isolated(limits: Limits { cpu: :total(100us * size) }, () => Template(parts))
  expect template.parse_values("/api/acme/things999/7").branch("route").name == "r999"
  expect template.parse_values("/api/acme/things") fails Mismatch { offset: 16, .. }
}

test "a long field that a thousand branches share is read and stored once" {
  template = Template([table_of(1000, i => [text("body{i}"), literal("/{i}")])])
  line = "{"a".repeat(1_000_000)}/999"
  limits = Limits { cpu: :total(100ms), memory: 4 * line.size }
  values = tasks.isolated(limits: limits, () => template.parse_values(line))
  expect values.branch("route").values.text("body999").size == 1_000_000
}

test "branches may share many parts, and alternatives may be nested a thousand deep" {
  shared = List.filled_by(100_000, i => if i % 2 == 0 { int("n{i}") } else { literal("/") })
  wide = Template([table_of(2, i => shared + [literal("x{i}")])])
  expect wide.parse_values("{"7/".repeat(50_000)}x1").branch("route").values.int("n99998") == 7

  var part = int("n")
  for _ in 0..1000 {
    inner = branch("inner", [literal("("), part, literal(")")])
    part = alternatives("group", [inner, branch("nothing", [literal("()")])])
  }

  deep = Template([part])
  line = "{"(".repeat(1000)}1{")".repeat(1000)}"
  expect deep.print_values(deep.parse_values(line)) == line
}

// ## Large choices

test "the size of a mismatch doesn't grow with a choice's words" {
  template = Template([genes(2000), literal(".tif")])
  kept = tasks.isolated(limits: Limits { memory: 2 << 20 }, () => {
    var skipped = List<Mismatch>()
    for i in 0..500 {
      _ = template.parse_values("notes{i}.txt") catch e { skipped.push(e) }
    }

    skipped.size
  })

  expect kept == 500
}

test "a template with a choice of 100,000 words is built quickly" {
  gene = genes(100_000)
  template = tasks.isolated(limits: Limits { cpu: :total(5s) }, () => {
    Template([int("n"), optional("tags", [literal("_"), repeated("genes", [gene], "+", min: 1)])])
  })

  expect template.print_values(template.parse_values("7_GENE99999+GENE9")) == "7_GENE99999+GENE9"
}

test "a name for each of 20,000 genes is parsed, and one that doesn't match lists the choice once" {
  gene = genes(20_000)
  template = Template([table_of(50, i => [gene, literal("_t{i}.tif")])])
  for i in 0..20_000 {
    expect template.parse_values("GENE{i}_t{i % 50}.tif")
      == Values().with_branch("route", "r{i % 50}", Values().with_text("gene", "GENE{i}"))
    expect template.parse_values("notes.txt") fails Mismatch {
      offset: 0,
      expected: [:field(FieldSummary { name: "gene", .. })],
    }
  }
}

test "a shared choice costs about what one in front does, if it's read, refused or left out" {
  gene = genes(20_000)
  in_front = Template([gene, table_of(50, i => [literal("_t{i}.tif")])])
  once = parsing_work(in_front, "GENE57_t7.tif")
  shared = table_of(50, i => [gene, literal("_t{i}.tif")])
  template = Template([each(shared, optional("scan", [shared]))])
  for text in ["GENE57_t7.tif", "GENE57_x", "GENEx", "notes.txt", ""] {
    expect ends_within(once * 2, template, text)
  }
}

test "a table of 1,000 routes is about as quick with a shared choice as with a shared segment" {
  codes = List.filled_by(250, i => "{Char('a' + u8(i / 26))}{Char('a' + u8(i % 26))}")
  (by_choice, by_segment) = (choice("country", codes), segment("country"))
  template = Template([table_of(1000, i => [literal("/"), by_choice, literal("/r{i}/x")])])
  with_segment = Template([table_of(1000, i => [literal("/"), by_segment, literal("/r{i}/x")])])
  path = "/de/r777/x"
  expect template.parse_values(path).branch("route").name == "r777"
  expect ends_within(parsing_work(with_segment, path) * 11 / 10, template, path)
}

// ## Large choices, anywhere in a random template

// The same shapes, with `extra` added to each choice.
fn with_words(shapes: [Shape], extra: [Text]) -> List<Shape> {
  shapes.map(shape => match shape {
    :field(:choice(words)) => Shape.field(:choice(words + extra))
    :optional(body) => :optional(with_words(body, extra))
    :repeated(body, separator, min, max) => :repeated(with_words(body, extra), separator, min, max)
    :alternatives(bodies) => :alternatives(bodies.map(body => with_words(body, extra)))
    else => shape
  })
}

fn has_choice(shapes: [Shape]) -> Bool { with_words(shapes, ["x"]) != shapes }

test "printing and parsing need no memory for a choice's words, whether or not they succeed" {
  limits = Limits { memory: 50_000 }
  huge_word = "§".repeat(limits.memory)
  with_branches = each(false, true)
  var rng = random.new(8), tried = 0
  for _ in 0..(if with_branches { 4000 } else { 2000 }) {
    shapes = random_shapes(edit rng, 2, with_branches)
    if not has_choice(shapes) { continue }
    template = Template(parts_of(with_words(shapes, [huge_word]))) catch _ { continue }
    tried += 1

    // These values fit the template, and those of other shapes seldom do.
    values = random_values(edit rng, shapes)
    others = random_values(edit rng, random_shapes(edit rng, 2))
    text = template.print_values(values)
    near_miss = damaged(edit rng, text)
    tasks.isolated(limits: limits, () => {
      expect template.parse_values(template.print_values(values)) == values
      _ = template.print_values(others) catch _ {}
      _ = template.parse_values(near_miss) catch _ {}
    })
  }

  expect tried > 100
}

test "building or refusing a template takes work in proportion to its choices' words" {
  // Each word lengthens the first by a different character, so a check that tried every pair of
  // words, or every such character with every word, would be far over the limit.
  var catalogue: List<Text> = ["§"]
  for code in u32(0x4E00)..0x5E00 { catalogue.push("§{try Char.of(code)}") }

  with_branches = each(false, true)
  var rng = random.new(9), accepted = 0, refused = 0
  for _ in 0..(if with_branches { 2000 } else { 1000 }) {
    shapes = random_shapes(edit rng, 2, with_branches)
    if not has_choice(shapes) { continue }
    parts = parts_of(with_words(shapes, catalogue))
    is_accepted =
      tasks.isolated(limits: Limits { cpu: :total(100ms) }, () => { verdict(parts) == "accepted" })

    if is_accepted { accepted += 1 } else { refused += 1 }
  }

  expect accepted > 50 and refused > 50
}

// The same shapes, but each branch that has only literals and fields becomes `count` branches,
// which share all of it. Those of different branches are mixed together.
fn fanned_out(shapes: [Shape], count: Int) -> List<Shape> {
  shapes.map(shape => match shape {
    :optional(body) => Shape.optional(fanned_out(body, count))
    :repeated(body, separator, min, max) => :repeated(fanned_out(body, count), separator, min, max)
    :alternatives(bodies) => {
      var all = bodies.filter(body => not is_flat(body)).map(body => fanned_out(body, count))
      for i in 0..count {
        all += bodies.filter(body => is_flat(body)).map(body => body + [Shape.literal("¤{i};")])
      }

      :alternatives(all)
    }
    else => shape
  })
}

fn is_flat(shapes: [Shape]) -> Bool { shapes.all(shape => shape is :literal(_) | :field(_)) }

test "parsing doesn't pay for a choice's words again for each branch that shares it" {
  // The words all start alike, or all differently, or are all empty.
  catalogue = each(
    List.filled_by(2000, i => "§{i}"),
    List.filled_by(2000, i => "{Char.of(u32(0x4E00 + i)) else panic("it's an ideograph")}"),
    List<Text>.filled(2000, ""),
  )

  var rng = random.new(10), tried = 0
  while tried < 30 {
    shapes = random_shapes(edit rng, 2, with_branches: true)
    (narrow, wide) = (fanned_out(shapes, 1), fanned_out(shapes, 30))
    if count_choices(wide) == count_choices(narrow) { continue }
    few_words = Template(parts_of(with_words(wide, catalogue[..100]))) catch _ { continue }
    few_branches = Template(parts_of(with_words(narrow, catalogue)))
    many_of_both = Template(parts_of(with_words(wide, catalogue)))
    tried += 1

    // The costs of the branches and of the words should add up, and not multiply.
    good = few_branches.print_values(random_values(edit rng, narrow))
    for text in [good, damaged(edit rng, good), "", "?"] {
      work = parsing_work(few_words, text) + parsing_work(few_branches, text)
      expect ends_within(work * 2, many_of_both, text)
    }
  }
}

fn count_choices(shapes: [Shape]) -> Int {
  shapes.sum(shape => match shape {
    :field(:choice(_)) => 1
    :optional(body) | :repeated(body, _, _, _) => count_choices(body)
    :alternatives(bodies) => bodies.sum(body => count_choices(body))
    else => 0
  })
}
