// The package sets no limits, so these only show that large inputs stay quick and off the stack.

import tasks
import twoway {
  Mismatch, Part, Template, alternatives, branch, choice, digits, int, letters, literal, optional,
  repeated, segment, text, word,
}

test "a repetition of a million items reads back" {
  template =
    Template([repeated("all", [word("letter", letters, 1, 1), optional("loud", [literal("!")])])])
  line = "ab!".repeat(500_000)
  values = template.parse_values(line)
  expect values.repeated("all").size == 1_000_000 and template.print_values(values) == line
  expect template.parse_values("{line}?") fails Mismatch { offset: 1_500_000, .. }
}

test "a field's value doesn't take up the room that a branch's needs" {
  template = Template([repeated("all", List.filled_by(8, i => digits("n{i}", 1)))])
  line = "12345678".repeat(50_000)
  limits = tasks.Limits { memory: 85 * line.size }
  values = tasks.isolated(limits: limits, () => template.parse_values(line))
  expect values.repeated("all").size == 50_000
}

test "a field of several megabytes reads back, or is refused" {
  escaped = "%C3%ABx".repeat(1_000_000)
  template = Template([text("body")])
  expect template.print_values(template.parse_values(escaped)) == escaped
  expect Template([int("n")]).parse_values("9".repeat(5_000_000)) fails Mismatch { offset: 0, .. }
}

test "a segment of several megabytes reads back, or is refused for its last character" {
  escaped = "%C3%AB.".repeat(1_000_000)
  template = Template([segment("name", ".")])
  expect template.print_values(template.parse_values(escaped)) == escaped
  expect template.parse_values("{escaped}%2F") fails Mismatch { offset: 0, .. }
}

test "millions of stand-ins read back" {
  spaced = "a..%2E.".repeat(1_000_000)
  template = Template([each(text("name", stand_in: '.'), segment("name", stand_in: '.'))])
  values = template.parse_values(spaced)
  expect values.text("name") == "a  . ".repeat(1_000_000)
  expect template.print_values(values) == spaced
}

test "a template may have many parts, and a choice many words" {
  wide = Template(List.filled_by(20_000, i => if i % 2 == 0 { int("n{i}") } else { literal("/") }))
  expect wide.parse_values("7/".repeat(10_000)).int("n19998") == 7

  codes = Template([choice("code", List.filled_by(2000, i => "w{i}")), literal("/")])
  expect codes.parse_values("w199/").text("code") == "w199"
}

test "a template may be nested a thousand deep" {
  var part = int("n")
  for _ in 0..1000 { part = optional("inner", [literal("("), part, literal(")")]) }
  template = Template([part])
  line = "{"(".repeat(1000)}1{")".repeat(1000)}"
  expect template.print_values(template.parse_values(line)) == line
}

test "a failure doesn't hold its own copy of a choice's words" {
  template = Template([choice("gene", List.filled_by(2000, i => "GENE{i}")), literal(".tif")])
  kept = tasks.isolated(limits: tasks.Limits { memory: 2 << 20 }, () => {
    var skipped = List<Mismatch>()
    for i in 0..500 {
      _ = template.parse_values("notes{i}.txt") catch e { skipped.push(e) }
    }

    skipped.size
  })

  expect kept == 500
}

test "a template with a choice of 100,000 words is built quickly" {
  gene = choice("gene", List.filled_by(100_000, i => "GENE{i}"))
  template = tasks.isolated(limits: tasks.Limits { cpu: :total(5s) }, () => {
    Template([int("n"), optional("tags", [literal("_"), repeated("genes", [gene], "+", min: 1)])])
  })

  expect template.print_values(template.parse_values("7_GENE99999+GENE9")) == "7_GENE99999+GENE9"
}

fn table_of(size: Int, body: fn(Int) -> List<Part>) -> List<Part> {
  [alternatives("route", List.filled_by(size, i => branch("r{i}", body(i))))]
}

test "a table of routes is built in time that's in proportion to its size" {
  size = each(1000, 20_000)
  parts = table_of(size, i => [literal("/api/"), segment("org"), literal("/things{i}/"), int("id")])
  template =
    tasks.isolated(limits: tasks.Limits { cpu: :total(100us * size) }, () => Template(parts))
  expect template.parse_values("/api/acme/things999/7").branch("route").name == "r999"
  expect template.parse_values("/api/acme/things") fails Mismatch { offset: 16, .. }
}

test "a long field that a thousand branches share is read and stored once" {
  template = Template(table_of(1000, i => [text("body{i}"), literal("/{i}")]))
  line = "{"a".repeat(1_000_000)}/999"
  limits = tasks.Limits { cpu: :total(100ms), memory: 4 * line.size }
  values = tasks.isolated(limits: limits, () => template.parse_values(line))
  expect values.branch("route").values.text("body999").size == 1_000_000
}

test "branches may share many parts, and alternatives may be nested a thousand deep" {
  shared = List.filled_by(100_000, i => if i % 2 == 0 { int("n{i}") } else { literal("/") })
  wide = Template(table_of(2, i => shared + [literal("x{i}")]))
  expect wide.parse_values("{"7/".repeat(50_000)}x1").branch("route").values.int("n99998") == 7

  var part = int("n")
  for _ in 0..1000 {
    inner = branch("inner", [literal("("), part, literal(")")])
    part = alternatives("group", [inner, branch("nothing", [literal("()")])])
  }

  deep = Template([part])
  line = "{"(".repeat(1000)}1{")".repeat(1000)}"
  expect deep.print_values(deep.parse_values(line)) == line
}
