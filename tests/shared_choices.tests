// Branches that share a choice pay for its words about once.

import twoway {
  FieldSummary, Mismatch, Part, Template, Values, alternatives, branch, choice, literal, optional,
  segment,
}
import ./helpers { ends_within, parsing_work }

fn gene() -> Part { choice("gene", List.filled_by(20_000, i => "GENE{i}")) }

fn images(shared: List<Part>) -> Part {
  alternatives("image", List.filled_by(50, i => branch("t{i}", shared + [literal("_t{i}.tif")])))
}

test "a name for each of 20,000 genes is parsed, and one that doesn't match lists the choice once" {
  template = Template([images([gene()])])
  for i in 0..20_000 {
    expect template.parse_values("GENE{i}_t{i % 50}.tif")
      == Values().with_branch("image", "t{i % 50}", Values().with_text("gene", "GENE{i}"))
    expect template.parse_values("notes.txt") fails Mismatch {
      offset: 0,
      expected: [:field(FieldSummary { name: "gene", .. })],
    }
  }
}

test "a shared choice costs about what one in front does, if it's read, refused or left out" {
  once = parsing_work(Template([gene(), images([])]), "GENE57_t7.tif")
  shared = images([gene()])
  template = Template([each(shared, optional("scan", [shared]))])
  for text in ["GENE57_t7.tif", "GENE57_x", "GENEx", "notes.txt", ""] {
    expect ends_within(once * 2, template, text)
  }
}

fn routes(country: Part) -> Template {
  branches = List.filled_by(1000, i => branch("r{i}", [literal("/"), country, literal("/r{i}/x")]))
  Template([alternatives("route", branches)])
}

test "a table of 1,000 routes is about as quick with a shared choice as with a shared segment" {
  codes = List.filled_by(250, i => "{Char('a' + u8(i / 26))}{Char('a' + u8(i % 26))}")
  template = routes(choice("country", codes))
  path = "/de/r777/x"
  expect template.parse_values(path).branch("route").name == "r777"
  expect ends_within(parsing_work(routes(segment("country")), path) * 11 / 10, template, path)
}

test "choices that differ only in their last word aren't shared" {
  other = choice("gene", List.filled_by(20_000, i => if i < 19_999 { "GENE{i}" } else { "GENE" }))
  branches = [branch("a", [gene(), literal("_a")]), branch("b", [other, literal("_b")])]
  expect Template([alternatives("image", branches)]) fails :clash(_)
}
