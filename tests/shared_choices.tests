// Branches that share a choice pay for its words about once. A test counts work in steps, so these
// limits don't depend on the machine.

import tasks { Limits }
import twoway {
  FieldSummary, Mismatch, Part, Template, Values, alternatives, branch, choice, literal, optional,
}

fn images() -> Part {
  gene = choice("gene", List.filled_by(20_000, i => "GENE{i}"))
  alternatives("image", List.filled_by(50, i => branch("t{i}", [gene, literal("_t{i}.tif")])))
}

fn image(time: Int, gene: Str) -> Values {
  Values().with_branch("image", "t{time}", Values().with_text("gene", gene))
}

test "a name for each of 20,000 genes is parsed in a few seconds" {
  template = Template([images()])
  expect template.parse_values("GENE57_t7.tif") == image(7, "GENE57")
  tasks.isolated(limits: Limits { cpu: :total(5s) }, () => {
    for i in 0..20_000 {
      expect template.parse_values("GENE{i}_t{i % 50}.tif") == image(i % 50, "GENE{i}")
    }
  })
}

test "so are as many names that don't match, and each lists the choice once" {
  template = Template([images()])
  tasks.isolated(limits: Limits { cpu: :total(5s) }, () => {
    for _ in 0..20_000 {
      expect template.parse_values("notes.txt") fails Mismatch {
        offset: 0,
        expected: [:field(FieldSummary { name: "gene", .. })],
      }
    }
  })
}

test "so are as many that leave the alternatives out" {
  template = Template([optional("scan", [images()]), literal("!")])
  tasks.isolated(limits: Limits { cpu: :total(5s) }, () => {
    for _ in 0..20_000 { expect template.parse_values("!").optional("scan") is none }
  })
}

test "a table of 1,000 routes is no slower for sharing a choice of countries" {
  codes = List.filled_by(250, i => "{Char('a' + u8(i / 26))}{Char('a' + u8(i % 26))}")
  routes = List.filled_by(1000, i => {
    branch("r{i}", [literal("/"), choice("country", codes), literal("/r{i}/x")])
  })

  template = Template([alternatives("route", routes)])
  tasks.isolated(limits: Limits { cpu: :total(200us * 1000) }, () => {
    for i in 0..1000 {
      expect template.parse_values("/{codes[i % 250]}/r{i}/x").branch("route").name == "r{i}"
    }
  })
}
