import twoway {
  FieldSummary, Misfit, Template, Values, choice, digits, int, letters, literal, optional, segment,
  text, word,
}
import ./helpers { misfit, printed }

data Issue { year: Int, number: Int }

fn issue_template() -> Template {
  Template([literal("vol-"), digits("year", 4), literal("/"), int("number", 1, 53, width: 2)])
}

fn issue_values(issue: Issue) -> Values {
  Values().with_int("year", issue.year).with_int("number", issue.number)
}

test "a record is printed through its conversion" {
  expect issue_template().print(Issue { year: 2027, number: 1 }, issue_values) == "vol-2027/01"
}

test "a value that doesn't fit is refused, and named" {
  expect printed(issue_template(), issue_values(Issue { year: 2027, number: 54 }))
    == "number must be an integer from 1 to 53"
  expect printed(issue_template(), Values().with_text("year", "2027"))
    == "year must be 4 digits from 0 to 9999"
}

test "a misfit has the whole path, and its summary has the field's own name" {
  template = Template([optional("paging", [literal("/page/"), int("page", 1, 99)])])
  summary = FieldSummary { name: "page", description: "an integer from 1 to 99" }
  expect misfit(template, Values().with_optional("paging", Values().with_int("page", 0)))
    == Misfit { path: "paging.page", problem: :unfit(summary) }
}

test "a misfit doesn't ask for escapes in a value" {
  expect printed(Template([text("author")]), Values().with_text("author", ""))
    == "author must be text that isn't empty"
}

test "a misfit names and describes every kind of field" {
  (part, description) = each(
    (int("x", 1, 9), "an integer from 1 to 9"),
    (digits("x", 2), "2 digits from 0 to 99"),
    (word("x", letters), `1 or more of "A-Za-z"`),
    (text("x", may_be_empty: true), "text"),
    (segment("x"), `a segment that isn't empty, "." or ".." and has no slash, backslash or NUL`),
    (choice("x", ["a", "b"]), `one of "a", "b"`),
  )

  expect misfit(Template([part]), Values().with_optional("x", none))
    == Misfit { path: "x", problem: :unfit(FieldSummary { name: "x", description }) }
}

test "values that are missing, out of order or left over are refused" {
  template = issue_template()
  expect printed(template, Values().with_int("year", 2027)) == "number has no value"
  expect printed(template, Values().with_int("number", 1).with_int("year", 2027))
    == "year comes next in the template, but the next value is number"
  expect printed(template, issue_values(Issue { year: 2027, number: 1 }).with_int("page", 3))
    == "page has a value, but no part is left for it"
}

data Unnumbered {}

test "a conversion's own failure reaches the caller" {
  expect issue_template().print(0, _ => fail Unnumbered {}) fails Unnumbered {}
}
