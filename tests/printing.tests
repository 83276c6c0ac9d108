import twoway { Misfit, Template, Values, digits, int, literal }

data Issue { year: Int, number: Int }

fn issue_template() -> Template {
  Template([literal("vol-"), digits("year", 4), literal("/"), int("number", 1, 53, width: 2)])
}

fn issue_values(issue: Issue) -> Values {
  Values().with_int("year", issue.year).with_int("number", issue.number)
}

// Returns what a user is told when the values aren't printed.
fn complaint(template: Template, values: Values) -> Text {
  _ = template.print_values(values) catch e { return "{e}" }
  "printed"
}

test "a record is printed through its conversion" {
  expect issue_template().print(Issue { year: 2027, number: 1 }, issue_values) == "vol-2027/01"
}

test "a value that doesn't fit is refused, and named" {
  expect complaint(issue_template(), issue_values(Issue { year: 2027, number: 54 }))
    == "number must be an integer from 1 to 53"
  expect complaint(issue_template(), Values().with_text("year", "2027"))
    == "year must be 4 digits from 0 to 9999"
}

test "values that are missing, out of order or left over are refused" {
  template = issue_template()
  expect complaint(template, Values().with_int("year", 2027)) == "number has no value"
  expect complaint(template, Values().with_int("number", 1).with_int("year", 2027))
    == "year comes next in the template, but the next value is number"
  expect complaint(template, issue_values(Issue { year: 2027, number: 1 }).with_int("page", 3))
    == "page has a value, but no part is left for it"
}

data Unnumbered {}

test "a conversion's own failure reaches the caller" {
  expect issue_template().print(0, _ => fail Unnumbered {}) fails Unnumbered {}
}
