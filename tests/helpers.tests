import twoway { Misfit, Mismatch, Part, Template, Values }

// The values of a template that has just one field.
pub fn one_text(name: Str, text: Str) -> Values { Values().with_text(name, text) }

pub fn expect_both_ways(template: Template, values: Values, spelling: Str) {
  expect template.print_values(values) == spelling
  expect template.parse_values(spelling) == values
}

// ## What a user would be told

pub fn verdict(parts: List<Part>) -> Text {
  _ = Template(parts) catch e { return "{e}" }
  "accepted"
}

pub fn printed(template: Template, values: Values) -> Text {
  template.print_values(values) catch e { "{e}" }
}

pub fn misfit(template: Template, values: Values) -> Misfit? {
  _ = template.print_values(values) catch e { return e }
  none
}

pub fn mismatch(template: Template, text: Str) -> Mismatch? {
  _ = template.parse_values(text) catch e { return e }
  none
}

// Parses the text and prints it again.
pub fn reprinted(template: Template, text: Str) -> Text {
  printed(template, template.parse_values(text) catch e { return "{e}" })
}
