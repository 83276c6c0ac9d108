import twoway { Misfit, Mismatch, Part, Template, Values }

// Each of these returns what a user would be told.

pub fn verdict(parts: List<Part>) -> Text {
  _ = Template(parts) catch e { return "{e}" }
  "accepted"
}

pub fn printed(template: Template, values: Values) -> Text {
  template.print_values(values) catch e { "{e}" }
}

pub fn misfit(template: Template, values: Values) -> Misfit? {
  _ = template.print_values(values) catch e { return e }
  none
}

pub fn mismatch(template: Template, text: Str) -> Mismatch? {
  _ = template.parse_values(text) catch e { return e }
  none
}

// Parses the text and prints it again.
pub fn reprinted(template: Template, text: Str) -> Text {
  printed(template, template.parse_values(text) catch e { return "{e}" })
}
