import sim
import tasks
import twoway { Misfit, Mismatch, Part, Template, Values }

// Each of these returns what a user would be told.

pub fn verdict(parts: List<Part>) -> Text {
  _ = Template(parts) catch e { return "{e}" }
  "accepted"
}

pub fn printed(template: Template, values: Values) -> Text {
  template.print_values(values) catch e { "{e}" }
}

pub fn misfit(template: Template, values: Values) -> Misfit? {
  _ = template.print_values(values) catch e { return e }
  none
}

pub fn mismatch(template: Template, text: Str) -> Mismatch? {
  _ = template.parse_values(text) catch e { return e }
  none
}

// Parses the text and prints it again.
pub fn reprinted(template: Template, text: Str) -> Text {
  printed(template, template.parse_values(text) catch e { return "{e}" })
}

// The work that it takes to parse the text or refuse it, to within a tenth. A test counts work in
// steps, so this doesn't depend on the machine, but it's only good for comparing.
pub fn parsing_work(template: Template, text: Str) -> Duration {
  var limit = 10us
  while not ends_within(limit, template, text) { limit += limit / 10 }
  limit
}

// Whether the text is parsed or refused with no more work than `limit`.
pub fn ends_within(limit: Duration, template: Template, text: Str) -> Bool {
  sim.allow_panics(1)  // Going over the limit counts as one.
  tasks.isolated(limits: tasks.Limits { cpu: :total(limit) }, () => {
    _ = template.parse_values(text) catch _ {}
    true
  }) catch tasks.StopReport { reason: :cpu, .. } {
    false
  }
}
