// The laws that relate several calls. This file is only here for its proofs.

import ./src/meaning { spells }
import ./twoway { Template, Values }

// Whatever is printed parses, and gives back the same values.
pub proof fn parsing_recovers_values(template: Template, values: Values) {
  claim if template.print_values(values) returns text { template.parse_values(text) == values }
}

// The same goes for a user's record, if the conversions undo each other.
pub proof fn parsing_recovers_records<Record: Owned + Equal>(
  template: Template,
  record: Record,
  to_values: fn(Record) -> Values,
  from_values: fn(Values) -> Record,
) {
  require from_values(to_values(record)) == record

  claim if template.print(record, to_values) returns text {
    template.parse_values(text) == to_values(record) and template.parse(text, from_values) == record
  }
}

// Different values never share a text.
pub proof fn printing_loses_nothing(template: Template, a: Values, b: Values, text: Text) {
  require template.print_values(a) returns a_text and a_text == text
  require template.print_values(b) returns b_text and b_text == text

  claim template.parse_values(text) == a and a == b
}

// Whatever is parsed can be printed, and that text has the same values.
pub proof fn reprinting_keeps_values(template: Template, text: Str) {
  claim if template.parse_values(text) returns values {
    template.parse_values(template.print_values(values)) == values
  }
}

// Reprinting only changes the spelling: the old text and the new one both spell what was parsed.
pub proof fn reprinting_only_respells(template: Template, text: Str) {
  claim if template.parse_values(text) returns values {
    spells(template.parts, values.entries, text)
      and spells(template.parts, values.entries, template.print_values(values))
  }
}

// However a text is cut into pieces, an accepted template gives it at most one meaning.
pub proof fn no_text_is_ambiguous(template: Template, text: Str, a: Values, b: Values) {
  require spells(template.parts, a.entries, text), spells(template.parts, b.entries, text)

  claim template.parse_values(text) == a and a == b
}
