// The parts that templates are assembled from.

import json
import ./fields { Field }

pub type Part =
  | literal(Text)
  | field(Field)
  | optional(Optional)
  | repeated(Repeated)
  | alternatives(Alternatives)

// Some parts that are either all there, or all left out.
pub data Optional { name: Text, body: List<Part> }

// From `min` to `max` items of the same parts, with the separator between each two.
pub data Repeated { name: Text, body: List<Part>, separator: Text, min: Int, max: Int }

// Several branches, of which a text has exactly one.
pub data Alternatives { name: Text, branches: List<Branch> }

pub data Branch { name: Text, body: List<Part> }

// What's left of a branch: the end of a literal, which may be empty, and then some whole parts.
pub data Rest { text: Str, parts: [Part] }

// The name of the part's entry among the values. Only a literal has none.
pub fn Part.name(self) -> Str? {
  match self {
    :literal(_) => none
    :field(field) => field.name
    :optional(option) => option.name
    :repeated(repetition) => repetition.name
    :alternatives(alternatives) => alternatives.name
  }
}

// The parts directly inside an option or a repetition. Those of alternatives are in `branches`.
pub fn Part.body(self) -> [Part] {
  match self {
    :literal(_) | :field(_) | :alternatives(_) => []
    :optional(option) => option.body
    :repeated(repetition) => repetition.body
  }
}

pub fn Part.branches(self) -> [Branch] {
  if self is :alternatives(alternatives) { alternatives.branches } else { [] }
}

// Names the part in a message.
pub fn Part.description(self) -> Text {
  match self {
    :literal(text) => "the literal {json.quote(text)}"
    :field(field) => "the field {field.name}"
    :optional(option) => "the option {option.name}"
    :repeated(repetition) => "the repetition {repetition.name}"
    :alternatives(alternatives) => "the alternatives {alternatives.name}"
  }
}
