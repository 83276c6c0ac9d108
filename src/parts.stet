// The parts that templates are assembled from.

import json
import ./fields { Field }

pub type Part = literal(Text) | field(Field) | optional(Optional) | repeated(Repeated)

// Some parts that are either all there, or all left out.
pub data Optional { name: Text, body: List<Part> }

// From `min` to `max` items of the same parts, with the separator between each two.
pub data Repeated { name: Text, body: List<Part>, separator: Text, min: Int, max: Int }

// The name of the part's entry among the values. Only a literal has none.
pub fn Part.name(self) -> Str? {
  match self {
    :literal(_) => none
    :field(field) => field.name
    :optional(option) => option.name
    :repeated(repetition) => repetition.name
  }
}

// The parts directly inside this one.
pub fn Part.body(self) -> [Part] {
  match self {
    :literal(_) | :field(_) => []
    :optional(option) => option.body
    :repeated(repetition) => repetition.body
  }
}

// Names the part in a message.
pub fn Part.description(self) -> Text {
  match self {
    :literal(text) => "the literal {json.quote(text)}"
    :field(field) => "the field {field.name}"
    :optional(option) => "the option {option.name}"
    :repeated(repetition) => "the repetition {repetition.name}"
  }
}
