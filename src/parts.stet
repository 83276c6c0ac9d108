// The parts that templates are assembled from.

import json
import ./fields { Field }

pub type Part = literal(Text) | field(Field)

// The name of the part's entry among the values. Only a literal has none.
pub fn Part.name(self) -> Str? {
  match self {
    :literal(_) => none
    :field(field) => field.name
  }
}

// Names the part in a message.
pub fn Part.description(self) -> Text {
  match self {
    :literal(text) => "the literal {json.quote(text)}"
    :field(field) => "the field {field.name}"
  }
}
