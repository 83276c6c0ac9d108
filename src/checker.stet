// Decides whether a list of parts may become a template.

import ./parts { Part }

// Points to one part of a template by its index.
pub data Place { path: List<Int>, description: Text }

// Why a template was refused.
pub type Refusal = invalid_limits(Place) | duplicate_name(Place)

Place is Shown {
  fn text(self) -> Text {
    "{@description} (part {@path.map(index => "{index}").join(".")})"
  }
}

Refusal is Shown {
  fn text(self) -> Text {
    match self {
      :invalid_limits(place) => "{place} has limits that can't be met"
      :duplicate_name(place) => "{place} has the same name as a part before it"
    }
  }
}

pub fn check(parts: [Part]) fails Refusal {
  var names = Set<Text>()
  for index, part in parts {
    place = Place { path: [index], description: part.description() }
    if part.name() is some(name) {
      if names.has(name) { fail :duplicate_name(place) }
      names.add(name)
    }

    if part is :field(field) and not field.has_valid_limits() { fail :invalid_limits(place) }
  }
}
