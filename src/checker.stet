// Decides whether a list of parts may become a template.

import json
import ./lookahead
import ./parts { Part }

// Points to one part of a template by its index.
pub data Place { path: List<Int>, description: Text }

// Why a template was refused.
pub type Refusal = invalid_limits(Place) | duplicate_name(Place) | clash(Clash)

// On seeing `character`, a parser couldn't tell whether `first` continues or `second` starts.
pub data Clash { first: Place, second: Place, character: Char }

Place is Shown {
  fn text(self) -> Text {
    "{@description} (part {@path.map(index => "{index}").join(".")})"
  }
}

Refusal is Shown {
  fn text(self) -> Text {
    match self {
      :invalid_limits(place) => "{place} has limits that can't be met"
      :duplicate_name(place) => "{place} has the same name as a part before it"
      :clash(clash) => {
        character = json.quote("{clash.character}")
        "{character} could continue {clash.first} or start {clash.second}"
      }
    }
  }
}

pub fn check(parts: [Part]) fails Refusal {
  var names = Set<Text>()
  for index, part in parts {
    place = place_of(parts, index)
    if part.name() is some(name) {
      if names.has(name) { fail :duplicate_name(place) }
      names.add(name)
    }

    if part is :field(field) and not field.has_valid_limits() { fail :invalid_limits(place) }
  }

  for index, part in parts {
    following = parts[index + 1..]
    for c in lookahead.part_continuations(part) {
      if lookahead.can_start(following, c) {
        second = place_of(parts, index + 1 + starter(following, c))
        fail :clash(Clash { first: place_of(parts, index), second, character: c })
      }
    }
  }
}

// The index of the part that lets `parts` start with `c`.
fn starter(parts: [Part], c: Char) -> Size {
  parts.find_where(part => lookahead.part_can_start(part, c))
    else panic("the parts can start with c")
}

fn place_of(parts: [Part], index: Size) -> Place {
  Place { path: [index], description: parts[index].description() }
}
