// Why a template is refused, and how that's worded.

import json
import ./fields { allowed_stand_ins }

// Points to one part of a template. The path has its index, after those of the parts and the
// branches around it.
pub data Place { path: List<Int>, description: Text }

// Why a template was refused.
pub type Refusal =
  | invalid_limits(Place)  // This is also for a stand-in that isn't allowed.
  | duplicate_name(Place)
  | empty_body(Place)  // Its body can print as nothing, which would look as if it were left out.
  | clash(Clash)
  | no_branch(Place)
  | same_end(Place, Place)  // Two branches could both end where they fork.

// On seeing `character`, a parser couldn't tell whether it's for `first` or starts `second`.
pub data Clash { first: Place, second: Place, character: Char }

Place is Shown {
  fn text(self) -> Text {
    "{@description} (part {@path.map(index => "{index}").join(".")})"
  }
}

Refusal is Shown {
  fn text(self) -> Text {
    match self {
      :invalid_limits(place) => stand_in_message(place) else "{place} has limits that can't be met"
      :duplicate_name(place) => "{place} has the same name as a part before it"
      :empty_body(place) => "{place} has a body that can be empty"
      :clash(clash) => {
        "{quoted(clash.character)} could continue {clash.first} or start {clash.second}"
      }
      :no_branch(place) => "{place} must have at least one branch"
      :same_end(first, second) => "{first} and {second} could both end after the same text"
    }
  }
}

// ## A stand-in that isn't allowed
//
// A new case of Refusal, or a new field of Place, would break the patterns in callers' programs. So
// this is refused as `invalid_limits`, and is told from the others by how its Place's description
// begins. Only `for_stand_in` and `stand_in_message` know that.

const stand_in_words = "the stand-in"  // No part's own description begins like this.

pub fn for_stand_in(stand_in: Char, take field: Place) -> Refusal {
  field.description = "{stand_in_words} {quoted(stand_in)} of {field.description}"
  :invalid_limits(field)
}

// The message, if `for_stand_in` made this Place.
fn stand_in_message(place: Place) -> Text? {
  if not place.description.starts_with(stand_in_words) { return none }
  "{place} must be {allowed_words}"
}

const allowed_words = one_of(allowed_stand_ins)

fn one_of(all: [Char]) -> Text {
  last = all.size - 1
  "{all[..last].map(c => quoted(c)).join(", ")} or {quoted(all[last])}"
}

fn quoted(c: Char) -> Text { json.quote("{c}") }
