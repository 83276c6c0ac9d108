// Why a template is refused, and how that's worded.

import json

// Points to one part of a template. The path has its index, after those of the parts and the
// branches around it.
pub data Place { path: List<Int>, description: Text }

// Why a template was refused.
pub type Refusal =
  | invalid_limits(Place)  // This is also for a stand-in that isn't allowed.
  | duplicate_name(Place)
  | empty_body(Place)  // Its body can print as nothing, which would look as if it were left out.
  | clash(Clash)
  | no_branch(Place)
  | same_end(Place, Place)  // Two branches could both end where they fork.

// On seeing `character`, a parser couldn't tell whether it's for `first` or starts `second`.
pub data Clash { first: Place, second: Place, character: Char }

// How a stand-in's Place begins, and no other's can. A new case or field would break the patterns
// in callers' programs, so this is all that tells its refusal from one for limits.
pub const stand_in_words = "the stand-in"

Place is Shown {
  fn text(self) -> Text {
    "{@description} (part {@path.map(index => "{index}").join(".")})"
  }
}

Refusal is Shown {
  fn text(self) -> Text {
    match self {
      :invalid_limits(place) if place.description.starts_with(stand_in_words) => {
        "{place} must be \"+\", \"-\", \"_\" or \".\""
      }
      :invalid_limits(place) => "{place} has limits that can't be met"
      :duplicate_name(place) => "{place} has the same name as a part before it"
      :empty_body(place) => "{place} has a body that can be empty"
      :clash(clash) => {
        character = json.quote("{clash.character}")
        "{character} could continue {clash.first} or start {clash.second}"
      }
      :no_branch(place) => "{place} must have at least one branch"
      :same_end(first, second) => "{first} and {second} could both end after the same text"
    }
  }
}
