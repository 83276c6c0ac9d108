// Which characters a part can start with, and which the parser would take as more of it.

import ./chars
import ./parts { Part }

// Whether some text of these parts starts with `c`.
pub fn can_start(parts: [Part], c: Char) -> Bool {
  for part in parts {
    if part_can_start(part, c) { return true }
    if not part_can_be_empty(part) { return false }
  }

  false
}

pub fn part_can_start(part: Part, c: Char) -> Bool {
  match part {
    :literal(text) => chars.first_char(text) == c
    :field(field) => field.can_start(c)
  }
}

fn part_can_be_empty(part: Part) -> Bool {
  match part {
    :literal(text) => text.is_empty()
    :field(field) => field.can_be_empty()
  }
}

// The characters that, coming right after a whole text of the part, could be read as more of it.
pub fn part_continuations(part: Part) -> List<Char> {
  match part {
    :literal(_) => []
    :field(field) => field.continuations()
  }
}
