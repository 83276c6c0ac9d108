// What two branches share, taken a character or a field at a time, and so where they fork. None of
// this is compiled, and it mustn't call the code in forks.stet, which it judges.

import ./chars { lead }
import ./parts { Branch, Rest }

pub spec fn whole(branch: Branch) -> Rest { normalised(Rest { text: "", parts: branch.body }) }

// What's left of `own`, once the beginning that it shares with `other` is set aside.
pub spec fn at_fork(own: Rest, other: Rest) -> Rest {
  decreases (own.parts.size, own.text.size)

  if share_next(own, other) { at_fork(past_next(own), past_next(other)) } else { own }
}

pub spec fn share_next(a: Rest, b: Rest) -> Bool {
  if a.text.size > 0 and b.text.size > 0 { return lead(a.text) == lead(b.text) }
  a.text.size == 0
    and b.text.size == 0
    and a.parts.first() is some(:field(field))
    and b.parts.first() is some(:field(other))
    and field.has_settings_of(other)
}

// What's left after the next character of a literal, or else after the next part.
pub spec fn past_next(rest: Rest) -> Rest {
  if rest.text.size > 0 {
    normalised(Rest { ..rest, text: rest.text[utf8_width(rest.text[0])..] })
  } else if rest.parts.size > 0 {
    normalised(Rest { ..rest, parts: rest.parts[1..] })
  } else {
    rest
  }
}

// The same rest, with its next character in `text` if that comes from a literal.
pub spec fn normalised(rest: Rest) -> Rest {
  decreases rest.parts.size

  claim result == rest or result.parts.size < rest.parts.size

  if rest.text.size == 0 and rest.parts.first() is some(:literal(text)) {
    normalised(Rest { text, parts: rest.parts[1..] })
  } else {
    rest
  }
}
