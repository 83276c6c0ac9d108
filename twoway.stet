// Text templates that both print values and read them back.

pub module

import ./src/checker
import ./src/fields
import ./src/meaning
import ./src/mismatches
import ./src/parser
import ./src/parts
import ./src/printer
import ./src/proofs/parsing
import ./src/proofs/printing
import ./src/proofs/round_trip
import ./src/refusals
import ./src/soundness
import ./src/values

pub type Part = parts.Part
pub type Field = fields.Field
pub type Optional = parts.Optional
pub type Repeated = parts.Repeated
pub type Alternatives = parts.Alternatives
pub type Branch = parts.Branch

// What conversions build and read.
pub type Values = values.Values
pub type Entry = values.Entry
pub type Value = values.Value
pub type Chosen = values.Chosen
pub type Kind = values.Kind
pub type NoSuchValue = values.NoSuchValue

// Why a template is refused.
pub type Refusal = refusals.Refusal
pub type Clash = refusals.Clash
pub type Place = refusals.Place

// Why values aren't printed.
pub type Misfit = printer.Misfit
pub type Problem = printer.Problem

// Why a text isn't parsed.
pub type Mismatch = mismatches.Mismatch
pub type Expected = mismatches.Expected

// What a Misfit or a Mismatch says of a field.
pub type FieldSummary = fields.FieldSummary

// ## Parts

// Alphabets for `word`. They have only ASCII characters.
pub const letters: AsciiSet = ascii_set_where(c => c.is_letter())
pub const letters_and_digits: AsciiSet = ascii_set_where(c => c.is_letter() or c.is_digit())

// Exactly this text.
pub fn literal(text: Str) -> Part { :literal(text) }

// An integer in decimal, which may be negative only if `min` is. It's printed with leading zeros up
// to `width` characters, and read with any number of them.
pub fn int(name: Str, min: Int = 0, max: Int = Int.max_value(), width: Int = 0) -> Part {
  :field(fields.int(name, min, max, width))
}

// An integer of exactly `width` digits, so another digit may follow it, as in 20270106. With no
// `max`, it holds all that fits.
pub fn digits(name: Str, width: Int, min: Int = 0, max: Int? = none) -> Part {
  :field(fields.digits(name, width, min, max))
}

// Text that's made only of the characters in `alphabet`, and is written as it is. If the two sizes
// are equal, anything may follow it.
pub fn word(
  name: Str,
  alphabet: AsciiSet,
  min_size: Int = 1,
  max_size: Int = Int.max_value(),
) -> Part {
  :field(fields.word(name, alphabet, min_size, max_size))
}

// Any text. ASCII letters, digits and the characters in `keep` are written as they are, and every
// other byte as an escape such as %2F. A % is always escaped.
//
// A `stand_in` is written for each space, and has to be one of + - _ and . for the template to be
// accepted. Both it and %20 are read as a space, so its own character is escaped even if it's kept.
//
// Careful: in a path, the value ".." means the folder above, and to a browser so does %2E%2E. A
// parsed value may have any character, including a slash. Use `segment` there.
pub fn text(
  name: Str,
  keep: AsciiSet = ascii_set(""),
  may_be_empty: Bool = false,
  stand_in: Char? = none,
) -> Part {
  claim never panics  // So the `where` on its escaping always holds.

  :field(fields.text(name, keep, may_be_empty, stand_in))
}

// One segment of a path: any text but the empty text, "." and "..", with no slash, backslash or
// NUL. It's written as `text` is, but those three are ignored in `keep`. Escapes are undone once,
// and the rule applies to the value that results.
//
// Printed after a folder's slash, it never links to that folder or to one above. A browser ends a
// path at a ? or a #, and may drop spaces and control characters. Where that would leave "", "." or
// "..", the value is printed as if nothing were kept and there were no stand-in. The other spelling
// is still read, unless the whole of it is "." or "..", with or without escapes.
//
// Careful: if it keeps ":" and begins a relative link, it can print another scheme, such as
// javascript:. Put "./" in front. And it knows nothing of the names that a system treats specially,
// such as CON or C:x.
pub fn segment(name: Str, keep: AsciiSet = ascii_set(""), stand_in: Char? = none) -> Part {
  claim never panics  // As for `text`.

  :field(fields.segment(name, keep, stand_in))
}

// Text that's one of `words`. If one word starts with another, the longer one is read.
pub fn choice(name: Str, take words: List<Text>) -> Part { :field(fields.choice(name, words)) }

// Some parts that are either all there, or all left out. They have values of their own, and their
// text can't be empty.
pub fn optional(name: Str, take body: List<Part>) -> Part { :optional(Optional { name, body }) }

// From `min` to `max` items of the same parts, with `separator` between each two. Each item has
// values of its own, and its text can't be empty. The last item has no separator after it, but
// if the two counts are equal, the next part may start as the separator does.
pub fn repeated(
  name: Str,
  take body: List<Part>,
  separator: Str = "",
  min: Int = 0,
  max: Int = Int.max_value(),
) -> Part {
  :repeated(Repeated { name, body, separator, min, max })
}

// The text of exactly one of the branches, whose order doesn't matter. They may begin with the same
// literal characters, and with fields that differ only in their names. Where two of them fork, the
// next character has to settle which is meant.
pub fn alternatives(name: Str, take branches: List<Branch>) -> Part {
  :alternatives(Alternatives { name, branches })
}

// One of some alternatives. It has values of its own, and its text can't be empty.
pub fn branch(name: Str, take body: List<Part>) -> Branch { Branch { name, body } }

// ## Templates

// A list of parts that has passed the check in `Template.new`.
pub type Template { pub readonly parts: List<Part> }
  claim soundness.is_sound(@parts)

pub Template is Equal

// Refuses the parts if the next character can't always settle whether one of them continues. It
// also refuses limits that can't be met, and a name that's used twice.
pub fn Template.new(take parts: List<Part>) -> Template fails Refusal {
  claim succeeds == soundness.is_sound(parts)
  claim if succeeds { result.parts == parts }
  claim terminates
  claim never panics except ["deep recursion"]

  checker.check_parts(parts, [])
  Template { parts }
}

// Prints a record of yours. `to_values` has to give its values in the template's order.
pub fn Template.print<Record, E>(
  self,
  record: Record,
  to_values: fn(Record) -> Values fails E,
) -> Text fails Misfit | E {
  claim if to_values(record) returns values {
    succeeds == meaning.fit(@parts, values.entries)
      and if succeeds { result == meaning.text_of(@parts, values.entries) }
  }

  // These two hold only if they're true of the conversion.
  claim terminates
  claim never panics except ["deep recursion"]

  @print_values(to_values(record))
}

// Prints values that need no conversion.
pub fn Template.print_values(self, values: Values) -> Text fails Misfit {
  claim succeeds == meaning.fit(@parts, values.entries)
  claim if succeeds { result == meaning.text_of(@parts, values.entries) }
  claim if succeeds { meaning.spells(@parts, values.entries, result) } by {
    printing.text_is_spelling(@parts, values.entries)
  }

  claim terminates
  claim never panics except ["deep recursion"]

  var out = ""
  printer.print_parts(edit out, @parts, values)
  out
}

// Parses the whole of `text` as a record of yours. `from_values` is only called if it matches.
//
// Careful: this undoes escapes, so give it a URL's path as it was sent, and not a decoded one.
pub fn Template.parse<Record: Owned, E>(
  self,
  text: Str,
  from_values: fn(Values) -> Record fails E,
) -> Record fails Mismatch | E {
  claim if @parse_values(text) returns values {
    if from_values(values) returns record { succeeds and identical(result, record) }
  } else {
    fails
  }

  // As in `print`, these two hold only if they're true of the conversion.
  claim terminates
  claim never panics except ["deep recursion"]

  from_values(@parse_values(text))
}

// Parses the whole of `text`, with no conversion.
pub fn Template.parse_values(self, text: Str) -> Values fails Mismatch {
  claim every values: Values {
    if meaning.spells(@parts, values.entries, text) { succeeds and result == values }
  } by {
    if meaning.spells(@parts, values.entries, text) {
      round_trip.parts_read_back(@parts, values.entries, text, [])
    }
  }

  claim if succeeds { meaning.fit(@parts, result.entries) }
  claim if succeeds { meaning.spells(@parts, result.entries, text) } by {
    parsing.read_is_spelling(@parts, result.entries, text, [])
  }

  claim terminates
  claim never panics except ["deep recursion"]

  parser.parse(@parts, text)
}
