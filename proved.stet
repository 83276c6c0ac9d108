// The laws that relate several calls, and what the arguments of a part mean. This file is only here
// for its proofs.

import ./src/fields { swapped, written }
import ./src/meaning { spells }
import ./src/proofs/order { reordered }
import ./src/soundness
import ./twoway {
  Alternatives, Branch, Chosen, Entry, Optional, Part, Repeated, Template, Value, Values,
}

// Whatever is printed parses, and gives back the same values.
pub proof fn parsing_recovers_values(template: Template, values: Values) {
  claim if template.print_values(values) returns text { template.parse_values(text) == values }
}

// The same goes for a user's record, if the conversions undo each other.
pub proof fn parsing_recovers_records<Record: Owned + Equal>(
  template: Template,
  record: Record,
  to_values: fn(Record) -> Values,
  from_values: fn(Values) -> Record,
) {
  require from_values(to_values(record)) == record

  claim if template.print(record, to_values) returns text {
    template.parse_values(text) == to_values(record) and template.parse(text, from_values) == record
  }
}

// Different values never share a text.
pub proof fn printing_loses_nothing(template: Template, a: Values, b: Values, text: Text) {
  require template.print_values(a) returns a_text and a_text == text
  require template.print_values(b) returns b_text and b_text == text

  claim template.parse_values(text) == a and a == b
}

// Whatever is parsed can be printed, and that text has the same values.
pub proof fn reprinting_keeps_values(template: Template, text: Str) {
  claim if template.parse_values(text) returns values {
    template.parse_values(template.print_values(values)) == values
  }
}

// Reprinting only changes the spelling: the old text and the new one both spell what was parsed.
pub proof fn reprinting_only_respells(template: Template, text: Str) {
  claim if template.parse_values(text) returns values {
    spells(template.parts, values.entries, text)
      and spells(template.parts, values.entries, template.print_values(values))
  }
}

// However a text is cut into pieces, an accepted template gives it at most one meaning.
pub proof fn no_text_is_ambiguous(template: Template, text: Str, a: Values, b: Values) {
  require spells(template.parts, a.entries, text), spells(template.parts, b.entries, text)

  claim template.parse_values(text) == a and a == b
}

// A text that one branch spells is read as that branch, and is a spelling of no other. Any
// alternatives inside an accepted template are accepted on their own, so this covers those too.
pub proof fn no_text_has_two_branches(
  template: Template,
  all: Alternatives,
  i: Size,
  j: Size,
  a: Values,
  b: Values,
  text: Text,
) {
  require template.parts == [Part.alternatives(all)], i < all.branches.size, j < all.branches.size
  require spells(all.branches[i].body, a.entries, text),
    spells(all.branches[j].body, b.entries, text)

  claim template.parse_values(text) == values_of_branch(all, i, a) and i == j

  prove meaning.branch_index(all, all.branches[i].name) == i
  prove meaning.branch_index(all, all.branches[j].name) == j

  first = values_of_branch(all, i, a)
  second = values_of_branch(all, j, b)
  prove meaning.spells_value(template.parts[0], first.entries[0].value, text.bytes[..text.size])
  prove meaning.spells_value(template.parts[0], second.entries[0].value, text.bytes[..text.size])
  no_text_is_ambiguous(template, text, first, second)
}

spec fn values_of_branch(all: Alternatives, i: Size, values: Values) -> Values {
  require i < all.branches.size

  chosen = Chosen { name: all.branches[i].name, values }
  Values { entries: [Entry { name: all.name, value: :branch(chosen) }] }
}

// ## The order of branches changes nothing

// So the laws below hold both ways round.
pub proof fn reordering_can_be_undone(a: List<Part>, b: List<Part>) {
  require reordered(a, b)

  claim reordered(b, a)

  order.is_symmetric(a, b)
}

pub proof fn any_order_is_a_reordering(name: Text, a: List<Branch>, b: List<Branch>) {
  require is_permutation(a, b)

  claim reordered([twoway.alternatives(name, a)], [twoway.alternatives(name, b)])

  prove every branch in a { reordered(branch.body, branch.body) } by {
    order.is_reflexive(branch.body)
  }
}

pub proof fn reordering_keeps_a_template_accepted(template: Template, parts: List<Part>) {
  require reordered(template.parts, parts)

  claim Template(parts).parts == parts

  order.still_sound(template.parts, parts)
}

pub proof fn reordering_keeps_what_is_printed(template: Template, other: Template, values: Values) {
  require reordered(template.parts, other.parts)

  claim if template.print_values(values) returns text { other.print_values(values) == text }

  if meaning.fit(template.parts, values.entries) {
    order.same_text(template.parts, other.parts, values.entries)
  }
}

pub proof fn reordering_keeps_what_is_read(template: Template, other: Template, text: Str) {
  require reordered(template.parts, other.parts)

  claim if template.parse_values(text) returns values { other.parse_values(text) == values }

  prove every values: Values {
    if spells(template.parts, values.entries, text) { spells(other.parts, values.entries, text) }
  } by {
    order.same_spelling(template.parts, other.parts, values.entries, text)
  }
}

// ## Each part means what its arguments say

pub proof fn parts_keep_their_arguments(
  name: Text,
  text: Text,
  body: List<Part>,
  branches: List<Branch>,
  min: Int,
  max: Int,
) {
  claim twoway.literal(text) == :literal(text)
  claim twoway.optional(name, body) == :optional(Optional { name, body })
  claim twoway.repeated(name, body, text, min, max)
    == :repeated(Repeated { name, body, separator: text, min, max })
  claim twoway.alternatives(name, branches) == :alternatives(Alternatives { name, branches })
  claim twoway.branch(name, body) == Branch { name, body }
}

pub proof fn int_holds_its_range(name: Str, min: Int, max: Int, width: Int, value: Value) {
  claim twoway.int(name, min, max, width) is :field(field)
    and field.name == name
    and field.holds(value) == (value is :int(n) and min <= n <= max)
    and if value is :int(n) { field.spelling(value) == zero_padded(n, width) }
}

pub proof fn digits_hold_what_fits(name: Str, width: Int, min: Int, max: Int?, value: Value) {
  require width >= 0

  claim twoway.digits(name, width, min, max) is :field(field)
    and field.name == name
    and field.holds(value) == (value is :int(n) and min <= n <= (max else Int(10).power(width) - 1))
    and if field.is_sound() and field.holds(value) { field.spelling(value).size == width }
}

pub proof fn word_holds_its_alphabet(
  name: Str,
  alphabet: AsciiSet,
  min_size: Int,
  max_size: Int,
  value: Value,
) {
  claim twoway.word(name, alphabet, min_size, max_size) is :field(field)
    and field.name == name
    and field.holds(value)
      == (value is :text(text)
        and min_size <= text.size <= max_size
        and every byte in text.bytes { alphabet.has(byte) })
}

pub proof fn text_holds_any_text(
  name: Str,
  keep: AsciiSet,
  may_be_empty: Bool,
  stand_in: Char?,
  value: Value,
) {
  claim twoway.text(name, keep, may_be_empty, stand_in) is :field(field)
    and field.name == name
    and field.is_sound() == is_allowed(stand_in)
    and field.holds(value) == (value is :text(text) and (may_be_empty or text.size > 0))
}

// So a value can't put a slash in a path or a file name, unless slashes are kept.
pub proof fn text_escapes_all_but_what_it_keeps(
  name: Str,
  keep: AsciiSet,
  may_be_empty: Bool,
  text: Text,
) {
  claim twoway.text(name, keep, may_be_empty) is :field(field)
    and (every byte in field.spelling(:text(text)) {
      is_alphanumeric(byte) or keep.has(byte) or byte == '%'
    })
    and if every byte in text.bytes { is_alphanumeric(byte) or keep.has(byte) and byte != '%' } {
      field.spelling(:text(text)) == text.bytes
    }
}

// Nor is any other character read as part of the text.
pub proof fn text_reads_only_what_it_keeps(
  name: Str,
  keep: AsciiSet,
  may_be_empty: Bool,
  text: Text,
  token: [u8],
) {
  claim twoway.text(name, keep, may_be_empty) is :field(field)
    and field.spells(:text(text), token)
      == (field.holds(:text(text))
        and token.percent_decoded(false) == some(text.bytes)
        and every byte in token { is_alphanumeric(byte) or keep.has(byte) or byte == '%' })
}

pub proof fn segment_holds_all_other_texts(
  name: Str,
  keep: AsciiSet,
  stand_in: Char?,
  value: Value,
) {
  claim twoway.segment(name, keep, stand_in) is :field(field)
    and field.name == name
    and field.is_sound() == is_allowed(stand_in)
    and field.holds(value) == (value is :text(text) and is_single_name(text.bytes))
}

pub proof fn segment_escapes_all_but_what_it_keeps(name: Str, keep: AsciiSet, text: Text) {
  claim twoway.segment(name, keep) is :field(field)
    and (every byte in field.spelling(:text(text)) { segment_keeps(byte, keep) or byte == '%' })
    and if not names_a_folder(text) and every byte in text.bytes { segment_keeps(byte, keep) } {
      field.spelling(:text(text)) == text.bytes
    }
}

pub proof fn segment_prints_as_text_does(name: Str, keep: AsciiSet, text: Text) {
  require is_single_name(text)

  claim twoway.segment(name, keep) is :field(field)
    and twoway.text(name, keep) is :field(usual)
    and field.spelling(:text(text))
      == if names_a_folder(usual.spelling(:text(text))) {
        text.bytes.percent_encoded(twoway.letters_and_digits, false)
      } else {
        usual.spelling(:text(text))
      }

  fields.escapes_agree(fields.segment(name, keep, none), fields.text(name, keep, false, none), text)
}

pub proof fn segment_reads_only_what_it_keeps(name: Str, keep: AsciiSet, text: Text, token: [u8]) {
  claim twoway.segment(name, keep) is :field(field)
    and field.spells(:text(text), token)
      == (field.holds(:text(text))
        and token.percent_decoded(false) == some(text.bytes)
        and every byte in token { segment_keeps(byte, keep) or byte == '%' })
}

// The harm to rule out: a segment's value or its spelling, taken whole, is a path or names a
// folder, even for a reader that undoes escapes but knows nothing of stand-ins. All that's printed
// or parsed is a spelling, so this covers both directions. It says nothing of a browser, which cuts
// the spelling "..#" down to "..". The next law covers that, for printing alone.
pub proof fn segment_is_a_single_name_however_spelled(
  name: Str,
  keep: AsciiSet,
  stand_in: Char?,
  value: Value,
  token: [u8],
) {
  require is_allowed(stand_in)

  claim twoway.segment(name, keep, stand_in) is :field(field)
    and if field.spells(value, token) {
      value is :text(text)
        and is_single_name(text.bytes)
        and is_single_name(token)
        and token.percent_decoded(false) is some(seen)
        and is_single_name(seen)
    }

  if stand_in is some(c) { fields.swapping_only_adds_spaces(token, u8(Int(c))) }
}

// The harm to rule out: a stranger's name steers a link to the folder that it's printed after, or
// to the one above.
pub proof fn segment_prints_a_link_into_its_folder(
  name: Str,
  keep: AsciiSet,
  stand_in: Char?,
  value: Value,
) {
  require is_allowed(stand_in)

  claim twoway.segment(name, keep, stand_in) is :field(field)
    and if field.holds(value) { not names_a_folder(field.spelling(value)) }
}

pub proof fn choice_holds_its_words(name: Str, words: List<Text>, value: Value) {
  claim twoway.choice(name, words) is :field(field)
    and field.name == name
    and field.holds(value) == (value is :text(text) and words.has(text))
}

pub proof fn alphabets_match_their_names(byte: u8) {
  claim twoway.letters.has(byte) == (byte is 'A'..='Z' | 'a'..='z')
  claim twoway.letters_and_digits.has(byte) == is_alphanumeric(byte)
}

// ## A stand-in is for spaces, and nothing else

pub proof fn text_prints_its_stand_in(
  name: Str,
  keep: AsciiSet,
  may_be_empty: Bool,
  mark: u8,
  text: Text,
) {
  require is_allowed(Char(mark))

  claim twoway.text(name, keep, may_be_empty, Char(mark)) is :field(field)
    and field.spelling(:text(text)) == written(text, keep, mark)

  fields.swapping_writes(fields.text(name, keep, may_be_empty, Char(mark)), text, keep, mark)
}

pub proof fn segment_prints_its_stand_in(name: Str, keep: AsciiSet, mark: u8, text: Text) {
  require is_allowed(Char(mark)), is_single_name(text)

  spec usual = written(text, keep, mark)

  claim twoway.segment(name, keep, Char(mark)) is :field(field)
    and field.spelling(:text(text))
      == if names_a_folder(usual) {
        text.bytes.percent_encoded(twoway.letters_and_digits, false)
      } else {
        usual
      }

  fields.swapping_writes(fields.segment(name, keep, Char(mark)), text, keep, mark)
}

pub proof fn text_reads_its_stand_in(
  name: Str,
  keep: AsciiSet,
  may_be_empty: Bool,
  mark: u8,
  text: Text,
  token: [u8],
) {
  require is_allowed(Char(mark))

  claim twoway.text(name, keep, may_be_empty, Char(mark)) is :field(field)
    and field.spells(:text(text), token)
      == (field.holds(:text(text))
        and swapped(token, mark, ' ').percent_decoded(false) == some(text.bytes)
        and every byte in token {
          is_alphanumeric(byte) or keep.has(byte) or byte == '%' or byte == mark
        })
}

pub proof fn segment_reads_its_stand_in(
  name: Str,
  keep: AsciiSet,
  mark: u8,
  text: Text,
  token: [u8],
) {
  require is_allowed(Char(mark))

  claim twoway.segment(name, keep, Char(mark)) is :field(field)
    and field.spells(:text(text), token)
      == (field.holds(:text(text))
        and not decodes_to_dots(token)
        and swapped(token, mark, ' ').percent_decoded(false) == some(text.bytes)
        and every byte in token { segment_keeps(byte, keep) or byte == '%' or byte == mark })
}

// The harm to rule out: giving a field a stand-in breaks a link that already exists, such as one
// with %20. Only a link that has the stand-in's own character, unescaped, may read differently.
pub proof fn old_links_still_read(
  name: Str,
  keep: AsciiSet,
  may_be_empty: Bool,
  mark: u8,
  value: Value,
  token: [u8],
) {
  require is_allowed(Char(mark)), not token.has(mark)

  claim twoway.text(name, keep, may_be_empty) is :field(plain)
    and twoway.text(name, keep, may_be_empty, Char(mark)) is :field(field)
    and field.spells(value, token) == plain.spells(value, token)
  claim twoway.segment(name, keep) is :field(plain)
    and twoway.segment(name, keep, Char(mark)) is :field(field)
    and field.spells(value, token) == plain.spells(value, token)

  fields.stand_ins_are_swapped(token, Char(mark))
  prove swapped(token, mark, ' ') == token
}

spec fn is_allowed(stand_in: Char?) -> Bool { stand_in is none | some('+' | '-' | '_' | '.') }

// Whether the whole token is "." or "..", once its escapes are undone.
spec fn decodes_to_dots(token: [u8]) -> Bool {
  token.percent_decoded(false) is some(seen) and (seen == "." or seen == "..")
}

// Whether a link that has this after a folder's slash may lead to that folder, or to the one above.
// A browser ends the path at a ? or a #, and may drop any space or control character.
spec fn names_a_folder(token: [u8]) -> Bool {
  path = token[..token.find_where(byte => byte == '?' or byte == '#') else token.size]
  path.filter(byte => byte > ' ').percent_decoded(false) is some(seen)
    and seen.size <= 2
    and every byte in seen { byte == '.' }
}

spec fn is_alphanumeric(byte: u8) -> Bool { byte is '0'..='9' | 'A'..='Z' | 'a'..='z' }

spec fn breaks_a_path(byte: u8) -> Bool { byte == '/' or byte == '\\' or byte == 0 }

spec fn segment_keeps(byte: u8, keep: AsciiSet) -> Bool {
  is_alphanumeric(byte) or keep.has(byte) and byte != '%' and not breaks_a_path(byte)
}

// Whether it isn't empty, "." or "..", and has no slash, backslash or NUL.
spec fn is_single_name(name: [u8]) -> Bool {
  not name.any(byte => breaks_a_path(byte)) and (name.size > 2 or name.any(byte => byte != '.'))
}
