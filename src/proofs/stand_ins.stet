// Why swapping spaces for a stand-in loses nothing.

part of fields

// The bytes, with each `a` turned into `b`.
pub spec fn swapped(bytes: [u8], a: u8, b: u8) -> [u8] {
  claim result.size == bytes.size
  claim every i in 0..bytes.size {
    result[i] == if bytes[i] == a { b } else { bytes[i] }
  }

  if bytes.size == 0 { return [] }
  [if bytes[0] == a { b } else { bytes[0] }] + swapped(bytes[1..], a, b)
}

// A text with the stand-in `mark`, written a byte at a time.
pub spec fn written(text: [u8], keep: AsciiSet, mark: u8) -> [u8] {
  byte = text.first() else return []
  rest = written(text[1..], keep, mark)
  if byte == ' ' { return [mark] + rest }
  if is_left_alone(byte, keep, mark) { return [byte] + rest }
  text[..1].percent_encoded(ascii_set(""), false) + rest
}

spec fn is_left_alone(byte: u8, keep: AsciiSet, mark: u8) -> Bool {
  byte is '0'..='9' | 'A'..='Z' | 'a'..='z' or keep.has(byte) and byte != '%' and byte != mark
}

pub proof fn stand_ins_are_swapped(bytes: [u8], c: Char) {
  require Int(c) < 128

  claim bytes.replace(" ", "{c}") == swapped(bytes, ' ', u8(Int(c)))
  claim bytes.replace("{c}", " ") == swapped(bytes, u8(Int(c)), ' ')
}

proof fn stand_ins_read_back(escaped: Escaped, c: Char, text: [u8]) {
  require escaped.stand_in == c, c is '+' | '-' | '_' | '.'
  require if escaped.allowed is :segments { is_segment(text) }

  claim every byte in escaped.spelling(text) { escaped.alphabet.has(byte) }
  claim escaped.meaning(escaped.spelling(text)) == some(text)

  // These are lemmas of their own, since an importer's search doesn't find the proof all at once.
  swapping_is_undone(text, escaped.kept, c)
  escapes_still_read(text, always_kept, c)
  dots_look_like_a_folder(text.percent_encoded(escaped.kept, false).replace(" ", "{c}"))
  stand_ins_are_swapped(text.percent_encoded(escaped.kept, false), c)
}

// The stand-in isn't kept, so each one in the token was a space.
proof fn swapping_is_undone(text: [u8], kept: AsciiSet, c: Char) {
  require c is '+' | '-' | '_' | '.', not kept.has(u8(Int(c))), not kept.has('%')

  spec encoded = text.percent_encoded(kept, false)
  spec token = encoded.replace(" ", "{c}")

  claim token.replace("{c}", " ").percent_decoded(false) == some(text)
}

// With no stand-in in the token, there's nothing to swap back.
proof fn escapes_still_read(text: [u8], kept: AsciiSet, c: Char) {
  require c is '+' | '-' | '_' | '.', not kept.has(u8(Int(c))), not kept.has('%')

  spec token = text.percent_encoded(kept, false)

  claim token.percent_decoded(false) == some(text)
  claim token.replace("{c}", " ").percent_decoded(false) == some(text)

  prove token.replace("{c}", " ") == token
}

// Reading stand-ins as spaces changes no other byte of what a token decodes to.
pub proof fn swapping_only_adds_spaces(token: [u8], mark: u8) {
  require mark is '+' | '-' | '_' | '.'

  decreases token.size

  claim if swapped(token, mark, ' ').percent_decoded(false) is some(text) {
    token.percent_decoded(false) is some(seen)
      and seen.size == text.size
      and every i in 0..seen.size { seen[i] == text[i] or seen[i] == mark }
  }

  step = if token.starts_with("%") { 3 } else { 1 }
  if token.size >= step { swapping_only_adds_spaces(token[step..], mark) }
}

// Escaping a whole text and then swapping its spaces is the same as writing it a byte at a time.
pub proof fn swapping_writes(field: Field, text: [u8], keep: AsciiSet, mark: u8) {
  require field.format is :escaped(escaped) and mark < 128 and every byte in text {
    escaped.kept.has(byte) == (byte == ' ' or is_left_alone(byte, keep, mark))
  }

  claim field.format is :escaped(escaped)
    and text.percent_encoded(escaped.kept, false).replace(" ", "{Char(mark)}")
      == written(text, keep, mark)

  if field.format is :escaped(escaped) { each_byte_is_written(text, escaped.kept, keep, mark) }
}

proof fn each_byte_is_written(text: [u8], kept: AsciiSet, keep: AsciiSet, mark: u8) {
  require every byte in text {
    kept.has(byte) == (byte == ' ' or is_left_alone(byte, keep, mark))
  }

  claim swapped(text.percent_encoded(kept, false), ' ', mark) == written(text, keep, mark)

  if text.size > 0 {
    each_byte_is_written(text[1..], kept, keep, mark)
    first = text[..1].percent_encoded(kept, false)
    rest = text[1..].percent_encoded(kept, false)
    prove text.percent_encoded(kept, false) == first + rest
    prove swapped(first + rest, ' ', mark) == swapped(first, ' ', mark) + swapped(rest, ' ', mark)
    prove swapped(first, ' ', mark) == written(text[..1], keep, mark)
  }
}
