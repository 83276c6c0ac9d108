// Why swapping spaces for a stand-in loses nothing.

part of fields

// The bytes, with each `a` turned into `b`.
pub spec fn swapped(bytes: [u8], a: u8, b: u8) -> [u8] {
  claim result.size == bytes.size
  claim every i in 0..bytes.size {
    result[i] == if bytes[i] == a { b } else { bytes[i] }
  }

  if bytes.size == 0 { return [] }
  [if bytes[0] == a { b } else { bytes[0] }] + swapped(bytes[1..], a, b)
}

proof fn replacing_swaps(bytes: [u8], a: u8, b: u8) {
  decreases bytes.size

  claim bytes.replace([a], [b]) == swapped(bytes, a, b)

  if bytes.find_bytes([a]) is some(i) { replacing_swaps(bytes[i + 1..], a, b) }
}

pub proof fn stand_ins_are_swapped(bytes: [u8], c: Char) {
  require Int(c) < 128

  claim bytes.replace(" ", "{c}") == swapped(bytes, ' ', u8(Int(c)))
  claim bytes.replace("{c}", " ") == swapped(bytes, u8(Int(c)), ' ')

  replacing_swaps(bytes, ' ', u8(Int(c)))
  replacing_swaps(bytes, u8(Int(c)), ' ')
}

proof fn stand_ins_read_back(escaped: Escaped, c: Char, text: [u8]) {
  require escaped.stand_in == c, c is '+' | '-' | '_' | '.'
  require if escaped.allowed is :segments { is_segment(text) }

  claim every byte in escaped.spelling(text) { escaped.alphabet.has(byte) }
  claim escaped.meaning(escaped.spelling(text)) == some(text)

  // These are lemmas of their own, since an importer's search doesn't find the proof all at once.
  swapping_is_undone(text, escaped.kept, c)
  escapes_still_read(text, ascii_set(""), c)
  stand_ins_are_swapped(text.percent_encoded(escaped.kept, false), c)
}

// The stand-in isn't kept, so each one in the token was a space.
proof fn swapping_is_undone(text: [u8], kept: AsciiSet, c: Char) {
  require c is '+' | '-' | '_' | '.', not kept.has(u8(Int(c))), not kept.has('%')

  spec encoded = text.percent_encoded(kept, false)
  spec token = encoded.replace(" ", "{c}")

  claim token.replace("{c}", " ").percent_decoded(false) == some(text)

  stand_ins_are_swapped(encoded, c)
  stand_ins_are_swapped(token, c)
  prove token.replace("{c}", " ") == encoded
}

// With no stand-in in the token, there's nothing to swap back.
proof fn escapes_still_read(text: [u8], kept: AsciiSet, c: Char) {
  require c is '+' | '-' | '_' | '.', not kept.has(u8(Int(c))), not kept.has('%')

  spec token = text.percent_encoded(kept, false)

  claim token.percent_decoded(false) == some(text)
  claim token.replace("{c}", " ").percent_decoded(false) == some(text)

  stand_ins_are_swapped(token, c)
  prove token.replace("{c}", " ") == token
}
