// Helpers for looking one character ahead.

// The character that some bytes begin with.
pub spec fn lead(bytes: [u8]) -> Char? {
  opaque

  claim if bytes.size == 0 { result is none }
  claim if bytes.size > 0 and bytes[0] < 128 { result == Char(bytes[0]) }
  claim if result is some(c) and Int(c) < 128 { bytes[0] == Int(c) }

  if bytes.size > 0 and utf8_whole(bytes, 0) { Char.of(u32(utf8_point(bytes, 0))) } else { none }
}

pub spec fn is_in(c: Char, set: AsciiSet) -> Bool { Int(c) < 128 and set.has(u8(Int(c))) }

// Adding to a text doesn't change its first character.
pub proof fn lead_is_kept(text: [u8], rest: [u8]) {
  require lead(text) is not none

  claim lead(text + rest) == lead(text)
}

pub proof fn text_has_lead(text: [u8]) {
  require is_utf8(text), text.size > 0

  claim lead(text) is not none
}

// Two texts that begin with the same whole characters have the same first one.
pub proof fn same_start_same_lead(a: Str, b: Str, size: Int) {
  require 0 < size <= min(a.size, b.size), a.is_boundary(size), a.bytes[..size] == b.bytes[..size]

  claim lead(a) == lead(b) and utf8_width(a[0]) <= size
}

pub fn first_char(text: Str) -> Char? {
  claim result == lead(text)
  claim (result is none) == text.is_empty()

  var rest = text
  rest.next_char()
}

// The whole characters that two texts both begin with, if their first is the same.
pub fn common_start(a: Str, b: Str) -> Str {
  from a
  proved require a.size > 0 and lead(a) == lead(b)

  claim result.size > 0 and a.starts_with(result) and b.starts_with(result)

  // `common_prefix` doesn't claim to be the longest, so it's only asked for the other characters.
  var others = a
  _ = others.next_char()
  width = a.size - others.size
  a[..width + others.common_prefix(b[width..]).size]
}

pub fn members(set: AsciiSet) -> List<Char> {
  claim every c: Char { result.has(c) == is_in(c, set) }

  var found = List<Char>()
  for byte in u8(0)..128 {
    if set.has(byte) { found.push(Char(byte)) }
  }

  found
}

pub fn is_member(c: Char, set: AsciiSet) -> Bool {
  claim result == is_in(c, set)

  Int(c) < 128 and set.has(u8(Int(c)))
}

// Writes a set for a message, with ranges for letters and digits, as in "-0-9A-F".
pub fn describe(set: AsciiSet) -> Text {
  var out = ""
  for byte in u8(0)..128 {
    if not set.has(byte) { continue }
    if not is_inside_range(set, byte) {
      out.push_char(Char(byte))
    } else if not is_inside_range(set, byte - 1) {
      out.push('-')
    }
  }

  out
}

fn is_inside_range(set: AsciiSet, byte: u8) -> Bool {
  byte is '1'..='8' | 'B'..='Y' | 'b'..='y' and set.has(byte - 1) and set.has(byte + 1)
}
