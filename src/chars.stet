// Helpers for looking one character ahead.

pub fn first_char(text: Str) -> Char? {
  var rest = text
  rest.next_char()
}

pub fn members(set: AsciiSet) -> List<Char> {
  var found = List<Char>()
  for byte in u8(0)..128 {
    if set.has(byte) { found.push(Char(byte)) }
  }

  found
}

pub fn is_member(c: Char, set: AsciiSet) -> Bool { Int(c) < 128 and set.has(u8(Int(c))) }

// Writes a set for a message, with ranges for letters and digits, as in "-0-9A-F".
pub fn describe(set: AsciiSet) -> Text {
  var out = ""
  for byte in u8(0)..128 {
    if not set.has(byte) { continue }
    if not is_inside_range(set, byte) {
      out.push_char(Char(byte))
    } else if not is_inside_range(set, byte - 1) {
      out.push('-')
    }
  }

  out
}

fn is_inside_range(set: AsciiSet, byte: u8) -> Bool {
  byte is '1'..='8' | 'B'..='Y' | 'b'..='y' and set.has(byte - 1) and set.has(byte + 1)
}
