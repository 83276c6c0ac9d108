// Helpers for looking one character ahead.

pub fn first_char(text: Str) -> Char? {
  var rest = text
  rest.next_char()
}

pub fn members(set: AsciiSet) -> List<Char> {
  var found = List<Char>()
  for byte in u8(0)..128 {
    if set.has(byte) { found.push(Char(byte)) }
  }

  found
}
