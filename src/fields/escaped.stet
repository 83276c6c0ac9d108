// The fields `text` and `segment`. Both are an Escaped, and differ only in which texts it allows.

part of fields

pub const allowed_stand_ins: [Char; 4] = ['+', '-', '_', '.']

const always_kept = ascii_set_where(c => c.is_letter() or c.is_digit())
const path_ends = ascii_set("?#")

// Text with percent escapes. The alphabet has all that a spelling may hold, so that the end of one
// can be found without decoding it. The rule is a `where`, because as a claim it was proved in this
// package but not in programs that import it, which then couldn't be released.
//
// With a stand-in, spaces are kept while the text is escaped, and are swapped for it afterward.
data Escaped { kept: AsciiSet, alphabet: AsciiSet, allowed: Texts, stand_in: Char? }
  where not kept.has('%')
    and covers_spellings(alphabet, kept, stand_in)
    and swaps_safely(alphabet, kept, stand_in)
    and not (allowed is :segments and (alphabet.has('/') or alphabet.has('\\') or alphabet.has(0)))

// Which texts a field with escapes holds.
type Texts = all | nonempty | segments

fn covers_spellings(alphabet: AsciiSet, kept: AsciiSet, stand_in: Char?) -> Bool {
  every byte in u8(0)..128 {
    alphabet.has(byte)
      or byte == ' ' and stand_in is not none
      or not (kept.has(byte) or always_kept.has(byte) or byte == '%')
  }
}

// Whether a stand-in that's allowed is read, and is printed for nothing but a space.
fn swaps_safely(alphabet: AsciiSet, kept: AsciiSet, stand_in: Char?) -> Bool {
  every byte in u8(0)..128 {
    not (stand_in == Char(byte) and allowed_stand_ins.has(Char(byte)))
      or alphabet.has(byte) and not kept.has(byte)
  }
}

pub fn text(name: Str, keep: AsciiSet, may_be_empty: Bool, stand_in: Char?) -> Field {
  allowed: Texts = if may_be_empty { :all } else { :nonempty }
  Field { name, format: :escaped(Escaped(keep, allowed, stand_in)) }
}

pub fn segment(name: Str, keep: AsciiSet, stand_in: Char?) -> Field {
  Field { name, format: :escaped(Escaped(keep, :segments, stand_in)) }
}

fn Escaped.new(keep: AsciiSet, allowed: Texts, stand_in: Char?) -> Escaped {
  alphabet = ascii_set_where(c => {
    is_given = keep.has(c) or stand_in == Char(c)
    is_barred = allowed is :segments and breaks_segment(c)
    c.is_letter() or c.is_digit() or c == '%' or is_given and not is_barred
  })

  kept = ascii_set_where(c => {
    reads_as_itself = alphabet.has(c) and c != '%' and stand_in != Char(c)
    reads_as_itself or c == ' ' and stand_in is not none
  })

  Escaped { kept, alphabet, allowed, stand_in }
}

// A slash or a backslash starts another segment of a path, and a NUL cuts the path short.
fn breaks_segment(byte: u8) -> Bool { byte is '/' | '\\' | 0 }

// The field's stand-in, if it has one that isn't allowed.
pub fn bad_stand_in(field: Field) -> Char? {
  claim (result is not none) == (field.format is :escaped(_) and not field.is_sound())

  :escaped(Escaped { stand_in: some(c), .. }) = field.format else return none
  if allowed_stand_ins.has(c) { none } else { c }
}

fn Escaped.has(self, text: Str) -> Bool {
  match @allowed {
    :all => true
    :nonempty => not text.is_empty()
    :segments => text is not "" | "." | ".." and not text.bytes.any(breaks_segment)
  }
}

fn Escaped.encode(self, text: Str) -> Text {
  claim result == @spelling(text)

  var token = text.percent_encode(@kept)
  if @stand_in is some(stand_in) { token = token.replace(" ", "{stand_in}") }
  if @allowed is :segments and links_to_a_folder(token) {
    text.percent_encode(always_kept)
  } else {
    token
  }
}

// Whether a browser could take this spelling of a segment for "", "." or "..". It ends a path at a
// ? or a #, and may drop spaces and control characters.
fn links_to_a_folder(token: [u8]) -> Bool {
  claim result == looks_like_a_folder(token)

  path = token[..token.find_in(path_ends) else token.size]

  // Nearly every name is judged here, without being copied.
  if path.any(byte => byte > ' ' and byte is not '.' | '%' | '2' | 'E' | 'e') { return false }
  path.filter(byte => byte > ' ').percent_decode() is some(seen)
    and (seen == "" or seen == "." or seen == "..")
}

fn Escaped.decode(self, token: Str) -> Text? {
  claim (result is not none) == (@meaning(token) is some(bytes) and is_utf8(bytes))
  claim if result is some(text) { @meaning(token) == some(text.bytes) }

  stand_in = @stand_in else return token.percent_decode()

  // With dots for its spaces, a harmless value such as " ." could be spelled as "..".
  if @allowed is :segments and token.percent_decode() is some("." | "..") { return none }
  token.replace("{stand_in}", " ").percent_decode()
}
