// The kinds of field: which values each holds, and how it spells them.

part fields/meaning, fields/messages
part proofs/fields, proofs/stand_ins

import json
import ./chars
import ./values { Value }

const decimal_digits = ascii_set("0123456789")
const digits_and_minus = ascii_set("-0123456789")
const always_kept = ascii_set_where(c => c.is_letter() or c.is_digit())
const least_alphabet = ascii_set_where(c => always_kept.has(c) or c == '%')
const path_ends = ascii_set("?#")

// A named place in a template that holds one integer or one text.
pub type Field { pub readonly name: Text, format: Format }

pub Field is Equal

type Format = int(Number) | digits(Number) | word(Word) | text(Escaped) | choice(Choice)

// An `int` is padded to at least `width` characters, and `digits` to exactly that many.
data Number { min: Int, max: Int, width: Int }

data Word { alphabet: AsciiSet, min_size: Int, max_size: Int }

// Each branch that shares a choice has its own copy. So what the parser asks of every branch is
// worked out in advance, and only reading a value goes through the words.
//
// A program with a choice in a constant has to prove these claims from its value. That works if
// they just go through the lists, but not with `is_sorted` or `every c: Char`.
type Choice { words: List<Text>, starts: List<Char>, has_empty_word: Bool, listing: Text }
  claim every i in 1..@starts.size { @starts[i - 1] <= @starts[i] }
  claim every word in @words {
    if chars.lead(word) is some(c) { @starts.has(c) }
  }
  claim every c in @starts {
    any word in @words { chars.lead(word) == c }
  }
  claim @has_empty_word == any word in @words { word.size == 0 }

Choice is Equal

// Text with percent escapes. The alphabet has all that a spelling may hold, so that the end of one
// can be found without decoding it. The rule is a `where`, because as a claim it was proved in this
// package but not in programs that import it, which then couldn't be released.
//
// With a stand-in, spaces are kept while the text is escaped, and are swapped for it afterward.
data Escaped { kept: AsciiSet, alphabet: AsciiSet, allowed: Texts, stand_in: Char? }
  where not kept.has('%')
    and covers_spellings(alphabet, kept, stand_in)
    and swaps_safely(alphabet, kept, stand_in)
    and not (allowed is :segments and (alphabet.has('/') or alphabet.has('\\') or alphabet.has(0)))

// Which texts a field with escapes holds.
type Texts = all | nonempty | segments

// A slash or a backslash starts another segment of a path, and a NUL cuts the path short.
fn breaks_segment(byte: u8) -> Bool { byte is '/' | '\\' | 0 }

fn covers_spellings(alphabet: AsciiSet, kept: AsciiSet, stand_in: Char?) -> Bool {
  every byte in u8(0)..128 {
    alphabet.has(byte)
      or byte == ' ' and stand_in is not none
      or not (kept.has(byte) or always_kept.has(byte) or byte == '%')
  }
}

// Whether a stand-in that's allowed is read, and is printed for nothing but a space.
fn swaps_safely(alphabet: AsciiSet, kept: AsciiSet, stand_in: Char?) -> Bool {
  every byte in u8(0)..128 {
    not (stand_in == Char(byte) and byte is '+' | '-' | '_' | '.')
      or alphabet.has(byte) and not kept.has(byte)
  }
}

pub fn int(name: Str, min: Int, max: Int, width: Int) -> Field {
  Field { name, format: :int(Number { min, max, width }) }
}

pub fn digits(name: Str, width: Int, min: Int, max: Int?) -> Field {
  // From 19 digits on, every Int fits.
  widest = if 0 <= width < 19 { Int(10).pow(width) - 1 } else { Int.max_value() }
  Field { name, format: :digits(Number { min, max: max else widest, width }) }
}

pub fn word(name: Str, alphabet: AsciiSet, min_size: Int, max_size: Int) -> Field {
  Field { name, format: :word(Word { alphabet, min_size, max_size }) }
}

pub fn text(name: Str, keep: AsciiSet, may_be_empty: Bool, stand_in: Char?) -> Field {
  allowed: Texts = if may_be_empty { :all } else { :nonempty }
  Field { name, format: :text(Escaped(keep, allowed, stand_in)) }
}

pub fn segment(name: Str, keep: AsciiSet, stand_in: Char?) -> Field {
  Field { name, format: :text(Escaped(keep, :segments, stand_in)) }
}

fn Escaped.new(keep: AsciiSet, allowed: Texts, stand_in: Char?) -> Escaped {
  alphabet = ascii_set_where(c => {
    is_given = keep.has(c) or stand_in == Char(c)
    is_barred = allowed is :segments and breaks_segment(c)
    c.is_letter() or c.is_digit() or c == '%' or is_given and not is_barred
  })

  kept = ascii_set_where(c => {
    reads_as_itself = alphabet.has(c) and c != '%' and stand_in != Char(c)
    reads_as_itself or c == ' ' and stand_in is not none
  })

  Escaped { kept, alphabet, allowed, stand_in }
}

pub fn choice(name: Str, take words: List<Text>) -> Field {
  var starts = words.filter_map(word => chars.first_char(word))
  starts.sort()
  starts.dedup()

  has_empty_word = words.any(word => word.is_empty())
  listing = listing_of(words)
  Field { name, format: :choice(Choice { words, starts, has_empty_word, listing }) }
}

// Whether the two are of the same kind and have the same settings, whatever their names.
pub fn Field.is_like(self, other: Field) -> Bool {
  claim result == @has_settings_of(other)

  @format == other.format
}

// A quick `is_like`, which doesn't go through a choice's words. It's only wrong about two choices
// that can start with the same character, and those would clash at a fork.
pub fn seem_alike(a: Field, b: Field) -> Bool {
  claim result == a.has_settings_of(b)
    or result and any c: Char { a.may_start(c) and b.may_start(c) }

  :choice(x) = a.format else return a.is_like(b)
  :choice(y) = b.format else return false
  if x.starts.first() is some(c) { return y.starts.first() == c }

  // If neither can start with anything, all their words are empty.
  y.starts.is_empty() and x.words.size == y.words.size and x.listing == y.listing
}

// Whether the field's limits make sense: some value meets them, and all that do can be spelled.
pub fn Field.has_valid_limits(self) -> Bool {
  claim result == @is_sound()

  match @format {
    :int(number) => number.min <= number.max and number.width >= 0
    :digits(number) => 0 <= number.min <= number.max and "{number.max}".size <= number.width
    :word(word) => 0 <= word.min_size <= word.max_size and word.alphabet != ascii_set("")
    :text(escaped) => escaped.stand_in is none | some('+' | '-' | '_' | '.')
    :choice(Choice { words, .. }) => not words.is_empty()
  }
}

pub fn stand_in_of(field: Field) -> Char? {
  if field.format is :text(escaped) { escaped.stand_in } else { none }
}

// ## Printing and reading

// Returns the value's spelling, or none if it doesn't fit the field.
pub fn Field.print(self, value: Value) -> Text? {
  claim (result is not none) == @holds(value)
  claim if result is some(text) { text == @spelling(value) }

  match (@format, value) {
    (:int(number) | :digits(number), :int(n)) if number.has(n) => n.zero_pad(number.width)
    (:word(word), :text(text)) if word.has(text) => text
    (:text(escaped), :text(text)) if escaped.has(text) => escaped.encode(text)
    (:choice(Choice { words, .. }), :text(text)) if words.has(text) => text
    else => none
  }
}

// Reads a value from the start of `input`, and returns it with the text that follows it.
pub fn Field.read(self, input: Str) -> (Value, Str)? {
  from input
  proved require @is_sound()

  claim if result is some((value, rest)) { @holds(value) and @after(value, input) == rest }
  claim if result is some((_, rest)) {
    rest.size <= input.size and (rest.size < input.size or @may_be_empty())
  }

  claim every value: Value {
    if @after(value, input) is some(after) {
      result is some((found, rest)) and found == value and rest == after
    }
  }

  size = @token_size(input)
  (try @decode(input[..size]), input[size..])
}

// How many bytes at the start of `input` belong to the field.
fn Field.token_size(self, input: Str) -> Size {
  proved require @is_sound()

  claim result == @reach(input.bytes) and @has_token_shape(input.bytes[..result])

  match @format {
    :int(number) => {
      sign_size = if number.min < 0 and input.starts_with("-") { 1 } else { 0 }
      input.bytes.skip(sign_size, decimal_digits)
    }
    :digits(number) => run_size(input, decimal_digits, number.width)
    :word(word) => run_size(input, word.alphabet, word.max_size)
    :text(escaped) => input.bytes.skip(0, escaped.alphabet)
    :choice(Choice { words, .. }) => longest_match(input, words)
  }
}

fn Field.decode(self, token: Str) -> Value? {
  claim if result is some(value) { @holds(value) and (token.size > 0 or @may_be_empty()) }
  claim if @has_token_shape(token) and result is some(value) { @spells(value, token) }
  claim every value: Value {
    if @spells(value, token) { result == value }
  }

  match @format {
    :int(number) => number.decode(token)
    :digits(number) => if token.size == number.width { number.decode(token) } else { none }
    :word(word) => if word.has(token) { :text(token) } else { none }
    :text(escaped) => {
      text = try escaped.decode(token)
      if escaped.has(text) { :text(text) } else { none }
    }
    :choice(choice) => if choice.words.any(word => word == token) { :text(token) } else { none }
  }
}

fn Number.has(self, n: Int) -> Bool { @min <= n <= @max }

fn Number.decode(self, token: Str) -> Value? {
  n = try token.to_int()
  if @has(n) { :int(n) } else { none }
}

fn Word.has(self, text: Str) -> Bool {
  @min_size <= text.size <= @max_size and text.bytes.all(byte => @alphabet.has(byte))
}

fn Escaped.has(self, text: Str) -> Bool {
  match @allowed {
    :all => true
    :nonempty => not text.is_empty()
    :segments => text is not "" | "." | ".." and not text.bytes.any(breaks_segment)
  }
}

fn Escaped.encode(self, text: Str) -> Text {
  claim result == @spelling(text)

  var token = text.percent_encode(@kept)
  if @stand_in is some(stand_in) { token = token.replace(" ", "{stand_in}") }
  if @allowed is :segments and links_to_a_folder(token) {
    text.percent_encode(always_kept)
  } else {
    token
  }
}

// Whether a browser could take this spelling of a segment for "", "." or "..". It ends a path at a
// ? or a #, and may drop spaces and control characters.
fn links_to_a_folder(token: [u8]) -> Bool {
  claim result == looks_like_a_folder(token)

  path = token[..token.find_in(path_ends) else token.size]

  // Nearly every name is settled here, without being copied.
  if path.any(byte => byte > ' ' and byte is not '.' | '%' | '2' | 'E' | 'e') { return false }
  path.filter(byte => byte > ' ').percent_decode() is some(seen)
    and (seen == "" or seen == "." or seen == "..")
}

fn Escaped.decode(self, token: Str) -> Text? {
  claim (result is not none) == (@meaning(token) is some(bytes) and is_utf8(bytes))
  claim if result is some(text) { @meaning(token) == some(text.bytes) }

  stand_in = @stand_in else return token.percent_decode()

  // With dots for its spaces, a harmless value such as " ." could be spelled as "..".
  if @allowed is :segments and token.percent_decode() is some("." | "..") { return none }
  token.replace("{stand_in}", " ").percent_decode()
}

// How many of the first `limit` bytes of `input` are in `chars`, before one that isn't.
fn run_size(input: Str, chars: AsciiSet, limit: Int) -> Size {
  input.bytes.first_items(limit).skip(0, chars)
}

// The size of the longest word that `input` starts with, or 0 if there's none.
fn longest_match(input: Str, words: [Text]) -> Size {
  claim result == longest_word(input, words)

  var longest: Size = 0
  for word in words {
    if word.size > longest and input.starts_with(word) { longest = word.size }
  }

  longest
}

// ## Looking ahead

pub fn Field.can_be_empty(self) -> Bool {
  claim result == @may_be_empty()

  match @format {
    :int(_) | :digits(_) => false
    :word(word) => word.min_size <= 0
    :text(escaped) => escaped.allowed is :all
    :choice(choice) => choice.has_empty_word
  }
}

// Whether a spelling of the field can start with `c`.
pub fn Field.can_start(self, c: Char) -> Bool {
  claim result == @may_start(c)

  match @format {
    :int(number) | :digits(number) => c.is_digit() or c == '-' and number.min < 0
    :word(word) => chars.is_member(c, word.alphabet)
    :text(escaped) => chars.is_member(c, escaped.alphabet)
    :choice(Choice { starts, .. }) => starts.get(starts.partition_point(start => start < c)) == c
  }
}

// All the characters that a spelling of the field can start with.
pub fn Field.starts(self) -> List<Char> {
  claim every c: Char { result.has(c) == @may_start(c) }

  match @format {
    :int(number) | :digits(number) => {
      chars.members(if number.min < 0 { digits_and_minus } else { decimal_digits })
    }
    :word(word) => chars.members(word.alphabet)
    :text(escaped) => chars.members(escaped.alphabet)
    :choice(Choice { words, .. }) => words.filter_map(word => chars.first_char(word))
  }
}

// The characters that, coming right after a whole spelling, could be read as more of the field.
pub fn Field.continuations(self) -> List<Char> {
  claim every c: Char { result.has(c) == @may_continue(c) }

  match @format {
    :int(_) => chars.members(decimal_digits)
    :digits(_) => []
    :word(word) => if word.min_size == word.max_size { [] } else { chars.members(word.alphabet) }
    :text(escaped) => chars.members(escaped.alphabet)
    :choice(Choice { words, .. }) => extensions(words)
  }
}

// The characters that come after a word in the longer words that start with it. There may be too
// many words to try every pair, so it looks up each beginning that's the size of some word.
fn extensions(words: [Text]) -> List<Char> {
  claim every c: Char {
    result.has(c) == any word in words {
      any longer in words {
        longer.starts_with(word) and chars.lead(longer.bytes[word.size..]) == c
      }
    }
  }

  known = Set.of(words)
  sizes = Set.of(words.map(word => word.size)).into_list()
  var found = List<Char>()
  for index, longer in words {
    invariant every c: Char {
      found.has(c) == any earlier in words[..index] { follows_a_word(c, earlier, known) }
    }

    found.append(chars_after_words(longer, known, sizes))
  }

  found
}

fn chars_after_words(longer: Str, words: Set<Text>, sizes: [Int]) -> List<Char> {
  proved require every word: Text {
    if words.has(word) { sizes.has(word.size) }
  }

  claim every c: Char { result.has(c) == follows_a_word(c, longer, words) }

  sizes.filter_map(size => {
    if words.has(try longer.slice(0, size)) { chars.first_char(longer[size..]) } else { none }
  })
}

spec fn follows_a_word(c: Char, longer: Str, words: Set<Text>) -> Bool {
  any word: Text {
    words.has(word) and longer.starts_with(word) and chars.lead(longer.bytes[word.size..]) == c
  }
}
