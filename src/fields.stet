// What every field can do, whatever its kind. In fields/, each kind has a file for its own type and
// code, meaning.stet defines the terms that the claims use, and messages.stet has the wording.

part fields/numbers, fields/words, fields/escaped, fields/choices
part fields/meaning, fields/messages
part proofs/fields, proofs/stand_ins

import json
import ./chars
import ./values { Value }

// A named place in a template that holds one integer or one text.
pub type Field { pub readonly name: Text, format: Format }

pub Field is Equal

type Format =
  | int(Number)
  | digits(Number)
  | word(Word)
  | escaped(Escaped)  // A `text` or a `segment`.
  | choice(Choice)

// Whether the two are of the same kind and have the same settings, whatever their names.
pub fn Field.is_like(self, other: Field) -> Bool {
  claim result == @has_settings_of(other)

  @format == other.format
}

// A quick `is_like` for the parser, which doesn't go through a choice's words. It's only wrong
// about two choices that can start with the same character, and the check refuses those at a fork.
pub fn is_like_once_checked(a: Field, b: Field) -> Bool {
  claim result == a.has_settings_of(b)
    or result and any c: Char { a.may_start(c) and b.may_start(c) }

  :choice(x) = a.format else return a.is_like(b)
  :choice(y) = b.format else return false
  x.is_like_once_checked(y)
}

// Whether the field's limits make sense: some value meets them, and all that do can be spelled.
// A text or a segment has none, so for those it's whether the stand-in is allowed.
pub fn Field.has_valid_limits(self) -> Bool {
  claim result == @is_sound()

  match @format {
    :int(number) => number.min <= number.max and number.width >= 0
    :digits(number) => 0 <= number.min <= number.max and "{number.max}".size <= number.width
    :word(word) => 0 <= word.min_size <= word.max_size and word.alphabet != ascii_set("")
    :escaped(_) => bad_stand_in(self) is none
    :choice(Choice { words, .. }) => not words.is_empty()
  }
}

// ## Printing and reading

// Returns the value's spelling, or none if it doesn't fit the field.
pub fn Field.print(self, value: Value) -> Text? {
  claim (result is not none) == @holds(value)
  claim if result is some(text) { text == @spelling(value) }

  match (@format, value) {
    (:int(number) | :digits(number), :int(n)) if number.has(n) => n.zero_pad(number.width)
    (:word(word), :text(text)) if word.has(text) => text
    (:escaped(escaped), :text(text)) if escaped.has(text) => escaped.encode(text)
    (:choice(Choice { words, .. }), :text(text)) if words.has(text) => text
    else => none
  }
}

// Reads a value from the start of `input`, and returns it with the text that follows it.
pub fn Field.read(self, input: Str) -> (Value, Str)? {
  from input
  proved require @is_sound()

  claim if result is some((value, rest)) { @holds(value) and @after(value, input) == rest }
  claim if result is some((_, rest)) {
    rest.size <= input.size and (rest.size < input.size or @may_be_empty())
  }

  claim every value: Value {
    if @after(value, input) is some(after) {
      result is some((found, rest)) and found == value and rest == after
    }
  }

  size = @token_size(input)
  (try @decode(input[..size]), input[size..])
}

// How many bytes at the start of `input` belong to the field.
fn Field.token_size(self, input: Str) -> Size {
  proved require @is_sound()

  claim result == @reach(input.bytes) and @has_token_shape(input.bytes[..result])

  match @format {
    :int(number) => {
      sign_size = if number.min < 0 and input.starts_with("-") { 1 } else { 0 }
      input.bytes.skip(sign_size, decimal_digits)
    }
    :digits(number) => run_size(input, decimal_digits, number.width)
    :word(word) => run_size(input, word.alphabet, word.max_size)
    :escaped(escaped) => input.bytes.skip(0, escaped.alphabet)
    :choice(Choice { words, .. }) => longest_match(input, words)
  }
}

fn Field.decode(self, token: Str) -> Value? {
  claim if result is some(value) { @holds(value) and (token.size > 0 or @may_be_empty()) }
  claim if @has_token_shape(token) and result is some(value) { @spells(value, token) }
  claim every value: Value {
    if @spells(value, token) { result == value }
  }

  match @format {
    :int(number) => number.decode(token)
    :digits(number) => if token.size == number.width { number.decode(token) } else { none }
    :word(word) => if word.has(token) { :text(token) } else { none }
    :escaped(escaped) => {
      text = try escaped.decode(token)
      if escaped.has(text) { :text(text) } else { none }
    }
    :choice(choice) => if choice.words.any(word => word == token) { :text(token) } else { none }
  }
}

// How many of the first `limit` bytes of `input` are in `chars`, before one that isn't.
fn run_size(input: Str, chars: AsciiSet, limit: Int) -> Size {
  input.bytes.first_items(limit).skip(0, chars)
}

// ## Looking ahead

pub fn Field.can_be_empty(self) -> Bool {
  claim result == @may_be_empty()

  match @format {
    :int(_) | :digits(_) => false
    :word(word) => word.min_size <= 0
    :escaped(escaped) => escaped.allowed is :all
    :choice(choice) => choice.has_empty_word
  }
}

// Whether a spelling of the field can start with `c`.
pub fn Field.can_start(self, c: Char) -> Bool {
  claim result == @may_start(c)

  match @format {
    :int(number) | :digits(number) => c.is_digit() or c == '-' and number.min < 0
    :word(word) => chars.is_member(c, word.alphabet)
    :escaped(escaped) => chars.is_member(c, escaped.alphabet)
    :choice(choice) => choice.can_start(c)
  }
}

// All the characters that a spelling of the field can start with. A choice has one for each word
// that isn't empty, in the words' order.
pub fn Field.starts(self) -> List<Char> {
  claim every c: Char { result.has(c) == @may_start(c) }

  match @format {
    :int(number) | :digits(number) => {
      chars.members(if number.min < 0 { digits_and_minus } else { decimal_digits })
    }
    :word(word) => chars.members(word.alphabet)
    :escaped(escaped) => chars.members(escaped.alphabet)
    :choice(Choice { words, .. }) => first_chars(words)
  }
}

// The characters that, coming right after a whole spelling, could be read as more of the field.
pub fn Field.continuations(self) -> List<Char> {
  claim every c: Char { result.has(c) == @may_continue(c) }

  match @format {
    :int(_) => chars.members(decimal_digits)
    :digits(_) => []
    :word(word) => if word.min_size == word.max_size { [] } else { chars.members(word.alphabet) }
    :escaped(escaped) => chars.members(escaped.alphabet)
    :choice(Choice { words, .. }) => extensions(words)
  }
}
