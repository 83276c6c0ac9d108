// Why a field reads back each of its spellings.

part of fields

// How many bytes the field takes from the start of `input`, whether or not they spell a value.
pub spec fn Field.reach(self, input: [u8]) -> Int {
  claim 0 <= result <= input.size

  match @format {
    :int(number) => {
      sign_size = if number.min < 0 and input.starts_with("-") { 1 } else { 0 }
      sign_size + run(input[sign_size..], decimal_digits, input.size)
    }
    :digits(number) => run(input, decimal_digits, number.width)
    :word(word) => run(input, word.alphabet, word.max_size)
    :escaped(escaped) => run(input, escaped.alphabet, input.size)
    :choice(Choice { words, .. }) => longest_word(input, words)
  }
}

spec fn run(input: [u8], alphabet: AsciiSet, limit: Int) -> Int {
  claim 0 <= result <= min(max(limit, 0), input.size)
  claim every i in 0..result { alphabet.has(input[i]) }
  claim result >= limit or result == input.size or not alphabet.has(input[result])

  if limit <= 0 or input.size == 0 or not alphabet.has(input[0]) { return 0 }
  1 + run(input[1..], alphabet, limit - 1)
}

spec fn longest_word(input: [u8], words: [Text]) -> Int {
  claim 0 <= result <= input.size
  claim every word in words {
    if input.starts_with(word) { word.size <= result }
  }

  claim result == 0 or any word in words { input.starts_with(word) and word.size == result }

  last = words.last() else return 0
  max(
    longest_word(input, words[..words.size - 1]),
    if input.starts_with(last) { last.size } else { 0 },
  )
}

// What `decode` doesn't have to test, since `token_size` takes no other characters.
spec fn Field.has_token_shape(self, token: [u8]) -> Bool {
  match @format {
    :int(number) =>
      are_digits(token[if number.min < 0 and token.starts_with("-") { 1 } else { 0 }..])
    :digits(_) => are_digits(token)
    :escaped(escaped) => every byte in token { escaped.alphabet.has(byte) }
    :word(_) | :choice(_) => true
  }
}

spec fn follows_a_word(c: Char, longer: Str, words: Set<Text>) -> Bool {
  any word: Text {
    words.has(word) and longer.starts_with(word) and chars.lead(longer.bytes[word.size..]) == c
  }
}

proof fn fewer_digits(small: Int, large: Int) {
  require 0 <= small <= large

  claim signed_decimal(small).size <= signed_decimal(large).size

  if small >= 10 { fewer_digits(small / 10, large / 10) }
}

// What's printed is one of the value's spellings.
pub proof fn printed_is_spelling(field: Field, value: Value) {
  require field.is_sound(), field.holds(value)

  claim field.spells(value, field.spelling(value))

  if field.format is :digits(number) and value is :int(n) { fewer_digits(n, number.max) }
  if field.format is :escaped(escaped) and escaped.stand_in is some(c) and value is :text(text) {
    stand_ins_read_back(escaped, c, text)
  }
}

// So a segment never prints a spelling that it won't read.
proof fn dots_look_like_a_folder(token: [u8]) {
  claim if looks_like_dots(token) { looks_like_a_folder(token) }

  if looks_like_dots(token) {
    prove every byte in token { byte is '.' | '%' | '2' | 'E' | 'e' }
    prove token.filter(byte => byte > ' ') == token  // So a browser drops none of it.
  }
}

// It doesn't matter how two fields treat the characters that a text doesn't have.
pub proof fn escapes_agree(a: Field, b: Field, text: [u8]) {
  require a.format is :escaped(x)
    and b.format is :escaped(y)
    and every byte in text { x.kept.has(byte) == y.kept.has(byte) }

  claim a.format is :escaped(x)
    and b.format is :escaped(y)
    and text.percent_encoded(x.kept, false) == text.percent_encoded(y.kept, false)
}

// `may_start` and `may_be_empty` allow for every spelling.
pub proof fn spelling_is_foreseen(field: Field, value: Value, token: [u8]) {
  require field.is_sound(), field.spells(value, token)

  claim if token.size == 0 {
    field.may_be_empty()
  } else {
    chars.lead(token) is some(c) and field.may_start(c)
  }

  if value is :text(text) and text.size > 0 { chars.text_has_lead(text.bytes) }
}

// A field that's said to start with more than it does would get good templates refused. The check
// is cautious only about the first digit of a number, and about a word that's always empty.
pub proof fn start_has_spelling(field: Field, c: Char) {
  require field.is_sound(), field.may_start(c)
  require not (field.format is :int(_) | :digits(_) and c.is_digit())
  require if field.format is :word(word) { word.max_size > 0 and word.min_size <= 1 << 40 }

  claim any value: Value {
    any token: List<u8> { field.spells(value, token) and chars.lead(token) == c }
  }

  match field.format {
    :int(number) | :digits(number) => {
      starts_with_example(field, :int(number.min), signed_decimal(number.min), c)
    }
    :word(word) => {
      token = repeated_byte(u8(Int(c)), max(word.min_size, 1))
      starts_with_example(field, :text(token), token, c)
    }
    :escaped(escaped) => {
      if escaped.stand_in is some(stand_in) {
        stand_ins_are_swapped("%25", stand_in)
        stand_ins_are_swapped("{c}0", stand_in)
      }

      if c == '%' {
        starts_with_example(field, :text("%"), "%25", c)
      } else if c == escaped.stand_in {
        starts_with_example(field, :text(" 0"), "{c}0", c)
      } else {
        starts_with_example(field, :text("{c}0"), "{c}0", c)  // A dot alone isn't a segment.
      }
    }
    :choice(choice) => if choice.words.first_where(word => chars.lead(word) == c) is some(word) {
      starts_with_example(field, :text(word), word, c)
    }
  }
}

pub proof fn empty_has_spelling(field: Field) {
  require field.is_sound(), field.may_be_empty()

  claim field.spells(:text(""), [])
}

proof fn starts_with_example(field: Field, example: Value, text: [u8], c: Char) {
  require field.spells(example, text), chars.lead(text) == c, text.size <= 1 << 48

  claim any value: Value {
    any token: List<u8> { field.spells(value, token) and chars.lead(token) == c }
  }
}

pub proof fn spelling_reads_back(field: Field, value: Value, token: [u8], rest: [u8]) {
  require field.is_sound(), field.spells(value, token)
  require not (chars.lead(rest) is some(c) and field.may_continue(c))

  claim field.after(value, token + rest) == rest

  input = token + rest
  if field.format is :choice(Choice { words, .. }) and value is :text(word) {
    prove every longer in words {
      if input.starts_with(longer) { longer.size <= word.size }
    } by {
      if input.starts_with(longer) and longer.size > word.size {
        longer_word_continues(word, longer, input)
      }
    }
  }

  // Nothing in `rest` can continue the field, so it stops just where the spelling does.
  prove field.reach(input) == token.size
}

proof fn longer_word_continues(word: Str, longer: Str, input: [u8]) {
  require input.starts_with(word), input.starts_with(longer), word.size < longer.size

  claim longer.starts_with(word)
  claim chars.lead(longer.bytes[word.size..]) is some(c) and chars.lead(input[word.size..]) == c

  utf8_match(longer.bytes, word.bytes, 0)
}
