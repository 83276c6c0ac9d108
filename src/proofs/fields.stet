// Why a field reads back what it printed.

part of fields

// Whether the field's token is the first `size` bytes of `input`.
spec fn Field.is_token_size(self, input: [u8], size: Int) -> Bool {
  match @format {
    :int(number) => {
      sign_size = if number.min < 0 and input.starts_with("-") { 1 } else { 0 }
      size == input.skip(sign_size, decimal_digits)
    }
    :digits(number) => is_run(input, decimal_digits, number.width, size)
    :word(word) => is_run(input, word.alphabet, word.max_size, size)
    :text(escaped) => size == input.skip(0, escaped.alphabet)
    :choice(words) => {
      (every word in words {
        if input.starts_with(word) { word.size <= size }
      }) and (size == 0 or any word in words { input.starts_with(word) and word.size == size })
    }
  }
}

spec fn is_run(input: [u8], alphabet: AsciiSet, limit: Int, size: Int) -> Bool {
  0 <= size <= min(limit, input.size)
    and (every i in 0..size { alphabet.has(input[i]) })
    and (size == limit or size == input.size or not alphabet.has(input[size]))
}

proof fn fewer_digits(small: Int, large: Int) {
  require 0 <= small <= large

  claim signed_decimal(small).size <= signed_decimal(large).size

  if small >= 10 { fewer_digits(small / 10, large / 10) }
}

proof fn spelling_has_shape(field: Field, value: Value) {
  require field.is_sound(), field.holds(value)

  spec spelling = field.spelling(value)

  claim if field.format is :int(_) | :digits(_) and value is :int(n) {
    spec sign_size = if n < 0 { 1 } else { 0 }
    spelling.size > sign_size
      and (spelling[0] == '-') == (n < 0)
      and parsed_int(spelling) == n
      and every i in sign_size..spelling.size { '0' <= spelling[i] <= '9' }
  }

  claim if field.format is :digits(number) { spelling.size == number.width }
  claim if field.format is :text(escaped) and value is :text(text) {
    spelling.percent_decoded(false) == some(text.bytes)
      and (spelling.size == 0) == (text.size == 0)
      and every byte in spelling { escaped.alphabet.has(byte) }
  }

  if field.format is :digits(number) and value is :int(n) { fewer_digits(n, number.max) }
}

proof fn token_is_spelling(field: Field, value: Value, input: Str, size: Int) {
  require field.is_token_size(input, size)

  claim if field.after(value, input) is not none { size == field.spelling(value).size }

  if field.after(value, input) is none { return }
  spelling_has_shape(field, value)
  if field.format is :choice(words) and value is :text(word) {
    prove every longer in words {
      if input.starts_with(longer) { longer.size <= word.size }
    } by {
      if input.starts_with(longer) and longer.size > word.size {
        longer_word_continues(word, longer, input)
      }
    }
  }
}

proof fn longer_word_continues(word: Str, longer: Str, input: Str) {
  require input.starts_with(word), input.starts_with(longer), word.size < longer.size

  claim longer.starts_with(word)
  claim chars.lead(longer.bytes[word.size..]) is some(c)
    and chars.lead(input.bytes[word.size..]) == c

  utf8_match(longer.bytes, word.bytes, 0)
  utf8_chars_cut(longer.bytes, word.size)
  chars.text_has_lead(longer.bytes[word.size..])
  chars.lead_is_kept(longer.bytes[word.size..], input.bytes[longer.size..])
  prove input.bytes[word.size..] == longer.bytes[word.size..] + input.bytes[longer.size..]
}
