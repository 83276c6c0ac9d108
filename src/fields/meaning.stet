// What the claims about a field mean. None of this is compiled, and it calls none of the code that
// it judges, so that a slip there can't change it too.

part of fields

// Whether a template may have this field.
pub spec fn Field.is_sound(self) -> Bool {
  match @format {
    :int(number) => number.min <= number.max and number.width >= 0
    :digits(number) => {
      0 <= number.min <= number.max and signed_decimal(number.max).size <= number.width
    }
    :word(word) => 0 <= word.min_size <= word.max_size and word.alphabet != ascii_set("")
    :escaped(escaped) => escaped.stand_in is none | some('+' | '-' | '_' | '.')
    :choice(Choice { words, .. }) => words.size > 0
  }
}

pub spec fn Field.has_settings_of(self, other: Field) -> Bool { @format == other.format }

// Whether the value fits the field.
pub spec fn Field.holds(self, value: Value) -> Bool {
  match @format {
    :int(number) | :digits(number) => value is :int(n) and number.min <= n <= number.max
    :word(word) => {
      value is :text(text)
        and word.min_size <= text.size <= word.max_size
        and every byte in text.bytes { word.alphabet.has(byte) }
    }
    :escaped(escaped) => value is :text(text) and match escaped.allowed {
      :all => true
      :nonempty => text.size > 0
      :segments => is_segment(text.bytes)
    }
    :choice(Choice { words, .. }) => value is :text(text) and words.has(text)
  }
}

spec fn is_segment(text: [u8]) -> Bool {
  text.size > 0
    and text != "."
    and text != ".."
    and every byte in text { byte is not '/' | '\\' | 0 }
}

// Whether `token` is one of the ways to write the value.
pub spec fn Field.spells(self, value: Value, token: [u8]) -> Bool {
  @holds(value) and match (@format, value) {
    (:int(number), :int(n)) => {
      sign_size = if number.min < 0 and token.starts_with("-") { 1 } else { 0 }
      are_digits(token[sign_size..]) and parsed_int(token) == n
    }
    (:digits(number), :int(n)) => {
      token.size == number.width and are_digits(token) and parsed_int(token) == n
    }
    (:escaped(escaped), :text(text)) => {
      (every byte in token { escaped.alphabet.has(byte) })
        and escaped.meaning(token) == some(text.bytes)
    }
    (_, :text(text)) => token == text.bytes
    else => false
  }
}

pub spec fn are_digits(bytes: [u8]) -> Bool {
  every byte in bytes { '0' <= byte <= '9' }
}

// The one way that a value is printed.
pub spec fn Field.spelling(self, value: Value) -> [u8] {
  match (@format, value) {
    (:int(number) | :digits(number), :int(n)) => zero_padded(n, number.width)
    (:escaped(escaped), :text(text)) => escaped.spelling(text.bytes)
    (_, :text(text)) => text.bytes
    else => []
  }
}

spec fn Escaped.spelling(self, text: [u8]) -> [u8] {
  encoded = text.percent_encoded(@kept, false)
  token = if @stand_in is some(stand_in) { encoded.replace(" ", "{stand_in}") } else { encoded }
  if @allowed is :segments and looks_like_a_folder(token) {
    text.percent_encoded(always_kept, false)
  } else {
    token
  }
}

// The bytes that a token stands for, if any.
spec fn Escaped.meaning(self, token: [u8]) -> [u8]? {
  stand_in = @stand_in else return token.percent_decoded(false)
  if @allowed is :segments and looks_like_dots(token) { return none }
  token.replace("{stand_in}", " ").percent_decoded(false)
}

spec fn looks_like_dots(token: [u8]) -> Bool {
  token.percent_decoded(false) is some(seen) and (seen == "." or seen == "..")
}

spec fn looks_like_a_folder(token: [u8]) -> Bool {
  path = token[..token.find_where(byte => byte is '?' | '#') else token.size]
  visible = path.filter(byte => byte > ' ')
  visible.size == 0 or looks_like_dots(visible)
}

// Whether the empty text is a spelling.
pub spec fn Field.may_be_empty(self) -> Bool {
  match @format {
    :int(_) | :digits(_) => false
    :word(word) => word.min_size <= 0
    :escaped(escaped) => escaped.allowed is :all
    :choice(Choice { words, .. }) => any word in words { word.size == 0 }
  }
}

// Whether a spelling may start with `c`.
pub spec fn Field.may_start(self, c: Char) -> Bool {
  match @format {
    :int(number) | :digits(number) => c.is_digit() or c == '-' and number.min < 0
    :word(word) => chars.is_in(c, word.alphabet)
    :escaped(escaped) => chars.is_in(c, escaped.alphabet)
    :choice(Choice { words, .. }) => any word in words { chars.lead(word) == c }
  }
}

// Whether `c`, coming right after a whole spelling, could be read as more of the field.
pub spec fn Field.may_continue(self, c: Char) -> Bool {
  match @format {
    :int(_) => c.is_digit()
    :digits(_) => false
    :word(word) => word.min_size != word.max_size and chars.is_in(c, word.alphabet)
    :escaped(escaped) => chars.is_in(c, escaped.alphabet)
    :choice(Choice { words, .. }) => any word in words {
      any longer in words {
        longer.starts_with(word) and chars.lead(longer.bytes[word.size..]) == c
      }
    }
  }
}

// What's left of `input`, if all that the field takes from its start spells the value.
pub spec fn Field.after(self, value: Value, input: [u8]) -> [u8]? {
  size = @reach(input)
  if @spells(value, input[..size]) { input[size..] } else { none }
}
