// How a Misfit or a Mismatch describes a field.

part of fields

// What a failure says of a field. It can't hold the field itself, since that would copy all of a
// choice's words.
pub data FieldSummary { name: Text, description: Text }

// What the field holds, as in "an integer from 1 to 12".
pub fn Field.description(self) -> Text {
  match @format {
    :int(number) => "an integer{number.range_words()}"
    :digits(number) => "{number.width.with_noun("digit", "digits")}{number.range_words()}"
    :word(word) => "{word.size_words()} of {json.quote(chars.describe(word.alphabet))}"
    :escaped(escaped) => match escaped.allowed {
      :all => "text"
      :nonempty => "text that isn't empty"
      :segments => `a segment that isn't empty, "." or ".." and has no slash, backslash or NUL`
    }
    :choice(choice) => "one of {choice.listing}"
  }
}

// What the field reads. For text, that's less than it holds, since most characters need an escape.
pub fn Field.spelling_description(self) -> Text {
  :escaped(escaped) = @format else return @description()
  "{@description()}, with valid % escapes, where only {escaped.alphabet_words()} may be unescaped"
}

const least_alphabet = ascii_set_where(c => always_kept.has(c) or c == '%')

fn Escaped.alphabet_words(self) -> Text {
  if @alphabet == least_alphabet { return "ASCII letters and digits" }
  var others = ""
  for byte in u8(0)..128 {
    if @alphabet.has(byte) and not least_alphabet.has(byte) { others.push_char(Char(byte)) }
  }

  "ASCII letters, digits and characters in {json.quote(others)}"
}

// About how many bytes of a message a choice's words may take.
const max_listing_size = 500

fn listing_of(words: [Text]) -> Text {
  var out = ""
  for index, word in words {
    if index > 0 { out.add(", ") }
    if out.size + word.size > max_listing_size { return "{out}... ({words.size} in all)" }
    out.add(json.quote(word))
  }

  out
}

fn Word.size_words(self) -> Text {
  if @max_size == Int.max_value() { return "{@min_size} or more" }
  if @min_size == @max_size { "{@min_size}" } else { "{@min_size} to {@max_size}" }
}

fn Number.range_words(self) -> Text {
  match (@min > Int.min_value(), @max < Int.max_value()) {
    (true, true) => " from {@min} to {@max}"
    (true, false) => " from {@min} up"
    (false, true) => " up to {@max}"
    (false, false) => ""
  }
}
