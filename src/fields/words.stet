// The field `word`.

part of fields

data Word { alphabet: AsciiSet, min_size: Int, max_size: Int }

pub fn word(name: Str, alphabet: AsciiSet, min_size: Int, max_size: Int) -> Field {
  Field { name, format: :word(Word { alphabet, min_size, max_size }) }
}

fn Word.has(self, text: Str) -> Bool {
  @min_size <= text.size <= @max_size and text.bytes.all(byte => @alphabet.has(byte))
}
