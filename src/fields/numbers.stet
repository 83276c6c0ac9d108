// The fields `int` and `digits`.

part of fields

const decimal_digits = ascii_set("0123456789")
const digits_and_minus = ascii_set("-0123456789")

// An `int` is padded to at least `width` characters, and `digits` to exactly that many.
data Number { min: Int, max: Int, width: Int }

pub fn int(name: Str, min: Int, max: Int, width: Int) -> Field {
  Field { name, format: :int(Number { min, max, width }) }
}

pub fn digits(name: Str, width: Int, min: Int, max: Int?) -> Field {
  // From 19 digits on, every Int fits.
  widest = if 0 <= width < 19 { Int(10).pow(width) - 1 } else { Int.max_value() }
  Field { name, format: :digits(Number { min, max: max else widest, width }) }
}

fn Number.has(self, n: Int) -> Bool { @min <= n <= @max }

fn Number.decode(self, token: Str) -> Value? {
  n = try token.to_int()
  if @has(n) { :int(n) } else { none }
}
