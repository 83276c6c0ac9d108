const any_int = int("n", Int.min_value(), Int.max_value(), 0)
const month = digits("month", 2, 1, 12)

test "an integer is padded to its width, and may outgrow it" {
  run = int("run", -99, 9999, 3)
  expect run.print(:int(7)) == "007" and run.print(:int(1234)) == "1234"
  expect run.print(:int(-7)) == "-07"
}

test "an integer outside its range is neither printed nor read" {
  run = int("run", 1, 99, 0)
  expect run.print(each(:int(0), :int(100), :text("5"), :optional(none))) is none
  expect run.read(each("0", "100", "-5", "+5", " 5", "", "x")) is none
}

test "leading zeros and a negative zero are read" {
  expect any_int.read("{"0".repeat(100)}42/") == (:int(42), "/")
  expect any_int.read("-0-") == (:int(0), "-")
}

test "the largest integers are read, and larger ones don't wrap" {
  expect any_int.read("9223372036854775807") == (:int(Int.max_value()), "")
  expect any_int.read("-9223372036854775808") == (:int(Int.min_value()), "")
  expect any_int.read(each("9223372036854775808", "-9223372036854775809", "-", "--1")) is none
}

test "digits stop at their width, and need all of it" {
  expect month.print(:int(1)) == "01" and month.print(:int(13)) is none
  expect month.read("0106") == (:int(1), "06")
  expect month.read(each("1", "1-", "-1", "13", "00", "1é")) is none
}

test "digits with no maximum hold all that fits their width" {
  expect digits("n", 3, 0, none).print(:int(999)) == "999"
  expect digits("n", 3, 0, none).print(:int(1000)) is none
  expect digits("n", 19, 0, none).print(:int(Int.max_value())) == "9223372036854775807"
}

test "limits that no value meets, or that the width can't spell, are invalid" {
  expect month.has_valid_limits() and any_int.has_valid_limits()
  expect not each(int("n", 2, 1, 0), int("n", 0, 1, -1)).has_valid_limits()
  expect not each(digits("n", 2, -1, 9), digits("n", 2, 0, 100)).has_valid_limits()
  expect not digits("n", each(0, -1), 0, none).has_valid_limits()
}

expect any_int.description() == "an integer"
expect int("n", 0, Int.max_value(), 0).description() == "an integer from 0 up"
expect int("n", Int.min_value(), -1, 0).description() == "an integer up to -1"
expect month.description() == "2 digits from 1 to 12"

const row = word("row", ascii_set("ABCDEFGH"), 1, 2)
const title = text("title", ascii_set("-"), false, none)

test "a word is printed only if its characters and its size fit" {
  expect row.print(:text("AH")) == "AH"
  expect row.print(each(:text(""), :text("ABC"), :text("a"), :text("Å"), :int(1))) is none
}

test "a word is read up to its greatest size" {
  expect row.read("A1") == (:text("A"), "1") and row.read("ABC") == (:text("AB"), "C")
  expect row.read(each("", "1A", "Å")) is none
}

test "a word needs an alphabet, and sizes in order" {
  expect not word("w", ascii_set(""), 1, 1).has_valid_limits()
  expect not word("w", decimal_digits, each(-1, 3), 2).has_valid_limits()
}

test "text escapes all but letters, digits and what it keeps" {
  expect title.print(:text("Zürich/a-b 100%")) == "Z%C3%BCrich%2Fa-b%20100%25"
  expect title.print(:text("..")) == "%2E%2E"
  expect text("t", ascii_set("%"), false, none).print(:text("%41")) == "%2541"
}

test "an escape is read in either case, even if it wasn't needed" {
  expect title.read("%c3%BC%41-b.c") == (:text("üA-b"), ".c")
}

test "an escape that's cut short or isn't UTF-8 is refused" {
  expect title.read(each("a%", "a%4/", "%zz", "%FF", "%C3", "%C0%AF", "%ED%A0%80")) is none
}

test "text is empty only if that's allowed" {
  expect title.print(:text("")) is none and title.read("/") is none
  query = text("query", ascii_set(""), true, none)
  expect query.print(:text("")) == "" and query.read("/") == (:text(""), "/")
}

test "any text reads back" (original: Text) {
  field = text("t", ascii_set("-%+ "), true, each(none, '+', '.'))
  spelling = field.print(:text(original)) else panic("any text fits")
  expect field.read("{spelling}/") == (:text(original), "/")
}

expect row.description() == `1 to 2 of "A-H"`
expect word("w", ascii_set("_019abz"), 3, 3).description() == `3 of "019_abz"`
expect word("w", decimal_digits, 1, Int.max_value()).description() == `1 or more of "0-9"`
expect title.description() == "text that isn't empty"

test "a choice holds only its words, and needs at least one" {
  unit = choice("unit", ["ml", "µl"])
  expect unit.print(:text("µl")) == "µl" and unit.print(:text("l")) is none
  expect unit.read("µl.") == (:text("µl"), ".") and unit.read(each("", "m", "µ")) is none
  expect unit.description() == `one of "ml", "µl"`
  expect not choice("unit", []).has_valid_limits()
}

test "a long choice is described by its first words, and how many it has" {
  long = "x".repeat(490)
  expect choice("c", ["a", long]).description() == "one of \"a\", \"{long}\""
  expect choice("c", ["a", long, "bb", "c"]).description()
    == "one of \"a\", \"{long}\", ... (4 in all)"
  expect choice("c", List.filled(100_000, each("", "word"))).description().size < 600
}

test "a choice reads its longest word, whatever their order" {
  kind = each(choice("kind", ["", "tif", "tiff"]), choice("kind", ["tiff", "tif", ""]))
  expect kind.read("tiff") == (:text("tiff"), "") and kind.read("tif.") == (:text("tif"), ".")
  expect kind.read("ti") == (:text(""), "ti")
}
