// What the functions that make parts do with their arguments.

import twoway {
  Repeated, Template, Values, digits, int, letters, letters_and_digits, literal, optional, repeated,
  segment, text, word,
}
import ./helpers { printed, reprinted, verdict }

test "an argument that's left out sets no limit but the documented ones" {
  most = Int.max_value()
  expect int("n") == int("n", 0, most, 0)
  expect digits("n", 3) == digits("n", 3, 0, 999)
  expect word("w", letters) == word("w", letters, 1, most)
  expect text("t") == text("t", ascii_set(""), false, none)
  expect segment("s") == segment("s", ascii_set(""), none)
  expect repeated("r", [literal("a")])
    == :repeated(Repeated { name: "r", body: [literal("a")], separator: "", min: 0, max: most })
}

test "digits of any width are accepted, and hold all that fits and no more" {
  width = each(1..=21)
  template = Template([digits("n", width)])
  largest = "9".repeat(width).to_int() else Int.max_value()
  expect reprinted(template, largest.zero_pad(width)) == largest.zero_pad(width)
  if largest < Int.max_value() {
    expect printed(template, Values().with_int("n", largest + 1))
      == "n must be {width.with_noun("digit", "digits")} from 0 to {largest}"
  }
}

test "the two alphabets differ only in digits" {
  expect reprinted(Template([word("w", letters_and_digits)]), "09AZaz") == "09AZaz"
  expect reprinted(Template([word("w", letters)]), "AZaz0")
    == "at byte 4, expected the end of the text"
}

test "an integer only clashes over a minus sign if it can be negative" {
  dash = optional("dash", [literal("-")])
  expect verdict([dash, each(int("n"), digits("n", 2))]) == "accepted"
  expect verdict([dash, int("n", min: -1)])
    == `"-" could continue the option dash (part 0) or start the field n (part 1)`
}
