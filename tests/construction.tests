import tasks
import twoway { Clash, Part, Place, Template, choice, digits, int, letters, literal, text, word }
import ./helpers { reprinted, verdict }

test "a name is used only once" {
  expect verdict([int("id"), literal("/"), digits("id", 2)])
    == "the field id (part 2) has the same name as a part before it"
}

test "limits that can't be met are refused" {
  expect verdict([literal("/"), each(int("n", 5, 4), digits("n", 2, max: 100), digits("n", 0))])
    == "the field n (part 1) has limits that can't be met"
  expect verdict([int("the stand-in", 5, 4)])
    == "the field the stand-in (part 0) has limits that can't be met"
}

test "templates are plain data" {
  parts: List<Part> = [literal("/"), int("id")]
  expect Template(parts).parts == parts
  expect Template(parts) == Template(parts) and Template(parts) != Template([])
}

const formats = Template([choice("format", ["png", "tif"])]) catch _ { panic("it has no clash") }

test "a template with a choice can be a constant or a key, and tasks can use it at once" {
  expect Set.of([formats]).has(Template([choice("format", ["png", "tif"])]))
  expect formats != Template([choice("format", ["png", "gif"])])
  expect tasks.map(["png", "gif", "tif"], name => reprinted(formats, name))
    == ["png", `at byte 0, expected format (one of "png", "tif")`, "tif"]
}

test "a clash points to both parts, and to a character that they share" {
  expect verdict([literal("v"), int("major"), int("minor")])
    == `"0" could continue the field major (part 1) or start the field minor (part 2)`
  expect Template([int("n"), literal("5th")]) fails :clash(Clash {
    first: Place { path: [0], description: "the field n" },
    second: Place { path: [1], description: `the literal "5th"` },
    character: '5',
  })
}

test "an empty literal doesn't hide a clash" {
  expect verdict([int("a"), literal(""), digits("b", 2)])
    == `"0" could continue the field a (part 0) or start the field b (part 2)`
}

test "fields may touch if the first has a fixed width" {
  expect verdict([digits("year", 4), digits("month", 2), int("serial")]) == "accepted"
}

test "a minus sign only starts an integer, so it may also end one" {
  expect verdict([int("from", min: -9), literal("-"), int("to", min: -9)]) == "accepted"
}

test "text can't be followed by a character that it keeps, or by an escape" {
  expect verdict([text("name"), literal(".csv")]) == "accepted"
  expect verdict([text("name", keep: "."), literal(".csv")])
    == `"." could continue the field name (part 0) or start the literal ".csv" (part 1)`
  expect verdict([text("name"), literal("%")]) != "accepted"
}

test "a word may be followed by its own alphabet only if its size is fixed" {
  expect verdict([word("code", letters, 3, 3), word("rest", letters)]) == "accepted"
  expect verdict([word("code", letters, 2, 3), word("rest", letters)])
    == `"A" could continue the field code (part 0) or start the field rest (part 1)`
}

test "a field that may be empty doesn't keep its neighbours apart" {
  expect verdict([int("a"), word("unit", letters), int("b")]) == "accepted"
  expect verdict([int("a"), word("unit", letters, min_size: 0), int("b")])
    == `"0" could continue the field a (part 0) or start the field b (part 2)`
}

test "a choice can't be followed by what would lengthen one of its words" {
  expect verdict([choice("language", ["en", "fr"]), literal("-"), text("page")]) == "accepted"
  expect verdict([choice("language", ["en", "en-GB"]), literal("/"), text("page")]) == "accepted"
  expect verdict([choice("language", ["en", "en-GB"]), literal("-"), text("page")])
    == `"-" could continue the field language (part 0) or start the literal "-" (part 1)`
}

test "the check compares whole characters, and not their first bytes" {
  expect verdict([choice("prefix", ["", "µ"]), literal("°")]) == "accepted"
  expect verdict([choice("prefix", ["", "µ"]), literal("µ")])
    == `"µ" could continue the field prefix (part 0) or start the literal "µ" (part 1)`
}
