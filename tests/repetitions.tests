import twoway {
  Expected, Mismatch, Template, Values, digits, int, literal, optional, repeated, text,
}
import ./helpers { mismatch, printed, reprinted, verdict }

fn numbers(min: Int, max: Int) -> Template {
  Template([literal("["), repeated("list", [int("n")], ", ", min, max), literal("]")])
}

fn list_of(list: [Int]) -> Values {
  Values().with_repeated("list", list.map(n => Values().with_int("n", n)))
}

test "a repetition has a separator only between its items" {
  (list, spelling) = each((list_of([]), "[]"), (list_of([1]), "[1]"), (list_of([1, 20]), "[1, 20]"))
  expect printed(numbers(0, 9), list) == spelling
  expect numbers(0, 9).parse_values(spelling) == list
}

test "a count outside the limits isn't printed" {
  expect printed(numbers(1, 2), list_of([])) == "list must have at least 1 item"
  expect printed(numbers(1, 2), list_of([1, 2, 3])) == "list must have at most 2 items"
  expect printed(numbers(1, 2), Values().with_int("list", 1)) == "list must be a repetition"
}

test "a misfit says which item it's in" {
  expect printed(numbers(0, 9), list_of([1, -1])) == "list[1].n must be an integer from 0 up"
}

test "a mismatch offers another item only while the count allows one" {
  expect reprinted(numbers(0, 2), "[x") == `at byte 1, expected n (an integer from 0 up) or "]"`
  expect reprinted(numbers(0, 2), "[1x") == `at byte 2, expected ", " or "]"`
  expect reprinted(numbers(0, 2), "[1, 2, 3]") == `at byte 5, expected "]"`
  expect reprinted(numbers(2, 2), "[1]") == `at byte 2, expected ", "`
}

test "a long text is refused as soon as a repetition has all the items that it may" {
  names = "abcdefghijklmnopqrst".char_list().map(c => "{c}")
  item = [literal(",")] + names.map(name => optional(name, [literal(name)]))
  expected = names.map(name => Expected.literal(name)) + [Expected.end]
  template = Template([repeated("items", item, max: 100)])
  expect mismatch(template, ",".repeat(200_000)) == Mismatch { offset: 100, expected }
}

test "a separator has to be followed by an item" {
  expect reprinted(numbers(0, 9), "[1, ]") == "at byte 4, expected n (an integer from 0 up)"
}

test "repetitions nest, and need no separator" {
  rows = Template([repeated("rows", [literal("/"), repeated("cells", [digits("n", 2)])])])
  expect rows.parse_values("/0102//03").repeated("rows").map(row => row.repeated("cells").size)
    == [2, 0, 1]
}

test "an item can't run into the next one" {
  expect verdict([repeated("list", [int("n")])])
    == `"0" could continue the field n (part 0.0) or start another item of the repetition list (part 0)`
  expect verdict([repeated("tags", [text("tag", keep: "-")], "-")])
    == `"-" could continue the field tag (part 0.0) or start another item of the repetition tags (part 0)`
  expect verdict([repeated("list", [int("n")], max: 1)]) == "accepted"
}

test "a separator can't follow a repetition, unless the count is fixed" {
  expect verdict([repeated("address", [int("n")], ".", 1, 4), literal(".log")])
    == `"." could continue the repetition address (part 0) or start the literal ".log" (part 1)`
  expect verdict([repeated("address", [int("n")], ".", 4, 4), literal(".log")]) == "accepted"
}

test "what starts an item can't follow a repetition that may have none" {
  expect verdict([repeated("list", [literal("a")], ","), literal("a")]) != "accepted"
  expect verdict([repeated("list", [literal("a")], ",", min: 1), literal("a")]) == "accepted"
}

test "an inner repetition can't share its separator with an outer one" {
  expect verdict([repeated("rows", [repeated("cells", [int("n")], ",", min: 1)], ",")])
    == `"," could continue the repetition cells (part 0.0) or start another item of the repetition rows (part 0)`
}

test "a repetition needs counts in order, and a body that can't be empty" {
  (min, max) = each((-1, 1), (2, 1), (0, 0))
  expect verdict([repeated("list", [literal("a")], ",", min, max)])
    == "the repetition list (part 0) has limits that can't be met"
  expect verdict([repeated("list", [optional("a", [literal("a")])], ",")])
    == "the repetition list (part 0) has a body that can be empty"
}
