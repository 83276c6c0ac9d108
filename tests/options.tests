import twoway { Template, Values, choice, int, letters, literal, optional, repeated, text, word }
import ./helpers { printed, reprinted, verdict }

fn listing() -> Template {
  Template([
    literal("/posts"),
    optional("slash", [literal("/")]),
    optional("paging", [
      literal("?page="),
      int("page", 1),
      optional("of", [literal("/"), int("n")]),
    ]),
  ])
}

fn listing_values(take paging: Values?) -> Values {
  Values().with_optional("slash", none).with_optional("paging", paging)
}

test "an option is printed and parsed both when it's there and when it isn't" {
  second_page = listing_values(Values().with_int("page", 2).with_optional("of", none))
  expect printed(listing(), second_page) == "/posts?page=2"
  expect listing().parse_values("/posts?page=2") == second_page
  expect printed(listing(), listing_values(none)) == "/posts"
  expect listing().parse_values("/posts") == listing_values(none)
}

test "an option with only a literal is a flag" {
  expect listing().parse_values("/posts/").optional("slash") == Values()
  expect reprinted(listing(), "/posts/?page=02/9") == "/posts/?page=2/9"
}

test "a misfit inside an option has its whole path" {
  page = Values().with_int("page", 1).with_optional("of", Values().with_int("n", -1))
  expect printed(listing(), listing_values(page)) == "paging.of.n must be an integer from 0 up"
  expect printed(listing(), Values().with_int("slash", 1)) == "slash must be an option"
}

test "a mismatch lists the options that were passed over there, and no earlier ones" {
  expect reprinted(listing(), "/posts!")
    == `at byte 6, expected "/" or "?page=" or the end of the text`
  expect reprinted(listing(), "/posts?page=1!") == `at byte 13, expected "/" or the end of the text`
}

test "a mismatch lists a field that was read as empty" {
  expect reprinted(Template([text("query", may_be_empty: true), literal(".")]), "!")
    == "at byte 0, expected query (text, with valid % escapes, where only ASCII letters and digits"
      + ` may be unescaped) or "."`
}

test "a mismatch lists all that an option could begin with" {
  template = Template([
    optional("size", [
      optional("about", [literal("~")]),
      repeated("signs", [literal("+")]),
      word("unit", letters, min_size: 0),
      int("n"),
      literal(";"),
    ]),
  ])

  expect reprinted(template, "!")
    == `at byte 0, expected "~" or "+" or unit (0 or more of "A-Za-z") or n (an integer from 0 up) or the end of the text`
}

test "a mismatch keeps its repeats where there are no branches" {
  e = choice("e", [""])
  expect reprinted(Template([optional("o", [e, literal("x")]), e, literal("y")]), "?")
    == `at byte 0, expected e (one of "") or "x" or e (one of "") or "y"`
}

test "once an option has started, it has to finish" {
  expect reprinted(listing(), "/posts?page=1/") == "at byte 14, expected n (an integer from 0 up)"
  expect reprinted(listing(), "/posts?sort=1") == `at byte 6, expected "/" or "?page="`
}

test "an option can't start like what follows it" {
  expect verdict([optional("run", [literal("_run"), int("n")]), literal("_final")])
    == `"_" could continue the option run (part 0) or start the literal "_final" (part 1)`
  expect verdict([optional("a", [literal("-a")]), optional("b", [literal("-b")])])
    == `"-" could continue the option a (part 0) or start the literal "-b" (part 1.0)`
}

test "a clash is found across an option, and into and out of one" {
  expect verdict([int("a"), optional("x", [literal("x")]), int("b")])
    == `"0" could continue the field a (part 0) or start the field b (part 2)`
  expect verdict([optional("x", [literal("x"), int("a"), optional("y", [literal("y")])]), int("b")])
    == `"0" could continue the field a (part 0.1) or start the field b (part 1)`
  expect verdict([literal("/"), optional("x", [word("a", letters), literal("s")])])
    == `"s" could continue the field a (part 1.0) or start the literal "s" (part 1.1)`
}

test "a clash doesn't blame a field that's closed off inside the option" {
  expect verdict([optional("x", [int("a"), literal("x")]), int("b")])
    == `"0" could continue the option x (part 0) or start the field b (part 1)`
}

test "an option's body can't be empty" {
  expect verdict([optional("x", each([], [literal("")], [optional("y", [literal("y")])]))])
    == "the option x (part 0) has a body that can be empty"
}

test "an option's body has names of its own" {
  expect verdict([int("n"), optional("x", [literal("x"), int("n")])]) == "accepted"
  expect verdict([int("n"), optional("n", [literal("x")])])
    == "the option n (part 1) has the same name as a part before it"
  expect verdict([literal("/"), optional("x", [int("n"), literal("x"), int("n")])])
    == "the field n (part 1.2) has the same name as a part before it"
}
