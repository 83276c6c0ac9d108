import json
import twoway { Mismatch, NoSuchValue, Template, Values, int, literal, segment, text }
import ./helpers { reprinted }

data Post { user: Int, post: Int }

fn route() -> Template {
  Template([literal("/users/"), int("user"), literal("/posts/"), int("post", 1, 999, width: 2)])
}

fn post_from(values: Values) -> Post { Post { user: values.int("user"), post: values.int("post") } }

test "a record is parsed through its conversion" {
  expect route().parse("/users/7/posts/12", post_from) == Post { user: 7, post: 12 }
}

test "reprinting normalises leading zeros" {
  expect reprinted(route(), "/users/007/posts/5") == "/users/7/posts/05"
}

test "a mismatch says where it is and what was expected" {
  expect reprinted(route(), "") == `at byte 0, expected "/users/"`
  expect reprinted(route(), "/users/x") == "at byte 7, expected user (an integer from 0 up)"
  expect reprinted(route(), "/users/7/post/1") == `at byte 8, expected "/posts/"`
  expect reprinted(route(), "/users/7/posts/0")
    == "at byte 15, expected post (an integer from 1 to 999)"
  expect route().parse_values("/users/7/posts/1/") fails Mismatch { offset: 16, expected: [:end] }
}

test "a malformed escape is reported at the start of its field" {
  expect reprinted(Template([literal("/"), text("tag")]), each("/100%", "/a%FFb"))
    == "at byte 1, expected tag (text that isn't empty, with valid % escapes, where only ASCII"
      + " letters and digits may be unescaped)"
}

test "a mismatch says which characters a text or a segment reads unescaped" {
  expect reprinted(Template([literal("/files/"), segment("name")]), "/files/.env")
    == `at byte 7, expected name (a segment that isn't empty, "." or ".." and has no slash,`
      + " backslash or NUL, with valid % escapes, where only ASCII letters and digits may be"
      + " unescaped)"

  search = Template([literal("/search?q="), text("q", ascii_set("*-._"), stand_in: '+')])
  expect reprinted(search, "/search?q=~x")
    == "at byte 10, expected q (text that isn't empty, with valid % escapes, where only ASCII"
      + ` letters, digits and characters in "*+-._" may be unescaped)`
}

test "offsets count bytes" {
  expect reprinted(Template([literal("µ"), int("n"), literal("°")]), "µ5µ")
    == `at byte 3, expected "°"`
}

test "a conversion's own failure reaches the caller" {
  expect route().parse("/users/7/posts/12", values => values.int("id")) fails NoSuchValue { .. }
}

test "an empty template matches only the empty text" {
  expect Template([]).parse_values("") == Values()
  expect reprinted(Template([]), " ") == "at byte 0, expected the end of the text"
}

// The characters besides letters and digits that a message says may be unescaped.
fn said_to_be_read(message: Str) -> Text? {
  named = try (try message.cut_text("only ASCII letters").1).strip_suffix(" may be unescaped)")
  if named == " and digits" { return "" }
  json.decode<Text>(try named.strip_prefix(", digits and characters in "))
}

test "the characters that a mismatch names are just those that the field is found to read" {
  stand_in: Char? = each(none, '+', '-', '_', '.')
  ascii = List<Text>.filled_by(128, byte => "{Char(u8(byte))}")
  others = ascii.filter(c => not c[0].is_letter() and not c[0].is_digit())
  for kept in ascii + ["", ascii.join("")] {
    keep = ascii_set_where(c => kept.has(c))
    for field in [
      text("f", keep, false, stand_in),
      text("f", keep, true, stand_in),
      segment("f", keep, stand_in),
    ] {
      template = Template([field])
      found = others.filter(c => reprinted(template, "x{c}x").starts_with("x"))
      expect said_to_be_read(reprinted(template, "%")) == found.join("")
    }
  }
}
