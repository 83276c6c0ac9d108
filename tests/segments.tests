// A segment is text that's one step of a path. links.tests has what a browser makes of it.

import twoway { FieldSummary, Misfit, Mismatch, Template, Values, literal, repeated, segment, text }
import ./field_model { field_value, is_segment }
import ./generators { all_texts }
import ./helpers { expect_both_ways, misfit, one_text, printed, reprinted, verdict }

const rule = `a segment that isn't empty, "." or ".." and has no slash, backslash or NUL`

const posts = Template([literal("/users/"), segment("author", ascii_set(".-_")), literal("/posts")])
const files = Template([literal("/files/"), repeated("path", [segment("name", ".")], "/", min: 1)])

fn path(names: [Str]) -> Values {
  Values().with_repeated("path", names.map(name => one_text("name", name)))
}

test "a segment is escaped as text is, and reads back" {
  (name, spelling) = each(
    ("mary.ann", "mary.ann"),
    ("Zoë", "Zo%C3%AB"),
    ("...", "..."),
    (".env", ".env"),
    ("%2E%2E", "%252E%252E"),
    ("CON", "CON"),
  )

  expect_both_ways(posts, one_text("author", name), "/users/{spelling}/posts")
}

test "a value that isn't a segment is a misfit, which gives the rule" {
  values = one_text("author", each(".", "..", "", "AC/DC", `a\b`, "a\0"))
  summary = FieldSummary { name: "author", description: rule }
  expect misfit(posts, values) == Misfit { path: "author", problem: :unfit(summary) }
  expect printed(posts, values) == "author must be {rule}"
}

test "however it's spelled, it's a mismatch at the start of the field, which gives the rule" {
  spelling = each("..", "%2e%2E", ".%2E", "%2Fetc", "a%5Cb", "a%00", ".", "", "%C0%AF")
  expect reprinted(posts, "/users/{spelling}/posts")
    == "at byte 7, expected author ({rule}, with valid % escapes, where only ASCII letters,"
      + ` digits and characters in "-._" may be unescaped)`
}

test "each item of a path is a segment" {
  expect files.parse_values("/files/docs/a.txt") == path(["docs", "a.txt"])
  expect files.parse_values("/files/docs/../x") fails Mismatch { offset: 12, .. }
  expect files.parse_values("/files/a/..%2F..%2Fsecret") fails Mismatch { offset: 9, .. }
  expect printed(files, path(["docs", ".."])) == "path[1].name must be {rule}"
}

test "each item of a path is spelled on its own" {
  template = Template([literal("/files/"), repeated("path", [segment("name", "#")], "/")])
  items = path(["a#1", "#2"])
  expect template.print_values(items) == "/files/a#1/%232"
  expect template.parse_values(each("/files/a#1/%232", "/files/a#1/#2")) == items
}

test "a segment clashes over what it keeps" {
  expect verdict([segment("name", "."), literal(".tif")])
    == `"." could continue the field name (part 0) or start the literal ".tif" (part 1)`
}

test "a slash, a backslash, a NUL or a % is never kept" {
  expect Template([segment("author", "/"), literal("/posts")]).parse_values("a/posts")
    == one_text("author", "a")
  expect segment("name", ascii_set("/\\\0%.")) == segment("name", ".")
}

test "an unescaped backslash or NUL ends a segment, so the mismatch comes after it" {
  expect reprinted(posts, "/users/a{each("\\", "\0")}b/posts") == `at byte 8, expected "/posts"`
}

fn expect_agreement(keep: Str, stand_in: Char?, texts: [Text]) {
  template = Template([segment("author", ascii_set_where(c => keep.has(c)), stand_in)])
  for short in texts {
    found: Values? = template.parse_values(short) catch _ { none }
    expect found.map(values => values.entries[0].value)
      == field_value(:segment(keep, stand_in), short)

    if is_segment(short) {
      spelling = template.print_values(one_text("author", short))
      expect template.parse_values(spelling) == one_text("author", short)
      expect spelling.percent_decode() is some(seen) and is_segment(seen)
    } else {
      expect template.print_values(one_text("author", short)) fails Misfit { path: "author", .. }
    }
  }
}

test "every short text is printed and read as the model says, whatever is kept" {
  pieces = ["a", "ë", ".", "/", `\`, "\0", "%", "2e", "%2E", "%2f", "%5C", "%00", "%25"]
  expect_agreement(each("", ".", "./\\\0%"), none, all_texts(pieces, 4))
}

test "every short text is printed and read as the model says, whatever the stand-in" {
  pieces = ["a", " ", "+", "-", "_", ".", "/", "%", "%20", "%2E", "%2e", "%2B"]
  expect_agreement(each("", " +-_."), each('+', '-', '_', '.'), all_texts(pieces, 3))
}

test "text holds what a segment doesn't" {
  template = Template([text("author")])
  expect template.print_values(one_text("author", "..")) == "%2E%2E"
  expect template.parse_values("%2E%2E%2Fetc") == one_text("author", "../etc")
}
