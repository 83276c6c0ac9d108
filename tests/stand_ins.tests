// A stand-in is written for each space of a text or a segment.

import json
import twoway {
  Misfit, Mismatch, Place, Template, Values, alternatives, branch, digits, literal, optional,
  segment, text,
}
import ./helpers { expect_both_ways, one_text, reprinted, verdict }

const search = Template([literal("/search?q="), text("q", stand_in: '+')])

test "each space is printed as one stand-in, and nothing else is" {
  (q, spelling) = each(
    ("red fox", "red+fox"),
    ("für 50% mehr", "f%C3%BCr+50%25+mehr"),
    (" a  b\t ", "+a++b%09+"),
    ("\u{a0}\u{2020}\n", "%C2%A0%E2%80%A0%0A"),
    ("C++ %20", "C%2B%2B+%2520"),
  )

  expect_both_ways(search, one_text("q", q), "/search?q={spelling}")
}

test "with a stand-in, %20 is read as a space, and a bare space isn't" {
  expect search.parse_values("/search?q=red%20fox") == one_text("q", "red fox")
  expect reprinted(search, "/search?q=a%20+b") == "/search?q=a++b"
  expect search.parse_values("/search?q=red fox") fails Mismatch { offset: 13, .. }
}

test "a search that may be empty tells an empty box from one with a space" {
  form = Template([literal("/search?q="), text("q", ascii_set("*-._"), true, '+')])
  expect_both_ways(form, one_text("q", ""), "/search?q=")
  expect_both_ways(form, one_text("q", " "), "/search?q=+")
}

test "a stand-in can't be part of an escape" {
  expect search.parse_values("/search?q={each("%+20", "%2+", "%C3+%BC")}") fails Mismatch {
    offset: 10,
    ..,
  }
}

test "there's no stand-in unless one is given" {
  plain = Template([literal("/search?q="), text("q")])
  expect plain.parse_values("/search?q=red+fox") fails Mismatch { offset: 13, .. }
  expect_both_ways(plain, one_text("q", "red fox"), "/search?q=red%20fox")
}

test "a file name may have dashes or dots for its spaces" {
  image =
    Template([text("sample", stand_in: '-'), literal("_"), digits("well", 2), literal(".tif")])
  kidney = Values().with_text("sample", "left kidney").with_int("well", 7)
  expect_both_ways(image, kidney, "left-kidney_07.tif")

  film = Template([text("title", stand_in: '.'), literal("-"), digits("year", 4)])
  big_sleep = Values().with_text("title", "The Big Sleep").with_int("year", 1946)
  expect_both_ways(film, big_sleep, "The.Big.Sleep-1946")
}

test "any other stand-in is refused, and the refusal points to its field" {
  // The last is U+012B, and + is 2B.
  stand_in: Char = each('x', '%', '2', ' ', '/', '~', '\0', 'ī')
  field = each(text("q", stand_in: stand_in), segment("q", stand_in: stand_in))
  expect Template([literal("/"), field]) fails :invalid_limits(Place { path: [1], description: _ })
  expect verdict([field])
    .starts_with("the stand-in {json.quote("{stand_in}")} of the field q (part 0)")
}

test "the refusal blames the stand-in, and gives the four that are allowed" {
  expect verdict([literal("/"), text("q", stand_in: '~')])
    == `the stand-in "~" of the field q (part 1) must be "+", "-", "_" or "."`
}

test "a bad stand-in is found inside a branch" {
  b = branch("b", [literal("b"), segment("q", stand_in: '~')])
  route = alternatives("route", [branch("a", [literal("a")]), b])
  expect Template([route]) fails :invalid_limits(_)
  expect verdict([route])
    == `the stand-in "~" of the field q (part 0.1.1) must be "+", "-", "_" or "."`
}

test "a stand-in's own character is escaped even if it's kept" {
  field = text("q", ascii_set("-_"), stand_in: '-')
  expect_both_ways(Template([field]), one_text("q", "a-b c_d"), "a%2Db-c_d")
  expect field == text("q", "_", stand_in: '-')
}

test "a kept space is printed as the stand-in, and is read in either form" {
  expect reprinted(Template([text("q", " ", stand_in: '+')]), "a b+c%20d") == "a+b+c+d"
}

test "a stand-in clashes as a kept character does, and the space doesn't" {
  sample = text("sample", stand_in: '-')
  expect verdict([sample, literal("-")])
    == `"-" could continue the field sample (part 0) or start the literal "-" (part 1)`
  expect verdict([optional("dash", [literal("-")]), sample])
    == `"-" could continue the option dash (part 0) or start the field sample (part 1)`
  expect verdict([sample, literal(" ")]) == "accepted"
}

test "branches share a field only if it has the same stand-in" {
  stand_in: Char? = each('+', '-', none)
  first = branch("first", [text("q", ascii_set("+-"), stand_in: '+'), literal("/1")])
  second = branch("second", [text("q", ascii_set("+-"), stand_in: stand_in), literal("/2")])
  expect (verdict([alternatives("route", [first, second])]) == "accepted") == (stand_in == '+')
}

// ## Segments

const wiki = Template([literal("/wiki/"), segment("title", keep: "-", stand_in: '_')])
const films = Template([literal("/films/"), segment("title", stand_in: '.'), literal("/cast")])

test "a segment with a stand-in holds the same values as one without" {
  expect_both_ways(wiki, one_text("title", "Jean-Paul Sartre"), "/wiki/Jean-Paul_Sartre")
  expect wiki.parse_values("/wiki/On%20the_Road") == one_text("title", "On the Road")
  expect wiki.print_values(one_text("title", "On the Road")) == "/wiki/On_the_Road"

  unfit = one_text("title", each("AC/DC live", "", ".", ".."))
  expect each(wiki, films).print_values(unfit) fails Misfit { path: "title", .. }
}

test "a segment's spaces are printed as %20 only where dots would lead to another folder" {
  (name, spelling) = each(
    (" ", "%20"),
    ("  ", "%20%20"),
    (" .", "%20%2E"),
    (". ", "%2E%20"),
    ("   ", "..."),
    (".. ", "%2E%2E."),
    (" a", ".a"),
    (" %2E", ".%252E"),
  )

  expect_both_ways(films, one_text("title", name), "/films/{spelling}/cast")
}

test "dots that would lead to another folder aren't read as a segment's spaces" {
  dots = each(".", "..", ".%2E", ".%2e", "%2E.", "%2e.", "%2E", "%2e%2E")
  expect films.parse_values("/films/{dots}/cast") fails Mismatch { offset: 7, .. }
  expect films.parse_values("/films/{each(".%20", "%20.")}/cast") == one_text("title", "  ")
}

test "stand-ins may spell a whole text as dots, or a whole segment as dashes" {
  expect_both_ways(Template([text("title", stand_in: '.')]), one_text("title", "  "), "..")
  dashed = Template([segment("title", keep: ".", stand_in: '-')])
  expect_both_ways(dashed, one_text("title", " "), "-")
  expect_both_ways(dashed, one_text("title", ". "), ".-")
}
