// Whatever a segment keeps, it never prints a link to its own folder or to one above.

import twoway { Template, Values, literal, segment }

const folder = "/users/bob/"

fn in_folder(keep: Str, stand_in: Char? = none) -> Template {
  Template([literal(folder), segment("name", ascii_set_where(c => keep.has(c)), stand_in)])
}

fn name(text: Str) -> Values { Values().with_text("name", text) }

fn expect_both_ways(template: Template, text: Str, spelling: Str) {
  expect template.print_values(name(text)) == "{folder}{spelling}"
  expect template.parse_values("{folder}{spelling}") == name(text)
}

test "a segment keeps nothing where a browser would cut it down to dots, or to nothing" {
  (keep, text, spelling) = each(
    (". ", ".. ", "%2E%2E%20"),
    (". ", " ", "%20"),
    ("#", "..#", "%2E%2E%23"),
    ("#", "#3", "%233"),
    (".?", "..?x", "%2E%2E%3Fx"),
    (".\t", ".\t.", "%2E%09%2E"),
  )

  expect_both_ways(in_folder(keep), text, spelling)
}

test "any other value is printed with what the segment keeps" {
  (keep, text) = each((". ", "my file.txt"), (". ", "..."), ("#", "plate#3"))
  expect_both_ways(in_folder(keep), text, text)
}

test "it's the spelling with its stand-ins that's judged" {
  expect_both_ways(in_folder("#", '.'), "  #", "%20%20%23")
  expect_both_ways(in_folder("#", '+'), "  #", "++#")
  expect_both_ways(in_folder("#", '+'), "#a b", "%23a%20b")
}

test "a spelling that's no longer printed is still read" {
  (keep, text) = each((". ", ".. "), ("#", "#3"))
  expect in_folder(keep).parse_values("{folder}{text}") == name(text)
}
