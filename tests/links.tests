// Whatever a segment keeps, it never prints a link to its own folder or to one above.

import twoway { Template, Values, literal, segment }
import url
import ./field_model { is_segment, segment_spelling }
import ./generators { all_texts }
import ./helpers { expect_both_ways, one_text }

const folder = "/users/bob/"

fn in_folder(keep: Str, stand_in: Char? = none) -> Template {
  Template([literal(folder), segment("name", ascii_set_where(c => keep.has(c)), stand_in)])
}

test "a segment keeps nothing where a browser would cut it down to dots, or to nothing" {
  (keep, text, spelling) = each(
    (". ", ".. ", "%2E%2E%20"),
    (". ", " ", "%20"),
    ("#", "..#", "%2E%2E%23"),
    ("#", "#3", "%233"),
    (".?", "..?x", "%2E%2E%3Fx"),
    (".\t", ".\t.", "%2E%09%2E"),
  )

  expect_both_ways(in_folder(keep), one_text("name", text), "{folder}{spelling}")
}

test "any other value is printed with what the segment keeps" {
  (keep, text) = each((". ", "my file.txt"), (". ", "..."), ("#", "plate#3"))
  expect_both_ways(in_folder(keep), one_text("name", text), "{folder}{text}")
}

test "it's the spelling with its stand-ins that's judged" {
  expect_both_ways(in_folder("#", '.'), one_text("name", "  #"), "{folder}%20%20%23")
  expect_both_ways(in_folder("#", '+'), one_text("name", "  #"), "{folder}++#")
  expect_both_ways(in_folder("#", '+'), one_text("name", "#a b"), "{folder}%23a%20b")
}

test "a segment reads the spelling that it avoids printing" {
  (keep, text) = each((". ", ".. "), ("#", "#3"))
  expect in_folder(keep).parse_values("{folder}{text}") == one_text("name", text)
}

test "a kept colon is printed as it is, so a relative link needs ./ in front" {
  script = one_text("name", "javascript:go")
  expect Template([segment("name", ":")]).print_values(script) == "javascript:go"

  link = Template([literal("./"), segment("name", ":")]).print_values(script)
  expect url.resolve("https://example.com/wiki/", link) == "https://example.com/wiki/javascript:go"
}

// The path that a browser asks for. It trims a link, takes out its tabs and line breaks, and ends
// its path at a ? or a #.
fn followed(link: Str) -> Text {
  blanks = ascii_set_where(c => c <= ' ')
  cleaned = link.trim_chars(blanks).split_in(ascii_set("\t\n\r")).list().join("")
  url.remove_dot_segments(cleaned.cut('#').0.cut('?').0)
}

fn expect_links_stay_inside(keep: Str, stand_in: Char?, texts: [Text]) {
  template = in_folder(keep, stand_in)
  for text in texts {
    if not is_segment(text) { continue }
    values = one_text("name", text)
    link = template.print_values(values)
    expect_both_ways(template, values, "{folder}{segment_spelling(text, keep, stand_in)}")
    for path in [followed(link), followed("{link}/edit")] {
      expect path.strip_prefix(folder) is some(inside) and inside.cut('/').0 != ""
    }
  }
}

test "a link stays inside its folder, whichever character is kept" {
  stand_in: Char? = each(none, '.', '+')
  for byte in u8(0)..128 {
    kept = "{Char(byte)}"
    texts = all_texts([kept, ".", " "], 3)
    for keep in [kept, "{kept}.", "{kept}. "] { expect_links_stay_inside(keep, stand_in, texts) }
  }
}

test "a link stays inside its folder if every character is kept" {
  everything = List.filled_by(128, byte => "{Char(u8(byte))}").join("")
  texts = all_texts([".", " ", "\t", "\n", "\u{1}", "?", "#", "%2E", "a"], 4)
  expect_links_stay_inside(everything, each(none, '+', '-', '_', '.'), texts)
}
