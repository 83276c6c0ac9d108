// Branches that begin alike.

import twoway {
  Branch, Chosen, Clash, Mismatch, Part, Place, Template, Values, alternatives, branch, choice,
  digits, int, letters, literal, optional, repeated, segment, text, word,
}
import ./helpers { printed, reprinted, verdict }

fn routes() -> List<Branch> {
  [
    branch("home", [literal("/")]),
    branch("list", [literal("/posts")]),
    branch("new", [literal("/posts/new")]),
    branch("post", [literal("/posts/"), int("id")]),
    branch("edit", [literal("/posts/"), int("id"), literal("/edit")]),
    branch("page", [literal("/pages/"), segment("name", keep: "-")]),
  ]
}

fn route(branches: List<Branch>) -> Part { alternatives("route", branches) }

fn pair(a: List<Part>, b: List<Part>) -> Part { route([branch("a", a), branch("b", b)]) }

fn heating(separator: Str) -> Part {
  step = alternatives("step", [
    branch("heat", [int("n"), literal("°C")]),
    branch("turn", [int("n"), literal("°")]),
    branch("add", [int("n"), literal("µl")]),
  ])

  repeated("steps", [step], separator)
}

fn step(name: Str, n: Int) -> Values {
  Values().with_branch("step", name, Values().with_int("n", n))
}

test "each path reads as its own route and prints as it was, in either order" {
  template = Template([route(each(routes(), routes().reversed()))])
  (path, name, values) = each(
    ("/", "home", Values()),
    ("/posts", "list", Values()),
    ("/posts/new", "new", Values()),
    ("/posts/42", "post", Values().with_int("id", 42)),
    ("/posts/42/edit", "edit", Values().with_int("id", 42)),
    ("/pages/about-us", "page", Values().with_text("name", "about-us")),
  )

  expect template.parse_values(path).branch("route") == Chosen { name, values }
  expect reprinted(template, path) == path
  expect template.parse_values("/posts/007/edit")
    == Values().with_branch("route", "edit", Values().with_int("id", 7))
  expect reprinted(template, "/posts/007/edit") == "/posts/7/edit"
}

test "a mismatch at a fork lists what each branch has next, without repeats" {
  template = Template([route(routes())])
  expect reprinted(template, "/posts/x") == `at byte 7, expected "new" or id (an integer from 0 up)`
  expect reprinted(template, "/x")
    == `at byte 1, expected "posts" or "posts/new" or "posts/" or "pages/" or the end of the text`
  expect reprinted(Template([heating(",")]), "37x") == `at byte 2, expected "°C" or "°" or "µl"`
}

test "a literal is cut only at a fork among the branches that are still possible" {
  template = Template([route(routes())])
  expect reprinted(template, "/pots")
    == `at byte 2, expected "osts" or "osts/new" or "osts/" or "ages/"`
  expect reprinted(template, "/posts/42/ed") == `at byte 9, expected "/edit"`
  expect template.parse_values("/pages/%2E%2E") fails Mismatch { offset: 7, .. }
  expect template.parse_values("/pagesx") fails Mismatch { offset: 2, .. }
}

test "a mismatch before a fork lists what the branches share" {
  api = pair(
    [literal("/api/"), int("a"), literal("/x")],
    [literal("/api/"), int("b"), literal("/y")],
  )
  expect reprinted(Template([api]), "/apx") == `at byte 0, expected "/api/"`
  expect reprinted(Template([optional("path", [api])]), "?")
    == `at byte 0, expected "/api/" or the end of the text`
  expect reprinted(Template([api]), "/api/?")
    == "at byte 5, expected a (an integer from 0 up) or b (an integer from 0 up)"
  expect reprinted(Template([api]), "/api/1?") == `at byte 6, expected "/"`
}

test "shared characters are also cut where any branch's literal ends" {
  a = [literal("/po"), literal("sts/a")]
  b = [literal("/posts/b")]
  expect reprinted(Template([each(pair(a, b), pair(b, a))]), "/pox") == `at byte 3, expected "sts/"`
}

test "a misfit names the route that's missing, or has the path into the one that's there" {
  template = Template([route(routes())])
  expect printed(template, Values().with_branch("route", "admin", Values()))
    == "route has no branch named admin"
  expect printed(template, Values().with_branch("route", "post", Values().with_int("id", -1)))
    == "route.post.id must be an integer from 0 up"
}

test "a character that starts the rest of two branches is a clash, which points into both" {
  expect verdict([route(routes() + [branch("help", [literal("/pages/help")])])])
    == `"h" could continue the branch page with the field name (part 0.5.1)`
      + ` or start the literal "help" in the branch help (part 0.6.0)`

  draft = branch("draft", [literal("/posts/"), int("id", 1, 99), literal("/draft")])
  expect verdict([route(routes() + [draft])])
    == `"0" could continue the branch post with the field id (part 0.3.1)`
      + ` or start the field id in the branch draft (part 0.6.1)`
}

test "two branches can't both end where they fork" {
  expect verdict([route(routes() + [branch("show", [literal("/posts/"), int("n")])])])
    == "the branch post (part 0.3) and the branch show (part 0.6) could both end after the same text"
  expect verdict([pair([literal("x")], [literal("x"), optional("more", [literal("y")])])])
    == "the branch a (part 0.0) and the branch b (part 0.1) could both end after the same text"
}

test "sharing ignores how literals are divided, and each branch keeps its own names" {
  likes = branch("likes", [literal("/posts"), literal("/"), int("n"), literal("/likes")])
  template = Template([route(routes() + [likes])])
  expect template.parse_values("/posts/3/likes")
    == Values().with_branch("route", "likes", Values().with_int("n", 3))
  expect template.parse_values("/posts/3").branch("route").values.int("id") == 3
}

test "fields are shared only if they have the same kind and settings" {
  (a, b, is_shared) = each(
    (digits("a", 2), digits("b", 2, 0, 99), true),
    (text("a"), text("b", keep: "x"), true),
    (choice("a", ["x", "y"]), choice("b", ["x", "y"]), true),
    (choice("a", ["x", "y"]), choice("b", ["y", "x"]), false),
    (int("a", 0, 99, 2), digits("b", 2), false),
    (int("a"), int("b", width: 2), false),
    (text("a"), segment("b"), false),
  )

  expect (verdict([pair([a, literal("!")], [b, literal("?")])]) == "accepted") == is_shared
}

test "a shared choice has each branch's own name" {
  a = [choice("lang", ["fr", "de"]), literal("/x")]
  template = Template([pair(a, [choice("land", ["fr", "de"]), literal("/y")])])
  expect template.parse_values("de/y")
    == Values().with_branch("route", "b", Values().with_text("land", "de"))
  expect reprinted(template, "it/y")
    == `at byte 0, expected lang (one of "fr", "de") or land (one of "fr", "de")`
}

test "choices with different words clash over a first character, taken in the words' order" {
  a = [choice("lang", ["fr", "de"]), literal("/x")]
  b = [choice("land", ["fr", "de", "it"]), literal("/y")]
  expect Template([pair(a, b)]) fails :clash(Clash {
    first: Place { path: [0, 0, 0], .. },
    second: Place { path: [0, 1, 0], .. },
    character: 'f',
  })
}

test "choices of only empty words are shared if they have as many" {
  a = [choice("e", [""]), literal("-x")]
  template = Template([pair(a, [choice("e", [""]), literal("-y")])])
  expect template.parse_values("-y").branch("route").name == "b"
  expect reprinted(template, "?") == `at byte 0, expected e (one of "") or "-"`
  expect Template([pair(a, [choice("e", ["", ""]), literal("-y")])]) fails :clash(Clash {
    first: Place { path: [0, 0, 1], .. },
    second: Place { path: [0, 1, 1], .. },
    character: '-',
  })
}

test "large choices that differ only in their last word aren't shared" {
  words = List.filled_by(19_999, i => "GENE{i}")
  a = [choice("gene", words + ["GENE19999"]), literal("_a")]
  b = [choice("gene", words + ["GENE"]), literal("_b")]
  expect Template([pair(a, b)]) fails :clash(_)
}

test "sharing stops at an option, a repetition or inner alternatives" {
  dash = each(
    optional("dash", [literal("-")]),
    repeated("dash", [literal("-")], min: 1, max: 1),
    alternatives("dash", [branch("one", [literal("-")])]),
  )

  expect Template([pair([dash, literal("a")], [dash, literal("b")])]) fails :clash(Clash {
    character: '-',
    ..,
  })
}

test "what follows can't start like a branch that goes on where another ends" {
  expect verdict([route(routes()), literal("/feed")])
    == `"/" could continue the alternatives route (part 0) or start the literal "/feed" (part 1)`
  expect Template([route(routes()), literal(".json")]).parse_values("/posts.json")
    == Values().with_branch("route", "list", Values())

  // No branch ends at this fork, so "b" can follow them.
  expect verdict([pair([literal("ab")], [literal("ac")]), literal("b")]) == "accepted"
}

test "a file name has alternatives between its fields" {
  template = Template([
    text("sample", keep: "-"),
    alternatives("source", [
      branch("lane", [literal("_L"), digits("n", 3), literal("_R")]),
      branch("merged", [literal("_R")]),
    ]),
    int("read", 1, 2),
    literal(".fastq.gz"),
  ])

  (name, source, inner, number) = each(
    ("a-1_L001_R1.fastq.gz", "lane", Values().with_int("n", 1), 1),
    ("a-1_R2.fastq.gz", "merged", Values(), 2),
  )

  sample = Values().with_text("sample", "a-1")
  expect template.parse_values(name)
    == sample.with_branch("source", source, inner).with_int("read", number)
  expect reprinted(template, name) == name
}

test "repeated branches fork at whole characters" {
  template = Template([heating(",")])
  expect template.parse_values("37°C,90°,5µl").repeated("steps")
    == [step("heat", 37), step("turn", 90), step("add", 5)]
  expect printed(template, Values().with_repeated("steps", [step("heat", 37), step("turn", -1)]))
    == "steps[1].step.turn.n must be an integer from 0 up"
  expect verdict([heating("C")])
    == `"C" could continue the alternatives step (part 0.0)`
      + " or start another item of the repetition steps (part 0)"
}

test "a shared field may be empty" {
  template = Template([
    route([
      branch("ask", [literal("/"), word("a", letters, 0), literal("?")]),
      branch("plain", [literal("/"), word("b", letters, 0)]),
      branch("number", [literal("/"), int("n")]),
    ]),
  ])

  path = each("/?", "/x?", "/", "/x", "/1")
  expect reprinted(template, path) == path
  expect template.parse_values("/").branch("route").values.text("b") == ""
  expect reprinted(template, "/!")
    == `at byte 1, expected a (0 or more of "A-Za-z") or "?" or b (0 or more of "A-Za-z")`
      + " or n (an integer from 0 up) or the end of the text"
}
