# twoway
This package lets you describe a piece of text once, as a *template*, and then both print values as
that text and read them back from it. A router can build and match its paths with one template, and
an instrument can write and recognise its file names. Whatever a template prints, it parses back to
the same values. A template that could be read in two ways is refused when you build it.

## Printing and parsing
Make a program with `stet new blog tool empty`, and in its folder add the package with
`stet add PATH/TO/THIS/FOLDER local/twoway`. Then put this in src/main.stet, and run it with
`stet run src/main.stet`. The comments in `main` show what it prints.

<!-- example: post -->
```stet
import local/twoway { Template, Values, int, literal, optional, segment }

data Post { author: Text, id: Int, page: Int? }

// Give the values in the template's order.
fn post_values(post: Post) -> Values {
  Values()
    .with_text("author", post.author)
    .with_int("id", post.id)
    .with_optional("paging", post.page.map(page => Values().with_int("page", page)))
}

fn post_from(values: Values) -> Post {
  Post {
    author: values.text("author"),
    id: values.int("id"),
    page: values.optional("paging").map(paging => paging.int("page")),
  }
}

fn main() {
  route = Template([
    literal("/users/"),
    segment("author", keep: ascii_set(".-_")),
    literal("/posts/"),
    int("id"),
    optional("paging", [literal("/page/"), int("page", min: 1)]),
  ])

  path = route.print(Post { author: "Zoë", id: 42, page: 2 }, post_values)
  Console.print(path)  // /users/Zo%C3%AB/posts/42/page/2
  Console.print(route.parse(path, post_from).author)  // Zoë

  // at byte 18, expected "/page/" or the end of the text
  _ = route.parse("/users/bob/posts/7.html", post_from) catch e { Console.print("{e}") }

  // "0" could continue the field major (part 0) or start the field minor (part 1)
  _ = Template([int("major"), int("minor")]) catch e { Console.print("{e}") }
}
```

`Template` takes a list of *parts*. A literal is fixed text, and a *field* holds one integer or one
text. Other parts leave out, repeat or choose among parts of their own.

A template knows nothing of your record's type, so you give each call a conversion. `print` takes one
that turns your record into `Values`, which has an entry for each part that has a name. Add the
entries in the template's order, since printing refuses any other. `parse` has to match the whole
text, and takes a conversion that reads the entries by name, in any order. To work on Values directly,
use `print_values` and `parse_values`.

demo/ has a longer program, whose router and lab instrument use every kind of part between them.

## Parts
| Part | Its text | Its value |
|-|-|-|
| `literal(text)` | Exactly that text | None |
| `int(name, min, max, width)` | A decimal integer, padded with zeros to `width`. `min` is 0 unless you give one | `int` |
| `digits(name, width, min, max)` | Exactly `width` digits | `int` |
| `word(name, alphabet, min_size, max_size)` | Characters from an ASCII set, such as `letters`. `min_size` is 1 unless you give one | `text` |
| `text(name, keep, may_be_empty, stand_in)` | Any text. All but ASCII letters, digits and `keep` is escaped, as in `%2F`. If you give a `stand_in`, it's written for each space | `text` |
| `segment(name, keep, stand_in)` | One segment of a path, escaped as `text` is. See "Segments" below | `text` |
| `choice(name, words)` | One of the words. The longest that matches is read | `text` |
| `optional(name, body)` | The body's parts, or nothing | `optional`: the body's Values, or none |
| `repeated(name, body, separator, min, max)` | The body for each item, with the separator between them | `repeated`: the Values of each item |
| `alternatives(name, branches)` | The parts of exactly one `branch(name, body)` | `branch`: a `Chosen`, with the branch's `name` and its `values` |

The last column names the method of Values that reads the value. The one that adds it begins with
`with_`.

Parts and templates are plain data with no functions in them, which you can copy, compare, and keep in
a record or a constant. They can't be saved as JSON or bytes. Before you put a whole Template in a
constant, see "Constants" below.

## Failures
| Call | Fails with | Which says |
|-|-|-|
| `Template(parts)` | `Refusal` | The two parts that clash and a character that they share, two branches that could end together, or the part that has impossible limits, a stand-in that isn't allowed (both are `invalid_limits`), a repeated name, no branch or a body that can be empty |
| `print` | `Misfit` | Which value, as in `stains[1].stain` or `route.post.id`, and what's wrong with it |
| `parse` | `Mismatch` | The byte offset of the part that didn't match, and what was expected there. For a `text` or a `segment`, that includes the characters that it reads unescaped |
| `values.int(name)` and the like | `NoSuchValue` | The name and kind that weren't found |

A failure in your own conversion is passed on to you.

Two parts *clash* if the next character can't settle whether the first goes on or the second starts.
The check looks just one character ahead, so it also refuses some templates that have only one
reading, such as an optional `_run1` before `_final`. To mend a clash, put a literal between the
parts, fix the first one's size, or move the shared character out in front of both.

## Text
Choose `text` where any text has to get through, as in a query. It reads unescaped only ASCII letters,
digits, what it keeps and its stand-in.

**A `text` doesn't protect a path,** so use a segment there. The values `.` and `..` move a link to
another page even when they're escaped, since browsers read `%2E` as a dot. And a parsed value may
have any character, as `%2E%2E%2Fetc` gives `../etc`.

### Readable spaces
A space is printed as `%20`, unless you give the field a *stand-in* for it. That's one of `+`, `-`,
`_` and `.`. With any other, the template is refused at that field.

<!-- example: search -->
```stet
import local/twoway { Template, Values, literal, text }

fn query_values(query: Str) -> Values { Values().with_text("q", query) }

fn main() {
  // A browser's form sends a space as +, and leaves these four characters unescaped.
  query = text("q", keep: ascii_set("*-._"), may_be_empty: true, stand_in: '+')
  search = Template([literal("/search?q="), query])

  Console.print(search.print_values(query_values("red fox")))  // /search?q=red+fox
  Console.print(search.print_values(query_values("C++ jobs")))  // /search?q=C%2B%2B+jobs
  Console.print(search.parse_values("/search?q=red+fox").text("q"))  // red fox
  Console.print(search.parse_values("/search?q=red%20fox").text("q"))  // red fox

  // A form with an empty box sends this, which is read only because of may_be_empty.
  Console.print("{search.parse_values("/search?q=").text("q").is_empty()}")  // true
}
```

Each space (U+0020) becomes one stand-in, and nothing is trimmed or merged. A stand-in can start or
continue its field, so it clashes as a kept character does, and what follows the field can't start
with one.

Since a stand-in reads as a space, its own character is always escaped, even if it's in `keep`. So
choose one that your old links and files don't have: with the stand-in `-`, an existing `Jean-Paul`
reads as `Jean Paul`.

## Segments
Choose `segment` for a value that's a step in a URL's path, or that will name a file or a folder. It's
escaped, read and checked for clashes as `text` is, and may have a stand-in, but it has these rules
too.

**What it holds.** A segment holds any text except the empty text, `.`, `..`, and one that has a
slash, a backslash or a NUL. Printing one of those is a Misfit, and reading one is a Mismatch, however
it's spelled. A slash, a backslash or a NUL in `keep` is ignored. Other names with dots, such as `...`
and `.env`, are fine, though a dot has to be escaped unless it's kept.

**How it's printed.** Whatever a segment keeps, printing it after a folder's `/` never makes a link to
that folder or to one above. A browser ends a path at `?` or `#`, may drop spaces and characters below
U+0020, and reads `%2E` as a dot. If that would leave nothing of a spelling, or just `.` or `..`, the
value is printed as if nothing were kept and there were no stand-in. So with `#` kept, `#3` prints as
`%233`, and `plate#3` as it is. With the stand-in `.`, a value that's just one space, two spaces, or a
space and a dot in either order is printed with `%20`.

**How it's read.** That rule is only about printing. Where `#` is kept, the texts `#3` and `..#` are
still read, since files may have those names. To link to what you've parsed, print it again. But `.`,
`..`, `.%2E` and `%2E.` are a Mismatch even with the stand-in `.`, and with `%2e` too.

A segment doesn't protect you from these:
- **A segment that keeps `:` and begins a relative link can print another scheme,** such as
  `javascript:`. A template can't know that it's such a link, so put `literal("./")` in front.
- A link may still miss its own page. To a browser, `plate#3` is a place in `plate`. So keep `?`, `#`,
  spaces and control characters only where a file's name needs them.
- Escapes are undone once, so `%252E%252E` gives the name `%2E%2E`, which you mustn't decode again.
- A segment knows nothing of the names that a system treats specially, such as `CON` or `C:x` on
  Windows.

## A table of routes
With `alternatives`, one template holds all your routes. If two of them could match the same path,
you're told when you build it. Keep just the parts in a constant, and call `Template` when your
program starts, for the reason that "Constants" gives below.

<!-- example: routes -->
```stet
import local/twoway { Part, Template, Values, alternatives, branch, int, literal, segment }

type Route = home | post(Int) | edit_post(Int) | page(Text)

data UnknownRoute { name: Text }

fn route_values(route: Route) -> Values {
  inner = match route {
    :home => Values()
    :post(id) | :edit_post(id) => Values().with_int("id", id)
    :page(name) => Values().with_text("name", name)
  }

  Values().with_branch("route", route.name, inner)  // Each branch is named after its case.
}

fn route_from(values: Values) -> Route {
  chosen = values.branch("route")
  match chosen.name {
    "home" => :home
    "post" => :post(chosen.values.int("id"))
    "edit_post" => :edit_post(chosen.values.int("id"))
    "page" => :page(chosen.values.text("name"))
    else => fail UnknownRoute { name: chosen.name }
  }
}

const route_parts: List<Part> = [
  alternatives("route", [
    branch("home", [literal("/")]),
    branch("post", [literal("/posts/"), int("id")]),
    branch("edit_post", [literal("/posts/"), int("id"), literal("/edit")]),
    branch("page", [literal("/pages/"), segment("name", keep: "-")]),
  ]),
]

fn main() {
  routes = Template(route_parts)
  Console.print(routes.print(Route.page("about-us"), route_values))  // /pages/about-us
  if routes.parse("/posts/42/edit", route_from) is :edit_post(id) { Console.print("{id}") }  // 42

  // at byte 1, expected "posts/" or "pages/" or the end of the text
  _ = routes.parse("/x", route_from) catch e { Console.print("{e}") }
}
```

Branches may begin with the same literal characters, and with fields of the same kind and settings,
whatever their names. Two branches *fork* at their first difference, or at an option, a repetition or
inner alternatives, and there the next character has to settle which is meant. Their order never
does. So `/pages/help` can't be added above, since `h` could also start a `name`. Nor could `/feed`
follow these alternatives, since `/` could go on from `post` to `edit_post`.

### Constants
**A program with a large constant Template may not be releasable,** though it compiles and runs. A
release proves again that the constant has no clash, and gives up if that takes too long. A table of
16 plain routes couldn't be released, though one of 8 could. It may also give up on a choice of 200
words, or on a few branches that share a dozen. A constant that has just the parts, as above, doesn't
need that proof.

## In a server
**Parse the path as it was sent, with the query cut off.** A template undoes escapes itself, so a path
that's already decoded gets decoded twice. Plain names still work, but the link for `Zoë` is then a
Mismatch, and the link for `%41` silently reads as `A`. In Stet's own server, `request.path` is
already decoded, so use `request.target()`:

<!-- example: server -->
```stet
import error
import settings
import local/twoway { Template, literal, segment }
import server/auth
import server/http
import server/verbs { Verbs }

const route = Template([literal("/users/"), segment("name")]) catch _ { panic("it has no clash") }

fn greet(_: http.Anyone, request: http.Request) -> http.Response {
  (path, _) = request.target().cut('?')  // Not request.path, which is already decoded.
  name = route.parse(path, values => copy values.text("name")) catch _ { fail error.not_found() }
  http.text(200, "Hello, {name}")
}

fn main() {
  port = settings.port("PORT") else 8080
  http.serve("127.0.0.1", port, http.Config {}, auth.no_sign_in, http.json_errors, router => {
    router.read("GET /*", greet)
  })
}
```

That server gives a `;` as `%3B`, which a `text` or a `segment` reads but a literal doesn't. It also
refuses some paths before a handler sees them, such as those with `%2F` or a control character.

## Time and memory
Only texts and values may come from strangers. Templates are written by the programmer and get no
limits, so a huge `width` or very deep nesting can use up memory or time.

**If you read strangers' texts, give each repetition a `max`.** Every item pays for the parts that it
leaves out. With an item of `,` and 20 options, 200,000 commas took 505 MB. With a `max` of 100, that
text is refused at byte 100.

Each time that a `choice` is read, all its words are tried. That takes about 50 µs for 20,000 words.
For a list much longer than that, read a `word` and look it up yourself.

Alternatives read a field that their branches share just once, but at each fork they look at every
branch that's still possible. A table of 1,000 routes takes about 5 ms to build, and 0.2 ms to match
a path.

Parsing pays for a shared choice's words once, however many branches share it. But each branch holds
its own copy, so building takes time and memory in proportion to all the words of all the branches.
With 20,000 words, that's about 0.1 s for 50 branches, and 3 s for 1,000. If every branch begins with
the choice, you can save that by putting it in front of the alternatives.

## What's proved
The laws are in proved.stet, and most of the rest are claims in twoway.stet. A *spelling* of some
values is their printed text, or that text with other leading zeros, a minus before zero, other
escapes, or another way of writing a space. `spells` in src/meaning.stet defines it.

For every template that's accepted:
- Printed text always parses, and gives back the same values. So different values never print alike.
- Printing succeeds exactly when the values have the template's names, in order, and each fits its
  part.
- A text parses exactly when it's a spelling of some values, and the parser returns those values. No
  text is a spelling of two different sets of values.
- A text never belongs to two branches of the same alternatives.
- With its branches in any other order, at any depth, the template is still accepted. It prints the
  same values as the same texts, and reads the same texts as the same values.
- Whatever parses can be printed again, and the old text and the new one spell the same values.
- If your conversions undo each other, `parse` succeeds on a printed record and returns that record.
  That's proved with Int standing in for the record's type. test/importers.sh shows how a program
  proves it for its own type.
- `print_values` and `parse_values` always end, and never panic unless memory runs out, or the
  template is nested deeply enough to fill the stack. So does `Template(parts)`, for any parts.
  `print` and `parse` only add a call to your conversion, which may do anything. Since nesting has
  no limit, a program that says `must not panic` can't call these.

For building templates and values:
- Construction accepts exactly the templates that meet the rule in src/soundness.stet: no character
  can both continue a part and start what follows it, no body can be empty, names differ, and limits
  can be met. Alternatives have at least one branch, and where any two fork, no character can start
  both and they can't both end.
- The rule doesn't overstate how a field can begin: if it says that a field may be empty, or may
  start with some character, then one of the field's spellings does. This leaves out a number's first
  digit, and a word whose `max_size` is 0 or whose `min_size` is over 2^40.
- Each kind of field holds just the values that its arguments allow, and the other parts keep their
  arguments as they're given. Making a `text` or a `segment` never panics.
- `letters` and `letters_and_digits` have what their names say.
- The `with_` methods of Values add just their value, at the end. The others return the first value
  of that name, and fail if there's none or it's of another kind.

For escapes, stand-ins and segments:
- With no stand-in, `text` escapes all but letters, digits and `keep`, and reads no other character
  unescaped.
- A stand-in is allowed exactly if it's `+`, `-`, `_` or `.`. `text` then prints each space as one
  stand-in, escapes the stand-in's own character, and keeps or escapes the rest as usual. It reads
  each stand-in as one space.
- A segment's value is never empty, `.` or `..`, and never has a slash, a backslash or a NUL. The
  same goes for its spelling, even with the escapes undone. A segment holds every other text.
- What a segment prints is never empty, `.` or `..` once it's cut at `?` or `#`, its spaces and
  characters below U+0020 are dropped, and its escapes are undone. No real browser was tried.
- A segment is printed and read as `text` is, with three exceptions. It never keeps a slash, a
  backslash or a NUL. Just where the usual spelling would break the rule above, it's printed with
  only letters and digits unescaped. And where stand-ins would spell the whole of it as `.` or `..`,
  with or without escapes, that spelling is a Mismatch.
- When you give a field a stand-in, its old spellings mean what they did, unless they have that
  character unescaped. So `%20` is still a space. That's about the field alone: its template is
  refused if the stand-in makes a clash.

## What's only tested
The first three are compared with models, on thousands of random templates.
- Which fault a `Refusal` reports, and the parts and the character that it points to.
- That the rest of the rule refuses no more templates than it's meant to, including which arguments
  give two fields the same settings.
- A `Mismatch`'s offset, and its list of what was expected.
- That the order of branches doesn't move a `Mismatch`'s offset. It does set the order of its list,
  and may change which fault a `Refusal` reports.
- That a printed link stays in its folder when it's trimmed and resolved as a browser would do it.
- A `Misfit`'s path and problem, the wording of every failure, and the defaults of arguments.
- That large inputs stay quick, up to a million items or several megabytes in one field, and that a
  template may be nested a thousand deep.
- That a choice of 100,000 words is checked quickly, and that printing, parsing and their failures
  don't copy all of a choice's words.
- That a table of 1,000 routes is built in well under a second, and that a long field which they all
  share is read just once.
- That parsing pays for a shared choice's words about once, whether the text matches, fails or leaves
  those alternatives out.
- That a program which imports the package can be released, since it proves some of these claims
  again. test/importers.sh releases six, and three are examples above. test/constants.sh releases
  one that keeps small templates in constants, and just the parts of larger ones.
- That the server above reads the names in its links. test/server.sh sends it real requests.
