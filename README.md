# twoway
Text templates that both print values and read them back. A router can build and match its paths
with one template, and an instrument can write and recognise its file names. A template that could
be read in two ways is refused when you build it.

Add the package with `stet add PATH/TO/THIS/FOLDER local/twoway`, and then:

<!-- example: post -->
```stet
import local/twoway { Template, Values, int, literal, optional, segment }

data Post { author: Text, id: Int, page: Int? }

// Give the values in the template's order.
fn post_values(post: Post) -> Values {
  Values()
    .with_text("author", post.author)
    .with_int("id", post.id)
    .with_optional("paging", post.page.map(page => Values().with_int("page", page)))
}

fn post_from(values: Values) -> Post {
  Post {
    author: values.text("author"),
    id: values.int("id"),
    page: values.optional("paging").map(paging => paging.int("page")),
  }
}

fn main() {
  route = Template([
    literal("/users/"),
    segment("author", keep: ascii_set(".-_")),
    literal("/posts/"),
    int("id"),
    optional("paging", [literal("/page/"), int("page", min: 1)]),
  ])

  path = route.print(Post { author: "Zoë", id: 42, page: 2 }, post_values)
  Console.print(path)  // /users/Zo%C3%AB/posts/42/page/2
  Console.print(route.parse(path, post_from).author)  // Zoë

  // at byte 18, expected "/page/" or the end of the text
  _ = route.parse("/users/bob/posts/7.html", post_from) catch e { Console.print("{e}") }

  // "0" could continue the field major (part 0) or start the field minor (part 1)
  _ = Template([int("major"), int("minor")]) catch e { Console.print("{e}") }
}
```

**Parse the path as it was sent, with the query cut off.** A template undoes escapes itself, so a path
that's already decoded gets decoded twice. Plain names still work, but the link for `Zoë` is then a
Mismatch, and the link for `%41` silently reads as `A`. In Stet's own server, `request.path` is
already decoded, so use `request.target()`:

<!-- example: server -->
```stet
import error
import settings
import local/twoway { Template, literal, segment }
import server/auth
import server/http
import server/verbs { Verbs }

const route = Template([literal("/users/"), segment("name")]) catch _ { panic("it has no clash") }

fn greet(_: http.Anyone, request: http.Request) -> http.Response {
  (path, _) = request.target().cut('?')  // Not request.path, which is already decoded.
  name = route.parse(path, values => copy values.text("name")) catch _ { fail error.not_found() }
  http.text(200, "Hello, {name}")
}

fn main() {
  port = settings.port("PORT") else 8080
  http.serve("127.0.0.1", port, http.Config {}, auth.no_sign_in, http.json_errors, router => {
    router.read("GET /*", greet)
  })
}
```

That server gives a `;` as `%3B`, which a `text` or a `segment` reads but a literal doesn't. It also
refuses some paths before a handler sees them, such as those with `%2F` or a control character.

## A table of routes
With `alternatives`, one template holds all your routes. If two of them could match the same path,
you're told when you build it.

<!-- example: routes -->
```stet
import local/twoway { Template, Values, alternatives, branch, int, literal, segment }

type Route = home | post(Int) | edit_post(Int) | page(Text)

data UnknownRoute { name: Text }

fn route_values(route: Route) -> Values {
  inner = match route {
    :home => Values()
    :post(id) | :edit_post(id) => Values().with_int("id", id)
    :page(name) => Values().with_text("name", name)
  }

  Values().with_branch("route", route.name, inner)  // Each branch is named after its case.
}

fn route_from(values: Values) -> Route {
  chosen = values.branch("route")
  match chosen.name {
    "home" => :home
    "post" => :post(chosen.values.int("id"))
    "edit_post" => :edit_post(chosen.values.int("id"))
    "page" => :page(chosen.values.text("name"))
    else => fail UnknownRoute { name: chosen.name }
  }
}

fn main() {
  routes = Template([
    alternatives("route", [
      branch("home", [literal("/")]),
      branch("post", [literal("/posts/"), int("id")]),
      branch("edit_post", [literal("/posts/"), int("id"), literal("/edit")]),
      branch("page", [literal("/pages/"), segment("name", keep: "-")]),
    ]),
  ])

  Console.print(routes.print(Route.page("about-us"), route_values))  // /pages/about-us
  if routes.parse("/posts/42/edit", route_from) is :edit_post(id) { Console.print("{id}") }  // 42

  // at byte 1, expected "posts/" or "pages/" or the end of the text
  _ = routes.parse("/x", route_from) catch e { Console.print("{e}") }
}
```

Branches may begin with the same literal characters, and with fields of the same kind and settings,
whatever their names. Two branches *fork* at their first difference, or at an option, a repetition or
inner alternatives, and there the next character has to settle which is meant. Their order never
does. So `/pages/help` can't be added above, since `h` could also start a `name`. Nor could `/feed`
follow these alternatives, since `/` could go on from `post` to `edit_post`.

demo/ has a longer program, whose router and lab instrument use every kind of part between them.

## Readable spaces
A space is printed as `%20`, unless you give a `text` or a `segment` a *stand-in* for it. That's one
of `+`, `-`, `_` and `.`. With any other, the template is refused at that field.

<!-- example: search -->
```stet
import local/twoway { Template, Values, literal, text }

fn query_values(query: Str) -> Values { Values().with_text("q", query) }

fn main() {
  // A browser's form sends a space as +, and leaves these four characters unescaped.
  search = Template([literal("/search?q="), text("q", keep: ascii_set("*-._"), stand_in: '+')])

  Console.print(search.print_values(query_values("red fox")))  // /search?q=red+fox
  Console.print(search.print_values(query_values("C++ jobs")))  // /search?q=C%2B%2B+jobs
  Console.print(search.parse_values("/search?q=red+fox").text("q"))  // red fox
  Console.print(search.parse_values("/search?q=red%20fox").text("q"))  // red fox
}
```

Each space (U+0020) becomes one stand-in, and nothing is trimmed or merged. A stand-in can continue
its field, so what follows the field can't start with one.

Since a stand-in reads as a space, its own character is always escaped, even if it's in `keep`. So
choose one that your old links and files don't have: with the stand-in `-`, an existing `Jean-Paul`
reads as `Jean Paul`.

With the stand-in `.`, a segment that's just one space, two spaces, or a space and a dot in either
order would be spelled as `.` or `..`. Those are printed with `%20`, as "Segments in links" explains,
and `.`, `..`, `.%2E` and `%2E.` are still a Mismatch.

## Segments in links
Whatever a segment keeps, printing it after a folder's `/` never makes a link to that folder or to one
above. A browser ends a path at `?` or `#`, may drop spaces and characters below U+0020, and reads
`%2E` as a dot. If that would leave nothing of a spelling, or just `.` or `..`, the value is printed as
if nothing were kept and there were no stand-in. So with `#` kept, `#3` prints as `%233`, and `plate#3`
as it is.

That has three limits:
- **A segment that keeps `:` and begins a relative link can print another scheme,** such as
  `javascript:`. A template can't know that it's such a link, so put `literal("./")` in front.
- It's only about printing. Where `#` is kept, the texts `#3` and `..#` are still read, since files
  may have those names. To link to what you've parsed, print it again.
- A link may still miss its own page. To a browser, `plate#3` is a place in `plate`. So keep `?`, `#`,
  spaces and control characters only where a file's name needs them.

## Parts
Parts and templates are plain data, which you can copy, compare, and keep in a record or a constant.
They can't be saved as JSON or bytes.

A release proves again that a constant Template has no clash, and may give up on a large one, such
as a choice of 200 words, or a few branches that share a dozen. If it does, keep just the parts in a
constant, and call `Template(parts)` when your program starts.

Templates are written by the programmer and get no limits, so a huge `width` or very deep nesting can
use up memory or time. Only texts and values may come from strangers.

| Part | Its text | Its value |
|-|-|-|
| `literal(text)` | Exactly that text | None |
| `int(name, min, max, width)` | A decimal integer, padded with zeros to `width`. `min` is 0 unless you give one | `int` |
| `digits(name, width, min, max)` | Exactly `width` digits | `int` |
| `word(name, alphabet, min_size, max_size)` | Characters from an ASCII set, such as `letters`. `min_size` is 1 unless you give one | `text` |
| `text(name, keep, may_be_empty, stand_in)` | Any text. All but ASCII letters, digits and `keep` is escaped, as in `%2F`. If you give a `stand_in`, it's written for each space | `text` |
| `segment(name, keep, stand_in)` | One segment of a path, escaped as `text` is. A slash, a backslash or a NUL in `keep` is ignored | `text` |
| `choice(name, words)` | One of the words. The longest that matches is read | `text` |
| `optional(name, body)` | The body's parts, or nothing | `optional`: the body's Values, or none |
| `repeated(name, body, separator, min, max)` | The body for each item, with the separator between them | `repeated`: the Values of each item |
| `alternatives(name, branches)` | The parts of exactly one `branch(name, body)` | `branch`: a `Chosen`, with the branch's `name` and its `values` |

The last column names the method of Values that reads the value. The one that adds it begins with
`with_`. `print_values` and `parse_values` work on Values directly, with no conversion.

Choose `segment` over `text` for a value that's a step in a URL's path, or that will name a file or
a folder. It holds any text except the empty text, `.`, `..`, and one that has a slash, a backslash
or a NUL. Printing one of those is a Misfit, and reading one is a Mismatch, however it's spelled.
Other names with dots, such as `...` and `.env`, are fine, though a dot has to be escaped unless it's
kept. Escapes are undone once, so `%252E%252E` gives the name `%2E%2E`, which you mustn't decode
again. A segment knows nothing of the names that a system treats specially, such as `CON` or `C:x` on
Windows.

Choose `text` where any text has to get through, as in a query. It doesn't protect a path. The values
`.` and `..` move a link to another page even when they're escaped, since browsers read `%2E` as a
dot. And a parsed value may have any character, as `%2E%2E%2Fetc` gives `../etc`.

Each time that a `choice` is read, all its words are tried. That takes about 50 µs for 20,000 words.
For a list much longer than that, read a `word` and look it up yourself.

Alternatives read a field that their branches share just once, but at each fork they look at every
branch that's still possible. A table of 1,000 routes takes about 5 ms to build, and 0.2 ms to match
a path.

Parsing pays for a shared choice's words once, however many branches share it. But each branch holds
its own copy, so building takes time and memory in proportion to all the words of all the branches.
With 20,000 words, that's about 0.1 s for 50 branches, and 3 s for 1,000. If every branch begins with
the choice, you can save that by putting it in front of the alternatives.

## Failures
| Call | Fails with | Which says |
|-|-|-|
| `Template(parts)` | `Refusal` | The two parts that clash and a character that they share, two branches that could end together, or the part that has impossible limits, a stand-in that isn't allowed (both are `invalid_limits`), a repeated name, no branch or a body that can be empty |
| `print` | `Misfit` | Which value, as in `stains[1].stain` or `route.post.id`, and what's wrong with it |
| `parse` | `Mismatch` | The byte offset of the part that didn't match, and what was expected there. For a `text` or a `segment`, that includes the characters that it reads unescaped |
| `values.int(name)` and the like | `NoSuchValue` | The name and kind that weren't found |

A failure in your own conversion is passed on to you.

The check looks just one character ahead, so it also refuses some templates that have only one
reading, such as an optional `_run1` before `_final`. To mend a clash, put a literal between the
parts, fix the first one's size, or move the shared character out in front of both.

## What's proved
The laws are in proved.stet, and most of the rest are claims in twoway.stet. A *spelling* of some
values is their printed text, or that text with other leading zeros, a minus before zero, other
escapes, or another way of writing a space. `spells` in src/meaning.stet defines it.

For every template that's accepted:
- Printed text always parses, and gives back the same values. So different values never print alike.
- Printing succeeds exactly when the values have the template's names, in order, and each fits its
  part.
- A text parses exactly when it's a spelling of some values, and the parser returns those values. No
  text is a spelling of two different sets of values.
- A text never belongs to two branches of the same alternatives.
- With its branches in any other order, at any depth, the template is still accepted. It prints the
  same values as the same texts, and reads the same texts as the same values.
- Whatever parses can be printed again, and the old text and the new one spell the same values.
- If your conversions undo each other, `parse` succeeds on a printed record and returns that record.
  That's proved with Int standing in for the record's type. test/importers.sh shows how a program
  proves it for its own type.
- `print_values` and `parse_values` always end, and never panic unless memory runs out, or the
  template is nested deeply enough to fill the stack. So does `Template(parts)`, for any parts.
  `print` and `parse` only add a call to your conversion, which may do anything. Since nesting has
  no limit, a program that says `must not panic` can't call these.

For building templates and values:
- Construction accepts exactly the templates that meet the rule in src/soundness.stet: no character
  can both continue a part and start what follows it, no body can be empty, names differ, and limits
  can be met. Alternatives have at least one branch, and where any two fork, no character can start
  both and they can't both end.
- The rule doesn't overstate how a field can begin: if it says that a field may be empty, or may
  start with some character, then one of the field's spellings does. This leaves out a number's first
  digit, and a word whose `max_size` is 0 or whose `min_size` is over 2^40.
- Each kind of field holds just the values that its arguments allow, and the other parts keep their
  arguments as they're given. Making a `text` or a `segment` never panics.
- `letters` and `letters_and_digits` have what their names say.
- The `with_` methods of Values add just their value, at the end. The others return the first value
  of that name, and fail if there's none or it's of another kind.

For escapes, stand-ins and segments:
- With no stand-in, `text` escapes all but letters, digits and `keep`, and reads no other character
  unescaped.
- A stand-in is allowed exactly if it's `+`, `-`, `_` or `.`. `text` then prints each space as one
  stand-in, escapes the stand-in's own character, and keeps or escapes the rest as usual. It reads
  each stand-in as one space.
- A segment's value is never empty, `.` or `..`, and never has a slash, a backslash or a NUL. The
  same goes for its spelling, even with the escapes undone. A segment holds every other text.
- What a segment prints is never empty, `.` or `..` once it's cut at `?` or `#`, its spaces and
  characters below U+0020 are dropped, and its escapes are undone. No real browser was tried.
- A segment is printed and read as `text` is, with three exceptions. It never keeps a slash, a
  backslash or a NUL. Just where the usual spelling would break the rule above, it's printed with
  only letters and digits unescaped. And where stand-ins would spell the whole of it as `.` or `..`,
  with or without escapes, that spelling is a Mismatch.
- When you give a field a stand-in, its old spellings mean what they did, unless they have that
  character unescaped. So `%20` is still a space. That's about the field alone: its template is
  refused if the stand-in makes a clash.

## What's only tested
The first three are compared with models, on thousands of random templates.
- Which fault a `Refusal` reports, and the parts and the character that it points to.
- That the rest of the rule refuses no more templates than it's meant to, including which arguments
  give two fields the same settings.
- A `Mismatch`'s offset, and its list of what was expected.
- That the order of branches doesn't move a `Mismatch`'s offset. It does set the order of its list,
  and may change which fault a `Refusal` reports.
- That a printed link stays in its folder when it's trimmed and resolved as a browser would do it.
- A `Misfit`'s path and problem, the wording of every failure, and the defaults of arguments.
- That large inputs stay quick, up to a million items or several megabytes in one field, and that a
  template may be nested a thousand deep.
- That a choice of 100,000 words is checked quickly, and that printing, parsing and their failures
  don't copy all of a choice's words.
- That a table of 1,000 routes is built in well under a second, and that a long field which they all
  share is read just once.
- That parsing pays for a shared choice's words about once, whether the text matches, fails or leaves
  those alternatives out.
- That a program which imports the package can be released, since it proves some of these claims
  again. test/importers.sh releases six, and three are examples above. test/constants.sh releases
  one that keeps templates in constants.
- That the server above reads the names in its links. test/server.sh sends it real requests.
