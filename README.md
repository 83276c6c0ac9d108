# twoway
Text templates that both print values and read them back. A router can build and match its paths
with one template, and an instrument can write and recognise its file names. A template that could
be read in two ways is refused when you build it.

Add the package with `stet add PATH/TO/THIS/FOLDER local/twoway`, and then:

```stet
import local/twoway { Template, Values, int, literal, optional, text }

data Post { author: Text, id: Int, page: Int? }

// Give the values in the template's order.
fn post_values(post: Post) -> Values {
  Values()
    .with_text("author", post.author)
    .with_int("id", post.id)
    .with_optional("paging", post.page.map(page => Values().with_int("page", page)))
}

fn post_from(values: Values) -> Post {
  Post {
    author: values.text("author"),
    id: values.int("id"),
    page: values.optional("paging").map(paging => paging.int("page")),
  }
}

fn main() {
  route = Template([
    literal("/users/"),
    text("author"),
    literal("/posts/"),
    int("id"),
    optional("paging", [literal("/page/"), int("page", min: 1)]),
  ])

  path = route.print(Post { author: "Zoë", id: 42, page: 2 }, post_values)
  Console.print(path)  // /users/Zo%C3%AB/posts/42/page/2
  Console.print(route.parse(path, post_from).author)  // Zoë

  // at byte 18, expected "/page/" or the end of the text
  _ = route.parse("/users/bob/posts/7.html", post_from) catch e { Console.print("{e}") }

  // "0" could continue the field major (part 0) or start the field minor (part 1)
  _ = Template([int("major"), int("minor")]) catch e { Console.print("{e}") }
}
```

demo/ has a longer program, whose lab instrument uses every kind of part.

## Parts
Parts and templates are plain data, which you can store, copy and compare.

| Part | Its text | Its value |
|-|-|-|
| `literal(text)` | Exactly that text | None |
| `int(name, min, max, width)` | A decimal integer, padded with zeros to `width`. `min` is 0 unless you give one | `int` |
| `digits(name, width, min, max)` | Exactly `width` digits | `int` |
| `word(name, alphabet, min_size, max_size)` | Characters from an ASCII set, such as `letters`. `min_size` is 1 unless you give one | `text` |
| `text(name, keep, may_be_empty)` | Any text. All but ASCII letters, digits and `keep` is escaped, as in `%2F` | `text` |
| `choice(name, words)` | One of the words. The longest that matches is read | `text` |
| `optional(name, body)` | The body's parts, or nothing | `optional`: the body's Values, or none |
| `repeated(name, body, separator, min, max)` | The body for each item, with the separator between them | `repeated`: the Values of each item |

The last column names the method of Values that reads the value. The one that adds it begins with
`with_`. `print_values` and `parse_values` work on Values directly, with no conversion.

If `keep` has a dot, the value `..` is printed as it is, so check for that before you use it as a
segment of a path.

## Failures
| Call | Fails with | Which says |
|-|-|-|
| `Template(parts)` | `Refusal` | The two parts that clash and a character that they share, or the part that has impossible limits, a repeated name or a body that can be empty |
| `print` | `Misfit` | Which value, as in `stains[1].stain`, and what's wrong with it |
| `parse` | `Mismatch` | The byte offset of the part that didn't match, and what was expected there |
| `values.int(name)` and the like | `NoSuchValue` | The name and kind that weren't found |

A failure in your own conversion is passed on to you.

The check looks just one character ahead, so it also refuses some templates that have only one
reading, such as an optional `_run1` before `_final`. To mend a clash, put a literal between the
parts, fix the first one's size, or move the shared character out in front of both.

## What's proved
These hold for every template that's accepted. The laws are in proved.stet, and the rest are claims
in twoway.stet.
- Printed text always parses, and gives back the same values. So different values never print alike.
- Printing succeeds exactly when the values have the template's names, in order, and each fits its
  part.
- Whatever parses can be printed again, and the new text has the same values.
- Construction accepts exactly the templates that meet the rule in src/soundness.stet.
- `Template(parts)`, `print_values` and `parse_values` always end, and never panic unless memory runs
  out, or a template is nested deeply enough to fill the stack. A text can't make them go deeper
  than the template does.

`print` and `parse` only add a call to your conversion. That a record comes back, if the conversions
undo each other, is proved with Int standing in for the record's type.

## What's only tested
- That the parser refuses every text that isn't a spelling of some values, and accepts the other
  spellings, such as leading zeros. It's compared with a slow matcher that tries every reading, on
  random templates.
- What a failure says: its places, paths, offsets and wording.
- The functions that make parts from their arguments, and the methods of Values. That `text` sets
  up its escaping soundly is also checked on every call.
- That large inputs stay quick, up to a million items or several megabytes in one field.
