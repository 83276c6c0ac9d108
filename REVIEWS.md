# Reviews

## 2027-01-06
Read the spec, the code and the claims, and tried the package from importing programs: the ends of
Int, odd choices, conversions that fail, count their calls or use another template, a template as a
constant and as a key, each gap that README.md and NOTES.md name, and each size that a caller can
raise. No text was printed or parsed wrongly.

### Bugs, both fixed
Both need a `choice` with many words, such as a catalogue of genes. Here they're `GENE0`, `GENE1`
and so on.
1. **Each failure holds a copy of the choice's words.** With 20,000 words and then `.tif`, keeping
   the Mismatches of 2,000 other file names took 1.6 GB, where a megabyte would do. A parse that
   succeeds pays too: 100,000 items that each leave out such a choice took 27 s, against 4 s for
   items that have it.
2. **Building a template takes time that grows with the square of the words.** One choice took
   0.6 s for 20,000 words and 5.5 s for 60,000. With 100,000, in a repetition inside an option, it
   took 70 s. That's a megabyte of words, so it should take a fraction of a second.

### For the owner to decide
The owner has since settled all of these, and NOTES.md has the rules.
- **Should `text` be able to refuse `.` and `..`?** A route prints the author `..` as
  `/users/%2E%2E/posts`, which `url.resolve` takes to `/posts`, as browsers do. No escaping helps.
  And `%2E%2E%2Fetc` parses as `../etc`. Refusing them would protect a router, but `text` would no
  longer hold any text.
- **Should templates be savable?** They can be kept, copied, compared and made constants, but not
  written as JSON or bytes, and a caller can't read a field's kind or limits to save it by hand. The
  spec's "plain data" may mean that. Adding it would fix a format for good.
- **Should `text` read characters that it would have escaped?** With the default `keep`,
  `/users/mary.ann/posts` and `/users/Zoë/posts` are refused, and clients do send the first.
  Reading them would make more templates clash.
- **Should a repetition with a separator allow empty items?** `a,,b` is refused as a repetition of
  one field, though with `min: 1` the next character settles it. A first field and then a repetition
  of `,` and a field does read it.
- **Should printing take values in any order?** It refuses `b, a` for a template of `a, b`, with a
  clear message, but only when it's called.
- **Should a Mismatch point to the first wrong character?** For `/users/abcdefgh%FF/posts` it says
  byte 7, where the field starts, and the bad escape is at 15.
- **Do templates ever come from strangers?** Nothing limits them. `int("n", width: 10^14)` is
  accepted, and printing it goes on filling memory. Repetitions nested 1,000 deep took 0.2 s to
  check, and 10,000 deep took 94 s.

The other named gaps did no harm. The check is cautious about a number's first digit and about a
word of size 0, which the spec allows. The run-time check in `text` is now proved never to fail.

## 2027-01-06, after segments, alternatives and stand-ins
Read the spec, the code and the claims. Compared an importing program with a separate reader that
tries every way to cut a text, on 61,000 accepted random templates and 368,000 texts, with odd
characters, bad escapes, the ends of Int and every stand-in. They agreed on what parses, its values
and how it's printed again, and no text had two readings. Also tried a table of routes as a constant,
as a key and from several tasks, `text` and `segment` passed as functions before and after stand-ins,
10 MB fields, tables of many shapes, and the gaps that README.md and NOTES.md name.

### Bugs, both fixed
1. **Branches that share a large `choice` take minutes where a second would do.**
   - Input: `gene` is a choice of the 20,000 words `GENE0` to `GENE19999`. There are 50 branches, and
     branch i is `[gene, literal("_t{i}.tif")]`. Parse one file name for each gene, such as
     `GENE7_t7.tif`.
   - Right: about a second. README.md says that a shared field is read just once, and that this
     choice takes about 35 µs. With `gene` in front of the alternatives, the same names take 0.7 s.
   - Seen: 184 s, or 9 ms for each name. A name that doesn't match, such as `notes.txt`, is as slow.
     With 1,000 routes that share the choice, one path takes 0.36 s, and building the table takes
     3.7 s, where NOTES.md says about a second or less. With only 250 words, as for countries, a path
     in that table takes 2.5 ms, against README.md's 0.2 ms.
2. **A segment that keeps a space, `?` or `#` can print a link to the folder above.**
   - Input: `/users/bob/` and then `segment("name", keep: ascii_set(". "))`, with the value `".. "`
     (two dots and a space). Or the same with `keep: "#"` and the value `..#`.
   - Right: a link that stays under `/users/bob/`. README.md says that a segment is never spelled so
     that a browser would take it for `.` or `..`, and twoway.stet that it can't leave its folder.
   - Seen: they print as `"/users/bob/.. "` and `/users/bob/%2E%2E#`. `url.resolve` takes the second
     to `/users/#`, and the first to `/users/` once `url.repair` has trimmed it, as browsers do. With
     `.` and `?` kept, `..?` does the same. No real browser was tried. It needs a `keep` that's odd
     for a link, though a space and a dot are natural for a file name that's also linked to.

### For the owner to decide
The owner has since settled these. Only the last one changed anything.
- **Should a stand-in that's also in `keep` be refused?** This is NOTES.md's first open question.
  Add the stand-in `-` to a field that keeps `-`, and the existing `Jean-Paul%20Sartre.tif` reads as
  `Jean Paul Sartre`, with no failure. Only README.md warns of it.
- **Should a stand-in be able to start a file name?** A segment with the stand-in `.` prints
  `.htaccess` safely as `%2Ehtaccess`, but a stranger's `" htaccess"` as `.htaccess`. A `text` with
  that stand-in prints two spaces as `..`, and with `-` it prints `" rf"` as `-rf`. The ticket asks
  for this, but a program that relied on escaping for safe file names loses that.
- **Should a segment refuse names that are special on Windows?** With nothing kept, it still reads
  `CON`, and reads `C%3Ax` as `C:x`, which names a drive there. README.md recommends a segment for
  naming a file, and only warns of reserved names.
- **Should a bad stand-in's message say what's wrong?** With `~`, it's "the field q (part 0) has
  limits that can't be met", though the field was given no limits.

## 2027-01-06, a second look at the same code
Looked where the last review didn't, and found no new bug. Its two were still open then.

Checked what failures point to against a separate reader, on 120,000 random templates. That's the
parts and characters of 58,000 Refusals, the offsets and lists of 580,000 Mismatches, and the paths
of 186,000 Misfits, and none was wrong. Also tried a template behind Stet's HTTP server, segments in
relative links, constants of 1,000 routes and of 20,000 words, changing an accepted template from
outside, and a stranger's megabyte against repetitions. Released four more importers, with
`must only panic explicitly` or claims of their own. The tests pass as JavaScript. As Wasm, one of
those that can run fails, since alternatives nested a thousand deep fill the stack there.

### For the owner to decide
The owner has since settled these. README.md now answers the first two, a Mismatch says which
characters may be unescaped, and the others changed nothing.
- **Should README.md tell a router to parse the path before it's decoded?** In Stet's own server,
  `request.path` is already decoded, so the obvious `route.parse(request.path, …)` decodes twice.
  With `/users/` and a segment, the links for `Zoë`, `a b` and `50%` are then a Mismatch. The link
  for `%41`, which is `/users/%2541`, reads as `A` with no failure. Plain names work, so a first test
  passes. `request.target()` read them all rightly, but its query has to be cut off first.
- **Should a segment that keeps `:` be able to start a link?** The template is just
  `segment("title", keep: ":")`, for a wiki's relative links. `Help:Contents` prints as it is, which
  `url.resolve` takes for a URL with the scheme `help`. A stranger's title `javascript:alert(1)`
  prints as `javascript:alert%281%29`, and resolves to that. No real browser was tried. Rule 7 holds,
  but twoway.stet says that a segment can't leave its folder, and `:` isn't among the characters
  that README.md says not to keep. A literal `./` in front is enough to stop it.
- **Should README.md tell a program that reads strangers' texts to give a repetition a `max`?** Each
  item pays for its whole body, even the parts that it leaves out. With an item of `,` and 20
  options, a megabyte of commas parses into 2.3 GB. With `,` and one option that holds 1,000
  branches, it takes 15 s, though no branch is ever entered.
- **Should the search example read an empty search?** A form with an empty box sends `/search?q=`,
  which README.md's template refuses, since it lacks `may_be_empty`. Callers will copy it.
- **Should a Mismatch say which characters need an escape?** With nothing kept, `/files/.env` gets
  "expected name (a segment that isn't empty, "." or ".." and has no slash, backslash or NUL, with
  valid % escapes)". `.env` seems to meet all of that, and README.md calls it fine.
- **Should a clash at the end of alternatives name the branches?** Put `/feed` after README.md's
  table, and the Refusal only says that `/` "could continue the alternatives route (part 0)". In a
  large table, nothing leads to `post` and `edit_post`.
