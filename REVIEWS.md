# Reviews

## 2027-01-06
Read the spec, the code and the claims, and tried the package from importing programs: the ends of
Int, odd choices, conversions that fail, count their calls or use another template, a template as a
constant and as a key, each gap that README.md and NOTES.md name, and each size that a caller can
raise. No text was printed or parsed wrongly.

### Bugs, both fixed
Both need a `choice` with many words, such as a catalogue of genes. Here they're `GENE0`, `GENE1`
and so on.
1. **Each failure holds a copy of the choice's words.** With 20,000 words and then `.tif`, keeping
   the Mismatches of 2,000 other file names took 1.6 GB, where a megabyte would do. A parse that
   succeeds pays too: 100,000 items that each leave out such a choice took 27 s, against 4 s for
   items that have it.
2. **Building a template takes time that grows with the square of the words.** One choice took
   0.6 s for 20,000 words and 5.5 s for 60,000. With 100,000, in a repetition inside an option, it
   took 70 s. That's a megabyte of words, so it should take a fraction of a second.

### For the owner to decide
The owner has since settled all of these, and NOTES.md has the rules.
- **Should `text` be able to refuse `.` and `..`?** A route prints the author `..` as
  `/users/%2E%2E/posts`, which `url.resolve` takes to `/posts`, as browsers do. No escaping helps.
  And `%2E%2E%2Fetc` parses as `../etc`. Refusing them would protect a router, but `text` would no
  longer hold any text.
- **Should templates be savable?** They can be kept, copied, compared and made constants, but not
  written as JSON or bytes, and a caller can't read a field's kind or limits to save it by hand. The
  spec's "plain data" may mean that. Adding it would fix a format for good.
- **Should `text` read characters that it would have escaped?** With the default `keep`,
  `/users/mary.ann/posts` and `/users/Zoë/posts` are refused, and clients do send the first.
  Reading them would make more templates clash.
- **Should a repetition with a separator allow empty items?** `a,,b` is refused as a repetition of
  one field, though with `min: 1` the next character settles it. A first field and then a repetition
  of `,` and a field does read it.
- **Should printing take values in any order?** It refuses `b, a` for a template of `a, b`, with a
  clear message, but only when it's called.
- **Should a Mismatch point to the first wrong character?** For `/users/abcdefgh%FF/posts` it says
  byte 7, where the field starts, and the bad escape is at 15.
- **Do templates ever come from strangers?** Nothing limits them. `int("n", width: 10^14)` is
  accepted, and printing it goes on filling memory. Repetitions nested 1,000 deep took 0.2 s to
  check, and 10,000 deep took 94 s.

The other named gaps did no harm. The check is cautious about a number's first digit and about a
word of size 0, which the spec allows. The run-time check in `text` is now proved never to fail.
