# Notes

## Open questions
- **May a large constant Template stop being releasable?** That falls short of rule 10. A release
  proves a constant's claims from its value, within a limit that large templates always went over.
  The claims that keep a shared choice quick use some of it, so a few constants that were just under
  it are now over: three routes that share 12 words, a choice of 500 two-letter words, or one of 250
  words that all start differently. Such a program still compiles and runs. To be released, it has
  to call `Template(parts)` when it starts. Avoiding that would mean giving up those claims, and
  checking a choice's first characters again wherever it's used.

## Rules that must always hold
1. Whatever I print, I can parse, and I get the same values back.
2. Two different sets of values never print as the same text.
3. If the next character can't settle whether a part continues, my template is refused when I build
   it, and I'm shown the two parts and the character.
4. A value that doesn't fit its field is refused. It's never cut, clamped or dropped, and one that
   fits is always printed.
5. Whatever I parse, I can print again, and only its spelling may change.
6. Text that doesn't match is refused with where it failed and what was expected there. No text can
   crash the parser or keep it running forever.
7. A segment that I print or parse is never empty, `.` or `..`, and never has a slash, a backslash or
   a NUL. That goes for both its value and its spelling. Every other text prints and reads back.
8. A text never belongs to two branches. Their order never changes whether my template is accepted,
   what a text reads as, or what I print.
9. A space that's spelled `%20` reads as a space, with a stand-in or without.
10. My program needs no change, and each template that was accepted still is, and reads the same
    texts as the same values. If I give no stand-in, I get the same answers as before, except where
    rule 11 respells a segment, and in how a Mismatch describes a text or a segment.
11. Whatever a segment keeps, printing it after a folder's `/` never makes a link to that folder
    itself or to one above.

## Other rules
- Values are given in the template's order, and printing refuses any other. They're read back by
  name, in any order.
- A Mismatch points to the start of the literal or field that failed, and not to the first wrong
  character inside it.
- "Plain data" means that a template holds no functions, and can be copied, compared and kept. It
  needn't be saved as JSON or bytes.
- Templates are written by the programmer and get no limits. Only texts and values may come from
  strangers.
- `text` holds any text, even `.` and `..`. It reads unescaped only letters, digits, what it keeps
  and its stand-in.
- A segment is escaped, read and checked for clashes as `text` is, but a slash, a backslash or a NUL
  among the characters to keep is ignored, as `%` is.
- A segment's escapes are undone once, and rule 7 applies to the value that results. A value that
  breaks it is a Misfit, or however it's spelled, a Mismatch at the start of the field. Both messages
  say what a segment may not be.
- For rule 11, a segment's usual spelling is cut at its first unescaped `?` or `#`, and its unescaped
  spaces and characters below U+0020 are dropped. If that leaves nothing, `.` or `..`, with `%2E` as a
  dot, the value is printed as if nothing were kept and there were no stand-in. The rule is only for
  printing, since files with the usual spellings exist.
- An unescaped backslash or NUL simply ends a segment, so the Mismatch comes after the segment.
- An integer is read with any number of leading zeros, and `-0` is 0 where negatives are allowed. A
  `+` is never read. A minus sign counts toward `width`.
- An escape is read in either case, and even where it wasn't needed. It's printed in upper case.
  Escapes that don't make valid UTF-8 are refused.
- Text is compared byte for byte, with no case folding or Unicode normalisation.
- The whole text has to match. Once the next character has started an option or an item, the parser
  doesn't go back to try without it.
- A word stops at its greatest size, and a repetition at its greatest count. What's left over is for
  the next part to read or refuse.
- A mismatch lists what was looked for in the template's order. If the next character starts one of
  those parts, the list ends with the part that then failed, unless that's among branches.
- A failure names a field and describes it. For a choice, it lists about 500 bytes of the words, and
  then says how many there are.
- Wherever a Mismatch lists a text or a segment, it says which characters that field reads unescaped.
  Those include its stand-in, and nothing in `keep` that's ignored. A Misfit doesn't say this.
- In looking for a clash, any digit counts as starting a number, whatever its range, and a minus
  sign only if `min` is negative. A word's alphabet counts even if `max_size` is 0.
- A separator never comes after the last item.
- An item of a repetition can't be empty, even where a separator would settle it, and nor can the
  body of an option. So `a,,b` can't be a repetition of one field.
- Names have to differ within one list of parts. Each body has names of its own.
- An empty literal is allowed, and does nothing.
- A refusal counts parts from 0, literals included, and `7.0` is the first part inside part 7. It
  reports only the first fault that's found. Branches are counted too, so `7.2.0` is the first part
  of branch 2 of part 7.

### Stand-ins
- A `text` or a `segment` has no stand-in for the space unless it's given one. Any but `+`, `-`, `_`
  and `.` is refused at that field, as `invalid_limits`. The message names the field, the stand-in
  and those four. The stand-in is in the Place's description, since a new case of Refusal or a new
  field of Place would break rule 10.
- Each U+0020 is printed as one stand-in, wherever it is, and each stand-in is read as one space. The
  only exceptions are a segment's, for rules 7 and 11.
- A segment may have the stand-in `.`, but `.`, `..`, `.%2E` and `%2E.` are still a Mismatch, with
  `%2e` too.
- Where a value has the stand-in's own character, that's always escaped, even if it's in `keep`, and
  its escape reads as that character.
- A field that keeps the space and has a stand-in prints the stand-in, and still reads a bare space.
- A stand-in can start or continue its field, so it clashes as a kept character does. Fields with
  different stand-ins have different settings, so branches don't share them.

### Alternatives
- There's at least one branch, and their names differ. Each follows the rules for an option's body.
- Two branches share a beginning of the same literal characters, however they're divided, and of
  fields of the same kind and settings, whatever their names. They fork at the first difference, and
  at any option, repetition or inner alternatives.
- Two choices have the same settings only if their words are in the same order. A character in `keep`
  that changes nothing, or a `max` that `digits` would have had anyway, isn't a difference.
- At a fork, no character may start what's left of both branches, and they may not both be able to
  end. If one can end, what starts the rest of the other counts as continuing the alternatives.
- At a fork, the next character picks the branches that go on. If it picks none, one that can end is
  taken. A field that branches share is read once, and gets its name from the branch that's taken.
- For a Mismatch, a literal is cut at each fork among the branches that are still possible. Where
  they divide shared characters differently, it's also cut wherever one of their literals ends.
- A Mismatch at a fork lists what each branch there has next, in their order: the rest of its
  literal, or its field, and what's behind any part that can be empty. Before a fork, it lists just
  the piece of literal that they share. Neither list has repeats.
- That's every branch at the fork, even if the next character picked only some. So `/pots` expects
  the `ages/` of `/pages/` as well as the `osts` of `/posts`.
- Printing a branch that doesn't exist is a Misfit at the alternatives, which names the branch. A
  Misfit inside a branch has a path such as `route.post.id`.
- Parsing pays for a shared choice's words about once, however many branches share it, and whether
  the text matches, fails or leaves those alternatives out.
- A table of 1,000 routes is built in about a second or less, unless it has large choices. Building
  may take time in proportion to all the words of all the branches.
