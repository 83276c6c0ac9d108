# Notes

## Rules that must always hold
1. Whatever I print, I can parse, and I get the same values back. So two different sets of values
   never print as the same text.
2. If the next character can't settle whether a part continues, my template is refused when I build
   it, and I'm shown the two parts and the character.
3. A value that doesn't fit its field is refused. It's never cut, clamped or dropped, and one that
   fits is always printed.
4. Whatever I parse, I can print again, and only its spelling may change.
5. Text that doesn't match is refused with where it failed and what was expected there. No text can
   crash the parser or keep it running forever.
6. A segment that I print or parse is never empty, `.` or `..`, and never has a slash, a backslash or
   a NUL, in its value or in its spelling. Every other text prints and reads back. Whatever a segment
   keeps, printing it after a folder's `/` never makes a link to that folder itself or to one above.
7. A text never belongs to two branches. Their order never changes whether my template is accepted,
   what a text reads as, or what I print.
8. A space that's spelled `%20` reads as a space, with a stand-in or without.

## Other rules
These are the ones that SPEC.md and README.md don't give.

### Reading and spelling
- Text is compared byte for byte, with no case folding or Unicode normalisation.
- Once the next character has started an option or an item, the parser doesn't go back to try
  without it.
- A word stops at its greatest size, and a repetition at its greatest count. What's left over is for
  the next part to read or refuse.
- An integer is read with any number of leading zeros, and `-0` is 0 where negatives are allowed. A
  `+` is never read. A minus sign counts toward `width`.
- An escape is read in either case, and even where it wasn't needed. It's printed in upper case.
  Escapes that don't make valid UTF-8 are refused. A `%` in `keep` is ignored.
- A field that keeps the space and has a stand-in prints the stand-in, and still reads a bare space.
- An empty literal is allowed, and does nothing.

### What's refused
- In looking for a clash, any digit counts as starting a number, whatever its range, and a minus
  sign only if `min` is negative. A word's alphabet counts even if `max_size` is 0.
- An item of a repetition can't be empty, even where a separator would settle it. So `a,,b` can't be
  a repetition of one field.
- Names have to differ within one list of parts, and among the branches of one set of alternatives.
  Each body has names of its own.
- A Refusal reports only the first fault that's found. It counts parts from 0, literals included, and
  `7.0` is the first part inside part 7. Branches are counted too, so `7.2.0` is the first part of
  branch 2 of part 7.
- A bad stand-in's Refusal names the field, the stand-in and the four that are allowed. The stand-in
  is in its Place's description.

### Branches
- How branches divide their shared characters among literals doesn't change where they fork.
- Fields with different stand-ins have different settings, and so do choices whose words are in a
  different order. A character in `keep` that changes nothing, or a `max` that `digits` would have had
  anyway, isn't a difference.
- If one branch can end at a fork, what starts the rest of another counts as continuing the
  alternatives.
- At a fork, the next character picks the branches that go on. If it picks none, one that can end is
  taken. A field that branches share gets its name from the branch that's taken.

### What a Mismatch or a Misfit says
- A Mismatch points to the start of the literal or field that failed, and not to the first wrong
  character inside it. But an unescaped backslash or NUL simply ends a segment, so that Mismatch comes
  after the segment.
- It lists what was looked for in the template's order. If the next character starts one of those
  parts, the list ends with the part that then failed, unless that's among branches. Repeats are
  dropped if branches were looked for at that offset, and otherwise they're kept.
- At a fork, it lists what each branch there has next: the rest of its literal, or its field, and
  what's behind any part that can be empty. That's every branch at the fork, even if the next
  character picked only some, so `/pots` expects the `ages/` of `/pages/` as well as the `osts` of
  `/posts`. Before a fork, it lists just the piece of literal that they share.
- So a literal is cut at each fork among the branches that are still possible. Where they divide
  shared characters differently, it's also cut wherever one of their literals ends.
- A failure names a field and describes it. For a choice, it lists about 500 bytes of the words, and
  then says how many there are. For a segment, it says what a segment may not be.
- The characters that a Mismatch says may be unescaped include the stand-in, and nothing in `keep`
  that's ignored. A Misfit doesn't name them.
- Printing a branch that doesn't exist is a Misfit at the alternatives, which names the branch.
