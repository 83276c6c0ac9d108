# Notes

## Open questions
- **What are "the template's field values"?** Here they're named, and a conversion gives them in the
  template's order. Printing refuses any other order, because parsing would then hand back something
  other than what was printed. They're read back by name, in any order.

## Rules that must always hold
1. Whatever I print, I can parse, and I get the same values back.
2. Two different sets of values never print as the same text.
3. If the next character can't settle whether a part continues, my template is refused when I build
   it, and I'm shown the two parts and the character.
4. A value that doesn't fit its field is refused. It's never cut, clamped or dropped, and one that
   fits is always printed.
5. Whatever I parse, I can print again, and only its spelling may change.
6. Text that doesn't match is refused with where it failed and what was expected there. No text can
   crash the parser or keep it running forever.
