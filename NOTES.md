# Notes

## Open questions
- **Is a small letter, a space or a missing hyphen a slip?** The spec says that *any* character
  changed, dropped or added gets a code rejected, so these are rejected too, although they could be
  read safely.
- **How long is too long?** The spec gives no number. A code may have up to 10 groups of 4
  characters, so that it fits on one line of a form. How many choices that is depends on the list.
- **What is "the same list"?** Here it's the same names, in any order and any letter case.

Another answer to any of these would spoil some printed codes, or refuse a list that works today:
- **Should names that look alike be one school?** A zero-width space, a joiner, or a no-break or
  doubled space inside a name all count. So if the list's "Oak Hill" was pasted with one, a typed
  "Oak Hill" is refused as unknown. If the list has it both ways, a ranking may name both. A line
  with only a zero-width space is a school. The alternative is to ignore these or refuse such lists,
  though Persian and Thai names can need them.
- **Are Unicode's default rules for letter case right here?** "IŞIK" doesn't find "Işık", and "KIR"
  finds "Kir" even if "Kır" is listed too. "Weiss" finds "Weiß", and a list with both is refused.
  The alternative is one language's rules, or exact spelling.
- **Is it enough to catch all but 1 wrong list in 800,000?** That one can give a plausible, wrong
  ranking, as 2ADV-J5F7 does once "Academy 2222292" is added to the example list. A second check
  group would make it far rarer, and every code 5 characters longer.

## Rules that must always hold
1. A family gets back the ranking that it gave: every school, in the same order, with the same ties.
2. A code with any one character changed, dropped or added is rejected.
3. A ranking that names an unknown school, repeats one or is too long is refused with the reason.
   Nothing is ever trimmed to make it fit, and no other ranking of one school or more is refused.
4. A code always fits on the form: at most 49 characters, hyphens included.
5. Decoding never shows a ranking that couldn't have been encoded, such as one with a school twice.

## Other rules
- Printed codes must keep their meaning, so the alphabet, the check, the packing and the way that the
  list is sorted and fingerprinted can't change.
- Tied schools come back in the order that they were written in, and spelled as the list spells them.
- Accents and the spaces inside a name count. Spaces around it don't, and nor do blank lines.
- All of `decode`'s arguments after the list are one code, so one with a space in it is rejected as
  miscopied, with or without quotes.
- A blank argument, or an `=` with no school on one side, is refused as a missing name.
- How many choices fit depends only on the size of the list, and not on which schools are chosen.
- A list is refused if it's empty, names a school twice, or has a name with an `=`, a tab or another
  control character. Those include a byte order mark and the marks that turn text around, but not
  zero-width spaces or joiners, which count as part of a name.
- Only the first problem is reported. The order is a list that can't be used, a missing name, an
  unknown school, a repeat and then the length. Of two of a kind, it's the one that's met first.
