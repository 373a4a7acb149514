# Notes

## Open questions
- **Is rule 8 right to win over rule 6 where they clash?** That takes a Greek iota subscript, then a
  left-out character, then an accent. Typed that way, "ᾳ", U+200B, U+0301 looks like "ᾴ", and finds
  it. It used to find a line that's spelled "αι", U+200B, U+0301, so with both in the list, its code
  has changed. Printed codes decode as before. The alternative is to fold case before leaving
  characters out, which would let a list have "ᾴ" in two spellings.

## Rules that must always hold
1. A family gets back the ranking that it gave: every school, in the same order, with the same ties.
2. A code with any one character changed, dropped or added is rejected.
3. A ranking that names an unknown school, repeats one or is too long is refused with the reason.
   Nothing is ever trimmed to make it fit, and no other ranking of one school or more is refused.
4. A code always fits on the form: at most 49 characters, hyphens included.
5. Decoding never shows a ranking that couldn't have been encoded, such as one with a line of the
   list twice. But an old code, from a list that `encode` now refuses, still shows all that it
   named, even two spellings of one school.
6. Every code that's been printed decodes as it always has, and a ranking's code never changes.
7. No new code names two schools that look alike.
8. A name that looks like a listed school finds that school, and never another.

## Other rules
- Printed codes must keep their meaning, so the alphabet, the check, the packing and the way that the
  list is sorted and fingerprinted can't change.
- A small letter, a space or a missing hyphen in a code is a slip, though it could be read safely.
- A code has at most 10 groups of 4 characters. A ranking that needs more is too long.
- One check group is enough. README.md gives its limit: about 1 wrong list in 800,000 passes.
- The same list means the same names, in any order or letter case.
- Unicode's default rules for letter case apply. "IŞIK" doesn't find "Işık", and "KIR" finds "Kir"
  even if "Kır" is listed too. "Weiss" finds "Weiß", and a list with both is refused.
- Tied schools come back in the order that they were written in, and spelled as the list spells them.
- Two names *look alike* if they're equal, apart from case and how an accent was typed, once:
  - zero-width spaces (U+200B), word joiners (U+2060) and soft hyphens (U+00AD) are left out;
  - then each run of Unicode's space separators is one ordinary space, with none at either end;
  - curly apostrophes (U+2018, U+2019) are ', and U+2010, U+2011 and the en dash (U+2013) are -.
- All else inside a name counts, including accents, a tab, the joiners U+200C and U+200D, and whether
  there's a space at all. Spaces and tabs around a name don't, and nor do blank lines.
- In `encode`, a name finds the school that it looks like, and gets the code of the list's own
  spelling. Two spellings of one school are a repeat. A name with nothing left is unknown.
- All of `decode`'s arguments after the list are one code, so one with a space in it is rejected as
  miscopied, with or without quotes.
- A blank argument, or an `=` with no school on one side, is refused as a missing name.
- How many choices fit depends only on the size of the list, and not on which schools are chosen.
- A list is refused if it's empty, names a school twice, or has a name with an `=`, a tab or another
  control character. Those include a byte order mark and the marks that turn text around, but not
  zero-width spaces or joiners.
- `encode` also refuses a list in which two lines look alike, or in which a line that isn't blank
  has nothing left by those rules, whatever the ranking. `decode` doesn't. The problems above come
  first, wherever they are in the file, and then the earliest line that's at fault. Of two lines
  that look alike, the later one is at fault.
- Only the first problem is reported. The order is a list that can't be used, a missing name, an
  unknown school, a repeat and then the length. Of two of a kind, it's the one that's met first.
