# Notes

## Open questions
None.

## Rules that must always hold
1. A family gets back the ranking that it gave: every school, in the same order, with the same ties.
2. A code with any one character changed, dropped or added is rejected. That's sure only with the
   right list, and the right reference or none for a plain code.
3. A ranking that names an unknown school, repeats one or is too long is refused with the reason.
   Nothing is ever trimmed to make it fit, and no other ranking of one school or more is refused.
4. A code always fits on the form: at most 49 characters, hyphens included.
5. Decoding never shows a ranking that couldn't have been encoded, such as one with a line of the
   list twice. But an old code, from a list that `encode` now refuses, still shows all that it
   named, even two spellings of one school.
6. Printed codes keep their meaning, and a ranking's code never changes. So the alphabet of capitals
   and digits, the check, the packing, the way that the list is sorted and fingerprinted, and the way
   that a reference goes into the check can't change.
7. No new code names two schools that look alike.
8. A name that looks like a listed school finds that school, and never another. This wins over rule
   6 for the one spelling where they clash: a Greek iota subscript, then a left-out character, then
   an accent. "ᾳ", U+200B, U+0301 finds "ᾴ", though it once found a line that's spelled "αι", U+200B,
   U+0301.
9. A bound code has the form and length of the plain one, and with its own reference, rules 1 to 8
   hold for it too. Copied correctly, it's rejected with no reference, or if one character of the
   reference is changed or two neighbours are swapped. A plain code that's copied correctly is
   rejected with any reference.
10. Every family in a sheet gets exactly one row, in order, with its own code or ranking, just as the
    single command gives it, or a problem.
11. A code that's read in small letters gives the very ranking that its capitals give.
12. A sheet that's accepted has no cell with a comma after a line break (LF or CR), so no family's
    choices are hidden in another row's cell.

## Other rules
- A code whose letters are all small gets the answer of its capitals: the same ranking, or the same
  reason and place. Small letters are a to z, and capitals A to Z. Nothing else is read as either.
- The exception is a code with only one letter, whose capital would give a ranking. By rule 2 it's
  rejected, and the small letter is pointed out. If its capital is rejected, it gets that reason.
- In a code that has a capital, a small letter is a slip. So is a space or a missing hyphen in any
  code, though they could be read safely.
- A code has at most 10 groups of 4 characters. A ranking that needs more is too long.
- There's one check group, and README.md has to give its limits. About 1 wrong list in 800,000 passes.
  So does 1 wrong reference in 800,000 on average, but among A000 to A999 and P000 to P999 it's 1 pair
  in 12,000, such as A000 and P342. A slip is sure to be caught only with the right reference and
  list: against the next reference in a run, 1 in 600 to 1 in 2,500 one-character slips were seen
  to pass.
- The same list means the same names, in any order or letter case.
- Unicode's default rules for letter case apply. "IŞIK" doesn't find "Işık", and "KIR" finds "Kir"
  even if "Kır" is listed too. "Weiss" finds "Weiß", and a list with both is refused.
- Tied schools come back in the order that they were written in, and spelled as the list spells them.
- Two names *look alike* if they're equal, apart from case and how an accent was typed, once:
  - zero-width spaces (U+200B), word joiners (U+2060) and soft hyphens (U+00AD) are left out;
  - then each run of Unicode's space separators is one ordinary space, with none at either end;
  - curly apostrophes (U+2018, U+2019) are ', and U+2010, U+2011 and the en dash (U+2013) are -.
- All else inside a name counts, including accents, a tab, the joiners U+200C and U+200D, and whether
  there's a space at all. Spaces and tabs around a name don't, and nor do blank lines.
- In `encode`, a name finds the school that it looks like, and gets the code of the list's own
  spelling. Two spellings of one school are a repeat. A name with nothing left is unknown.
- All of `decode`'s arguments after the list, apart from `--family` and its value, are one code, so
  one with a space in it is rejected as miscopied, with or without quotes.
- A blank argument, or an `=` with no school on one side, is refused as a missing name.
- How many choices fit depends only on the size of the list, and not on which schools are chosen.
- A list is refused if it's empty, names a school twice, or has a name with an `=`, a tab or another
  control character. Those include a byte order mark and the marks that turn text around, but not
  zero-width spaces or joiners.
- `encode` also refuses a list in which two lines look alike, or in which a line that isn't blank
  has nothing left by those rules, whatever the ranking. `decode` doesn't. The problems above come
  first, wherever they are in the file, and then the earliest line that's at fault. Of two lines
  that look alike, the later one is at fault.
- Only the first problem is reported. The order is a second `--family`, a malformed reference, a
  list that can't be used, a reference that names a school, a missing name, an unknown school, a
  repeat and then the length. Of two of a kind, it's the one that's met first.
- A failed check says "it was miscopied, or was made with a different reference or list of schools".

### References
- A reference is 1 to 20 ASCII letters, digits, hyphens or slashes. Case doesn't count, and leading
  zeros do. Nor do the spaces around it count, which are those that don't count around a name.
- Changing its first or last character to a space drops that character. So a reference with one
  character dropped or added at either end always gets a correctly copied code rejected too.
- `--family` takes the next argument, even one that begins with a hyphen. It's refused if it's given
  more than once, even with the same reference. `--bound` may be repeated.
- With ranks on the command line, `encode` refuses a reference that would find a school as a choice.
  A name that can't be a reference, such as "Oak Hill", is reported as malformed, which comes first.

### Sheets
- A sheet is UTF-8 CSV, with LF or CRLF line ends and perhaps a byte order mark. `encode-all` takes
  the lists that `encode` does, and `decode-all` those that `decode` does. A bad list comes first.
- A cell is blank if it has only the spaces that don't count around a name. Rows of blank cells are
  skipped, and blank cells at a row's end are ignored. 5,000 families that are padded to 16,384
  columns, or with as many bytes of blank rows, have to take under 400 MB.
- The first row is the heading. Its first cell is `reference`, in any case, with no spaces around it.
- A sheet is refused whole if it can't be read, has a stray or unclosed quote, has a cell with a
  comma after a line break, or lacks the heading, in that order. For a quote or a comma, the message
  gives the line where the cell begins. Lines are counted by their LFs, so a CR alone adds none.
- A CR that's outside quotes and has no LF after it makes a sheet unreadable. Otherwise a file with
  CR line ends would pass as one long heading, and lose every family.
- A row's problem is the first of these: a missing or malformed reference; a reference that's on
  more than one row, with or without `--bound`; in `decode-all`, anything but one code after the
  reference; and the single command's reason. That's as it's printed, so a line break in it is `\x0a`.
- Rows are printed with their references as written, are padded to the heading's width, and end in
  LF. A cell is quoted only if it has a comma, a quote, an LF or a CR.
- If any rows have problems, standard error counts them and the exit code is 1, unless output was
  lost. A sheet with only a heading gets only a heading, and exits with 0.
