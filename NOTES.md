# Notes

## Open questions
None.

## Rules that must always hold
1. A family gets back the ranking that it gave: every school, in the same order, with the same ties.
2. A code with any one character changed, dropped or added is rejected. That's sure only with the
   right list, and the right reference or none for a plain code.
3. A ranking that names an unknown school, repeats one or is too long is refused with the reason.
   Nothing is ever trimmed to make it fit, and no other ranking of one school or more is refused.
4. A code always fits on the form: at most 49 characters, hyphens included.
5. Decoding never shows a ranking that couldn't have been encoded, such as one with a line of the
   list twice. But an old code, from a list that `encode` now refuses, still shows all that it
   named, even two spellings of one school.
6. Printed codes keep their meaning, and a ranking's code never changes. So the alphabet of capitals
   and digits, the check, the packing, the way that the list is sorted and fingerprinted, and the way
   that a reference goes into the check can't change.
7. No new code names two schools that look alike.
8. A name that looks like a listed school finds that school, and never another. This wins over rule
   6 for the one spelling where they clash: a Greek iota subscript, then a left-out character, then
   an accent. "ᾳ", U+200B, U+0301 finds "ᾴ", though it once found a line that's spelled "αι", U+200B,
   U+0301.
9. A bound code has the form and length of the plain one, and with its own reference, rules 1 to 8
   hold for it too. Copied correctly, it's rejected with no reference, or if one character of the
   reference is changed or two neighbours are swapped. A plain code that's copied correctly is
   rejected with any reference.
10. Every family in a sheet gets exactly one row, in order, with its own code or ranking, just as the
    single command gives it, or a problem.
11. A code that's read in small letters gives the very ranking that its capitals give.
12. A sheet that's accepted has no cell with a comma after a line break (LF or CR), so no family's
    choices are hidden in another row's cell.

## Other rules
These are the rules that neither SPEC.md nor README.md gives.

- Only the first problem is reported. The order is a second `--family`, a malformed reference, a
  list that can't be used, a reference that names a school, a sheet that can't be used or a missing
  name, an unknown school, a repeat and then the length. Of two of a kind, it's the one that's met
  first.

### Codes
- Small letters are a to z, and capitals A to Z. Nothing else is read as either. A code in small
  letters is rejected with the reason and place of its capitals, if they're rejected too, even when
  it has only one letter. Each row of a sheet may have its own case.
- All of `decode`'s arguments after the list, apart from `--family` and its value, are one code, so
  one with a space in it is rejected as miscopied, with or without quotes.
- Schools come back spelled as the list spells them, and tied ones in the order they were written in.

### Names and lists
- Two names *look alike* if they're equal, apart from case and how an accent was typed, once:
  - zero-width spaces (U+200B), word joiners (U+2060) and soft hyphens (U+00AD) are left out;
  - then each run of Unicode's space separators is one ordinary space, with none at either end;
  - curly apostrophes (U+2018, U+2019) are ', and U+2010, U+2011 and the en dash (U+2013) are -.
- All else inside a name counts, including a tab and whether there's a space at all. Spaces and tabs
  around a name don't, and nor do blank lines.
- Unicode's default rules for letter case apply, so "KIR" finds "Kir" even if "Kır" is listed too.
- In a ranking, two spellings of one school are a repeat, and a name with nothing left is unknown. A
  blank argument, or an `=` with no school on one side, is refused as a missing name.
- A list is refused if it's empty, names a school twice, or has a name with an `=`, a tab or another
  control character. Those include a byte order mark and the marks that turn text around, but not
  zero-width spaces or joiners.
- Those faults come before the ones that only encoding refuses a list for, wherever they are in the
  file. Then the earliest line is blamed, and of two lines that look alike, that's the later one.

### References
- The spaces that don't count around a reference are those that don't count around a name.
- `--family` takes the next argument, even one that begins with a hyphen. `--bound` may be repeated.
- A school that can't be a reference, such as "Oak Hill", is reported as a malformed one.

### Sheets
- A sheet has LF or CRLF line ends, and perhaps a byte order mark. A CR that's outside quotes and has
  no LF after it makes it unreadable. Otherwise a file with CR line ends would pass as one long
  heading.
- A cell is blank if it has only the spaces that don't count around a name.
- The heading's first cell is `reference` in any case, with no spaces around it.
- A sheet's faults come in this order: it can't be read, it has a stray or unclosed quote, a cell has
  a comma after a line break, and it lacks the heading. For a quote or a comma, the message gives the
  line where the first such cell begins. Lines are counted by their LFs, so a CR alone adds none.
- A row's problem is the first of these: a missing or malformed reference; a reference that's on
  more than one row, with or without `--bound`; in `decode-all`, anything but one code after the
  reference; and the single command's reason. That's as it's printed, so a line break in it is `\x0a`.
- Rows are padded to the heading's width, and end in LF. A cell is quoted only if it has a comma, a
  quote, an LF or a CR.
- Lost output gives its exit code even if some rows have problems. A sheet with only a heading gets
  only a heading, and exits with 0.
- README.md's limit on memory for a padded sheet also holds for as many bytes of blank rows.
