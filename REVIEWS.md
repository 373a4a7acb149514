# Reviews

## 2027-01-06, at fa60701
One minor bug. No ranking came back changed, no slip got through, and nothing panicked or was slow.
The examples use example/schools.txt.

### Bug: with some ordinary references, wrong ones pass more often than promised
- **Input:** references that are a letter and three digits. `encode --family A000 "Oak Hill" Riverside`
  prints `2244-DM8C`, and `decode --family P342 2244-DM8C` prints that ranking and exits with 0. To
  count such pairs, give `encode-all --bound` a sheet in which every family ranks only `Riverside`,
  and count the pairs of rows that have the same code.
- **Right answer:** about 1 pair in 800,000, as NOTES.md, README.md and the ticket on binding say.
  That's about 420 pairs among the 26,000 references A000 to Z999, and 2 or 3 among the 2,000
  references A000 to A999 and P000 to P999.
- **What it did:** 1,512 pairs (1 in 224,000), and 168 pairs (1 in 12,000). They come in runs: A000
  and P342, A001 and P343, and so on.
- **How much it matters:** little. A code still has to be typed against that one other form. No run of
  numbers after one fixed prefix that I tried was worse than promised. Bound codes on paper have to keep
  their meaning (rule 6), so the owner may prefer to change the promise.

### Known gaps, for the owner to decide
- **A faithful copy in small letters is rejected if the code has only one letter.** `decode --family A8
  2229-3v96` says that character 7 can't be in a code, though `2229-3V96` gives Riverside. The ticket
  asks for it to be read, and SPEC.md for it to be rejected. This is NOTES.md's open question.
- **A wrong list that passes the check passes it for every code, not just one.** I searched for such a
  list. With the line `Academy 2222292` added, Riverside's `2229-W9X8` gives Oak Hill and exits with 0.
  By chance, that's about 1 wrong list in 800,000.
- **A sheet that's cut short at the end of a name looks whole.** With the row `A1,Oak Hill,Elm Park` cut
  to `A1,Oak Hill`, the family gets a code for one school, and the exit code is 0. The last line end is
  optional, so nothing shows the cut.
- **Two stray quotes can make one valid cell of the rows between them.** With the rows `A2,Riverside,"`,
  `A3,Elm Park` and `A4,Oak Hill,"`, as with ditto marks, A2 gets a problem, and A3 and A4 get no row.
  If the first quote opens a cell of the heading, the families in between vanish, and the exit code is 0.
- **Turkish capitals can find the other school.** With `Kir` and `Kır` both listed, `KIR` is Kir.
- **A malformed reference such as `=1+1` is printed as written,** so a spreadsheet may run it.

### What I tried
- 14,000 drawn rankings, plain and bound, through both sheet commands, with lists of 1 to 405,000
  schools. They had ties, odd spellings and sizes at the limit, and were read back with a shuffled list,
  in capitals and in small letters. One school past the limit was always refused.
- 1.2 million slips in plain codes of either case, including control and non-ASCII characters.
- 12,000 drawn sheets against a separate CSV reader, comparing the families and the line that's blamed.
- About 30 ways of numbering references, for pairs that pass for each other.
- Codes and references that look like options, bytes that aren't UTF-8, swapped and doubled files, links,
  the program piped into itself, and closed or full streams.
- Cells of several megabytes, which took 0.1 s at most, and 100,000 families, which took under 2 s.

## 2027-01-06, at 281d4ab
No new bug. This review looked where the one above didn't, and the code hasn't changed since, so that
one's bug and gaps still stand. The examples use example/schools.txt.

### Known gaps, for the owner to decide
- **A slip in a bound code can cancel a slip in its reference, and give a wrong ranking.**
  `encode --family 2027/43 Riverside` prints `2229-7QKV`, but `decode --family 2027/44 2227-7QKV` prints
  Oak Hill and exits with 0. Either slip alone is rejected, and no rule covers both at once, so I don't
  count it as a bug. But it's far likelier than README.md's 1 in 800,000 would suggest. I typed 999
  six-school codes against the next reference in a run, with every change of one symbol: 673 of 462,492
  passed, or 1 in 690. In all of those, it was the code's fourth character that was changed.
- **A heading's later cells aren't read.** Under `Reference,Second,First`, the row
  `A1,Riverside,Oak Hill` ranks Riverside first. Under `Reference,Current school,First`, the current
  school becomes the first choice. Both exit with 0.
- **`--family` with its reference left out can swallow the first choice,** if that's one word.
  `encode --family Riverside "Oak Hill" "Elm Park"` prints a code for two schools and exits with 0. It
  comes to light only at the other office, where the family's real reference gets the code rejected.
- **Two families on one command line become one ranking.** `encode --family A1 Riverside --family A2
  "Oak Hill"` gives A2 a code for both schools, since the last `--family` counts.
- **Names can look the same and still be two schools.** A list may have `Oak Hill` beside a copy that
  ends in U+200D, U+FE0F or U+034F, or has a Cyrillic О. A ranking that names both gets a code.
- **Blank cells cost about 47 bytes of memory each.** 5,000 families, padded to a spreadsheet's full
  16,384 columns, are an 82 MB file, which took 3.8 GB and 3.5 s.
- **A sheet whose lines end in U+0085 or U+2028 is one long heading.** If that has a second cell, no
  family gets a row, and the exit code is 0. I know of no spreadsheet that writes these.

### What I tried
- 1,390 codes from four earlier commits (c64d808, 18aff22, 375fa16 and, bound, 36c4763), with lists in
  many scripts. All decode as they were written, and any that can still be made is the same.
- 920,000 spellings against a separate model of NOTES.md's rule for names that look alike. They had
  every character of Unicode 14 that a list allows, apart from private ones, and long runs of accents.
- 900,000 larger copying errors: groups dropped, doubled, swapped or reversed, codes cut short, and
  symbols shifted along. None passed. By arithmetic, no two changed symbols in a code cancel out.
- 64,000 lists with one school added or three removed, through a model of the check. About 1 pair in
  800,000 passes for each other, as promised.
- 3,000 rows of control characters, quotes and long names, comparing each row's problem with the single
  command's. They agree, except in how the private characters U+10FE80 and U+10FEFF are escaped.
- Typing at a terminal, with Ctrl-D in mid-line and a hang-up. Slow and non-blocking pipes, signals
  while reading and writing, and a limit on the output's size. No partial answer exited with 0.
- Sheets in UTF-16 or Windows-1252, with semicolons or tabs, joined end to end, or ending in NULs or
  Ctrl-Z. Options that are misplaced, shortened, repeated or meant for another command.
- A million families took 12 s and 390 MB each way. 100,000 families with a list of 500,000 schools
  took under 3 s.
