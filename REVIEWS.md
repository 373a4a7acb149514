# Reviews

## 2027-01-06, at fa60701
One minor bug. No ranking came back changed, no slip got through, and nothing panicked or was slow.
The examples use example/schools.txt.

### Bug: with some ordinary references, wrong ones pass more often than promised
- **Input:** references that are a letter and three digits. `encode --family A000 "Oak Hill" Riverside`
  prints `2244-DM8C`, and `decode --family P342 2244-DM8C` prints that ranking and exits with 0. To
  count such pairs, give `encode-all --bound` a sheet in which every family ranks only `Riverside`,
  and count the pairs of rows that have the same code.
- **Right answer:** about 1 pair in 800,000, as NOTES.md, README.md and the ticket on binding say.
  That's about 420 pairs among the 26,000 references A000 to Z999, and 2 or 3 among the 2,000
  references A000 to A999 and P000 to P999.
- **What it did:** 1,512 pairs (1 in 224,000), and 168 pairs (1 in 12,000). They come in runs: A000
  and P342, A001 and P343, and so on.
- **How much it matters:** little. A code still has to be typed against that one other form. No run of
  numbers after one fixed prefix that I tried was worse than promised. Bound codes on paper have to keep
  their meaning (rule 6), so the owner may prefer to change the promise.

### Known gaps, for the owner to decide
- **A faithful copy in small letters is rejected if the code has only one letter.** `decode --family A8
  2229-3v96` says that character 7 can't be in a code, though `2229-3V96` gives Riverside. The ticket
  asks for it to be read, and SPEC.md for it to be rejected. This is NOTES.md's open question.
- **A wrong list that passes the check passes it for every code, not just one.** I searched for such a
  list. With the line `Academy 2222292` added, Riverside's `2229-W9X8` gives Oak Hill and exits with 0.
  By chance, that's about 1 wrong list in 800,000.
- **A sheet that's cut short at the end of a name looks whole.** With the row `A1,Oak Hill,Elm Park` cut
  to `A1,Oak Hill`, the family gets a code for one school, and the exit code is 0. The last line end is
  optional, so nothing shows the cut.
- **Two stray quotes can make one valid cell of the rows between them.** With the rows `A2,Riverside,"`,
  `A3,Elm Park` and `A4,Oak Hill,"`, as with ditto marks, A2 gets a problem, and A3 and A4 get no row.
  If the first quote opens a cell of the heading, the families in between vanish, and the exit code is 0.
- **Turkish capitals can find the other school.** With `Kir` and `Kır` both listed, `KIR` is Kir.
- **A malformed reference such as `=1+1` is printed as written,** so a spreadsheet may run it.

### What I tried
- 14,000 drawn rankings, plain and bound, through both sheet commands, with lists of 1 to 405,000
  schools. They had ties, odd spellings and sizes at the limit, and were read back with a shuffled list,
  in capitals and in small letters. One school past the limit was always refused.
- 1.2 million slips in plain codes of either case, including control and non-ASCII characters.
- 12,000 drawn sheets against a separate CSV reader, comparing the families and the line that's blamed.
- About 30 ways of numbering references, for pairs that pass for each other.
- Codes and references that look like options, bytes that aren't UTF-8, swapped and doubled files, links,
  the program piped into itself, and closed or full streams.
- Cells of several megabytes, which took 0.1 s at most, and 100,000 families, which took under 2 s.
