# choices

Turns a family's ranked school choices, ties included, into a short code that can be copied by
hand, and turns the code back into the ranking.

Build it with `stet build`, which writes tmp/main. Then:

    $ tmp/main encode example/schools.txt "Oak Hill" "Riverside = Elm Park" "St Mary's, Kew"
    2ADV-J5F7
    $ tmp/main decode example/schools.txt 2ADV-J5F7
    Oak Hill
    Riverside = Elm Park
    St Mary's, Kew
    $ tmp/main decode example/schools.txt 2ADW-J5F7
    choices: code rejected: it was miscopied, or was made with a different reference or list of schools

- **The list of schools** is a UTF-8 file with one name on each line. Both offices need the same
  names, in any order. If a school is added, removed or renamed, keep the old list for the old codes.
  **Share one file,** and don't retype or paste it: lists that look the same but differ in a space,
  an apostrophe, a dash or an invisible character are different lists, and reject each other's codes.
- **A ranking** is one argument for each rank, best first, with `=` between tied schools. With no
  such arguments, it's read from standard input, one rank on each line, as `decode` prints it.
  Put `--` before the ranks if one begins with a hyphen.
- **A name's letter case** doesn't matter, and ß is the same as ss. But I is always the capital of
  i, so type the Turkish ı and İ as the list has them. Accents count, even on Greek capitals.
- **A name finds the school that it looks like.** Zero-width spaces, word joiners and soft hyphens
  are ignored, any run of spaces is one space, a curly apostrophe is ', and a typeset hyphen or an en
  dash is -. NOTES.md has the exact rule. `encode` refuses a list in which two lines look alike, or a
  line has only ignored characters and spaces. `decode` still takes that list, so keep it for its old
  codes, and mend a copy for new ones.
- **A code** is up to 10 groups of 4 characters, and its last group is the check. It never has 0, 1,
  I, L, O or U, and is printed in capitals. One character that's changed, dropped or added is sure to
  get it rejected, but only with the right list, and the right reference or none if it's plain.
- **Type a code all in capitals or all in small letters,** as `2ADV-J5F7` or `2adv-j5f7`, with its
  hyphens and no spaces. A mixture such as `2ADV-j5f7` is rejected. In a sheet, each row may differ.
- **If a code has only one letter, type it as a capital.** `2229-3v96` is `2229-3V96` with one
  character changed, so it's rejected like any other slip, and the letter is pointed out.
- **The exit code** is 1 for a refused ranking, a rejected code or a sheet in which some rows have
  problems. It's 2 for a bad command line or reference, or a list, sheet or input that can't be used,
  and 3 if the output couldn't be written.

A longer list leaves room for fewer choices:

| Schools in the list | up to 29 | 100 | 500 | 1,000 | 10,000 |
|-|-|-|-|-|-|
| Most schools in a ranking | all | 23 | 17 | 16 | 12 |

## Binding a code to its family

With `--family`, a code is *bound* to the family's reference, so it's rejected if it's typed against
another family's form. Without it, a code is *plain*.

    $ tmp/main encode example/schools.txt --family 2027/41 Riverside
    2229-7Q5N
    $ tmp/main decode example/schools.txt --family 2027/41 2229-7Q5N
    Riverside

- **A reference** is 1 to 20 ASCII letters, digits, hyphens or slashes. Case and the spaces around it
  don't count, but leading zeros do.
- **A command is for one family,** so a second `--family` is refused, even with the same reference.
- **If the reference is left out,** `--family` takes the first choice in its place. So when the ranks
  are on the command line, `encode` refuses a reference that would find a school. For a family that
  really has such a reference, give the ranks on standard input. The other commands take it as usual.
- **A bound code** has the same form and length as the plain one, and holds as many choices. Nothing
  in it shows that it's bound, so offices have to agree on which kind they use.
- If it's copied correctly, it's always rejected with no reference, or if its reference has one
  character changed or two neighbours swapped. Likewise a plain code is always rejected with a reference.
- **Other wrong references may pass,** about once in 800,000 on average, but some ways of numbering do
  far worse. Among A000 to Z999, 1 pair in 224,000 does. Among A000 to A999 and P000 to P999, 1 pair
  in 12,000 does, and A000's codes pass with P342.
- **A slip is sure to be caught only with the right reference and list,** since a slip and a wrong
  reference can cancel out. Against the next reference in a run, 1 in 600 to 1 in 2,500 one-character
  slips were seen to pass. 2027/43's code for Riverside is `2229-7QKV`, but `2227-7QKV` with 2027/44
  gives Oak Hill.

## A whole intake

    $ tmp/main encode-all example/schools.txt example/sheet.csv --bound > codes.csv
    $ cat codes.csv
    reference,code,problem
    2027/0041,2ADV-K35R,
    2027/41,2229-7Q5N,
    $ tmp/main decode-all example/schools.txt codes.csv --bound
    reference,problem,rank 1,rank 2,rank 3
    2027/0041,,Oak Hill,Riverside = Elm Park,"St Mary's, Kew"
    2027/41,,Riverside,,

- **A sheet** is a UTF-8 CSV file. Its first row is a heading that begins with `reference`. Each later
  row is a family's reference, and then one rank in each cell for `encode-all`, or the code for
  `decode-all`. With `--bound`, each code is bound to its row's reference.
- **A row with a problem** gets the reason, and no code or ranks. The others go on, and standard error
  counts them, as in `2 of 5 families`. A reference that's on several rows is a problem on each.
- **A sheet is refused,** with no output, if it can't be read, lacks the heading, or has a stray or
  unclosed quote. NOTES.md has the exact rules.
- **It's also refused if any cell has a comma anywhere after a line break** (LF or CR), even in the
  heading. Two stray quotes, such as ditto marks, make one such cell of all the rows between them.
  The message gives the line where the first such cell begins. Other cells may have line breaks, so
  if a wrapped heading is refused, take out its comma or its line break.
- **That can't catch stray quotes with no comma after a line break between them.** They may be on one
  line, or the second may be in the next row's reference, with at most rows that have no comma in
  between. With the lines `reference,"first` and `A1",Oak Hill`, A1 is part of the heading. With
  `A1,"Oak Hill` and `",Elm Park`, A1 gets both schools. Both exit with 0, so check that there are as
  many rows as families.
- **In a spreadsheet, import every column as text.** Cells are printed as they were written, and a
  spreadsheet may otherwise drop a reference's leading zeros, make it a date or run it as a formula.
- 100,000 families take a second or two. Blank rows, and blank cells at a row's end, are dropped as
  each row is read, so 5,000 families padded to 16,384 columns need little more than their 82 MB file.

## What's proved

These hold for every list and ranking, and for both plain and bound codes. Two lists are the same if
they have the same names, in any order or letter case. The next section says what they all rely on.

- **Reading a ranking** gives every school that was written, in order, tied just where there's an
  `=`. It fails only if a name is missing, and points to the first rank that lacks one
  (src/ranking.stet).
- **Reading the list** gives the name on every line that isn't blank, and no others. It fails exactly
  when there's no name, a name is there twice, or one has an `=`, a control character or a mark that
  turns text around. It points to the first line at fault (src/schools.stet).
- **A list for `encode`** is also refused exactly when two lines look alike, or one that isn't blank
  has nothing visible. These are reported after the problems above (src/encodable.stet).
- **Finding a school.** A name finds the school that it looks like, and never another. One that looks
  like none, or has nothing visible, is unknown (src/encodable.stet).
- **The round trip.** A code that `encode` made is never rejected with the same list and the same
  reference, or none if it's plain. `decode` prints the same schools, in the same order and with the
  same ties, spelled as its own list spells them (src/codec.stet, as are the next eight).
- **A slip.** That code with any one character changed, dropped or added is rejected, with that list
  and reference. The same goes for a code that's typed in small letters, unless the slip turns it back
  into the printed code.
- **Small letters.** A code whose letters are all small gets the answer of its capitals: the same
  ranking, or the same reason and place. The one exception is a code with a single letter, which is
  always rejected if that's small. A mixture of capitals and small letters is rejected, and any other
  code is read just as it's typed. No code that `encode` makes has a small letter.
- **A wrong reference.** With the same list and no slip in the code, a plain code is rejected with any
  reference, and a bound one with none. A bound code is also rejected if its reference has one
  character changed, two neighbours swapped, or one dropped or added at either end. Case and the
  spaces around it don't count.
- **A bound code** is made for the same rankings as a plain one, and has the same form and length.
- **A refusal.** Once it's read, a ranking is refused exactly when it's empty, begins with a tie,
  names an unknown school, repeats one or is too long. So no new code names two schools that look
  alike.
- **Decoding** gives a ranking only for that ranking's own code, in capitals or small letters. With a
  list that `encode` accepts, it never gives one that would be refused. With any list, it gives only
  the list's names, no line twice, and no ranking that's empty, begins with a tie or is too long.
- **The reason** that's found for a refusal is true, down to the school or the numbers in it. The
  first unknown school comes before the first repeat, and that comes before the length. Turning it
  into a message is only tested.
- **The size.** A code has at most 49 characters.
- **A reference** is accepted exactly when it's 1 to 20 ASCII letters, digits, hyphens or slashes,
  apart from the spaces around it (src/reference.stet).
- **Reading a sheet** keeps every row after the heading, in order, with all its cells. Only blank rows,
  and blank cells at a row's end, are left out (src/sheet.stet). Which cells count as blank is only
  tested.
- **A sheet that's accepted** has no cell with a comma after a line break, even in its heading. One
  that's refused for that has such a cell, and no fault in its quotes (src/sheet.stet).
- **Each family gets one row,** in order, with its reference as written. The row has the code or the
  ranks that `encode` or `decode` would give that family (src/intake.stet). Writing the rows out as CSV
  is only tested.
- **A row is counted as a problem,** and gets no code or ranks, exactly when its reference is malformed
  or repeated, `decode-all` finds anything but one code, or `encode` or `decode` would fail
  (src/intake.stet). The reason that the row shows is only tested.
- **A command that succeeds** prints just the code, ranking or rows for what it read, and exits with 0
  (src/main.stet, as are the next two).
- **A forgotten reference.** With ranks on the command line, `encode` never succeeds if the reference
  looks like a listed school. No other well-formed reference is refused by `encode` or `decode`.
- **A command fails,** once its command line is understood, only if one of the steps above does, a row
  has a problem, or reading or writing fails. It then never exits with 0. A sheet with problem rows is
  still printed in full. After any other failure, standard output is empty, unless writing failed.

## Where the proofs stop

- The standard library decides what a line is, what counts as a space around a name, and which names
  differ only in case or in how an accent was typed. It also splits a sheet into rows and cells. The
  claims use the same functions as the code.
- One function, `look_key` in src/looks.stet, decides which names look alike or have nothing visible,
  for both the claims and the code. That it follows the rule in NOTES.md is only tested.
- The proofs are about runs that finish. The few `panic` calls, for cases that should be impossible, are
  checked at run time.
- They compare encoding and decoding in one build. A change to both, such as a new fingerprint, would
  keep them true and still spoil the codes on paper. Only tests guard against that.

## What's only tested

- Printed codes keep their meaning. The tests pin codes from lists in ASCII, with accents, with ß and
  in several other scripts. They also pin how each character is folded on its own, whether it's
  typed whole or in parts, and some bound codes.
- Which names look alike. The tests try every character, and drawn spellings of names that are close.
- Reading the command line, and which exit code each failure has.
- The messages, including the names and numbers that they show, and the place that's pointed out in
  a rejected code.
- A command reports a second `--family` first, then a malformed reference, then a bad list, then a
  reference that names a school, then a bad sheet or a missing name, and then any other problem.
- Which other sheets are refused, that the rest are accepted, which fault and line are given, and the
  headings that are printed.
- A padded sheet of 82 MB gets the answers of the unpadded one, in under 400 MB.
- The table above, which is what "too long" comes to.
- With the right reference and list, any two changed characters, which includes two that were swapped,
  get a code rejected, unless they only change its case, as in `2229-7q5n` for `2229-7Q5N`.
- A code is rejected with a different list. That isn't certain: about 1 wrong list in 800,000 passes
  the check, as does about 1 in 800,000 badly garbled codes. Either can then give a wrong ranking.
- Other wrong references are rejected. That isn't certain either. The tests count the pairs that pass
  for each other: about 1 in 800,000 or fewer in a run after one fixed prefix, 1 in 224,000 among A000
  to Z999, and 1 in 12,000 among A000 to A999 and P000 to P999. That 1 in 600 to 1 in 2,500
  one-character slips pass against the next reference in a run was measured, and one such slip is tested.
