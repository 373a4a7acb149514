# choices

Families rank the schools that they apply to, and may like several equally. This command turns a
family's ranking, ties included, into a short code that can be printed on a form and copied by hand.
Another office types the code in and gets the same ranking back. If one character was miscopied, the
code is rejected.

Build it with `stet build`, which writes tmp/main. The examples run from this folder.

## One family

Give `encode` the list of schools and then the ranks, best first, with `=` between tied schools. Give
`decode` the same list and the code. The last code below has a slip in it.

    $ tmp/main encode example/schools.txt "Oak Hill" "Riverside = Elm Park" "St Mary's, Kew"
    2ADV-J5F7
    $ tmp/main decode example/schools.txt 2ADV-J5F7
    Oak Hill
    Riverside = Elm Park
    St Mary's, Kew
    $ tmp/main decode example/schools.txt 2ADW-J5F7
    choices: code rejected: it was miscopied, or was made with a different reference or list of schools

If you give no ranks, `encode` reads them from standard input, one on each line. If a rank begins
with a hyphen, put `--` before the ranks.

That code is *plain*. With `--family`, a code is *bound* to the family's reference, so that it's
rejected if it's typed against another family's form. Nothing in a code shows that it's bound, so
offices have to agree on which kind they use.

    $ tmp/main encode example/schools.txt --family 2027/41 Riverside
    2229-7Q5N
    $ tmp/main decode example/schools.txt --family 2027/41 2229-7Q5N
    Riverside

## A sheet of families

A sheet is a UTF-8 CSV file whose first row is a heading that begins with `reference`. Each later row
has a family's reference, and then one rank in each cell for `encode-all`, or the code for
`decode-all`. With `--bound`, each code is bound to its row's reference.

    $ cat example/sheet.csv
    Reference,First,Second,Third
    2027/0041,Oak Hill,Riverside = Elm Park,"St Mary's, Kew"
    2027/41,Riverside
    $ tmp/main encode-all example/schools.txt example/sheet.csv --bound > tmp/codes.csv
    $ cat tmp/codes.csv
    reference,code,problem
    2027/0041,2ADV-K35R,
    2027/41,2229-7Q5N,
    $ tmp/main decode-all example/schools.txt tmp/codes.csv --bound
    reference,problem,rank 1,rank 2,rank 3
    2027/0041,,Oak Hill,Riverside = Elm Park,"St Mary's, Kew"
    2027/41,,Riverside,,

A row with a problem gets the reason in place of a code or ranks. The other rows go on, and standard
error counts the problems, as in `2 of 5 families`. A reference that's on several rows is a problem
on each of them.

A sheet of 100,000 families takes a second or two. Blank rows, and blank cells at a row's end, are
dropped, so 5,000 families padded to 16,384 columns need little more memory than their 82 MB file.

## What to watch for

The exit code is 1 for a refused ranking, a rejected code or a sheet in which some rows have
problems. It's 2 for a bad command line or reference, or for a list, sheet or input that can't be
used. It's 3 if the output couldn't be written.

### The list of schools

The list is a UTF-8 file with one name on each line. Both offices need the same names, in any order
or letter case. **Share one file,** and don't retype or paste it. Lists that differ in a space, an
apostrophe, a dash or an invisible character reject each other's codes. If a school is added, removed
or renamed, keep the old list for the old codes.

A name finds the school that it looks like, so letter case, extra spaces, curly apostrophes and the
like don't matter. NOTES.md has the exact rule. An ß is the same as ss. But I is always the capital
of i, so type the Turkish ı and İ as the list has them. Accents count, even on Greek capitals. Names
that differ by a joiner, a variation selector or a Cyrillic letter are two schools, even if they look
the same to you.

Encoding refuses a list in which two lines look alike, or a line has only invisible characters that
are ignored. Decoding still takes that list, so keep it for its old codes, and mend a copy for
new ones.

How many choices fit in a code depends only on the size of the list.

| Schools in the list | up to 29 | 100 | 500 | 1,000 | 10,000 |
|-|-|-|-|-|-|
| Most schools in a ranking | all | 23 | 17 | 16 | 12 |

### Typing a code

A code has up to 10 groups of 4 characters, and the last group is its check. It never has 0, 1, I,
L, O or U. Type it with its hyphens and no spaces, either all in capitals or all in small letters. A
mixture such as `2ADV-j5f7` is rejected.

If a code has only one letter, type that as a capital. `2229-3v96` is `2229-3V96` with one character
changed, so it's rejected like any other slip, and the letter is pointed out.

### References

A reference is 1 to 20 ASCII letters, digits, hyphens or slashes. Its case and the spaces around it
don't count, but leading zeros do. A second `--family` is refused, even with the same reference.

If you forget the reference, `--family` takes the first choice in its place. So when the ranks are on
the command line, `encode` refuses a reference that would find a school. A misspelled one-word school
still passes as a reference, and that choice is lost. If a family's reference really is a school's
name, give its ranks on standard input.

### What the check can miss

- About 1 badly garbled code in 800,000 passes, and can give a wrong ranking.
- So does about 1 wrong list in 800,000. Such a list passes the check for every code.
- A wrong reference passes about once in 800,000 on average, and a run of numbers after one fixed
  prefix does about as well or better. Other ways of numbering can do far worse. Among A000 to Z999,
  1 pair in 224,000 passes. Among A000 to A999 and P000 to P999, 1 pair in 12,000 does, such as A000
  and P342.
- **A slip is sure to be caught only with the right list and reference,** since two mistakes can
  cancel out. Against the next reference in a run, 1 in 600 to 1 in 2,500 one-character slips were
  seen to pass. The code for Riverside with 2027/43 is `2229-7QKV`, but `2227-7QKV` with 2027/44
  gives Oak Hill.

### Sheets

A sheet is refused, with no output, if it can't be read, lacks the heading, or has a stray or
unclosed quote. It's also refused if any cell has a comma after a line break (LF or CR), because two
stray quotes, such as ditto marks, make one such cell of all the rows between them. If a wrapped
heading is refused for this, take out its comma or its line break.

The mistakes below can't be caught, and the exit code may still be 0. Some of them lose whole rows,
so **check that there are as many rows as families.**

- Stray quotes pass if no comma follows a line break between them. With the lines `reference,"first`
  and `A1",Oak Hill`, A1 is part of the heading. With `A1,"Oak Hill` and `",Elm Park`, A1 gets both
  schools.
- A heading's later cells aren't read, so `encode-all` takes every column after the reference as a
  rank, from left to right.
- A sheet that's cut short at the end of a name looks whole.
- U+0085 and U+2028 don't end a row, so a sheet whose lines end in them is one long heading.

**In a spreadsheet, import every column as text.** Otherwise it may drop a reference's leading zeros,
turn it into a date or run it as a formula.

## What's proved

`stet prove` shows that these hold for every input, with plain and bound codes alike.

- **The ranking comes back.** With the same list and reference, a code gives every school that was
  written, in the same order and with the same ties. A text gives a ranking only if it's that
  ranking's own code, in capitals or small letters.
- **A slip is caught.** With the same list and reference, a code is rejected if any one character is
  changed, dropped or added. That holds in small letters too, unless the slip gives the printed code.
- **Small letters** get the answer that their capitals do, apart from the lone letter above. A
  mixture is rejected, and no new code has a small letter.
- **A mixed-up reference is caught,** if the code and the list are right. A plain code is rejected
  with any reference, and a bound one with none. So is a bound code whose reference has one character
  changed, two neighbours swapped, or one dropped or added at either end.
- **A code fits the form.** It has at most 49 characters. A bound code is made for the same rankings
  as a plain one, and has the same form and length.
- **A ranking is refused** exactly when it lacks a name, is empty, names an unknown school, repeats
  one or is too long. The reason that's found is true. An unknown school comes before a repeat, and
  a repeat before the length.
- **Decoding** gives only the list's names, no line twice, and no ranking that's empty or too long.
  With a list that encoding accepts, it gives no ranking that would be refused.
- **A list is read whole,** and is refused exactly for the faults that this page and NOTES.md give,
  at the first line to blame. A name finds the school that it looks like, and never another.
- **A reference** is refused by `encode` and `decode` exactly when it's malformed, or when it finds a
  school and `encode` has ranks on the command line.
- **A sheet that's accepted** keeps every row and cell in order, apart from the blank ones that are
  dropped. None of its cells has a comma after a line break, and that reason is never given falsely.
- **Each family gets one row,** in order, with its reference as written and the answer of the single
  command. It's counted as a problem instead exactly when that command would fail, its reference is
  malformed or repeated, or `decode-all` finds anything but one code.
- **A command prints just its answer,** and exits with 0 only if it succeeds. Once its command line is
  understood, it fails only if something that it was given is refused, or it can't read or write. It
  then prints nothing, unless it's a sheet with problem rows or the writing failed.

The proofs are about runs that finish, and the few cases that should be impossible are checked at run
time. They trust the standard library on lines, spaces, letter case, accents and CSV.

## What's only tested

`stet test --scripts` checks these on examples and on generated inputs.

- Printed codes keep their meaning. The proofs compare encoding and decoding in one build, so a change
  to both could keep them true and still spoil the codes on paper. The tests pin plain and bound
  codes, lists in several scripts, and how every character is folded.
- Names look alike as NOTES.md says. The code and the proofs share one function for that, `look_key`.
- With the right list and reference, any two changed or swapped characters get a code rejected, unless
  they only change its case, as in `2229-7q5n`.
- Other wrong lists and references are rejected, apart from the rare ones above. The tests count the
  pairs of references. The odds of a slip against the next reference were measured, and one is tested.
- The table above gives what "too long" comes to.
- The command line is read correctly, and each failure has the right exit code and message. Of
  problems in different inputs, the right one is reported first.
- The right cells count as blank, and the right sheets are refused at the right line. The headings,
  rows and reasons are written out correctly as CSV.
- The padded sheet above gets the answers of the unpadded one, in under 400 MB.
