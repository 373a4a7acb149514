# choices

Turns a family's ranked school choices, ties included, into a short code that can be copied by
hand, and turns the code back into the ranking.

Build it with `stet build`, which writes tmp/main. Then:

    $ tmp/main encode example/schools.txt "Oak Hill" "Riverside = Elm Park" "St Mary's, Kew"
    2ADV-J5F7
    $ tmp/main decode example/schools.txt 2ADV-J5F7
    Oak Hill
    Riverside = Elm Park
    St Mary's, Kew
    $ tmp/main decode example/schools.txt 2ADW-J5F7
    choices: code rejected: it was miscopied, or was made with a different list of schools

- **The list of schools** is a UTF-8 file with one name on each line. Both offices need the same
  names, in any order. If a school is added, removed or renamed, keep the old list for the old codes.
- **A ranking** is one argument for each rank, best first, with `=` between tied schools. With no
  such arguments, it's read from standard input, one rank on each line, as `decode` prints it.
  Letter case doesn't matter in a name.
- **A code** is up to 10 groups of 4 characters, and its last group is the check. It never has 0, 1,
  I, L, O or U. Type it exactly, with its capitals and hyphens.
- **The exit code** is 1 for a refused ranking or a rejected code, 2 for a bad command line or a
  list or input that can't be used, and 3 if the output couldn't be written.

A longer list leaves room for fewer choices:

| Schools in the list | up to 29 | 100 | 500 | 1,000 | 10,000 |
|-|-|-|-|-|-|
| Most schools in a ranking | all | 23 | 17 | 16 | 12 |

## What's proved

These hold for every list and ranking, once they've been read into names and ties. Two names count
as the same if Unicode's rules for case and accents, from the standard library, say so.

- A code that `encode` made is never rejected with the same list, and decodes to every school, in the
  same order and with the same ties.
- That code with any one character changed, dropped or added is rejected.
- A ranking is refused exactly when it's empty, begins with a tie, names an unknown school, repeats
  one or is too long. Decoding never gives such a ranking.
- A code has at most 49 characters.

The claims are in src/codec.stet. They're about runs that finish: the few `panic` calls, for cases
that should be impossible, are checked at run time.

## What's only tested

- Reading the list, reading and printing a ranking's text, the messages and the exit codes.
- The table above, and that the list's order and case don't matter.
- Any two changed characters, which includes two that were swapped, get a code rejected.
- A code is rejected with a different list. That isn't certain: about 1 wrong list in 800,000 passes
  the check, as does about 1 in 800,000 badly garbled codes.
