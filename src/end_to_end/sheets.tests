// The commands that take a sheet of families.
import csv
import shlex
import server/scenarios { CommandResult, run_command, write_file }
import ../main { bad_list, bad_sheet, foreign_at, run_sheet, stopped, with_tool }
import ../messages

fn with_problems(count: Str, lines: [Text]) -> CommandResult {
  CommandResult {
    ..stopped(1, "problems were found: {count} families"),
    stdout: lines.join("\n") + "\n",
  }
}

// References with the same `key` are the same one, and those with none are malformed.
table DrawnReference | text: Str   | key: Str {
  small              | "a1"        | "A1"
  padded             | " A1\u{a0}" | "A1"
  zero               | "A01"       | "A01"
  slashed            | "2027/41"   | "2027/41"
  hyphen             | "-b"        | "-B"
  heading            | "reference" | "REFERENCE"
  missing            | ""          | ""
  broken             | "A,\"\n1"   | ""
}

table DrawnRank | text: Str {
  oak           | "oak hill"
  ash           | " Ashgrove Academy\n"
  tied          | "Riverside=Elm Park"
  comma         | "St Mary\u{2019}s, Kew"
  blank         | " "
  two_lines     | "Elm Park\nOak Hill\u{1b}"
}

data DrawnFamily { reference: DrawnReference, ranks: List<DrawnRank>, last: DrawnRank }
  where ranks.size <= 2 and last is not :blank

type DrawnSheet = List<DrawnFamily> where it.size <= 6

fn DrawnFamily.cells(self) -> List<Text> { (@ranks + [@last]).map(rank => "{rank.text}") }

test "a sheet from a spreadsheet gets a code for each family" with scenarios {
  text = "\u{feff}Reference,First,Second,Third\r\n"
    + "2027/0041,Oak Hill,Riverside = Elm Park,\"St Mary\u{2019}s, Kew\"\r\n"
    + ",,,\r\n2027/41,riverside,,\r\nb-7,Elm\u{a0}Park,Oak Hill"
  with_tool(() => {
    expect run_sheet("encode-all", text).stdout
      == "reference,code,problem\n2027/0041,2ADV-J5F7,\n2027/41,2229-W9X8,\nb-7,223A-WCCK,\n"
    expect run_sheet(
      "encode-all --bound",
      text.replace("b-7,Elm\u{a0}Park,Oak Hill", " b-7 ,Riverside"),
    )
      == CommandResult {
        stdout: "reference,code,problem\n2027/0041,2ADV-K35R,\n2027/41,2229-7Q5N,\n b-7 ,2229-CXH5,\n",
      }

    expect run_sheet("encode-all", "reference\n")
      == CommandResult { stdout: "reference,code,problem\n" }
  })
}

// README.md warns of this.
test "ranks are read from left to right, whatever the heading calls them" with scenarios {
  text = "Reference,Second,First\r\n,,,,,\r\nA1,Riverside,Oak Hill,,,\r\n\r\n"
    + "a2,Elm Park = Ashgrove Academy, ,\"\"\r\nRiverside,Oak Hill"
  with_tool(() => {
    expect run_sheet("encode-all --bound", text) == CommandResult {
      stdout: "reference,code,problem\nA1,224R-3ZEK,\na2,2237-3W2T,\nRiverside,2227-AN8J,\n",
    }
  })
}

// README.md warns of this.
test "U+0085 and U+2028 don't end a row, so a sheet can be one long heading" with scenarios {
  end = each("\u{85}", "\u{2028}")
  with_tool(() => {
    expect run_sheet("encode-all", "reference,first{end}A1,Riverside{end}")
      == CommandResult { stdout: "reference,code,problem\n" }
  })
}

test "a row with a problem gets no code, and the others go on" with scenarios {
  text = "reference,1,2,3\nA1,Oak Hll,Elm Park\nA2,Oak Hill,,Elm Park\nA3,Elm Park,Oak Hill\n"
    + "A4,Riverside\nA5,Oak Hill,Elm Park = oak hill\nA6,,,\na4,Nowhere\n,Riverside\nA 9,Riverside\n"
  with_tool(() => {
    expect run_sheet("encode-all", text) == with_problems("8 of 9", [
      "reference,code,problem",
      `A1,,"""Oak Hll"" isn't in the list of schools"`,
      "A2,,a school's name is missing in rank 2",
      "A3,223A-WCCK,",
      "A4,,the reference is on more than one row",
      `A5,,"""Oak Hill"" is named more than once"`,
      "A6,,it names no school",
      "a4,,the reference is on more than one row",
      ",,the reference is missing or malformed",
      "A 9,,the reference is missing or malformed",
    ])
  })
}

test "a sheet that can't be used gets no output" with scenarios {
  command = each("encode-all", "decode-all")
  with_tool(() => {
    expect run_command("{command} list x") == bad_sheet(`"x": no such file or folder`)
    expect run_sheet(command, concat(["reference\nA1,", [0xff]]))
      == bad_sheet(`"sheet": it isn't UTF-8 text`)
    expect run_sheet(command, "A1,Oak Hill,Elm Park\nA2,Riverside\n")
      == bad_sheet(`its first row should be a heading whose first cell is "reference"`)
    expect run_sheet(
      command,
      "reference,1,2\nA1,Oak Hill\nA2,\"St Mary's, Kew,Elm Park\nA3,Riverside\n",
    ) == bad_sheet("the cell that begins on line 3 has an unclosed quote")
    expect run_sheet(command, "reference\nA1,\"Oak Hill\nA2,\"Riverside\"\n")
      == bad_sheet("the cell that begins on line 2 has a stray or unclosed quote")
    expect run_sheet(command, "reference\rA1,Riverside\r")
      == bad_sheet("line 1 has a CR with no LF after it")
    write_file("list", "")
    expect run_command("{command} list x") == bad_list("it names no school")
  })
}

test "two stray quotes can't swallow the families between them" with scenarios {
  command = each("encode-all", "decode-all")
  (text, line) = each(
    (
      "reference,first,second\nA1,Oak Hill,Elm Park\nA2,Riverside,\"\nA3,Elm Park\n"
        + "A4,Oak Hill,\"\nA5,Riverside\n",
      3,
    ),
    ("reference,first,\"\nA1,Oak Hill,Elm Park\nA2,Riverside,\"\nA3,Elm Park\n", 1),
    ("reference,\"code\r\nas printed\"\r\nA1,2229-W9X8\r\nA2,\"\r\nA3,223A-WCCK\r\nA4,\"\r\n", 4),
  )
  with_tool(() => {
    expect run_sheet(command, text) == bad_sheet(
      "the cell that begins on line {line} has a comma after a line break, "
        + "so stray quotes may have joined several rows"
    )
  })
}

test "a cell may have a line break with no comma after it" with scenarios {
  text = "reference,\"First\nchoice\",\"Second, if any\n(optional)\"\n"
    + "A1,\"St Mary's, Kew\n\",Riverside\nRiverside,Elm Park,Oak Hill\n"
  with_tool(() => {
    expect run_sheet("encode-all", text)
      == CommandResult { stdout: "reference,code,problem\nA1,225J-WHQH,\nRiverside,223A-WCCK,\n" }
  })
}

test "a sheet of codes gets a ranking or a problem for each family" with scenarios {
  text = "reference,code,problem\nA1,2229-W9X8,\nA2,2ADV-J5F7,\nA3,2ADW-J5F7,\nA4,2229-W9X8 ,\n"
    + "A5,,it names no school\nA6,2ADV,J5F7\n"
  with_tool(() => {
    expect run_sheet("decode-all", text) == with_problems("4 of 6", [
      "reference,problem,rank 1,rank 2,rank 3",
      "A1,,Riverside,,",
      `A2,,Oak Hill,Riverside = Elm Park,"St Mary's, Kew"`,
      `A3,"it was miscopied, or was made with a different reference or list of schools",,,`,
      `A4,"character 10 can't be in a code, which has only capitals, digits and hyphens, `
        + `and never 0, 1, I, L, O or U",,,`,
      "A5,the row should have one code and nothing after it,,,",
      "A6,the row should have one code and nothing after it,,,",
    ])
    expect run_sheet("decode-all", "reference") == CommandResult { stdout: "reference,problem\n" }
  })
}

test "a row's first problem is the one that's given" with scenarios {
  with_tool(() => {
    expect run_sheet("decode-all", "reference\nA_1,x,y\nA_1\nb1,x,y\n B1,2229-W9X8\nB01\n")
      == with_problems("5 of 5", [
        "reference,problem",
        "A_1,the reference is missing or malformed",
        "A_1,the reference is missing or malformed",
        "b1,the reference is on more than one row",
        " B1,the reference is on more than one row",
        "B01,the row should have one code and nothing after it",
      ])
  })
}

test "a good code isn't decoded if its row's reference is repeated or malformed" with scenarios {
  text = "reference,code\nA1,2ADV-J5F7\n a1 ,2229-W9X8\nA 3,223A-WCCK\nA4\n"
  with_tool(() => {
    expect run_sheet("decode-all", text) == with_problems("4 of 4", [
      "reference,problem",
      "A1,the reference is on more than one row",
      " a1 ,the reference is on more than one row",
      "A 3,the reference is missing or malformed",
      "A4,the row should have one code and nothing after it",
    ])
  })
}

test "a bound sheet rejects plain codes, and codes on the wrong row" with scenarios {
  mismatch = "\"{messages.mismatch}\""
  with_tool(() => {
    expect run_sheet("decode-all --bound", "reference,code\nA1,2ADV-J5F7\n0,2229-W9X8\n")
      == with_problems("2 of 2", ["reference,problem", "A1,{mismatch}", "0,{mismatch}"])
    expect run_sheet("decode-all --bound", "reference,code\nA1,2229-3SH4\nA2,2229-3SH4\n")
      == with_problems("1 of 2", ["reference,problem,rank 1", "A1,,Riverside", "A2,{mismatch},"])
  })
}

test "--bound may be repeated, since that loses nothing" with scenarios {
  with_tool(() => {
    expect run_sheet("encode-all --bound --bound", "reference\nA1,Riverside\n")
      == CommandResult { stdout: "reference,code,problem\nA1,2229-3SH4,\n" }
  })
}

test "each code in a sheet may be in capitals or in small letters" with scenarios {
  text = "reference,code\nA1,223a-wcck\nA2,2ADV-J5F7\nA3,2229-w9x8\nA4,223a-WCCK\nA5,223awcck\n"
    + "A6,223a-wcck \n"
  with_tool(() => {
    expect run_sheet("decode-all", text) == with_problems("3 of 6", [
      "reference,problem,rank 1,rank 2,rank 3",
      "A1,,Elm Park,Oak Hill,",
      `A2,,Oak Hill,Riverside = Elm Park,"St Mary's, Kew"`,
      "A3,,Riverside,,",
      "A4,\"{foreign_at(4)}\",,,",
      `A5,"group 1 should have 4 characters, with one hyphen between groups",,,`,
      "A6,\"{foreign_at(10)}\",,,",
    ])
  })
}

test "a bound sheet may have its codes in small letters" with scenarios {
  text = "reference,code\n2027/0041,2adv-k35r\n2027/41,2229-7q5n\n2027/42,2229-7q5n\n"
  with_tool(() => {
    expect run_sheet("decode-all --bound", text) == with_problems("1 of 3", [
      "reference,problem,rank 1,rank 2,rank 3",
      `2027/0041,,Oak Hill,Riverside = Elm Park,"St Mary's, Kew"`,
      "2027/41,,Riverside,,",
      "2027/42,\"{messages.mismatch}\",,,",
    ])
    expect run_sheet("decode-all --bound", "reference,code\nA8,2229-3v96\n")
      == with_problems("1 of 1", ["reference,problem", "A8,\"{foreign_at(7)}\""])
  })
}

test "each sheet command takes the lists that its single command does" with scenarios {
  text = "reference,code\nA1,22AM-FCPQ\n"
  with_tool(() => {
    write_file("list", "Elm Park\nOak Hill\n\nRiverside\nOak\u{a0}Hill\n")
    expect run_sheet("encode-all", text) == bad_list("lines 2 and 5 name the same school")
    expect run_sheet("decode-all", text) == CommandResult {
      stdout: "reference,problem,rank 1,rank 2\nA1,,Oak Hill,Elm Park = Oak\u{a0}Hill\n",
    }
  })
}

test "every family in a sheet gets what the single commands give it" (
  families: DrawnSheet,
  is_bound: Bool,
) with scenarios {
  var text = "reference\n"
  for family in families {
    csv.add_exact_row(edit text, ["{family.reference.text}"] + family.cells(), ',')
  }

  flag = if is_bound { "--bound" } else { "" }
  with_tool(() => {
    encoded = run_sheet("encode-all {flag}", text)
    decoded = run_sheet("decode-all {flag}", encoded.stdout)
    codes = csv.rows(encoded.stdout, ',')
    rankings = csv.rows(decoded.stdout, ',')
    expect codes.size == families.size + 1

    var problem_count = 0
    for at, family in families {
      written = "{family.reference.text}"
      option = if is_bound { "--family '{written}'" } else { "" }
      single = run_command("encode list {option} -- {shlex.join(family.cells())}")
      problem = if family.reference.key == "" {
        "the reference is missing or malformed"
      } else if families.count(other => other.reference.key == family.reference.key) > 1 {
        "the reference is on more than one row"
      } else {
        "{single.stderr.trim_prefix("choices: ranking refused: ").trim()}"
      }

      row = rankings[at + 1]
      expect row[0] == written and row.size == rankings[0].size
      if problem == "" {
        code = "{single.stdout.trim()}"
        expect codes[at + 1] == [written, code, ""] and row[1] == ""
        expect row[2..].join("\n").trim()
          == run_command("decode list {option} {code}").stdout.trim()
      } else {
        problem_count += 1
        expect codes[at + 1] == [written, "", problem]
        expect row[1] != "" and row[2..].all(rank => rank == "")
      }
    }

    for outcome in [encoded, decoded] {
      expect outcome.exit_code == min(problem_count, 1)
      expect outcome.stderr.contains(" {problem_count} of {families.size} ") == (problem_count > 0)
    }
  })
}
