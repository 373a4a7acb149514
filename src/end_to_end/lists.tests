// The list of schools: which ones can be used, and which count as the same.
import unicode
import server/scenarios { CommandResult, run_command, write_file }
import ../main { bad_list, example, rejected, school_list, stopped, with_tool }
import ../messages
import ../schools { Schools }

// These were worked out by a separate program. Each list has names that another way of folding
// case, composing accents or sorting would merge, reorder or fingerprint differently.
data PrintedCode { ranks: Text, code: Text }

const codes_beyond_ascii: List<PrintedCode> = [
  PrintedCode {
    ranks: "Ecole Verte\nÉcole Verte = Åsa skola\nZénith\nTrường Việt\n",
    code: "32QJ-NMNM",
  },
  PrintedCode {
    ranks: "Grosz Schule\nGroße Schule = WEIẞE ROSE\nGrost Schule\n",
    code: "268Q-9JM8",
  },
  PrintedCode { ranks: "ΟΔΟΣ\nΣχολή Αθηνάς = Ёлка\nШкола № 5\n", code: "236Z-EC5E" },
  PrintedCode { ranks: "IŞIK\nIşık = Ipek\nİpek\n", code: "24X9-THV6" },
  PrintedCode { ranks: "서울고\n東京学園 = विद्यालय\nمدرسة النور\n", code: "286V-6T73" },
  PrintedCode { ranks: "Oak\nＯａｋ = Oak\u{a0}Hill\n𠮷田\nﬁeld\n", code: "4248-BH63" },
]

test "codes keep their meaning with accents, ß and other scripts, however the list was typed"
    with scenarios {
  with_tool(() => {
    for printed in codes_beyond_ascii {
      for ranks in [printed.ranks, unicode.nfd(printed.ranks), unicode.lower(printed.ranks)] {
        write_file("names", ranks.replace(" = ", "\n"))
        expect run_command("encode names", input: printed.ranks)
          == CommandResult { stdout: "{printed.code}\n" }
        expect run_command("decode names {printed.code}") == CommandResult { stdout: ranks }
      }
    }
  })
}

test "an old code that names two spellings of a school keeps its meaning" with scenarios {
  printed = "Oak\nＯａｋ = Oak\u{a0}Hill\n𠮷田\nOak Hill\nﬁeld\n"
  with_tool(() => {
    for ranks in [printed, unicode.nfd(printed), unicode.lower(printed)] {
      write_file("names", ranks.replace(" = ", "\n"))
      expect run_command("encode names", input: printed)
        == bad_list("lines 3 and 5 name the same school")
      expect run_command("decode names 2223-QGXN-Q6P2") == CommandResult { stdout: ranks }
    }
  })
}

test "the other office's list may be in another order, but must have the same schools"
    with scenarios {
  with_tool(() => {
    write_file("reordered", school_list.lines().reversed().join("\r\n"))
    expect run_command("decode reordered 2ADV-J5F7") == CommandResult { stdout: example }
    write_file("renamed", school_list.replace("Oak Hill", "Oak Lane"))
    expect run_command("decode renamed 2ADV-J5F7") == rejected(messages.mismatch)
  })
}

test "a bound code comes back as the other office's list spells it" with scenarios {
  with_tool(() => {
    write_file(
      "x",
      "st mary's, kew\r\nRIVERSIDE\r\n\r\n  Oak Hill\r\nelm park\r\nAshgrove Academy\r\n",
    )
    expect run_command("decode x --family 2027/0041 2ADV-K35R")
      == CommandResult { stdout: "Oak Hill\nRIVERSIDE = elm park\nst mary's, kew\n" }
  })
}

// README.md warns of this. The added school was found by a search.
test "a wrong list that passes the check passes it for every code" with scenarios {
  with_tool(() => {
    write_file("wrong", school_list + "Academy 2222292\n")
    expect Schools.parse(school_list + "Academy 2222292\n").fingerprint
      == Schools.parse(school_list).fingerprint
    expect run_command("decode list 2229-W9X8") == CommandResult { stdout: "Riverside\n" }
    expect run_command("decode wrong 2229-W9X8") == CommandResult { stdout: "Oak Hill\n" }
  })
}

test "a list or an input that can't be used" with scenarios {
  with_tool(() => {
    expect run_command("encode x Oak") == bad_list(`"x": no such file or folder`)
    write_file("x", "")
    expect run_command("encode x Oak") == bad_list("it names no school")
    write_file("x", "Oak\nElm\nOAK\n")
    expect run_command("encode x Oak") == bad_list("lines 1 and 3 name the same school")
    write_file("x", "Oak\nA=B\n")
    expect run_command("encode x Oak")
      == bad_list("line 2 has an =, which is kept for marking ties")
    write_file("x", "Oak\t12\n")
    expect run_command("encode x Oak")
      == bad_list("line 1 has a tab or another invisible character")
    expect run_command("encode list", input: [0xff])
      == stopped(2, "can't read the ranking: it isn't UTF-8 text")
  })
}

test "a refused list is blamed on the right lines, and blank ones count" with scenarios {
  command = each("encode x 'Oak Hill'", "decode x 2ADV-J5F7")
  with_tool(() => {
    write_file("x", "Elm Park\n\nOak Hill\nRiverside\nOAK HILL\n")
    expect run_command(command) == bad_list("lines 3 and 5 name the same school")
    write_file("x", "Oak Hill\n\nElm Park\nRiver\tside\n")
    expect run_command(command) == bad_list("line 4 has a tab or another invisible character")
  })
}

test "a list that has a school in two spellings gets no new codes, and keeps its old ones"
    with scenarios {
  with_tool(() => {
    write_file("x", "Elm Park\nOak Hill\n\nRiverside\nOak\u{a0}Hill\n")
    twice = bad_list("lines 2 and 5 name the same school")
    expect run_command("encode x 'Oak Hill' 'Oak\u{a0}Hill'") == twice
    expect run_command("encode x {each("Riverside", "Yew", "=", "")}", input: [0xff]) == twice
    expect run_command("decode x 22AM-FCPQ")
      == CommandResult { stdout: "Oak Hill\nElm Park = Oak\u{a0}Hill\n" }
  })
}

test "a list with an invisible school gets no new codes, and keeps its old ones" with scenarios {
  with_tool(() => {
    write_file("x", "Oak Hill\nElm Park\n\u{200b}\nRiverside\n")
    expect run_command("encode x 'Oak Hill'")
      == bad_list("line 3 has a tab or another invisible character")
    expect run_command("decode x 2236-A3TV") == CommandResult { stdout: "Oak Hill\n\u{200b}\n" }
  })
}

// README.md warns of this.
test "names that differ by a joiner, a variation selector or a Cyrillic letter are two schools"
    with scenarios {
  with_tool(() => {
    write_file("x", "Oak Hill\n\u{41e}ak Hill\nOak Hill\u{fe0f}\nOak Hill\u{200d}\n")
    expect run_command("encode x '\u{41e}ak Hill' 'Oak Hill\u{200d} = Oak Hill' 'Oak Hill\u{fe0f}'")
      == CommandResult { stdout: "27YZ-4CQB\n" }
  })
}
