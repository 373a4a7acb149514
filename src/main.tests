// These tests run the real main on a simulated machine.
import csv
import shlex
import unicode
import server/scenarios { CommandResult, run_command, write_file }
import ./looks { look_key }
import ./samples { Typed, typed_ranks }

const school_list = "Ashgrove Academy\nElm Park\nOak Hill\nRiverside\nSt Mary's, Kew\n"
const example = "Oak Hill\nRiverside = Elm Park\nSt Mary's, Kew\n"

fn with_tool(scene: fn()) {
  scenarios.run(main, autostart: false, files: [("list", school_list)], scene)
}

fn numbered_lines(count: Int) -> Text {
  List.filled_by(count, number => "School {number}\n").join("")
}

fn stopped(exit_code: Int, message: Str) -> CommandResult {
  CommandResult { exit_code, stderr: "choices: {message}\n" }
}

fn refused(reason: Str) -> CommandResult { stopped(1, "ranking refused: {reason}") }
fn rejected(reason: Str) -> CommandResult { stopped(1, "code rejected: {reason}") }
fn bad_list(reason: Str) -> CommandResult { stopped(2, "can't use the list of schools: {reason}") }

// The codes in these tests were worked out by a separate program. Codes like them are on paper, so
// they mustn't change.
test "a ranking becomes a code, and the code becomes the ranking" with scenarios {
  with_tool(() => {
    printed = CommandResult { stdout: "2ADV-J5F7\n" }
    expect run_command(`encode list "oak hill" Riverside="Elm Park" "St Mary's, Kew"`) == printed
    expect run_command("encode list", input: example) == printed
    expect run_command("decode list 2ADV-J5F7") == CommandResult { stdout: example }
  })
}

// These were worked out by a separate program too. Each list has names that another way of folding
// case, composing accents or sorting would merge, reorder or fingerprint differently.
data PrintedCode { ranks: Text, code: Text }

const codes_beyond_ascii: List<PrintedCode> = [
  PrintedCode {
    ranks: "Ecole Verte\nÉcole Verte = Åsa skola\nZénith\nTrường Việt\n",
    code: "32QJ-NMNM",
  },
  PrintedCode {
    ranks: "Grosz Schule\nGroße Schule = WEIẞE ROSE\nGrost Schule\n",
    code: "268Q-9JM8",
  },
  PrintedCode { ranks: "ΟΔΟΣ\nΣχολή Αθηνάς = Ёлка\nШкола № 5\n", code: "236Z-EC5E" },
  PrintedCode { ranks: "IŞIK\nIşık = Ipek\nİpek\n", code: "24X9-THV6" },
  PrintedCode { ranks: "서울고\n東京学園 = विद्यालय\nمدرسة النور\n", code: "286V-6T73" },
  PrintedCode { ranks: "Oak\nＯａｋ = Oak\u{a0}Hill\n𠮷田\nﬁeld\n", code: "4248-BH63" },
]

test "codes keep their meaning with accents, ß and other scripts, however the list was typed"
    with scenarios {
  with_tool(() => {
    for printed in codes_beyond_ascii {
      for ranks in [printed.ranks, unicode.nfd(printed.ranks), unicode.lower(printed.ranks)] {
        write_file("names", ranks.replace(" = ", "\n"))
        expect run_command("encode names", input: printed.ranks)
          == CommandResult { stdout: "{printed.code}\n" }
        expect run_command("decode names {printed.code}") == CommandResult { stdout: ranks }
      }
    }
  })
}

test "an old code that names two spellings of a school keeps its meaning" with scenarios {
  printed = "Oak\nＯａｋ = Oak\u{a0}Hill\n𠮷田\nOak Hill\nﬁeld\n"
  with_tool(() => {
    for ranks in [printed, unicode.nfd(printed), unicode.lower(printed)] {
      write_file("names", ranks.replace(" = ", "\n"))
      expect run_command("encode names", input: printed)
        == bad_list("lines 3 and 5 name the same school")
      expect run_command("decode names 2223-QGXN-Q6P2") == CommandResult { stdout: ranks }
    }
  })
}

// A code holds every school of a list this short.
type TypedRanking = List<Typed> where 1 <= it.size <= 20

test "awkward names come back at another office, from arguments or from input" (typed: TypedRanking)
    with scenarios {
  var names = Map<Text, Text>(), repeated: Text? = none, expected = ""
  for at, school in typed {
    name = school.name.text()
    if names.get(look_key(name)) is some(listed) { repeated = repeated else copy listed }
    _ = names.get_or_insert(look_key(name), name)
    expected.add(if at == 0 { name } else if school.is_tied { " = {name}" } else { "\n{name}" })
  }

  with_tool(() => {
    write_file("here", names.values().join("\n"))
    write_file("there", names.values().reversed().join("\r\n"))
    ranks = typed_ranks(typed)
    encoded = run_command("encode here", input: ranks.join("\n"))
    expect run_command("encode here -- {shlex.join(ranks)}") == encoded
    if repeated is some(name) {
      expect encoded == refused("\"{name}\" is named more than once")
    } else {
      expect run_command("decode there {encoded.stdout.trim()}")
        == CommandResult { stdout: "{expected}\n" }
    }
  })
}

test "the longest ranking is encoded, and one more school is refused" with scenarios {
  with_tool(() => {
    write_file("long", numbered_lines(100))
    longest = "24VH-AC5S-F92C-4B2X-T4EX-X2Y9-Z4WR-B22K-34Y9-2EWD"
    expect run_command("encode long", input: numbered_lines(23))
      == CommandResult { stdout: "{longest}\n" }
    expect run_command("decode long {longest}") == CommandResult { stdout: numbered_lines(23) }
    expect run_command("encode long", input: numbered_lines(24))
      == refused("it's too long: it names 24 schools, and with this list a code holds at most 23")
  })
}

test "a code holds every school of a list of 29, but not of 30" with scenarios {
  names = List.filled_by(30, at => "School {at + 1}")
  ranks = ["School 9 = School 8"] + names[9..29].reversed() + names[..7].reversed()
  with_tool(() => {
    write_file("long", names[..29].join("\n"))
    expect run_command("encode long --family 2027/7", input: ranks.join("\n"))
      == CommandResult { stdout: "2FBY-937K-9MQQ-G3H7-CSVP-CX6R-YEAZ-G3KK-X8SM-G4DW\n" }
    write_file("long", names.join("\n"))
    expect run_command("encode long", input: names.join("\n"))
      == refused("it's too long: it names 30 schools, and with this list a code holds at most 29")
  })
}

test "a refused ranking gets its reason, and no code" with scenarios {
  with_tool(() => {
    expect run_command("encode list Riverside Yew") == refused(`"Yew" isn't in the list of schools`)
    expect run_command("encode list OakHill") == refused(`"OakHill" isn't in the list of schools`)
    expect run_command("encode list Riverside 'Elm Park = riverside'")
      == refused(`"Riverside" is named more than once`)
    expect run_command("encode list Riverside ''")
      == refused("a school's name is missing in rank 2")
    expect run_command("encode list", input: "\n") == refused("it names no school")
  })
}

test "only the first problem is reported" with scenarios {
  with_tool(() => {
    write_file("long", numbered_lines(100))
    too_long = numbered_lines(24)
    repeats = too_long + "school 9\nSchool 2\n"
    unknown = repeats + "yew\nAsh\n"
    missing = unknown + "\nSchool 50 =\n=\n"
    expect run_command("encode long", input: repeats)
      == refused(`"School 9" is named more than once`)
    expect run_command("encode long", input: unknown)
      == refused(`"yew" isn't in the list of schools`)
    expect run_command("encode long", input: missing)
      == refused("a school's name is missing in rank 29")
    expect run_command("encode x", input: missing) == bad_list(`"x": no such file or folder`)
  })
}

test "a rejected code gets its reason, and no ranking" with scenarios {
  with_tool(() => {
    expect run_command("decode list 2AXV-J5F7") == rejected(messages.mismatch)
    expect run_command("decode list 2ADV-J5F")
      == rejected("group 2 should have 4 characters, with one hyphen between groups")
    expect run_command("decode list -2ADV-J5F7")
      == rejected("group 1 should have 4 characters, with one hyphen between groups")
    foreign = "can't be in a code, which has only capitals, digits and hyphens, "
      + "and never 0, 1, I, L, O or U"
    expect run_command("decode list OADV-J5F7") == rejected("character 1 {foreign}")
    expect run_command("decode list 2ADV J5F7") == rejected("character 5 {foreign}")
  })
}

// The proof about slips begins after the shell and the command line's parser have had their turn.
test "any slip in a code that's typed without quotes gets the code rejected" with scenarios {
  original = "2ADV-J5F7"
  added = each("", " ", "\t", "-", "=", "h", "7", "É")
  with_tool(() => {
    for at in 0..=original.size {
      for end in at..=min(at + 1, original.size) {
        copied = "{original[..at]}{added}{original[end..]}"
        outcome = run_command("decode list {copied}")

        // The shell never passes on a space that's before or after the code.
        if copied.trim() == original {
          expect outcome == CommandResult { stdout: example }
        } else {
          expect outcome.exit_code == 1 and outcome.stdout == ""
          expect outcome.stderr.starts_with("choices: code rejected: ")
        }
      }
    }
  })
}

fn foreign_at(position: Int) -> Text { messages.misspelling(:foreign_character(position)) }

test "a code in small letters gives the ranking that its capitals give" with scenarios {
  with_tool(() => {
    expect run_command("decode list 2adv-j5f7") == CommandResult { stdout: example }
    expect run_command("decode list --family b-7 2adv-2s34") == CommandResult { stdout: example }
  })
}

test "a code in small letters is rejected for the reason that its capitals are" with scenarios {
  (typed, reason) = each(
    ("2adw-j5f7", "{messages.mismatch}"),
    ("2adv-2s34", "{messages.mismatch}"),
    ("--family b-7 2adv-j5f7", "{messages.mismatch}"),
    ("2adv-j5fo", foreign_at(9)),
    ("2adv j5f7", foreign_at(5)),
    ("' 2adv-j5f7'", foreign_at(1)),
    ("'2adv-j5f7 '", foreign_at(10)),
    ("2advj5f7", messages.misspelling(:wrong_size(1))),
    ("2adv-j5f", messages.misspelling(:wrong_size(2))),
  )
  with_tool(() => {
    expect run_command("decode list {typed}") == rejected(reason)
    expect run_command("decode list {typed.upper_ascii().replace("--FAMILY", "--family")}")
      == rejected(reason)
  })
}

test "a code with both capitals and small letters is rejected" with scenarios {
  with_tool(() => {
    expect run_command("decode list 2ADV-j5f7") == rejected(foreign_at(6))
    expect run_command("decode list 2adv-J5F7") == rejected(foreign_at(2))
    expect run_command("decode list 2adv-j5fO") == rejected(foreign_at(2))
    expect run_command("decode list 2adv J5F7") == rejected(foreign_at(2))
  })
}

// The first is a long s, whose capital is S, and the second is the Kelvin sign.
test "no other character is read as a small letter or a capital" with scenarios {
  other = each("\u{17f}", "\u{212a}", "ｓ", "É")
  with_tool(() => {
    expect run_command("decode list --family b-7 2adv-2{other}34") == rejected(foreign_at(7))
  })
}

test "a code's only letter has to be a capital, since one changed character is a slip"
    with scenarios {
  with_tool(() => {
    expect run_command("decode list --family A8 2229-3V96")
      == CommandResult { stdout: "Riverside\n" }
    expect run_command("decode list --family A8 2229-3v96") == rejected(foreign_at(7))

    // These would be rejected in capitals too, so they get that reason.
    expect run_command("decode list --family A9 2229-3v96") == rejected(messages.mismatch)
    expect run_command("decode list --family A8 2229-3w96") == rejected(messages.mismatch)
    expect run_command("decode list --family A8 2229-3v90") == rejected(foreign_at(9))
  })
}

test "the other office's list may be in another order, but must have the same schools"
    with scenarios {
  with_tool(() => {
    write_file("reordered", school_list.lines().reversed().join("\r\n"))
    expect run_command("decode reordered 2ADV-J5F7") == CommandResult { stdout: example }
    write_file("renamed", school_list.replace("Oak Hill", "Oak Lane"))
    expect run_command("decode renamed 2ADV-J5F7") == rejected(messages.mismatch)
  })
}

test "a bound code comes back as the other office's list spells it" with scenarios {
  with_tool(() => {
    write_file(
      "x",
      "st mary's, kew\r\nRIVERSIDE\r\n\r\n  Oak Hill\r\nelm park\r\nAshgrove Academy\r\n",
    )
    expect run_command("decode x --family 2027/0041 2ADV-K35R")
      == CommandResult { stdout: "Oak Hill\nRIVERSIDE = elm park\nst mary's, kew\n" }
  })
}

// README.md warns of this. The added school was found by a search.
test "a wrong list that passes the check passes it for every code" with scenarios {
  with_tool(() => {
    write_file("wrong", school_list + "Academy 2222292\n")
    expect Schools.parse(school_list + "Academy 2222292\n").fingerprint
      == Schools.parse(school_list).fingerprint
    expect run_command("decode list 2229-W9X8") == CommandResult { stdout: "Riverside\n" }
    expect run_command("decode wrong 2229-W9X8") == CommandResult { stdout: "Oak Hill\n" }
  })
}

test "no code at all is a bad command line" with scenarios {
  with_tool(() => {
    expect run_command("decode list")
      == stopped(2, "too few arguments for SCHOOLS CODE...: expected at least 2 (see --help)")
  })
}

test "a list or an input that can't be used" with scenarios {
  with_tool(() => {
    expect run_command("encode x Oak") == bad_list(`"x": no such file or folder`)
    write_file("x", "")
    expect run_command("encode x Oak") == bad_list("it names no school")
    write_file("x", "Oak\nElm\nOAK\n")
    expect run_command("encode x Oak") == bad_list("lines 1 and 3 name the same school")
    write_file("x", "Oak\nA=B\n")
    expect run_command("encode x Oak")
      == bad_list("line 2 has an =, which is kept for marking ties")
    write_file("x", "Oak\t12\n")
    expect run_command("encode x Oak")
      == bad_list("line 1 has a tab or another invisible character")
    expect run_command("encode list", input: [0xff])
      == stopped(2, "can't read the ranking: it isn't UTF-8 text")
  })
}

test "a refused list is blamed on the right lines, and blank ones count" with scenarios {
  command = each("encode x 'Oak Hill'", "decode x 2ADV-J5F7")
  with_tool(() => {
    write_file("x", "Elm Park\n\nOak Hill\nRiverside\nOAK HILL\n")
    expect run_command(command) == bad_list("lines 3 and 5 name the same school")
    write_file("x", "Oak Hill\n\nElm Park\nRiver\tside\n")
    expect run_command(command) == bad_list("line 4 has a tab or another invisible character")
  })
}

test "a list that has a school in two spellings gets no new codes, and keeps its old ones"
    with scenarios {
  with_tool(() => {
    write_file("x", "Elm Park\nOak Hill\n\nRiverside\nOak\u{a0}Hill\n")
    twice = bad_list("lines 2 and 5 name the same school")
    expect run_command("encode x 'Oak Hill' 'Oak\u{a0}Hill'") == twice
    expect run_command("encode x {each("Riverside", "Yew", "=", "")}", input: [0xff]) == twice
    expect run_command("decode x 22AM-FCPQ")
      == CommandResult { stdout: "Oak Hill\nElm Park = Oak\u{a0}Hill\n" }
  })
}

test "a list with an invisible school gets no new codes, and keeps its old ones" with scenarios {
  with_tool(() => {
    write_file("x", "Oak Hill\nElm Park\n\u{200b}\nRiverside\n")
    expect run_command("encode x 'Oak Hill'")
      == bad_list("line 3 has a tab or another invisible character")
    expect run_command("decode x 2236-A3TV") == CommandResult { stdout: "Oak Hill\n\u{200b}\n" }
  })
}

test "a name finds the school that it looks like" with scenarios {
  with_tool(() => {
    write_file(
      "x",
      "Ashgrove Academy\nOak\u{a0}Hill\nRiver\u{ad}side\nElm  Park\n"
        + "St Mary\u{2019}s \u{2013} Kew\nLime\u{200b} Grove\n",
    )
    expect run_command(`encode x "oak hill" "Riverside = Elm Park" "St Mary's - Kew" "Lime Grove"`)
      == CommandResult { stdout: "A72T-MRDF\n" }
    pasted = "Oak\u{a0} Hill\nRiver\u{200b}side = Elm Park\nSt Mary\u{2019}s, Kew\n"
    expect run_command("encode list", input: pasted) == CommandResult { stdout: "2ADV-J5F7\n" }
    expect run_command("encode x 'Oak Hill' 'Ashgrove Academy = Oak\u{a0}Hill'")
      == refused("\"Oak\u{a0}Hill\" is named more than once")
  })
}

// README.md warns of this.
test "names that differ by a joiner, a variation selector or a Cyrillic letter are two schools"
    with scenarios {
  with_tool(() => {
    write_file("x", "Oak Hill\n\u{41e}ak Hill\nOak Hill\u{fe0f}\nOak Hill\u{200d}\n")
    expect run_command("encode x '\u{41e}ak Hill' 'Oak Hill\u{200d} = Oak Hill' 'Oak Hill\u{fe0f}'")
      == CommandResult { stdout: "27YZ-4CQB\n" }
  })
}

test "a name that's made of left-out characters is unknown, and not missing" with scenarios {
  name = each("\u{200b}", "\u{2060} \u{ad}")
  with_tool(() => {
    unknown = refused("\"{name}\" isn't in the list of schools")
    expect run_command("encode list Riverside '{name}'") == unknown
    expect run_command("encode list", input: "Riverside\n{name}\n") == unknown
    expect run_command("encode list", input: "Riverside = {name}\n") == unknown
  })
}

// These were worked out by a separate program, and mustn't change either.
test "a bound code is made and read with its family's reference" with scenarios {
  (family, bound) = each(
    ("2027/0041", "2ADV-K35R"),
    ("2027/41", "2ADV-VJK9"),
    ("0", "2ADV-JGYQ"),
    ("b-7", "2ADV-2S34"),
    ("-7", "2ADV-3N9A"),
    ("--", "2ADV-3JWA"),
    ("abcdefghijklm-/09xyz", "2ADV-RPCZ"),
  )
  with_tool(() => {
    expect run_command("encode list --family {family}", input: example)
      == CommandResult { stdout: "{bound}\n" }
    expect run_command("decode list --family {family} {bound}") == CommandResult { stdout: example }
    expect run_command("decode list {bound} '--family= {family.upper_ascii()} '")
      == CommandResult { stdout: example }
  })
}

test "a bound code holds as many choices as a plain one" with scenarios {
  with_tool(() => {
    write_file("long", numbered_lines(100))
    longest = "24VH-AC5S-F92C-4B2X-T4EX-X2Y9-Z4WR-B22K-34Y9-2TJM"
    expect run_command("encode long --family 2027/0041", input: numbered_lines(23))
      == CommandResult { stdout: "{longest}\n" }
    expect run_command("decode long --family 2027/0041 {longest}")
      == CommandResult { stdout: numbered_lines(23) }
  })
}

test "a code that's typed against the wrong form is rejected" with scenarios {
  with_tool(() => {
    mismatch =
      rejected("it was miscopied, or was made with a different reference or list of schools")
    expect run_command("decode list --family 2027/0041 2ADV-J5F7") == mismatch
    expect run_command("decode list 2ADV-K35R") == mismatch
    for wrong in ["2027/0042", "2027/0014", "2027/041", "2027/004 "] {
      expect run_command("decode list --family '{wrong}' 2ADV-K35R") == mismatch
    }
  })
}

// README.md warns of these. They can't be mended without spoiling the codes on paper.
test "a wrong reference can pass, by itself or with a slip that cancels it" with scenarios {
  with_tool(() => {
    expect run_command("encode list --family 2027/43 Riverside").stdout == "2229-7QKV\n"
    expect run_command("decode list --family 2027/43 2227-7QKV") == rejected(messages.mismatch)
    expect run_command("decode list --family 2027/44 2229-7QKV") == rejected(messages.mismatch)
    expect run_command("decode list --family 2027/44 2227-7QKV")
      == CommandResult { stdout: "Oak Hill\n" }

    expect run_command("encode list --family A000 'Oak Hill' Riverside").stdout == "2244-DM8C\n"
    expect run_command("decode list --family P342 2244-DM8C")
      == CommandResult { stdout: "Oak Hill\nRiverside\n" }
  })
}

test "a bad reference is reported first, and never taken for none" with scenarios {
  family = each("", " ", "A 9", "A_9", "É", "123456789012345678901")
  command = each("encode list Riverside", "decode list 2ADV-J5F7", "encode x", "decode x 2")
  with_tool(() => {
    expect run_command("{command} --family '{family}'")
      == stopped(2, "can't use the reference: {messages.reference_form}")
  })
}

fn expect_repeat_refused(outcome: CommandResult) {
  expect outcome.exit_code == 2 and outcome.stdout == "" and outcome.stderr.contains("--family")
}

test "two families on one command line are refused" with scenarios {
  command = each(
    "encode list --family A1 Riverside --family A2 'Oak Hill'",
    "decode list --family=2027/41 --family 2027/41 2229-7Q5N",
  )
  with_tool(() => expect_repeat_refused(run_command(command)))
}

table FamilyOption | words: Str {
  apart            | "--family A1"
  joined           | "--family=A1"
  other            | "--family A2"
  malformed        | "--family 'A 9'"
  empty            | "--family="
  like_an_option   | "--family --family"
}

// Each option goes before the list, after it, or at the end.
type Place = Int where 0 <= it <= 2
type FamilyOptions = List<(FamilyOption, Place)> where 1 <= it.size <= 3

test "no --family is passed over, however it's written and whatever else is wrong" (
  options: FamilyOptions,
  is_encode: Bool,
  has_list: Bool,
) with scenarios {
  (command, operand) = if is_encode { ("encode", "Riverside") } else { ("decode", "2229-3SH4") }
  list = if has_list { "list" } else { "x" }
  var places = ["", "", ""].map(place => "{place}")
  for (option, place) in options { places[place].add(" {option.words}") }

  with_tool(() => {
    outcome = run_command("{command}{places[0]} {list}{places[1]} {operand}{places[2]}")
    if options.size > 1 {
      expect_repeat_refused(outcome)
    } else {
      expect not outcome.stderr.contains("--family")
      expect outcome == run_command("{command} {list} {options[0].0.words} {operand}")
    }
  })
}

fn taken_for_reference(school: Str) -> CommandResult {
  stopped(
    2,
    "can't use the reference: it names the school \"{school}\", so the reference may have been left "
      + "out. If it really is the family's reference, give the ranks on standard input",
  )
}

test "a forgotten reference doesn't swallow the first choice" with scenarios {
  with_tool(() => {
    expect run_command("encode list --family riverside 'Oak Hill' 'Elm Park'")
      == taken_for_reference("Riverside")
    expect run_command("encode list --family Riverside", input: "Oak Hill\nElm Park\n")
      == CommandResult { stdout: "223Y-ASDZ\n" }
  })
}

// README.md warns of the first.
test "a misspelled school passes for a forgotten reference, unless it can't be one" with scenarios {
  with_tool(() => {
    bound = run_command("encode list --family Riversde 'Oak Hill'").stdout.trim()
    expect run_command("decode list --family Riversde {bound}")
      == CommandResult { stdout: "Oak Hill\n" }
    expect run_command("encode list --family 'Oak Hill' Riverside") == stopped(
      2,
      "can't use the reference: it should be 1 to 20 ASCII letters, digits, hyphens or slashes",
    )
  })
}

test "a reference is refused just if it would find a school, and only beside ranks" with scenarios {
  word = each("RIVERSIDE", "a-b/1", "weiss", "kew", "River", "OakHill", "Ecole", "A1")
  padding = each("", "\t\u{a0}\u{85}")
  family = "--family '{padding}{word}{padding}'"
  with_tool(() => {
    write_file("list", "River\u{ad}side\nA\u{2013}B/1\nWeiß\nKew\nOak Hill\nÉcole\n")
    bound = run_command("encode list {family}", input: "Oak Hill").stdout.trim()
    expect run_command("decode list {family} {bound}") == CommandResult { stdout: "Oak Hill\n" }
    expect run_sheet("encode-all --bound", "reference\n{word},Oak Hill\n")
      == CommandResult { stdout: "reference,code,problem\n{word},{bound},\n" }
    expect run_sheet("decode-all --bound", "reference\n{word},{bound}\n")
      == CommandResult { stdout: "reference,problem,rank 1\n{word},,Oak Hill\n" }

    as_choice = run_command("encode list '{padding}{word}{padding}'")
    expected = if as_choice.exit_code == 0 {
      taken_for_reference(run_command("decode list {as_choice.stdout.trim()}").stdout.trim())
    } else {
      CommandResult { stdout: "{bound}\n" }
    }

    expect run_command("encode list {family} 'Oak Hill'") == expected
  })
}

test "a reference that names a school comes after the list's problems, and before the ranking's"
    with scenarios {
  ranks = each("''", "Yew", "'Elm Park' 'Elm Park'")
  with_tool(() => {
    expect run_command("encode list --family Riverside {ranks}") == taken_for_reference("Riverside")
    write_file("list", "Riverside\nOak Hill\nOak\u{a0}Hill\n")
    expect run_command("encode list --family Riverside {ranks}")
      == bad_list("lines 2 and 3 name the same school")
    expect run_command("encode list --family 'Oak Hill' {ranks}")
      == stopped(2, "can't use the reference: {messages.reference_form}")
  })
}

test "--bound may be repeated, since that loses nothing" with scenarios {
  with_tool(() => {
    expect run_sheet("encode-all --bound --bound", "reference\nA1,Riverside\n")
      == CommandResult { stdout: "reference,code,problem\nA1,2229-3SH4,\n" }
  })
}

fn run_sheet(command: Str, text: [u8]) -> CommandResult {
  write_file("sheet", text)
  run_command("{command} list sheet")
}

fn with_problems(count: Str, lines: [Text]) -> CommandResult {
  CommandResult {
    ..stopped(1, "problems were found: {count} families"),
    stdout: lines.join("\n") + "\n",
  }
}

fn bad_sheet(reason: Str) -> CommandResult { stopped(2, "can't use the sheet: {reason}") }

test "a sheet from a spreadsheet gets a code for each family" with scenarios {
  text = "\u{feff}Reference,First,Second,Third\r\n"
    + "2027/0041,Oak Hill,Riverside = Elm Park,\"St Mary\u{2019}s, Kew\"\r\n"
    + ",,,\r\n2027/41,riverside,,\r\nb-7,Elm\u{a0}Park,Oak Hill"
  with_tool(() => {
    expect run_sheet("encode-all", text).stdout
      == "reference,code,problem\n2027/0041,2ADV-J5F7,\n2027/41,2229-W9X8,\nb-7,223A-WCCK,\n"
    expect run_sheet(
      "encode-all --bound",
      text.replace("b-7,Elm\u{a0}Park,Oak Hill", " b-7 ,Riverside"),
    )
      == CommandResult {
        stdout: "reference,code,problem\n2027/0041,2ADV-K35R,\n2027/41,2229-7Q5N,\n b-7 ,2229-CXH5,\n",
      }

    expect run_sheet("encode-all", "reference\n")
      == CommandResult { stdout: "reference,code,problem\n" }
  })
}

// README.md warns of this.
test "ranks are read from left to right, whatever the heading calls them" with scenarios {
  text = "Reference,Second,First\r\n,,,,,\r\nA1,Riverside,Oak Hill,,,\r\n\r\n"
    + "a2,Elm Park = Ashgrove Academy, ,\"\"\r\nRiverside,Oak Hill"
  with_tool(() => {
    expect run_sheet("encode-all --bound", text) == CommandResult {
      stdout: "reference,code,problem\nA1,224R-3ZEK,\na2,2237-3W2T,\nRiverside,2227-AN8J,\n",
    }
  })
}

// README.md warns of this.
test "U+0085 and U+2028 don't end a row, so a sheet can be one long heading" with scenarios {
  end = each("\u{85}", "\u{2028}")
  with_tool(() => {
    expect run_sheet("encode-all", "reference,first{end}A1,Riverside{end}")
      == CommandResult { stdout: "reference,code,problem\n" }
  })
}

test "a row with a problem gets no code, and the others go on" with scenarios {
  text = "reference,1,2,3\nA1,Oak Hll,Elm Park\nA2,Oak Hill,,Elm Park\nA3,Elm Park,Oak Hill\n"
    + "A4,Riverside\nA5,Oak Hill,Elm Park = oak hill\nA6,,,\na4,Nowhere\n,Riverside\nA 9,Riverside\n"
  with_tool(() => {
    expect run_sheet("encode-all", text) == with_problems("8 of 9", [
      "reference,code,problem",
      `A1,,"""Oak Hll"" isn't in the list of schools"`,
      "A2,,a school's name is missing in rank 2",
      "A3,223A-WCCK,",
      "A4,,the reference is on more than one row",
      `A5,,"""Oak Hill"" is named more than once"`,
      "A6,,it names no school",
      "a4,,the reference is on more than one row",
      ",,the reference is missing or malformed",
      "A 9,,the reference is missing or malformed",
    ])
  })
}

test "a sheet that can't be used gets no output" with scenarios {
  command = each("encode-all", "decode-all")
  with_tool(() => {
    expect run_command("{command} list x") == bad_sheet(`"x": no such file or folder`)
    expect run_sheet(command, concat(["reference\nA1,", [0xff]]))
      == bad_sheet(`"sheet": it isn't UTF-8 text`)
    expect run_sheet(command, "A1,Oak Hill,Elm Park\nA2,Riverside\n")
      == bad_sheet(`its first row should be a heading whose first cell is "reference"`)
    expect run_sheet(
      command,
      "reference,1,2\nA1,Oak Hill\nA2,\"St Mary's, Kew,Elm Park\nA3,Riverside\n",
    ) == bad_sheet("the cell that begins on line 3 has an unclosed quote")
    expect run_sheet(command, "reference\nA1,\"Oak Hill\nA2,\"Riverside\"\n")
      == bad_sheet("the cell that begins on line 2 has a stray or unclosed quote")
    expect run_sheet(command, "reference\rA1,Riverside\r")
      == bad_sheet("line 1 has a CR with no LF after it")
    write_file("list", "")
    expect run_command("{command} list x") == bad_list("it names no school")
  })
}

test "two stray quotes can't swallow the families between them" with scenarios {
  command = each("encode-all", "decode-all")
  (text, line) = each(
    (
      "reference,first,second\nA1,Oak Hill,Elm Park\nA2,Riverside,\"\nA3,Elm Park\n"
        + "A4,Oak Hill,\"\nA5,Riverside\n",
      3,
    ),
    ("reference,first,\"\nA1,Oak Hill,Elm Park\nA2,Riverside,\"\nA3,Elm Park\n", 1),
    ("reference,\"code\r\nas printed\"\r\nA1,2229-W9X8\r\nA2,\"\r\nA3,223A-WCCK\r\nA4,\"\r\n", 4),
  )
  with_tool(() => {
    expect run_sheet(command, text) == bad_sheet(
      "the cell that begins on line {line} has a comma after a line break, "
        + "so stray quotes may have joined several rows"
    )
  })
}

test "a cell may have a line break with no comma after it" with scenarios {
  text = "reference,\"First\nchoice\",\"Second, if any\n(optional)\"\n"
    + "A1,\"St Mary's, Kew\n\",Riverside\nRiverside,Elm Park,Oak Hill\n"
  with_tool(() => {
    expect run_sheet("encode-all", text)
      == CommandResult { stdout: "reference,code,problem\nA1,225J-WHQH,\nRiverside,223A-WCCK,\n" }
  })
}

test "a sheet of codes gets a ranking or a problem for each family" with scenarios {
  text = "reference,code,problem\nA1,2229-W9X8,\nA2,2ADV-J5F7,\nA3,2ADW-J5F7,\nA4,2229-W9X8 ,\n"
    + "A5,,it names no school\nA6,2ADV,J5F7\n"
  with_tool(() => {
    expect run_sheet("decode-all", text) == with_problems("4 of 6", [
      "reference,problem,rank 1,rank 2,rank 3",
      "A1,,Riverside,,",
      `A2,,Oak Hill,Riverside = Elm Park,"St Mary's, Kew"`,
      `A3,"it was miscopied, or was made with a different reference or list of schools",,,`,
      `A4,"character 10 can't be in a code, which has only capitals, digits and hyphens, `
        + `and never 0, 1, I, L, O or U",,,`,
      "A5,the row should have one code and nothing after it,,,",
      "A6,the row should have one code and nothing after it,,,",
    ])
    expect run_sheet("decode-all", "reference") == CommandResult { stdout: "reference,problem\n" }
  })
}

test "a row's first problem is the one that's given" with scenarios {
  with_tool(() => {
    expect run_sheet("decode-all", "reference\nA_1,x,y\nA_1\nb1,x,y\n B1,2229-W9X8\nB01\n")
      == with_problems("5 of 5", [
        "reference,problem",
        "A_1,the reference is missing or malformed",
        "A_1,the reference is missing or malformed",
        "b1,the reference is on more than one row",
        " B1,the reference is on more than one row",
        "B01,the row should have one code and nothing after it",
      ])
  })
}

test "a good code isn't decoded if its row's reference is repeated or malformed" with scenarios {
  text = "reference,code\nA1,2ADV-J5F7\n a1 ,2229-W9X8\nA 3,223A-WCCK\nA4\n"
  with_tool(() => {
    expect run_sheet("decode-all", text) == with_problems("4 of 4", [
      "reference,problem",
      "A1,the reference is on more than one row",
      " a1 ,the reference is on more than one row",
      "A 3,the reference is missing or malformed",
      "A4,the row should have one code and nothing after it",
    ])
  })
}

test "a bound sheet rejects plain codes, and codes on the wrong row" with scenarios {
  mismatch = "\"{messages.mismatch}\""
  with_tool(() => {
    expect run_sheet("decode-all --bound", "reference,code\nA1,2ADV-J5F7\n0,2229-W9X8\n")
      == with_problems("2 of 2", ["reference,problem", "A1,{mismatch}", "0,{mismatch}"])
    expect run_sheet("decode-all --bound", "reference,code\nA1,2229-3SH4\nA2,2229-3SH4\n")
      == with_problems("1 of 2", ["reference,problem,rank 1", "A1,,Riverside", "A2,{mismatch},"])
  })
}

test "each code in a sheet may be in capitals or in small letters" with scenarios {
  text = "reference,code\nA1,223a-wcck\nA2,2ADV-J5F7\nA3,2229-w9x8\nA4,223a-WCCK\nA5,223awcck\n"
    + "A6,223a-wcck \n"
  with_tool(() => {
    expect run_sheet("decode-all", text) == with_problems("3 of 6", [
      "reference,problem,rank 1,rank 2,rank 3",
      "A1,,Elm Park,Oak Hill,",
      `A2,,Oak Hill,Riverside = Elm Park,"St Mary's, Kew"`,
      "A3,,Riverside,,",
      "A4,\"{foreign_at(4)}\",,,",
      `A5,"group 1 should have 4 characters, with one hyphen between groups",,,`,
      "A6,\"{foreign_at(10)}\",,,",
    ])
  })
}

test "a bound sheet may have its codes in small letters" with scenarios {
  text = "reference,code\n2027/0041,2adv-k35r\n2027/41,2229-7q5n\n2027/42,2229-7q5n\n"
  with_tool(() => {
    expect run_sheet("decode-all --bound", text) == with_problems("1 of 3", [
      "reference,problem,rank 1,rank 2,rank 3",
      `2027/0041,,Oak Hill,Riverside = Elm Park,"St Mary's, Kew"`,
      "2027/41,,Riverside,,",
      "2027/42,\"{messages.mismatch}\",,,",
    ])
    expect run_sheet("decode-all --bound", "reference,code\nA8,2229-3v96\n")
      == with_problems("1 of 1", ["reference,problem", "A8,\"{foreign_at(7)}\""])
  })
}

test "each sheet command takes the lists that its single command does" with scenarios {
  text = "reference,code\nA1,22AM-FCPQ\n"
  with_tool(() => {
    write_file("list", "Elm Park\nOak Hill\n\nRiverside\nOak\u{a0}Hill\n")
    expect run_sheet("encode-all", text) == bad_list("lines 2 and 5 name the same school")
    expect run_sheet("decode-all", text) == CommandResult {
      stdout: "reference,problem,rank 1,rank 2\nA1,,Oak Hill,Elm Park = Oak\u{a0}Hill\n",
    }
  })
}

// References with the same `key` are the same one, and those with none are malformed.
table DrawnReference | text: Str   | key: Str {
  small              | "a1"        | "A1"
  padded             | " A1\u{a0}" | "A1"
  zero               | "A01"       | "A01"
  slashed            | "2027/41"   | "2027/41"
  hyphen             | "-b"        | "-B"
  heading            | "reference" | "REFERENCE"
  missing            | ""          | ""
  broken             | "A,\"\n1"   | ""
}

table DrawnRank | text: Str {
  oak           | "oak hill"
  ash           | " Ashgrove Academy\n"
  tied          | "Riverside=Elm Park"
  comma         | "St Mary\u{2019}s, Kew"
  blank         | " "
  two_lines     | "Elm Park\nOak Hill\u{1b}"
}

data DrawnFamily { reference: DrawnReference, ranks: List<DrawnRank>, last: DrawnRank }
  where ranks.size <= 2 and last is not :blank

type DrawnSheet = List<DrawnFamily> where it.size <= 6

fn DrawnFamily.cells(self) -> List<Text> { (@ranks + [@last]).map(rank => "{rank.text}") }

test "every family in a sheet gets what the single commands give it" (
  families: DrawnSheet,
  is_bound: Bool,
) with scenarios {
  var text = "reference\n"
  for family in families {
    csv.add_exact_row(edit text, ["{family.reference.text}"] + family.cells(), ',')
  }

  flag = if is_bound { "--bound" } else { "" }
  with_tool(() => {
    encoded = run_sheet("encode-all {flag}", text)
    decoded = run_sheet("decode-all {flag}", encoded.stdout)
    codes = csv.rows(encoded.stdout, ',')
    rankings = csv.rows(decoded.stdout, ',')
    expect codes.size == families.size + 1

    var problem_count = 0
    for at, family in families {
      written = "{family.reference.text}"
      option = if is_bound { "--family '{written}'" } else { "" }
      single = run_command("encode list {option} -- {shlex.join(family.cells())}")
      problem = if family.reference.key == "" {
        "the reference is missing or malformed"
      } else if families.count(other => other.reference.key == family.reference.key) > 1 {
        "the reference is on more than one row"
      } else {
        "{single.stderr.trim_prefix("choices: ranking refused: ").trim()}"
      }

      line = rankings[at + 1]
      expect line[0] == written and line.size == rankings[0].size
      if problem == "" {
        code = "{single.stdout.trim()}"
        expect codes[at + 1] == [written, code, ""] and line[1] == ""
        expect line[2..].join("\n").trim()
          == run_command("decode list {option} {code}").stdout.trim()
      } else {
        problem_count += 1
        expect codes[at + 1] == [written, "", problem]
        expect line[1] != "" and line[2..].all(rank => rank == "")
      }
    }

    for outcome in [encoded, decoded] {
      expect outcome.exit_code == min(problem_count, 1)
      expect outcome.stderr.contains(" {problem_count} of {families.size} ") == (problem_count > 0)
    }
  })
}
