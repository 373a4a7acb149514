// Binding a code to its family with --family.
import server/scenarios { CommandResult, run_command, write_file }
import ../main { bad_list, bad_reference, example, refused, rejected, run_sheet, with_tool }
import ../messages
import ../samples { numbered_schools }

fn expect_repeat_refused(outcome: CommandResult) {
  expect outcome.exit_code == 2 and outcome.stdout == "" and outcome.stderr.contains("--family")
}

table FamilyOption | words: Str {
  apart            | "--family A1"
  joined           | "--family=A1"
  other            | "--family A2"
  malformed        | "--family 'A 9'"
  empty            | "--family="
  like_an_option   | "--family --family"
}

// Each option goes before the list, after it, or at the end.
type Place = Int where 0 <= it <= 2
type FamilyOptions = List<(FamilyOption, Place)> where 1 <= it.size <= 3

fn taken_for_reference(school: Str) -> CommandResult {
  bad_reference(
    "it names the school \"{school}\", so the reference may have been left "
      + "out. If it really is the family's reference, give the ranks on standard input"
  )
}

// These were worked out by a separate program. Bound codes are on paper, so they mustn't change.
test "a bound code is made and read with its family's reference" with scenarios {
  (family, bound) = each(
    ("2027/0041", "2ADV-K35R"),
    ("2027/41", "2ADV-VJK9"),
    ("0", "2ADV-JGYQ"),
    ("b-7", "2ADV-2S34"),
    ("-7", "2ADV-3N9A"),
    ("--", "2ADV-3JWA"),
    ("abcdefghijklm-/09xyz", "2ADV-RPCZ"),
  )
  with_tool(() => {
    expect run_command("encode list --family {family}", input: example)
      == CommandResult { stdout: "{bound}\n" }
    expect run_command("decode list --family {family} {bound}") == CommandResult { stdout: example }
    expect run_command("decode list {bound} '--family= {family.upper_ascii()} '")
      == CommandResult { stdout: example }
  })
}

test "a bound code holds as many choices as a plain one" with scenarios {
  with_tool(() => {
    write_file("long", numbered_schools(100))
    longest = "24VH-AC5S-F92C-4B2X-T4EX-X2Y9-Z4WR-B22K-34Y9-2TJM"
    expect run_command("encode long --family 2027/0041", input: numbered_schools(23))
      == CommandResult { stdout: "{longest}\n" }
    expect run_command("decode long --family 2027/0041 {longest}")
      == CommandResult { stdout: numbered_schools(23) }
  })
}

test "a code that's typed against the wrong form is rejected" with scenarios {
  with_tool(() => {
    mismatch =
      rejected("it was miscopied, or was made with a different reference or list of schools")
    expect run_command("decode list --family 2027/0041 2ADV-J5F7") == mismatch
    expect run_command("decode list 2ADV-K35R") == mismatch
    for wrong in ["2027/0042", "2027/0014", "2027/041", "2027/004 "] {
      expect run_command("decode list --family '{wrong}' 2ADV-K35R") == mismatch
    }
  })
}

// README.md warns of these. They can't be mended without spoiling the codes on paper.
test "a wrong reference can pass, by itself or with a slip that cancels it" with scenarios {
  with_tool(() => {
    expect run_command("encode list --family 2027/43 Riverside").stdout == "2229-7QKV\n"
    expect run_command("decode list --family 2027/43 2227-7QKV") == rejected(messages.mismatch)
    expect run_command("decode list --family 2027/44 2229-7QKV") == rejected(messages.mismatch)
    expect run_command("decode list --family 2027/44 2227-7QKV")
      == CommandResult { stdout: "Oak Hill\n" }

    expect run_command("encode list --family A000 'Oak Hill' Riverside").stdout == "2244-DM8C\n"
    expect run_command("decode list --family P342 2244-DM8C")
      == CommandResult { stdout: "Oak Hill\nRiverside\n" }
  })
}

test "a bad reference is reported first, and never taken for none" with scenarios {
  family = each("", " ", "A 9", "A_9", "É", "123456789012345678901")
  command = each("encode list Riverside", "decode list 2ADV-J5F7", "encode x", "decode x 2")
  with_tool(() => {
    expect run_command("{command} --family '{family}'") == bad_reference(messages.reference_form)
  })
}

test "two families on one command line are refused" with scenarios {
  command = each(
    "encode list --family A1 Riverside --family A2 'Oak Hill'",
    "decode list --family=2027/41 --family 2027/41 2229-7Q5N",
  )
  with_tool(() => expect_repeat_refused(run_command(command)))
}

test "no --family is passed over, however it's written and whatever else is wrong" (
  options: FamilyOptions,
  is_encode: Bool,
  has_list: Bool,
) with scenarios {
  (command, operand) = if is_encode { ("encode", "Riverside") } else { ("decode", "2229-3SH4") }
  list = if has_list { "list" } else { "x" }
  var places = ["", "", ""].map(place => "{place}")
  for (option, place) in options { places[place].add(" {option.words}") }

  with_tool(() => {
    outcome = run_command("{command}{places[0]} {list}{places[1]} {operand}{places[2]}")
    if options.size > 1 {
      expect_repeat_refused(outcome)
    } else {
      expect not outcome.stderr.contains("--family")
      expect outcome == run_command("{command} {list} {options[0].0.words} {operand}")
    }
  })
}

test "a forgotten reference doesn't swallow the first choice" with scenarios {
  with_tool(() => {
    expect run_command("encode list --family riverside 'Oak Hill' 'Elm Park'")
      == taken_for_reference("Riverside")
    expect run_command("encode list --family Riverside", input: "Oak Hill\nElm Park\n")
      == CommandResult { stdout: "223Y-ASDZ\n" }
  })
}

// README.md warns of the first.
test "a misspelled school passes for a forgotten reference, unless it can't be one" with scenarios {
  with_tool(() => {
    bound = run_command("encode list --family Riversde 'Oak Hill'").stdout.trim()
    expect run_command("decode list --family Riversde {bound}")
      == CommandResult { stdout: "Oak Hill\n" }
    expect run_command("encode list --family 'Oak Hill' Riverside")
      == bad_reference("it should be 1 to 20 ASCII letters, digits, hyphens or slashes")
  })
}

test "a reference is refused just if it would find a school, and only beside ranks" with scenarios {
  word = each("RIVERSIDE", "a-b/1", "weiss", "kew", "River", "OakHill", "Ecole", "A1")
  padding = each("", "\t\u{a0}\u{85}")
  family = "--family '{padding}{word}{padding}'"
  with_tool(() => {
    write_file("list", "River\u{ad}side\nA\u{2013}B/1\nWeiß\nKew\nOak Hill\nÉcole\n")
    bound = run_command("encode list {family}", input: "Oak Hill").stdout.trim()
    expect run_command("decode list {family} {bound}") == CommandResult { stdout: "Oak Hill\n" }
    expect run_sheet("encode-all --bound", "reference\n{word},Oak Hill\n")
      == CommandResult { stdout: "reference,code,problem\n{word},{bound},\n" }
    expect run_sheet("decode-all --bound", "reference\n{word},{bound}\n")
      == CommandResult { stdout: "reference,problem,rank 1\n{word},,Oak Hill\n" }

    as_choice = run_command("encode list '{padding}{word}{padding}'")
    expected = if as_choice.exit_code == 0 {
      taken_for_reference(run_command("decode list {as_choice.stdout.trim()}").stdout.trim())
    } else {
      CommandResult { stdout: "{bound}\n" }
    }

    expect run_command("encode list {family} 'Oak Hill'") == expected
  })
}

test "a reference that names a school comes after the list's problems, and before the ranking's"
    with scenarios {
  ranks = each("''", "Yew", "'Elm Park' 'Elm Park'")
  with_tool(() => {
    expect run_command("encode list --family Riverside {ranks}") == taken_for_reference("Riverside")
    write_file("list", "Riverside\nOak Hill\nOak\u{a0}Hill\n")
    expect run_command("encode list --family Riverside {ranks}")
      == bad_list("lines 2 and 3 name the same school")
    expect run_command("encode list --family 'Oak Hill' {ranks}")
      == bad_reference(messages.reference_form)
  })
}
