// Encoding one family's ranking, and why one is refused.
import shlex
import server/scenarios { CommandResult, run_command, write_file }
import ../looks { look_key }
import ../main { bad_list, example, refused, with_tool }
import ../samples { Typed, numbered_schools, typed_ranks }

// A code holds every school of a list this short.
type TypedRanking = List<Typed> where 1 <= it.size <= 20

// The codes in these tests were worked out by a separate program. Codes like them are on paper, so
// they mustn't change.
test "a ranking becomes a code, and the code becomes the ranking" with scenarios {
  with_tool(() => {
    printed = CommandResult { stdout: "2ADV-J5F7\n" }
    expect run_command(`encode list "oak hill" Riverside="Elm Park" "St Mary's, Kew"`) == printed
    expect run_command("encode list", input: example) == printed
    expect run_command("decode list 2ADV-J5F7") == CommandResult { stdout: example }
  })
}

test "awkward names come back at another office, from arguments or from input" (typed: TypedRanking)
    with scenarios {
  var names = Map<Text, Text>(), repeated: Text? = none, expected = ""
  for at, school in typed {
    name = school.name.text()
    if names.get(look_key(name)) is some(listed) { repeated = repeated else copy listed }
    _ = names.get_or_insert(look_key(name), name)
    expected.add(if at == 0 { name } else if school.is_tied { " = {name}" } else { "\n{name}" })
  }

  with_tool(() => {
    write_file("here", names.values().join("\n"))
    write_file("there", names.values().reversed().join("\r\n"))
    ranks = typed_ranks(typed)
    encoded = run_command("encode here", input: ranks.join("\n"))
    expect run_command("encode here -- {shlex.join(ranks)}") == encoded
    if repeated is some(name) {
      expect encoded == refused("\"{name}\" is named more than once")
    } else {
      expect run_command("decode there {encoded.stdout.trim()}")
        == CommandResult { stdout: "{expected}\n" }
    }
  })
}

test "the longest ranking is encoded, and one more school is refused" with scenarios {
  with_tool(() => {
    write_file("long", numbered_schools(100))
    longest = "24VH-AC5S-F92C-4B2X-T4EX-X2Y9-Z4WR-B22K-34Y9-2EWD"
    expect run_command("encode long", input: numbered_schools(23))
      == CommandResult { stdout: "{longest}\n" }
    expect run_command("decode long {longest}") == CommandResult { stdout: numbered_schools(23) }
    expect run_command("encode long", input: numbered_schools(24))
      == refused("it's too long: it names 24 schools, and with this list a code holds at most 23")
  })
}

test "a code holds every school of a list of 29, but not of 30" with scenarios {
  names = List.filled_by(30, at => "School {at + 1}")
  ranks = ["School 9 = School 8"] + names[9..29].reversed() + names[..7].reversed()
  with_tool(() => {
    write_file("long", names[..29].join("\n"))
    expect run_command("encode long --family 2027/7", input: ranks.join("\n"))
      == CommandResult { stdout: "2FBY-937K-9MQQ-G3H7-CSVP-CX6R-YEAZ-G3KK-X8SM-G4DW\n" }
    write_file("long", names.join("\n"))
    expect run_command("encode long", input: names.join("\n"))
      == refused("it's too long: it names 30 schools, and with this list a code holds at most 29")
  })
}

test "a refused ranking gets its reason, and no code" with scenarios {
  with_tool(() => {
    expect run_command("encode list Riverside Yew") == refused(`"Yew" isn't in the list of schools`)
    expect run_command("encode list OakHill") == refused(`"OakHill" isn't in the list of schools`)
    expect run_command("encode list Riverside 'Elm Park = riverside'")
      == refused(`"Riverside" is named more than once`)
    expect run_command("encode list Riverside ''")
      == refused("a school's name is missing in rank 2")
    expect run_command("encode list", input: "\n") == refused("it names no school")
  })
}

test "only the first problem is reported" with scenarios {
  with_tool(() => {
    write_file("long", numbered_schools(100))
    too_long = numbered_schools(24)
    repeats = too_long + "school 9\nSchool 2\n"
    unknown = repeats + "yew\nAsh\n"
    missing = unknown + "\nSchool 50 =\n=\n"
    expect run_command("encode long", input: repeats)
      == refused(`"School 9" is named more than once`)
    expect run_command("encode long", input: unknown)
      == refused(`"yew" isn't in the list of schools`)
    expect run_command("encode long", input: missing)
      == refused("a school's name is missing in rank 29")
    expect run_command("encode x", input: missing) == bad_list(`"x": no such file or folder`)
  })
}

test "a name finds the school that it looks like" with scenarios {
  with_tool(() => {
    write_file(
      "x",
      "Ashgrove Academy\nOak\u{a0}Hill\nRiver\u{ad}side\nElm  Park\n"
        + "St Mary\u{2019}s \u{2013} Kew\nLime\u{200b} Grove\n",
    )
    expect run_command(`encode x "oak hill" "Riverside = Elm Park" "St Mary's - Kew" "Lime Grove"`)
      == CommandResult { stdout: "A72T-MRDF\n" }
    pasted = "Oak\u{a0} Hill\nRiver\u{200b}side = Elm Park\nSt Mary\u{2019}s, Kew\n"
    expect run_command("encode list", input: pasted) == CommandResult { stdout: "2ADV-J5F7\n" }
    expect run_command("encode x 'Oak Hill' 'Ashgrove Academy = Oak\u{a0}Hill'")
      == refused("\"Oak\u{a0}Hill\" is named more than once")
  })
}

test "a name that's made of left-out characters is unknown, and not missing" with scenarios {
  name = each("\u{200b}", "\u{2060} \u{ad}")
  with_tool(() => {
    unknown = refused("\"{name}\" isn't in the list of schools")
    expect run_command("encode list Riverside '{name}'") == unknown
    expect run_command("encode list", input: "Riverside\n{name}\n") == unknown
    expect run_command("encode list", input: "Riverside = {name}\n") == unknown
  })
}
