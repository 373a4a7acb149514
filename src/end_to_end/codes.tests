// Typing a code in, and why one is rejected.
import server/scenarios { CommandResult, run_command }
import ../main { example, foreign_at, rejected, stopped, with_tool }
import ../messages

test "a rejected code gets its reason, and no ranking" with scenarios {
  with_tool(() => {
    expect run_command("decode list 2AXV-J5F7") == rejected(messages.mismatch)
    expect run_command("decode list 2ADV-J5F")
      == rejected("group 2 should have 4 characters, with one hyphen between groups")
    expect run_command("decode list -2ADV-J5F7")
      == rejected("group 1 should have 4 characters, with one hyphen between groups")
    foreign = "can't be in a code, which has only capitals, digits and hyphens, "
      + "and never 0, 1, I, L, O or U"
    expect run_command("decode list OADV-J5F7") == rejected("character 1 {foreign}")
    expect run_command("decode list 2ADV J5F7") == rejected("character 5 {foreign}")
  })
}

// The proof about slips begins after the shell and the command line's parser have had their turn.
test "any slip in a code that's typed without quotes gets the code rejected" with scenarios {
  original = "2ADV-J5F7"
  added = each("", " ", "\t", "-", "=", "h", "7", "É")
  with_tool(() => {
    for at in 0..=original.size {
      for end in at..=min(at + 1, original.size) {
        copied = "{original[..at]}{added}{original[end..]}"
        outcome = run_command("decode list {copied}")

        // The shell never passes on a space that's before or after the code.
        if copied.trim() == original {
          expect outcome == CommandResult { stdout: example }
        } else {
          expect outcome.exit_code == 1 and outcome.stdout == ""
          expect outcome.stderr.starts_with("choices: code rejected: ")
        }
      }
    }
  })
}

test "a code in small letters gives the ranking that its capitals give" with scenarios {
  with_tool(() => {
    expect run_command("decode list 2adv-j5f7") == CommandResult { stdout: example }
    expect run_command("decode list --family b-7 2adv-2s34") == CommandResult { stdout: example }
  })
}

test "a code in small letters is rejected for the reason that its capitals are" with scenarios {
  (typed, reason) = each(
    ("2adw-j5f7", "{messages.mismatch}"),
    ("2adv-2s34", "{messages.mismatch}"),
    ("--family b-7 2adv-j5f7", "{messages.mismatch}"),
    ("2adv-j5fo", foreign_at(9)),
    ("2adv j5f7", foreign_at(5)),
    ("' 2adv-j5f7'", foreign_at(1)),
    ("'2adv-j5f7 '", foreign_at(10)),
    ("2advj5f7", messages.misspelling(:wrong_size(1))),
    ("2adv-j5f", messages.misspelling(:wrong_size(2))),
  )
  with_tool(() => {
    expect run_command("decode list {typed}") == rejected(reason)
    expect run_command("decode list {typed.upper_ascii().replace("--FAMILY", "--family")}")
      == rejected(reason)
  })
}

test "a code with both capitals and small letters is rejected" with scenarios {
  with_tool(() => {
    expect run_command("decode list 2ADV-j5f7") == rejected(foreign_at(6))
    expect run_command("decode list 2adv-J5F7") == rejected(foreign_at(2))
    expect run_command("decode list 2adv-j5fO") == rejected(foreign_at(2))
    expect run_command("decode list 2adv J5F7") == rejected(foreign_at(2))
  })
}

// The first is a long s, whose capital is S, and the second is the Kelvin sign.
test "no other character is read as a small letter or a capital" with scenarios {
  other = each("\u{17f}", "\u{212a}", "ｓ", "É")
  with_tool(() => {
    expect run_command("decode list --family b-7 2adv-2{other}34") == rejected(foreign_at(7))
  })
}

test "a code's only letter has to be a capital, since one changed character is a slip"
    with scenarios {
  with_tool(() => {
    expect run_command("decode list --family A8 2229-3V96")
      == CommandResult { stdout: "Riverside\n" }
    expect run_command("decode list --family A8 2229-3v96") == rejected(foreign_at(7))

    // These would be rejected in capitals too, so they get that reason.
    expect run_command("decode list --family A9 2229-3v96") == rejected(messages.mismatch)
    expect run_command("decode list --family A8 2229-3w96") == rejected(messages.mismatch)
    expect run_command("decode list --family A8 2229-3v90") == rejected(foreign_at(9))
  })
}

test "no code at all is a bad command line" with scenarios {
  with_tool(() => {
    expect run_command("decode list")
      == stopped(2, "too few arguments for SCHOOLS CODE...: expected at least 2 (see --help)")
  })
}
