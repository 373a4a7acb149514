// Reads, encodes or decodes one family's ranking, and puts any problem with it into words. The
// single commands and the sheets both come through here, so they give the same answers.
import ./code
import ./codec
import ./encodable { EncodableSchools }
import ./messages
import ./packing
import ./ranking { Preference }
import ./reference { Reference }
import ./schools { Schools }
import ./spelling

pub data Problem { reason: Text }

// Reads the ranks of a command line or of a sheet's row.
pub fn parse(ranks: [Text]) -> List<Preference> {
  claim succeeds == ranking.are_complete(ranks)
  claim if succeeds { ranking.says(ranks, result) }

  ranking.parse(ranks.map(rank => rank[..])) catch e { refuse(e) }
}

pub fn parse_lines(text: Str) -> List<Preference> {
  ranking.parse_lines(text) catch e { refuse(e) }
}

fn refuse(missing: ranking.MissingName) -> never {
  fail Problem { reason: messages.missing_name(missing) }
}

pub fn encode(encodable: EncodableSchools, preferences: [Preference], family: Reference?) -> Text {
  codec.encode(preferences, encodable, family) catch e {
    reason = match e {
      codec.UnknownSchool(unknown) => messages.unknown_school(unknown)
      packing.Refusal(refusal) => messages.refusal(refusal, encodable.list)
    }

    fail Problem { reason }
  }
}

pub fn decode(list: Schools, text: Str, family: Reference?) -> List<Preference> {
  codec.decode(text, list, family) catch e {
    reason: Text = match e {
      spelling.Misspelling(misspelling) => messages.misspelling(misspelling)
      code.FailedCheck(_) | codec.NotARanking(_) => messages.mismatch
    }

    fail Problem { reason }
  }
}
