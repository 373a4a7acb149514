// Encodes or decodes for one family, and puts any problem into words. The single commands and the
// sheets both come through here, so they give the same answers.
import ./code
import ./codec
import ./directory { Directory }
import ./messages
import ./packing
import ./ranking { Preference }
import ./reference { Reference }
import ./schools { Schools }
import ./spelling

pub data Problem { reason: Text }

pub fn encode(directory: Directory, preferences: [Preference], family: Reference?) -> Text {
  codec.encode(preferences, directory, family) catch e {
    reason = match e {
      codec.UnknownSchool(unknown) => messages.unknown_school(unknown)
      packing.Refusal(refusal) => messages.refusal(refusal, directory.list)
    }

    fail Problem { reason }
  }
}

pub fn decode(list: Schools, text: Str, family: Reference?) -> List<Preference> {
  codec.decode(text, list, family) catch e {
    reason: Text = match e {
      spelling.Misspelling(misspelling) => messages.misspelling(misspelling)
      code.FailedCheck(_) | codec.NotARanking(_) => messages.mismatch
    }

    fail Problem { reason }
  }
}
