// How a ranking is written: one rank after another, best first, with = between tied schools.
import unicode
import ./schools { is_name, tie_mark }

part proofs/ranking

// `is_tied` means that this school is tied with the one before it.
pub data Preference { name: Text, is_tied: Bool }

// A rank is blank, or has an = with no school on one side. Ranks are counted from 1.
pub type MissingName { pub rank: Int }

// A preference as a claim sees it, with a name of any size.
pub spec data Mention { name: List<u8>, is_tied: Bool }

pub spec fn mentions_of(preferences: [Preference]) -> List<Mention> {
  preferences.map(preference => Mention {
    name: preference.name.bytes,
    is_tied: preference.is_tied,
  })
}

// The text without the spaces around it. Any text that the program can hold meets the condition.
pub spec fn unpadded(text: [u8]) -> [u8] {
  bare = text.trim()
  if is_utf8(bare) and bare.size <= 1 << 48 { unicode.trim(bare).bytes } else { bare }
}

// What a rank says: each of its parts is a school, and all but the first are tied.
pub spec fn mentions_in(rank: [u8]) -> List<Mention> {
  parts = rank.parts('=')
  range_list(0, parts.size).map(at => Mention { name: unpadded(parts[at]), is_tied: at > 0 })
}

pub spec fn lacks_name(rank: [u8]) -> Bool {
  any part in rank.parts('=') { unpadded(part).size == 0 }
}

// Whether `preferences` has just what these ranks say, in their order.
pub spec fn says(ranks: [[u8]], preferences: [Preference]) -> Bool {
  mentions_of(preferences) == ranks.flat_map(rank => mentions_in(rank))
}

pub spec fn are_complete(ranks: [[u8]]) -> Bool {
  every rank in ranks { not lacks_name(rank) }
}

pub spec fn is_first_missing(problem: MissingName, ranks: [[u8]]) -> Bool {
  1 <= problem.rank <= ranks.size
    and lacks_name(ranks[problem.rank - 1])
    and are_complete(ranks[..problem.rank - 1])
}

pub spec fn ranks_in(text: Str) -> List<List<u8>> {
  text.lines().filter(line => unpadded(line).size > 0)
}

// The first `trim` changes no result. It's there since proofs know just what it removes.
fn trim(text: Str) -> Str {
  claim result == unpadded(text)

  unicode.trim(text.trim())
}

pub fn parse(ranks: [Str]) -> List<Preference> {
  claim succeeds == are_complete(ranks)
  claim if succeeds { says(ranks, result) }
  claim if fails problem { is_first_missing(problem, ranks) }

  var preferences = List<Preference>()
  for index, rank in ranks {
    invariant says(ranks[..index], preferences) and are_complete(ranks[..index])

    spec before = mentions_of(preferences)
    for at, written in rank.split(tie_mark).list() {
      invariant mentions_of(preferences) == before + mentions_in(rank)[..at]

      name = trim(written)
      if name.is_empty() { fail MissingName { rank: index + 1 } }
      preferences.push(Preference { name, is_tied: at > 0 })
    }
  }

  preferences
}

// Reads a rank from each line that isn't blank.
pub fn parse_lines(text: Str) -> List<Preference> {
  claim succeeds == are_complete(ranks_in(text))
  claim if succeeds { says(ranks_in(text), result) }
  claim if fails problem { is_first_missing(problem, ranks_in(text)) }

  parse(text.lines().filter(line => not trim(line).is_empty()))
}

// The text of each rank. A tied school joins the rank before it, and any other starts a new one.
pub spec fn printed_ranks(preferences: [Preference]) -> List<List<u8>> {
  claim (result.size == 0) == (preferences.size == 0)

  last = preferences.last() else return []
  ranks = printed_ranks(preferences[..preferences.size - 1])
  if last.is_tied and ranks.size > 0 {
    ranks[..ranks.size - 1] + [ranks[ranks.size - 1] + " = " + last.name.bytes]
  } else {
    ranks + [last.name.bytes]
  }
}

pub spec fn is_printable(preferences: [Preference]) -> Bool {
  preferences.size > 0
    and not preferences[0].is_tied
    and every preference in preferences { is_name(preference.name) }
}

pub fn format_ranks(preferences: [Preference]) -> List<Text> {
  claim result == printed_ranks(preferences)

  var ranks = List<Text>()
  for preference in preferences {
    if preference.is_tied and ranks.size > 0 {
      ranks[ranks.size - 1].add(" = {preference.name}")
    } else {
      ranks.push(preference.name)
    }
  }

  ranks
}

// Writes a rank on each line, in the form that `parse_lines` reads.
pub fn format(preferences: [Preference]) -> Text {
  claim result == printed_ranks(preferences).join("\n") + "\n"

  format_ranks(preferences).join("\n") + "\n"
}

// What's printed reads back as the same schools, in the same order and with the same ties.
pub proof fn printed_ranking_reads_back(preferences: [Preference]) {
  claim if is_printable(preferences) and format(preferences) returns text {
    are_complete(ranks_in(text)) and says(ranks_in(text), preferences)
  }

  if is_printable(preferences) and format(preferences) returns text {
    printed_ranks_say(preferences)
    joined_lines_split(printed_ranks(preferences))
    first_rank_starts_text(preferences)
    prove text.lines() == printed_ranks(preferences)
    prove ranks_in(text) == printed_ranks(preferences)
  }
}
