part of ranking

// Whether this comes back whole from a text that has it as a line.
spec fn is_line(line: [u8]) -> Bool {
  line.size > 0 and not line.has('\n') and line[line.size - 1] != '\r'
}

proof fn joined_lines_split(lines: [[u8]]) {
  require lines.size > 0, every line in lines { is_line(line) }
  claim (lines.join("\n") + "\n").line_list() == lines
  decreases lines.size

  if lines.size > 1 { joined_lines_split(lines[1..]) }
}

// A byte order mark would be dropped from the front.
proof fn first_rank_starts_text(preferences: [Preference]) {
  require is_printable(preferences)
  claim not (printed_ranks(preferences).join("\n") + "\n").starts_with("\u{feff}")
  decreases preferences.size

  if preferences.size > 1 { first_rank_starts_text(preferences[..preferences.size - 1]) }
}

proof fn name_is_unpadded(name: Str) {
  require is_name(name)
  claim is_line(name) and unpadded(name) == name and unpadded(" " + name.bytes) == name
}

proof fn space_is_padding(text: [u8]) { claim (text + " ").trim() == text.trim() }

proof fn tie_extends_rank(rank: [u8], name: Str) {
  require is_name(name), not lacks_name(rank)
  claim mentions_in(rank + " = " + name.bytes)
    == mentions_in(rank) + [Mention { name: name.bytes, is_tied: true }]
  claim not lacks_name(rank + " = " + name.bytes)

  spec parts = rank.parts('=')
  prove rank + " = " + name.bytes == (rank + " ") + ['='] + (" " + name.bytes)
  parts_join(rank + " ", '=', " " + name.bytes)
  space_joins_last_part(rank)
  space_is_padding(parts[parts.size - 1])
  name_is_unpadded(name)
}

proof fn tie_is_not_blank(rank: [u8], at: Int) {
  require 0 <= at < rank.size, rank[at] == '='
  claim unpadded(rank).size > 0
}

proof fn space_joins_last_part(rank: [u8]) {
  spec parts = rank.parts('=')
  claim (rank + " ").parts('=') == parts[..parts.size - 1] + [parts[parts.size - 1] + " "]

  decreases rank.size

  spec end = rank.find_or_end('=')
  if end < rank.size { space_joins_last_part(rank[end + 1..]) }
}

proof fn printed_ranks_say(preferences: [Preference]) {
  require is_printable(preferences)

  spec ranks = printed_ranks(preferences)
  claim says(ranks, preferences) and are_complete(ranks)
  claim every rank in ranks { is_line(rank) and unpadded(rank).size > 0 }

  decreases preferences.size

  spec front = preferences[..preferences.size - 1]
  spec last = preferences[preferences.size - 1]
  name_is_unpadded(last.name)
  if front.size > 0 { printed_ranks_say(front) }
  if last.is_tied {
    spec before = printed_ranks(front)
    tie_extends_rank(before[before.size - 1], last.name)
    tie_is_not_blank(ranks[ranks.size - 1], before[before.size - 1].size + 1)
  } else {
    parts_one(last.name, '=')
    prove mentions_in(last.name) == [Mention { name: last.name.bytes, is_tied: false }]
  }
}
