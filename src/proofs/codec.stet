part of codec

proof fn code_decodes(text: [u8], choices: [Choice], list: Schools) {
  require is_code_of(text, choices, list)
  claim not (decode(text, list) fails _)
  claim if decode(text, list) returns back { spells_out(back, choices, list) }
}

proof fn same_choices(
  choices: [Choice],
  back: [Preference],
  given: [Preference],
  list: Schools,
  other: Schools,
) {
  require stands_for(choices, given, list), spells_out(back, choices, other)
  require schools.are_same(list, other)
  claim is_same_ranking(back, given, list)

  schools.same_lists_agree(list, other)
  prove every at in 0..given.size {
    look_key(list.names[choices[at].school]) == look_key(given[at].name)
      and name_key(list.names[choices[at].school]) == name_key(back[at].name)
  }
}
