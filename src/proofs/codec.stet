part of codec

proof fn same_choices(
  choices: [Choice],
  back: [Preference],
  given: [Preference],
  list: Schools,
  other: Schools,
) {
  require stands_for(choices, given, list), spells_out(back, choices, other)
  require schools.are_same(list, other)
  claim is_same_ranking(back, given, list)

  schools.same_lists_agree(list, other)
}
