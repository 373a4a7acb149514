part of codec

proof fn code_decodes(text: [u8], choices: [Choice], given: [Preference], list: Schools) {
  require is_code_of(text, choices, list), stands_for(choices, given, list)
  claim not (decode(text, list) fails _)
  claim if decode(text, list) returns back { is_same_ranking(back, given) }
}
