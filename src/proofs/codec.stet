part of codec

proof fn code_decodes(text: [u8], choices: [Choice], list: Schools) {
  require is_code_of(text, choices, list)
  claim not (decode(text, list) fails _)
  claim if decode(text, list) returns back { spells_out(back, choices, list) }
}
