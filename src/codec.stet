// Turns a ranking of named schools into a code, and back. The code comes first, then the terms that
// its claims use, and last the rules that users rely on, which relate encoding to decoding.
import unicode { name_key }
import ./code
import ./encodable { EncodableSchools }
import ./looks { look_key }
import ./packing { Choice }
import ./ranking { Preference }
import ./reference { Reference }
import ./schools { Schools }
import ./spelling

part proofs/codec

pub const max_code_size = 49

pub type UnknownSchool { pub name: Text }

// The check characters are right, but `encode` gives this code for no ranking.
pub type NotARanking {}

// The code is bound to `family`, or is plain if that's none.
pub fn encode(
  preferences: [Preference],
  encodable: EncodableSchools,
  family: Reference? = none,
) -> Text {
  claim if succeeds {
    result.size <= max_code_size and not spelling.has_small_letter(result)
  }

  claim if succeeds {
    look_up(preferences, encodable) returns choices
      and is_code_of(result, choices, encodable.list, family)
  }

  claim succeeds == is_acceptable(preferences, encodable.list)

  // No family chooses one school twice, however it's spelled.
  claim if succeeds { look_different(preferences) }

  // The reason is true, and an unknown school comes before a repeat, and a repeat before the
  // length.
  claim if fails UnknownSchool(unknown) {
    is_first_unknown(unknown.name, preferences, encodable.list)
  }

  claim if fails packing.Refusal(reason) {
    are_listed(preferences, encodable.list) and is_true_of(reason, preferences, encodable.list)
  }

  choices = look_up(preferences, encodable)
  groups = packing.pack(choices, encodable.list.names.size)
  code.seal(groups, fingerprint_for(encodable.list, family))
}

// Takes a code in capitals or in small letters. Each name is spelled as it is in the list.
pub fn decode(text: [u8], list: Schools, family: Reference? = none) -> List<Preference> {
  // An old code may name two schools that look alike, but never one line of the list twice.
  claim if succeeds {
    is_ranking_that_fits(result, list) and name_different_lines(result)
  }

  claim if succeeds {
    every preference in result { list.names.has(preference.name) }
  }

  // A text gives a ranking only if it's that ranking's own code, as printed or in small letters.
  claim if succeeds {
    decode_as_printed(text.upper_ascii(), list, family) returns back and back == result
  }

  claim if succeeds {
    code.passes_check(spelling.in_capitals(text), fingerprint_for(list, family))
  }

  // Neither a mixture of cases nor a lone small letter is ever read.
  claim if succeeds and spelling.has_small_letter(text) {
    spelling.has_two_small_letters(text) and not spelling.has_capital(text)
  }

  if not spelling.is_in_small_letters(text) { return decode_as_printed(text, list, family) }
  preferences = decode_as_printed(text.upper_ascii(), list, family)

  // With only one letter, this is a printed code with one character changed, which is a slip. It's
  // tested last, so that any other fault gets the reason that it would in capitals.
  if spelling.find_lone_small_letter(text) is some(at) {
    fail spelling.Misspelling.foreign_character(at + 1)
  }

  preferences
}

fn decode_as_printed(text: [u8], list: Schools, family: Reference?) -> List<Preference> {
  claim if succeeds { code.passes_check(text, fingerprint_for(list, family)) }

  // A text gives a ranking only if it's that ranking's own code. What `decode` claims about the
  // ranking's form and its names follows from this.
  claim if succeeds {
    code.open(text, fingerprint_for(list, family)) returns opened
      and packing.unpack(opened, list.names.size) is some(found)
      and is_code_of(text, found, list, family)
      and spells_out(result, found, list)
  }

  claim every wanted: [Choice] {
    if is_code_of(text, wanted, list, family) { succeeds and spells_out(result, wanted, list) }
  } by {
    if is_code_of(text, wanted, list, family) {
      code.sealed_code_opens(
        text,
        packing.packed(wanted, list.names.size),
        fingerprint_for(list, family),
      )
    }
  }

  groups = code.open(text, fingerprint_for(list, family))
  choices = packing.unpack(groups, list.names.size) else fail NotARanking {}
  choices.map(choice => Preference { name: list.names[choice.school], is_tied: choice.is_tied })
}

fn look_up(preferences: [Preference], encodable: EncodableSchools) -> List<Choice> {
  claim succeeds == are_listed(preferences, encodable.list)
  claim if succeeds { stands_for(result, preferences, encodable.list) }
  claim if fails unknown { is_first_unknown(unknown.name, preferences, encodable.list) }

  var choices = List<Choice>()
  for preference in preferences {
    school = encodable.find(preference.name) else fail UnknownSchool { name: preference.name }
    choices.push(Choice { school, is_tied: preference.is_tied })
  }

  choices
}

// What a code's check starts from. That's all that a reference changes, so a bound code is as long
// as the plain one. Printed codes depend on this.
fn fingerprint_for(list: Schools, family: Reference?) -> code.Fingerprint {
  bound_to = family else return list.fingerprint
  (list.fingerprint + bound_to.offset()) % code.modulus
}

// Whether `choices` are these preferences, with each name replaced by the position of a school
// that it looks like.
spec fn stands_for(choices: [Choice], preferences: [Preference], list: Schools) -> Bool {
  choices.size == preferences.size and every at in 0..choices.size {
    choices[at].school < list.names.size
      and look_key(list.names[choices[at].school]) == look_key(preferences[at].name)
      and choices[at].is_tied == preferences[at].is_tied
  }
}

// Whether `preferences` are these choices, with each school spelled just as the list spells it.
spec fn spells_out(preferences: [Preference], choices: [Choice], list: Schools) -> Bool {
  choices.size == preferences.size and every at in 0..choices.size {
    choices[at].school < list.names.size
      and list.names[choices[at].school] == preferences[at].name
      and choices[at].is_tied == preferences[at].is_tied
  }
}

spec fn is_code_of(text: [u8], choices: [Choice], list: Schools, family: Reference?) -> Bool {
  packing.is_ranking(choices, list.names.size)
    and code.carries(text, packing.packed(choices, list.names.size), fingerprint_for(list, family))
}

pub spec fn looks_listed(name: Str, list: Schools) -> Bool {
  any at in 0..list.names.size { look_key(list.names[at]) == look_key(name) }
}

spec fn are_listed(preferences: [Preference], list: Schools) -> Bool {
  every preference in preferences { looks_listed(preference.name, list) }
}

// Whether no line of a list is named twice. That's all that decoding can promise, since an old code
// may come from a list in which two lines look alike.
spec fn name_different_lines(preferences: [Preference]) -> Bool {
  every later in 0..preferences.size {
    every earlier in 0..later {
      name_key(preferences[earlier].name) != name_key(preferences[later].name)
    }
  }
}

// Whether no two of the names look alike. This stricter rule is the one for new codes.
spec fn look_different(preferences: [Preference]) -> Bool {
  every later in 0..preferences.size {
    every earlier in 0..later {
      look_key(preferences[earlier].name) != look_key(preferences[later].name)
    }
  }
}

spec fn is_ranking_that_fits(preferences: [Preference], list: Schools) -> Bool {
  preferences.size > 0
    and not preferences[0].is_tied
    and packing.fits(preferences.size, list.names.size)
}

// The rankings that have a code: those that name listed schools, each once, and aren't too long.
pub spec fn is_acceptable(preferences: [Preference], list: Schools) -> Bool {
  is_ranking_that_fits(preferences, list)
    and are_listed(preferences, list)
    and look_different(preferences)
}

// Whether `name` is the ranking's first school that isn't listed, spelled as it was written.
spec fn is_first_unknown(name: Str, preferences: [Preference], list: Schools) -> Bool {
  any at in 0..preferences.size {
    preferences[at].name == name
      and not looks_listed(name, list)
      and are_listed(preferences[..at], list)
  }
}

// Whether `school` is the first one that the ranking names for a second time.
spec fn is_first_repeat(school: Int, preferences: [Preference], list: Schools) -> Bool {
  0 <= school < list.names.size and any later in 0..preferences.size {
    look_key(preferences[later].name) == look_key(list.names[school])
      and look_different(preferences[..later])
      and any earlier in 0..later {
        look_key(preferences[earlier].name) == look_key(list.names[school])
      }
  }
}

spec fn is_true_of(reason: packing.Refusal, preferences: [Preference], list: Schools) -> Bool {
  match reason {
    :empty => preferences.size == 0
    :starts_with_tie => preferences.size > 0 and preferences[0].is_tied
    :repeated(school) => is_first_repeat(school, preferences, list)
    :too_long(size, most) => look_different(preferences)
      and size == preferences.size
      and size > most
      and packing.fits(most, list.names.size)
      and not packing.fits(most + 1, list.names.size)
  }
}

// Whether `back` has the school of `list` that each given name looks like, in any letter case.
spec fn is_same_ranking(back: [Preference], given: [Preference], list: Schools) -> Bool {
  back.size == given.size and every at in 0..given.size {
    back[at].is_tied == given[at].is_tied and any school in 0..list.names.size {
      look_key(list.names[school]) == look_key(given[at].name)
        and name_key(list.names[school]) == name_key(back[at].name)
    }
  }
}

// A family gets back every school, in the same order and with the same ties, at any office that has
// the same list and gives the same reference, or none for a plain code.
pub proof fn ranking_comes_back(
  given: [Preference],
  encodable: EncodableSchools,
  other: Schools,
  family: Reference?,
) {
  require schools.are_same(encodable.list, other)
  claim if encode(given, encodable, family) returns text {
    not (decode(text, other, family) fails _)
  }

  claim if encode(given, encodable, family) returns text
      and decode(text, other, family) returns back {
    is_same_ranking(back, given, encodable.list)
  }

  schools.same_lists_agree(encodable.list, other)
  if encode(given, encodable, family) returns text
      and look_up(given, encodable) returns choices
      and decode(text, other, family) returns back {
    same_choices(choices, back, given, encodable.list, other)
  }
}

// The same, from the text that one office types to the text that the other prints.
pub proof fn typed_ranking_comes_back(
  typed: Str,
  encodable: EncodableSchools,
  other: Schools,
  family: Reference?,
) {
  require schools.are_same(encodable.list, other)
  claim if ranking.parse_lines(typed) returns given
      and encode(given, encodable, family) returns text
      and decode(text, other, family) returns back
      and ranking.format(back) returns printed {
    ranking.says(ranking.ranks_in(typed), given)
      and ranking.says(ranking.ranks_in(printed), back)
      and is_same_ranking(back, given, encodable.list)
  }

  if ranking.parse_lines(typed) returns given
      and encode(given, encodable, family) returns text
      and decode(text, other, family) returns back {
    ranking_comes_back(given, encodable, other, family)

    // Decoded names come from the list, where none can have an = or a line break.
    prove ranking.is_printable(back)
    ranking.printed_ranking_reads_back(back)
  }
}

// A code with one character changed, dropped or added is rejected, at any such office.
pub proof fn slip_is_rejected(
  given: [Preference],
  encodable: EncodableSchools,
  other: Schools,
  family: Reference?,
  copied: [u8],
  at: Int,
  removed: Int,
  added: [u8],
) {
  require schools.are_same(encodable.list, other)
  claim if encode(given, encodable, family) returns text
      and code.is_slip(text, copied, at, removed, added) {
    not (decode(copied, other, family) returns _)
  }

  schools.same_lists_agree(encodable.list, other)
  if encode(given, encodable, family) returns text
      and look_up(given, encodable) returns choices
      and code.is_slip(text, copied, at, removed, added) {
    code.sealed_code_opens(
      text,
      packing.packed(choices, encodable.list.names.size),
      fingerprint_for(encodable.list, family),
    )
    code.slip_passes_only_by_one_small_letter(
      text,
      copied,
      at,
      removed,
      added,
      fingerprint_for(encodable.list, family),
    )
  }
}

// A code in small letters gets the answer of its capitals, unless that would let a slip through.
pub proof fn small_letters_read_as_capitals(
  small: [u8],
  capitals: [u8],
  list: Schools,
  family: Reference?,
) {
  require spelling.is_small_copy(small, capitals)
  claim if decode(small, list, family) returns back {
    decode(capitals, list, family) returns wanted and back == wanted
  }

  claim if decode(capitals, list, family) fails wanted {
    decode(small, list, family) fails reason and identical(reason, wanted)
  }

  claim if decode(capitals, list, family) returns _ {
    (decode(small, list, family) fails _)
      == (spelling.has_small_letter(small) and not spelling.has_two_small_letters(small))
  }
}

// A text with a capital, or with no small letter, is taken just as it is.
pub proof fn other_codes_read_as_printed(text: [u8], list: Schools, family: Reference?) {
  require spelling.has_capital(text) or not spelling.has_small_letter(text)
  claim if decode_as_printed(text, list, family) returns wanted {
    decode(text, list, family) returns back and back == wanted
  }

  claim if decode_as_printed(text, list, family) fails wanted {
    decode(text, list, family) fails reason and identical(reason, wanted)
  }
}

// A clerk who types in small letters has slips caught too. The only one that gets through is the
// one that gives the printed code itself.
pub proof fn slip_in_small_letters_is_rejected(
  given: [Preference],
  encodable: EncodableSchools,
  other: Schools,
  family: Reference?,
  small: [u8],
  copied: [u8],
  at: Int,
  removed: Int,
  added: [u8],
) {
  require schools.are_same(encodable.list, other), code.is_slip(small, copied, at, removed, added)
  claim if encode(given, encodable, family) returns text
      and spelling.is_small_copy(small, text)
      and copied != text.bytes {
    decode(copied, other, family) fails _
  }

  schools.same_lists_agree(encodable.list, other)
  if encode(given, encodable, family) returns text
      and look_up(given, encodable) returns choices
      and spelling.is_small_copy(small, text) {
    spec fingerprint = fingerprint_for(encodable.list, family)
    code.sealed_code_opens(text, packing.packed(choices, encodable.list.names.size), fingerprint)
    code.slip_passes_only_by_case(text, small, copied, at, removed, added, fingerprint)
  }
}

// From a list that's fit for new codes, decoding gives only what encoding would take.
pub proof fn decoded_ranking_is_acceptable(
  text: [u8],
  encodable: EncodableSchools,
  family: Reference?,
) {
  claim if decode(text, encodable.list, family) returns back { is_acceptable(back, encodable.list) }
}

// Whether just one of these is a reference, or they're two that are one slip apart.
pub spec fn are_mixed_up(family: Reference?, typed: Reference?, slip: reference.Slip) -> Bool {
  match (family, typed) {
    (some(own), some(other)) => reference.is_slip(own.key, other.key, slip)
    (none, none) => false
    else => true
  }
}

// A bound code is rejected with no reference or a miscopied one, and a plain code with any.
pub proof fn mixed_up_reference_is_rejected(
  given: [Preference],
  encodable: EncodableSchools,
  other: Schools,
  family: Reference?,
  typed: Reference?,
  slip: reference.Slip,
) {
  require schools.are_same(encodable.list, other), are_mixed_up(family, typed, slip)
  claim if encode(given, encodable, family) returns text { decode(text, other, typed) fails _ }

  schools.same_lists_agree(encodable.list, other)
  if family is some(own) and typed is some(copied) {
    reference.slip_changes_offset(own.key, copied.key, slip)
  }

  if encode(given, encodable, family) returns text and look_up(given, encodable) returns choices {
    spec groups = packing.packed(choices, encodable.list.names.size)
    code.sealed_code_opens(text, groups, fingerprint_for(encodable.list, family))
    code.fingerprint_changes_check(
      groups,
      fingerprint_for(encodable.list, family),
      fingerprint_for(other, typed),
    )
  }
}

// A bound code holds whatever the plain one does, in the same form and length.
pub proof fn binding_keeps_the_form(
  given: [Preference],
  encodable: EncodableSchools,
  family: Reference,
) {
  claim if encode(given, encodable) returns _ { not (encode(given, encodable, family) fails _) }
  claim if encode(given, encodable, family) returns _ { not (encode(given, encodable) fails _) }
  claim if encode(given, encodable, family) returns bound
      and encode(given, encodable) returns plain {
    bound.size == plain.size and spelling.is_well_spelled(bound)
  }
}
