// Turns a ranking of named schools into a code, and back. The rules that users rely on are at the
// end of this file.
import unicode { name_key }
import ./code
import ./packing { Choice }
import ./ranking { Preference }
import ./schools { Schools }

pub const max_code_size = 49

pub type UnknownSchool { pub name: Text }

// The check characters are right, but `encode` gives this code for no ranking.
pub type NotARanking {}

// Whether `choices` are these preferences, with each name replaced by its position in the list.
spec fn stands_for(choices: [Choice], preferences: [Preference], list: Schools) -> Bool {
  choices.size == preferences.size and every at in 0..choices.size {
    choices[at].school < list.names.size
      and name_key(list.names[choices[at].school]) == name_key(preferences[at].name)
      and choices[at].is_tied == preferences[at].is_tied
  }
}

spec fn is_code_of(text: [u8], choices: [Choice], list: Schools) -> Bool {
  packing.is_ranking(choices, list.names.size)
    and code.carries(text, packing.packed(choices, list.names.size), list.fingerprint)
}

spec fn is_listed(name: Str, list: Schools) -> Bool {
  any at in 0..list.names.size { name_key(list.names[at]) == name_key(name) }
}

fn look_up(preferences: [Preference], list: Schools) -> List<Choice> {
  claim succeeds == every preference in preferences { is_listed(preference.name, list) }
  claim if succeeds { stands_for(result, preferences, list) }
  claim if fails unknown { not is_listed(unknown.name, list) }

  var choices = List<Choice>()
  for preference in preferences {
    school = list.find(preference.name) else fail UnknownSchool { name: preference.name }
    choices.push(Choice { school, is_tied: preference.is_tied })
  }

  choices
}

pub fn encode(preferences: [Preference], list: Schools) -> Text {
  claim if succeeds { result.size <= max_code_size }
  claim if succeeds {
    look_up(preferences, list) returns choices and is_code_of(result, choices, list)
  }

  claim succeeds == is_acceptable(preferences, list)

  choices = look_up(preferences, list)
  code.seal(packing.pack(choices, list.names.size), list.fingerprint)
}

// Each name is spelled as it is in the list.
pub fn decode(text: [u8], list: Schools) -> List<Preference> {
  claim if succeeds { code.passes_check(text, list.fingerprint) }
  claim if succeeds { is_acceptable(result, list) }
  claim every wanted: [Choice] {
    if is_code_of(text, wanted, list) { succeeds and stands_for(wanted, result, list) }
  } by {
    if is_code_of(text, wanted, list) {
      code.sealed_code_opens(text, packing.packed(wanted, list.names.size), list.fingerprint)
    }
  }

  groups = code.open(text, list.fingerprint)
  choices = packing.unpack(groups, list.names.size) else fail NotARanking {}
  choices.map(choice => Preference { name: list.names[choice.school], is_tied: choice.is_tied })
}

// The rankings that have a code: those that name listed schools, each once, and aren't too long.
pub spec fn is_acceptable(preferences: [Preference], list: Schools) -> Bool {
  preferences.size > 0
    and not preferences[0].is_tied
    and (every preference in preferences { is_listed(preference.name, list) })
    and (every later in 0..preferences.size {
      every earlier in 0..later {
        name_key(preferences[earlier].name) != name_key(preferences[later].name)
      }
    })
    and packing.fits(preferences.size, list.names.size)
}

// A family gets back every school, in the same order and with the same ties.
pub proof fn ranking_comes_back(given: [Preference], list: Schools) {
  claim if encode(given, list) returns text { not (decode(text, list) fails _) }
  claim if encode(given, list) returns text and decode(text, list) returns back {
    back.size == given.size and every at in 0..given.size {
      name_key(back[at].name) == name_key(given[at].name) and back[at].is_tied == given[at].is_tied
    }
  }

  if encode(given, list) returns text and look_up(given, list) returns choices {
    prove is_code_of(text, choices, list)
  }
}

// A code with one character changed, dropped or added is rejected.
pub proof fn slip_is_rejected(
  given: [Preference],
  list: Schools,
  copied: [u8],
  at: Int,
  removed: Int,
  added: [u8],
) {
  claim if encode(given, list) returns text and code.is_slip(text, copied, at, removed, added) {
    decode(copied, list) fails _
  }

  if encode(given, list) returns text
      and look_up(given, list) returns choices
      and code.is_slip(text, copied, at, removed, added) {
    code.sealed_code_opens(text, packing.packed(choices, list.names.size), list.fingerprint)
    code.slip_fails_check(text, copied, at, removed, added, list.fingerprint)
  }
}
