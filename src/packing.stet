// Packs a ranking into groups. Each choice is one digit of a long number, in a base that depends on
// how many schools there are, so a shorter list gives shorter codes.
import ./radix
import ./spelling { Group, group_base }

part proofs/packing

// With the check group and the hyphens, the longest code has 49 characters.
pub const max_groups = 9

pub type SchoolCount = Size where it > 0

// `school` is a position in the list. `is_tied` means that it's tied with the choice before it.
pub data Choice { school: Size, is_tied: Bool }

pub type Refusal =
  | empty
  | starts_with_tie
  | repeated(school: Size)
  | too_long(size: Size, capacity: Size)

// Whether every ranking of `size` choices can be written in the groups that a code has room for.
pub spec fn fits(size: Int, school_count: Int) -> Bool {
  (2 * school_count + 1).power(size) <= Int(group_base).power(max_groups)
}

pub spec fn has_repeat(choices: [Choice]) -> Bool {
  any later in 0..choices.size {
    any earlier in 0..later { choices[earlier].school == choices[later].school }
  }
}

pub spec fn is_ranking(choices: [Choice], school_count: Int) -> Bool {
  choices.size > 0
    and not choices[0].is_tied
    and (every choice in choices { choice.school < school_count })
    and not has_repeat(choices)
    and fits(choices.size, school_count)
}

// No choice is the digit 0, which would be lost at the front of a number.
spec fn digit_for(choice: Choice) -> Int {
  2 * choice.school + if choice.is_tied { 2 } else { 1 }
}

pub spec fn packed(choices: [Choice], school_count: Int) -> [Int] {
  radix.converted(choices.map(choice => digit_for(choice)), 2 * school_count + 1, group_base)
}

fn choice_base(school_count: SchoolCount) -> radix.Base { 2 * school_count + 1 }

// Returns how many choices a code can hold. That doesn't depend on which schools are chosen, so a
// clerk can tell a family the limit beforehand.
fn capacity(school_count: SchoolCount) -> Size {
  claim fits(result, school_count) and not fits(result + 1, school_count)

  var size: Size = 0
  loop {
    longer = Size.of(size + 1) else panic("a code runs out of room long before this")
    if not radix.always_fits(longer, choice_base(school_count), max_groups, group_base) {
      return size
    }

    size = longer
  }
}

fn refusal(choices: [Choice], school_count: SchoolCount) -> Refusal? {
  require every choice in choices { choice.school < school_count }
  claim (result is none) == is_ranking(choices, school_count)
  claim if result is some(reason) { applies(reason, choices, school_count) }

  first = choices.first() else return :empty
  if first.is_tied { return :starts_with_tie }
  if find_repeat(choices) is some(school) { return :repeated(school) }
  most = capacity(school_count)
  proof capacity_divides_sizes(most, choices.size, school_count)
  if choices.size > most { return :too_long(choices.size, most) }
  none
}

// Whether `reason` is true of these choices. A repeat is reported before the length.
pub spec fn applies(reason: Refusal, choices: [Choice], school_count: Int) -> Bool {
  match reason {
    :empty => choices.size == 0
    :starts_with_tie => choices.size > 0 and choices[0].is_tied
    :repeated(school) => is_first_repeat(choices, school)
    :too_long(size, most) => not has_repeat(choices)
      and size == choices.size
      and size > most
      and fits(most, school_count)
      and not fits(most + 1, school_count)
  }
}

pub spec fn is_first_repeat(choices: [Choice], school: Int) -> Bool {
  any later in 0..choices.size {
    choices[later].school == school
      and not has_repeat(choices[..later])
      and any earlier in 0..later { choices[earlier].school == school }
  }
}

fn find_repeat(choices: [Choice]) -> Size? {
  claim (result is not none) == has_repeat(choices)
  claim if result is some(school) { is_first_repeat(choices, school) }

  var seen = Set<Size>()
  for at, choice in choices {
    invariant every school: Size {
      seen.has(school) == any i in 0..at { choices[i].school == school }
    }

    if not seen.add(choice.school) { return choice.school }
  }

  none
}

pub fn pack(choices: [Choice], school_count: SchoolCount) -> List<Group> {
  require every choice in choices { choice.school < school_count }
  claim succeeds == is_ranking(choices, school_count)
  claim if succeeds {
    result == packed(choices, school_count) and result.size <= max_groups
  }

  claim if fails reason { applies(reason, choices, school_count) }

  if refusal(choices, school_count) is some(reason) { fail reason }
  digits = choices.map(choice => 2 * choice.school + if choice.is_tied { 2 } else { 1 })
  proof radix.converted_digits_fit(digits, choice_base(school_count), max_groups, group_base)
  radix.convert(digits, choice_base(school_count), group_base).map(group => Group(group))
}

// Returns none unless `pack` gives exactly these groups for some ranking.
pub fn unpack(groups: [Group], school_count: SchoolCount) -> List<Choice>? {
  claim if result is some(choices) {
    is_ranking(choices, school_count) and packed(choices, school_count) == groups
  }

  claim every choices: [Choice] {
    if is_ranking(choices, school_count) and packed(choices, school_count) == groups {
      result is some(found) and found == choices
    }
  } by {
    unpacks(choices, school_count)
  }

  if groups.size > max_groups or groups.first() == 0 { return none }
  digits = radix.convert(groups.map(group => Int(group)), group_base, choice_base(school_count))
  if digits.has(0) { return none }
  choices = digits.map(digit => Choice { school: (digit - 1) / 2, is_tied: digit % 2 == 0 })
  proof radix.converts_back(groups, group_base, choice_base(school_count))
  if refusal(choices, school_count) is not none { return none }
  choices
}
