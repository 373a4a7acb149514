part of code

pub proof fn sealed_code_opens(text: [u8], data_groups: [Int], fingerprint: Int) {
  require carries(text, data_groups, fingerprint)
  claim passes_check(text, fingerprint) and data_in(text) == data_groups
}

pub proof fn fingerprint_changes_check(data_groups: [Int], a: Fingerprint, b: Fingerprint) {
  require a != b
  claim check_of(data_groups, a) != check_of(data_groups, b)
  decreases data_groups.size

  if data_groups.last() is some(last) {
    spec front = data_groups[..data_groups.size - 1]
    fingerprint_changes_check(front, a, b)

    // Two checks that differ still differ after one more group.
    step_keeps_apart(check_of(front, a) + last, check_of(front, b) + last)
  }
}

pub proof fn slip_fails_check(
  original: [u8],
  copied: [u8],
  at: Int,
  removed: Int,
  added: [u8],
  fingerprint: Int,
) {
  require passes_check(original, fingerprint), is_slip(original, copied, at, removed, added)
  claim not passes_check(copied, fingerprint)

  if added.size > 1 {
    // No symbol starts like this character.
    prove copied[at] == added[0]
  } else if added.size == 1 and removed == 1 and is_well_spelled(copied) {
    changed_symbol_fails_check(original, copied, at, fingerprint)
  }
}

// `typed` is `original` in any case. If a slip in it passes the check once it's put in capitals,
// then all that it changed is the case of one letter.
pub proof fn slip_passes_only_by_case(
  original: [u8],
  typed: [u8],
  copied: [u8],
  at: Int,
  removed: Int,
  added: [u8],
  fingerprint: Int,
) {
  require passes_check(original, fingerprint), is_slip(typed, copied, at, removed, added)
  require spelling.in_capitals(typed) == original
  claim if passes_check(spelling.in_capitals(copied), fingerprint) {
    copied.size == typed.size
      and at < typed.size
      and copied[at] != typed[at]
      and copied[at].upper_ascii() == original[at]
      and every other in 0..typed.size { other == at or copied[other] == typed[other] }
  }

  spec capitals = spelling.in_capitals(copied)
  spec added_capitals = spelling.in_capitals(added)

  // In capitals, the copy is either the original or a slip in it.
  prove capitals == original[..at] + added_capitals + original[at + removed..]
  if capitals != original {
    slip_fails_check(original, capitals, at, removed, added_capitals, fingerprint)
  }
}

pub proof fn slip_passes_only_by_one_small_letter(
  original: [u8],
  copied: [u8],
  at: Int,
  removed: Int,
  added: [u8],
  fingerprint: Int,
) {
  require passes_check(original, fingerprint), is_slip(original, copied, at, removed, added)
  claim if passes_check(spelling.in_capitals(copied), fingerprint) {
    spelling.has_small_letter(copied) and not spelling.has_two_small_letters(copied)
  }

  slip_passes_only_by_case(original, original, copied, at, removed, added, fingerprint)
}

proof fn changed_symbol_fails_check(original: [u8], copied: [u8], at: Int, fingerprint: Int) {
  require passes_check(original, fingerprint), is_well_spelled(copied)
  require copied.size == original.size, 0 <= at < original.size, copied[at] != original[at]
  require every other in 0..original.size { other == at or copied[other] == original[other] }
  claim not passes_check(copied, fingerprint)

  spec changed = at / 5
  changed_symbol_moves_group(original, copied, at)
  prove every index in 0..=original.size / 5 {
    index == changed or spelling.group_at(original, index) == spelling.group_at(copied, index)
  }

  if changed < original.size / 5 {
    changed_group_changes_check(data_in(original), data_in(copied), changed, fingerprint)
  } else {
    prove data_in(original) == data_in(copied)
  }
}

proof fn changed_symbol_moves_group(original: [u8], copied: [u8], at: Int) {
  require is_well_spelled(original), is_well_spelled(copied)
  require copied.size == original.size, 0 <= at < original.size, copied[at] != original[at]
  require every other in 0..original.size { other == at or copied[other] == original[other] }
  claim are_near(spelling.group_at(original, at / 5), spelling.group_at(copied, at / 5))
}

// Two numbers that differ, by less than the modulus.
spec fn are_near(a: Int, b: Int) -> Bool { a != b and -modulus < a - b < modulus }

proof fn changed_group_changes_check(a: [Int], b: [Int], changed: Int, fingerprint: Int) {
  require a.size == b.size, 0 <= changed < a.size, are_near(a[changed], b[changed])
  require every index in 0..a.size { index == changed or a[index] == b[index] }
  claim check_of(a, fingerprint) != check_of(b, fingerprint)
  decreases a.size

  spec last = a.size - 1
  if changed < last {
    changed_group_changes_check(a[..last], b[..last], changed, fingerprint)
  }

  // The two sums differ, either in the last group or in the check before it.
  step_keeps_apart(
    check_of(a[..last], fingerprint) + a[last],
    check_of(b[..last], fingerprint) + b[last],
  )
}

// This holds because the modulus has no factor in common with the base.
proof fn step_keeps_apart(a: Int, b: Int) {
  require are_near(a, b)
  claim (a * group_base).floor_mod(modulus) != (b * group_base).floor_mod(modulus)
}
