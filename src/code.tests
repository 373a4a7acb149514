// (7 + 1) * 810,000 leaves 568 after dividing by 809,929, and 568 is 18 * 30 + 28.
expect seal([1], 7) == "2223-22MY"
expect open("2223-22MY", 7) == [1]
expect open("2223-22MX", 7) fails FailedCheck {}

test "a sealed code opens with its own fingerprint, and with no other" (
  data_groups: List<Group>,
  fingerprint: Fingerprint,
  other: Fingerprint,
) {
  text = seal(data_groups, fingerprint)
  expect open(text, fingerprint) == data_groups
  if other != fingerprint { expect open(text, other) fails FailedCheck {} }
}

// How far a code's check group is from the one that its data calls for, when the symbol at `place`
// in a code of zeros is raised by one. The check is linear, so this holds for any other code too.
fn weight_of(place: Int) -> Int {
  var groups = List.filled(10, Group(0))
  groups[place / 4] = Int(30).pow(3 - place % 4)
  check_group(groups[..9], 0) - groups[9]
}

test "no two changed symbols cancel out, in a code of ten groups" {
  var places_by_effect = Map<Int, Int>()
  for place in 0..40 {
    for change in -29..=29 {
      if change == 0 { continue }
      effect = (change * weight_of(place)).floor_mod(modulus)
      expect effect != 0
      expect places_by_effect.get_or_insert(effect, place) == place
    }
  }
}
