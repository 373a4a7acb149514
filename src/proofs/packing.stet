part of packing

proof fn capacity_divides_sizes(most: Int, size: Int, school_count: Int) {
  require most >= 0, size >= 0, school_count > 0
  require fits(most, school_count), not fits(most + 1, school_count)
  claim fits(size, school_count) == (size <= most)

  if size <= most {
    power_grows_with_exponent(2 * school_count + 1, size, most)
  } else {
    power_grows_with_exponent(2 * school_count + 1, most + 1, size)
  }
}

proof fn unpacks(choices: [Choice], school_count: Int) {
  require school_count > 0
  claim if is_ranking(choices, school_count) {
    packed(choices, school_count).size <= max_groups
      and radix.is_numeral(packed(choices, school_count), group_base)
      and radix.converted(packed(choices, school_count), group_base, 2 * school_count + 1)
        == choices.map(choice => digit_for(choice))
  }

  if is_ranking(choices, school_count) {
    spec digits = choices.map(choice => digit_for(choice))
    spec base = 2 * school_count + 1
    radix.converts_back(digits, base, group_base)
    radix.converted_digits_fit(digits, base, max_groups, group_base)
    radix.digits_are_a_numeral(radix.value_of(digits, base), group_base)
  }
}
