part of reference

pub proof fn slip_changes_offset(key: [u8], copied: [u8], slip: Slip) {
  require is_well_formed(key), is_well_formed(copied), is_slip(key, copied, slip)
  claim offset_of(key) != offset_of(copied)

  match slip {
    :changed(at) => same_ending_keeps_apart(key, copied, key.size - at - 1)
    :swapped(at) => {
      // The remainders differ just after the swap, and the rest is the same.
      swap_changes_remainder(key[..at], key[at], key[at + 1])
      same_ending_keeps_apart(key, copied, key.size - at - 2)
    }
    :lost_an_end => lost_end_changes_offset(key, copied)
    :gained_an_end => lost_end_changes_offset(copied, key)
  }
}

proof fn lost_end_changes_offset(key: [u8], copied: [u8]) {
  require is_well_formed(key), copied == key[1..] or copied == key[..key.size - 1]
  claim offset_of(key) != offset_of(copied)

  if copied == key[1..] { same_ending_keeps_apart(key, copied, copied.size) }
}

proof fn swap_changes_remainder(front: [u8], first: u8, second: u8) {
  require first != second
  claim remainder_of(front + [first, second]) != remainder_of(front + [second, first])

  prove remainder_of(front + [first]) == (remainder_of(front) * base + first) % prime
  prove remainder_of(front + [second]) == (remainder_of(front) * base + second) % prime
}

// This holds because the prime has no factor in common with the base.
proof fn same_ending_keeps_apart(a: [u8], b: [u8], size: Int) {
  require 0 <= size <= a.size, size <= b.size, a[a.size - size..] == b[b.size - size..]
  require remainder_of(a[..a.size - size]) != remainder_of(b[..b.size - size])
  claim remainder_of(a) != remainder_of(b)
  decreases size

  if size > 0 {
    same_ending_keeps_apart(a[..a.size - 1], b[..b.size - 1], size - 1)
  }
}
