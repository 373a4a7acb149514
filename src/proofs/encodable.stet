part of encodable

// Whether the map has just the looks of the first `done` lines, each with a line that has that
// look.
spec fn locates_looks(listings: Map<Text, Listing>, lines: [Str], done: Int) -> Bool {
  0 <= done <= lines.size
    and (every key, listing in listings {
      1 <= listing.line <= done
        and listing.name == unicode.trim(lines[listing.line - 1])
        and listing.name.size > 0
        and key == look_key(listing.name)
        and key.size > 0
    })
    and every at in 0..done {
      unicode.trim(lines[at]).size == 0
        or (listings.get(look_key(unicode.trim(lines[at]))) is some(listing)
          and listing.name == unicode.trim(lines[at]))
    }
}
