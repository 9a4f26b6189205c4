// Which readings `find` picks out. A fallen note is saved only as the text that was read aloud.

// A name has no spaces, so it can only match the whole of the author's.
pub fn is_by(reading: Str, name: Str) -> Bool {
  heading = "*** {name}'s note #"
  reading.bytes.first_items(heading.size).equals_no_case_ascii(heading)
}

expect is_by("*** Ann's note #1 reads:", each("Ann", "aNN"))
expect not is_by("*** Ann's note #1 reads:", each("An", "nn", "Anne", "Ann's", "note", "***"))
