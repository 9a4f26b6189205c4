// Which readings `find` picks out. A fallen note is saved only as the text that was read aloud.
part search_rules

import ./reading_layout { is_by, is_headed_by, quoted_rows }

pub fn fitting(readings: [Text], word: Str) -> List<Text> {
  // No reading is altered, repeated or made up.
  claim every reading in result { result.count_of(reading) == readings.count_of(reading) }

  // An author's name misses none of their readings.
  claim every reading in readings {
    every author: Text {
      if author.equals_no_case_ascii(word) and is_headed_by(reading, author) { result.has(reading) }
    }
  }

  readings.filter(reading => fits(reading, word))
}

fn fits(reading: Str, word: Str) -> Bool {
  is_by(reading, word) or quoted_rows(reading).any(row => has_word(row, word))
}

fn has_word(row: [u8], word: [u8]) -> Bool {
  claim result == any start in 0..=row.size { is_word_at(row, word, start) }

  for start in 0..row.size - word.size + 1 {
    end = start + word.size
    stands_alone =
      not is_letter_or_digit(row.get(start - 1)) and not is_letter_or_digit(row.get(end))
    if stands_alone and row[start..end].equals_no_case_ascii(word) { return true }
  }

  false
}

fn is_letter_or_digit(neighbor: u8?) -> Bool {
  neighbor is some(byte) and (byte.is_letter() or byte.is_digit())
}

expect has_word("Hodge's 2nd café", each("hodge", "HODGE'S", "s", "2ND", "caf", "CAFé"))
expect not has_word("Hodge's 2nd café", each("odge", "Hodge'", "'s", "2", "nd", "é", "cafÉ"))
expect has_word("aha-ha-ha", "ha-ha")
expect not has_word(each("", "turn"), "turnip")
