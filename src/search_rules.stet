// The words that claims about finding use.
part of search

// Whether the word begins here, with no ASCII letter or digit straight before or after it.
spec fn is_word_at(row: [u8], word: [u8], start: Int) -> Bool {
  end = start + word.size
  0 <= start
    and end <= row.size
    and row[start..end].equals_no_case_ascii(word)
    and (start == 0 or row[start - 1] is not 'a'..='z' | 'A'..='Z' | '0'..='9')
    and (end == row.size or row[end] is not 'a'..='z' | 'A'..='Z' | '0'..='9')
}
