// The words that claims about wrapping use.
part of wrapping

// Whether these are the rows of the line `head + text`.
pub spec fn are_rows_of(rows: [Text], head: [u8], text: [u8], indent: [u8]) -> Bool {
  rows.size >= 1
    and (if head.size <= 79 {
      every row in rows { row.size <= 79 }
    })
    and (if head.size + text.size <= 79 { rows.size == 1 and rows[0].bytes == head + text })
    and head.is_prefix_of(rows[0].bytes)
    and (every at in 1..rows.size { indent.is_prefix_of(rows[at].bytes) })
    and left_over(rows, head.size, text, indent.size) is some(rest)
    and rest.size == 0
}

// Strikes each row's share off the front of the text, along with the spaces at its break. Returns
// none if a row has anything but what comes next.
spec fn left_over(rows: [Text], head_size: Int, text: [u8], indent_size: Int) -> [u8]? {
  last = rows.last() else return text
  rest = try left_over(rows[..rows.size - 1], head_size, text, indent_size)
  lead_size = if rows.size == 1 { head_size } else { indent_size }
  if not (0 <= lead_size <= last.size) { return none }
  share = last.bytes[lead_size..]
  if share.is_prefix_of(rest) { rest[share.size..].trim_start_chars(" ") } else { none }
}

proof fn first_row_leads(rows: [Text]) {
  require rows.size >= 1
  claim rows[0].bytes.is_prefix_of(rows.join("\n"))

  if rows.size > 1 { first_row_leads(rows[..rows.size - 1]) }
}
