// Why what's printed is one line, and reads back.

import ../definitions/printed_text {
  count_among, escape_size, is_entry, is_one_line, quoted_size, read_name, spells, unescaped,
}

pub proof fn char_is_one_line(char: Char) {
  require Int(char) is not 0..=0x1f | 0x7f..=0x9f | 0x2028 | 0x2029
  claim is_one_line(utf8_of(Int(char)))
}

pub proof fn joins_entries(entries: [[u8]]) {
  require every entry in entries { is_one_line(entry) }
  claim is_one_line(entries.join(", "))
  decreases entries.size

  if entries.size > 1 { joins_entries(entries[..entries.size - 1]) }
}

pub proof fn unescapes_both(first: [u8], second: [u8]) {
  claim if unescaped(first) is some(start) and unescaped(second) is some(end) {
    unescaped(first + second) == some(start + end)
  }
}

proof fn ends_at_quote(inside: [u8], rest: [u8]) {
  require unescaped(inside) is not none
  claim quoted_size(inside + "\"" + rest) == inside.size
  decreases inside.size

  if inside.size > 0 { ends_at_quote(inside[escape_size(inside)..], rest) }
}

pub proof fn name_reads_back(text: [u8], name: [u8], separator: [u8], rest: [u8]) {
  require spells(text, name) and (separator == "#" or separator == ": ")
  claim read_name(text + separator + rest, separator) == some((name, rest))

  if text[0] == '"' { ends_at_quote(text[1..text.size - 1], separator + rest) }
}

proof fn entry_reads_back(entry: [u8], name: [u8], count: Int, others: [u8], process: [u8]) {
  require is_entry(entry, name, count)
  claim count_among(entry, process) == some(if name == process { count } else { 0 })
  claim count_among(entry + ", " + others, process)
    == if name == process { some(count) } else { count_among(others, process) }

  text = entry[..entry.size - 2 - signed_decimal(count).size]
  name_reads_back(text, name, ": ", signed_decimal(count))
  name_reads_back(text, name, ": ", signed_decimal(count) + ", " + others)
}

pub proof fn entries_read_back(
  entries: [[u8]],
  names: [Text],
  count_of: fn(Text) -> Int,
  process: Text,
) {
  require entries.size == names.size
  require every i, name in names { is_entry(entries[i], name, count_of(name)) }
  claim count_among(entries.join(", "), process)
    == some(if names.has(process) { count_of(process) } else { 0 })
  decreases entries.size

  if entries.size > 0 {
    entry_reads_back(entries[0], names[0], count_of(names[0]), entries[1..].join(", "), process)
    entries_read_back(entries[1..], names[1..], count_of, process)
  }
}
