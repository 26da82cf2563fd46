// Why what's printed is one line, and reads back. Nothing here is compiled.

part of reading

// With the next lemma, this shows that a message is one line if all that's put into it is.
pub proof fn ascii_is_one_line(text: [u8]) {
  about is_one_line

  require every byte in text { ' ' <= byte <= '~' }

  claim is_one_line(text)

  decreases text.size

  if text.size > 0 { ascii_is_one_line(text[1..]) }
}

pub proof fn joins_lines(first: [u8], second: [u8]) {
  about is_one_line(first + second)

  require is_one_line(first) and is_one_line(second)

  claim is_one_line(first + second)
}

pub proof fn char_is_one_line(char: Char) {
  require Int(char) is not 0..=0x1f | 0x7f..=0x9f | 0x2028 | 0x2029
  claim is_one_line(utf8_of(Int(char)))
}

pub proof fn joins_entries(entries: [[u8]]) {
  require every entry in entries { is_one_line(entry) }
  claim is_one_line(entries.join(", "))
  decreases entries.size

  if entries.size > 1 { joins_entries(entries[..entries.size - 1]) }
}

// The text is the name in quotes, or else the name itself, with nothing that could end it early.
pub spec fn spells(text: [u8], name: [u8]) -> Bool {
  if text.size >= 2 and text[0] == '"' {
    text[text.size - 1] == '"' and unescaped(text[1..text.size - 1]) == some(name)
  } else {
    text == name and text.size > 0 and every byte in text { byte is not ' ' | '#' | '"' }
  }
}

pub proof fn unescapes_both(first: [u8], second: [u8]) {
  claim if unescaped(first) is some(start) and unescaped(second) is some(end) {
    unescaped(first + second) == some(start + end)
  }
}

proof fn ends_at_quote(inside: [u8], rest: [u8]) {
  require unescaped(inside) is not none
  claim quoted_size(inside + "\"" + rest) == inside.size
  decreases inside.size

  if inside.size > 0 { ends_at_quote(inside[escape_size(inside)..], rest) }
}

pub proof fn name_reads_back(text: [u8], name: [u8], separator: [u8], rest: [u8]) {
  require spells(text, name) and (separator == "#" or separator == ": ")
  claim read_name(text + separator + rest, separator) == some((name, rest))

  if text[0] == '"' { ends_at_quote(text[1..text.size - 1], separator + rest) }
}

// The text is a name and its count, such as `bob: 1`.
pub spec fn is_entry(text: [u8], name: [u8], count: Int) -> Bool {
  end = text.size - 2 - signed_decimal(count).size
  end >= 0 and spells(text[..end], name) and text[end..] == ": " + signed_decimal(count)
}

proof fn entry_reads_back(entry: [u8], name: [u8], count: Int, others: [u8], process: [u8]) {
  require is_entry(entry, name, count)
  claim count_among(entry, process) == some(if name == process { count } else { 0 })
  claim count_among(entry + ", " + others, process)
    == if name == process { some(count) } else { count_among(others, process) }

  text = entry[..entry.size - 2 - signed_decimal(count).size]
  name_reads_back(text, name, ": ", signed_decimal(count))
  name_reads_back(text, name, ": ", signed_decimal(count) + ", " + others)
}

pub proof fn entries_read_back(
  entries: [[u8]],
  names: [Text],
  count_of: fn(Text) -> Int,
  process: Text,
) {
  require entries.size == names.size
  require every i, name in names { is_entry(entries[i], name, count_of(name)) }
  claim count_among(entries.join(", "), process)
    == some(if names.has(process) { count_of(process) } else { 0 })
  decreases entries.size

  if entries.size > 0 {
    entry_reads_back(entries[0], names[0], count_of(names[0]), entries[1..].join(", "), process)
    entries_read_back(entries[1..], names[1..], count_of, process)
  }
}
