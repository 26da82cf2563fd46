// What someone can tell from the text that's printed. If an id or a stamp can be read back from its
// text, no other one prints like it.

// The text has no control character, and no line or paragraph separator.
pub spec fn is_one_line(text: [u8]) -> Bool {
  opaque

  is_utf8(text)
    and every code in utf8_chars(text) { code is not 0..=0x1f | 0x7f..=0x9f | 0x2028 | 0x2029 }
}

// The process and the number in a text such as bob#2.
pub spec fn read_id(text: [u8]) -> ([u8], Int)? {
  (process, rest) = try read_name(text, "#")
  (process, try parsed_int(rest))
}

// One process's count in a text such as {alice: 2, bob: 1}.
pub spec fn read_count(text: [u8], process: [u8]) -> Int? {
  if text.size < 2 { return none }
  count_among(text[1..text.size - 1], process)
}

pub spec fn count_among(entries: [u8], process: [u8]) -> Int? {
  decreases entries.size

  if entries.size == 0 { return 0 }
  (name, rest) = try read_name(entries, ": ")
  end = rest.find_where(byte => byte == ',') else rest.size
  if name == process { return parsed_int(rest[..end]) }
  count_among(rest[min(end + 2, rest.size)..], process)
}

// The name that the text starts with, and what's left after the separator that follows it.
pub spec fn read_name(text: [u8], separator: [u8]) -> ([u8], [u8])? {
  claim if result is some((_, rest)) { rest.size < text.size }

  if text.size == 0 or separator.size == 0 { return none }
  is_quoted = text[0] == '"'
  end = if is_quoted {
    quoted_size(text[1..]) + 2
  } else {
    (try text.find_where(byte => byte == separator[separator.size - 1])) + 1 - separator.size
  }

  if end < 1 or end + separator.size > text.size { return none }
  name = if is_quoted { try unescaped(text[1..end - 1]) } else { text[..end] }
  (name, text[end + separator.size..])
}

// How much comes before the closing quote.
pub spec fn quoted_size(text: [u8]) -> Int {
  claim result >= 0
  decreases text.size

  if text.size == 0 or text[0] == '"' { return 0 }
  size = min(escape_size(text), text.size)
  size + quoted_size(text[size..])
}

// What the text between two quotes stands for.
pub spec fn unescaped(text: [u8]) -> [u8]? {
  decreases text.size

  if text.size == 0 { return [] }
  size = escape_size(text)
  if text[0] == '"' or size > text.size { return none }
  first = if size == 6 { utf8_of(value_of_digits(text[2..6], 16)) } else { [text[size - 1]] }
  first + try unescaped(text[size..])
}

// How many bytes at the start of the text go together.
pub spec fn escape_size(text: [u8]) -> Int {
  if text.get(0) != '\\' { 1 } else if text.get(1) != 'u' { 2 } else { 6 }
}

// The text is the name in quotes, or else the name itself, with nothing that could end it early.
pub spec fn spells(text: [u8], name: [u8]) -> Bool {
  if text.size >= 2 and text[0] == '"' {
    text[text.size - 1] == '"' and unescaped(text[1..text.size - 1]) == some(name)
  } else {
    text == name and text.size > 0 and every byte in text { byte is not ' ' | '#' | '"' }
  }
}

// The text is a name and its count, such as `bob: 1`.
pub spec fn is_entry(text: [u8], name: [u8], count: Int) -> Bool {
  end = text.size - 2 - signed_decimal(count).size
  end >= 0 and spells(text[..end], name) and text[end..] == ": " + signed_decimal(count)
}

// With the next lemma, this shows that a message is one line if all that's put into it is. They
// apply by themselves, which a lemma can only do from the module of its definition.
pub proof fn ascii_is_one_line(text: [u8]) {
  about is_one_line

  require every byte in text { ' ' <= byte <= '~' }

  claim is_one_line(text)

  decreases text.size

  if text.size > 0 { ascii_is_one_line(text[1..]) }
}

pub proof fn joins_lines(first: [u8], second: [u8]) {
  about is_one_line(first + second)

  require is_one_line(first) and is_one_line(second)

  claim is_one_line(first + second)
}
