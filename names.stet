// How a process's name is printed. Names come from other machines, so any text may be one.

import ./definitions/printed_text { is_one_line, spells, unescaped }
import ./proofs/printing_lemmas { char_is_one_line, unescapes_both }

const plain = ascii_set_where(byte => byte.is_letter() or byte.is_digit() or "_-.:/@".has(byte))

// A name that isn't plain is quoted, so that it can't pass for the text around it.
pub fn printed(name: Str) -> Text {
  claim is_one_line(result) and spells(result, name)

  if not name.is_empty() and name.bytes.all(byte => plain.has(byte)) { return name }

  var inside = ""
  for char in name.chars {
    invariant is_one_line(inside)
    invariant unescaped(inside) is some(done) and done + _rest == name

    next = escaped(char)
    proof unescapes_both(inside, next)
    inside.add(next)
  }

  "\"{inside}\""
}

fn escaped(char: Char) -> Text {
  claim is_one_line(result) and unescaped(result) == some(utf8_of(Int(char)))

  match char {
    '"' | '\\' => "\\{char}"
    '\u{0}'..='\u{1f}' | '\u{7f}'..='\u{9f}' | '\u{2028}' | '\u{2029}' => "\\u{Int(char).hex(4)}"
    else => {
      proof char_is_one_line(char)
      "{char}"
    }
  }
}
