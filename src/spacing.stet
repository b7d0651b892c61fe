// Finds, shows and trims stray white space.

// The text has no white space at either end, and nothing that starts a new row or column.
pub spec fn prints_cleanly(text: Str) -> Bool {
  codes = utf8_chars(text)
  every at, code in codes {
    if at == 0 or at == codes.size - 1 {
      not is_blank_char(code)
    } else {
      code != Int('\t') and code != Int('\r') and code != Int('\n')
    }
  }
}

pub fn has_stray_space(text: Str) -> Bool {
  claim result == not prints_cleanly(text)

  chars = text.char_list()
  if chars.is_empty() { return false }
  is_white_space(chars[0])
    or is_white_space(chars[chars.size - 1])
    or chars.any(char => char is '\t' | '\r' | '\n')
}

// `inner` runs from the first character that isn't white space to the last.
pub spec fn trims_to(text: Str, inner: Str) -> Bool {
  codes = utf8_chars(text)
  first = codes.find_where(code => not is_blank_char(code)) else return inner.size == 0
  last = codes.find_last_where(code => not is_blank_char(code)) else return false
  first <= last and utf8_chars(inner) == codes[first..last + 1]
}

// Returns the text without the white space at its ends.
pub fn trimmed(text: Str) -> Text {
  claim never panics
  claim terminates
  claim trims_to(text, result)

  chars = text.char_list()
  first = chars.find_where(char => not is_white_space(char)) else return ""
  last = chars.find_last_where(char => not is_white_space(char)) else return ""
  Text.from_chars(chars[first..last + 1])
}

// Writes all white space but a plain space as an escape, so that it can be seen in a message.
pub fn with_spaces_shown(text: Str) -> Text {
  text.char_list()
    .map(char => match char {
      '\t' => `\t`
      '\r' => `\r`
      '\n' => `\n`
      _ if char != ' ' and is_white_space(char) => "\\u\{{Int(char).hex(4)}}"
      else => "{char}"
    })
    .join("")
}

// These are the characters that `is_blank` allows, so a byte order mark counts too.
fn is_white_space(char: Char) -> Bool {
  claim result == is_blank_char(Int(char))

  char.is_space() or char is '\u{200b}'..='\u{200d}' | '\u{2060}' | '\u{feff}'
}
