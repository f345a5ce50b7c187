// How to print a name, a target or a file's contents, which untrusted code may have chosen.
//
// An installed package's types only print if they have a line for Shown, so each one that holds
// such a value has one, which quotes it here. A format would then refuse the type, so each also has
// a line for `format.Coded`. That has every format write its parts, and not its text.

// Returns the bytes between quotation marks, with each that isn't plain written as `\xhh`.
pub fn quoted(bytes: [u8]) -> Text {
  // Nothing in it can start a line, hide from a reader or end the quotation early.
  claim result.size >= 2 and result[0] == '"' and result[result.size - 1] == '"'
  claim every at in 1..result.size - 1 { ' ' <= result[at] <= '~' and result[at] != '"' }

  // It reads back, so different bytes never look alike.
  claim unescaped(result.bytes[1..result.size - 1]) == bytes

  var text = "\""
  for byte in bytes {
    // No escape is left open, so a plain byte can't be read as the end of one.
    invariant every at in max(text.size - 3, 0)..text.size { text[at] != '\\' }

    if is_plain(byte) {
      text.push(byte)
    } else {
      text.add(`\x`)
      text.push(hex_digit(byte / 16))
      text.push(hex_digit(byte % 16))
    }
  }

  text.push('"')
  text
}

pub fn quoted_list(paths: [Text]) -> Text { "[{paths.map(path => quoted(path)).join(", ")}]" }

// Outside ASCII, a character may be invisible, or look like a quotation mark or another letter.
fn is_plain(byte: u8) -> Bool { ' ' <= byte <= '~' and byte != '"' and byte != '\\' }

fn hex_digit(digit: u8) -> Ascii {
  require digit < 16

  if digit < 10 { '0' + digit } else { 'a' + (digit - 10) }
}

// The bytes that the inside of a quotation stands for, read from its end.
spec fn unescaped(text: [u8]) -> [u8] {
  last = text.last() else return []
  start = text.size - 4
  if start >= 0 and text[start] == '\\' and text[start + 1] == 'x' {
    unescaped(text[..start]) + [hex_value(text[start + 2]) * 16 + hex_value(last)]
  } else {
    unescaped(text[..text.size - 1]) + [last]
  }
}

spec fn hex_value(digit: u8) -> u8 {
  match digit {
    '0'..='9' => digit - '0'
    'a'..='f' => digit - 'a' + 10
    else => 0
  }
}
