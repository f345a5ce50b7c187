// How to print a name, a target or a file's contents, which untrusted code may have chosen.
//
// An installed package's types only print if they have a line for Shown, so each one that holds
// such a value has one, which quotes it here. A format would then refuse the type, so each also has
// a line for `format.Coded`. That has every format write its parts, and not its text.

// Returns the bytes between quotation marks, with each that isn't plain written as `\xhh`.
pub fn quoted(bytes: [u8]) -> Text {
  var text = "\""
  for byte in bytes {
    if is_plain(byte) {
      text.push(byte)
    } else {
      text.add(`\x`)
      text.push(hex_digit(byte / 16))
      text.push(hex_digit(byte % 16))
    }
  }

  text.push('"')
  text
}

pub fn quoted_list(paths: [Text]) -> Text { "[{paths.map(path => quoted(path)).join(", ")}]" }

// Outside ASCII, a character may be invisible, or look like a quotation mark or another letter.
fn is_plain(byte: u8) -> Bool { ' ' <= byte <= '~' and byte != '"' and byte != '\\' }

fn hex_digit(digit: u8) -> Ascii {
  require digit < 16

  if digit < 10 { '0' + digit } else { 'a' + (digit - 10) }
}
