// Gives the bytes and percent escapes of a URL's component their one normal spelling (RFC 3986,
// sections 2 and 6.2.2).

import ./problem { Problem }

pub type Component = userinfo | host | path | query | fragment

// These mean the same whether they're escaped or not.
const unreserved =
  ascii_set_where(c => c is 'a'..='z' | 'A'..='Z' | '0'..='9' | '-' | '.' | '_' | '~')

// Returns whether the byte is a delimiter that may stand unescaped in the component. Such a byte
// doesn't mean the same as its escape.
table is_delimiter(component: Component, byte: u8) -> Bool {
  _                            | '!' or '$' or '&' or '\'' or '(' or ')' => true
  _                            | '*' or '+' or ',' or ';' or '='         => true
  :host                        | _                                       => false
  _                            | ':'                                     => true
  :path or :query or :fragment | '@' or '/'                              => true
  :query or :fragment          | '?'                                     => true
  _                            | _                                       => false
}

// Returns whether programs disagree on what the byte means here, so that escaping it would be a
// guess. Browsers drop a tab or a newline, and read a backslash before the query as a slash.
table is_refused(component: Component, byte: u8) -> Bool {
  _                  | 0..=0x1f or 0x7f => true
  :host              | 0..=0x7f         => true
  :userinfo          | '@'              => true
  :userinfo or :path | '\\'             => true
  _                  | _                => false
}

// Returns the component with unreserved characters decoded, other escapes in upper case, and bytes
// that a URL can't hold escaped. A host's letters are also put in lower case.
pub fn tidy(input: [u8], component: Component) -> List<u8> fails Problem {
  var out = List<u8>(), at = 0
  out.reserve(input.size)
  while at < input.size {
    byte = input[at]
    if byte == '%' {
      add_data(edit out, escaped_byte(input, at) else fail :bad_escape, component)
      at += 3
    } else if is_delimiter(component, byte) {
      out.push(byte)
      at += 1
    } else {
      if not unreserved.has(byte) and is_refused(component, byte) { fail :bad_character }
      add_data(edit out, byte, component)
      at += 1
    }
  }

  out
}

// Appends a byte that stands for itself, and not for a delimiter.
fn add_data(edit out: List<u8>, byte: u8, component: Component) {
  if unreserved.has(byte) {
    out.push(if component is :host { byte.lower_ascii() } else { byte })
  } else {
    out.extend(['%', hex_digit(byte / 16), hex_digit(byte % 16)])
  }
}

// Returns the byte that the two hex digits after the % at `at` stand for.
fn escaped_byte(input: [u8], at: Size) -> u8? {
  if at + 2 >= input.size { return none }
  high = try input[at + 1].to_digit(16)
  low = try input[at + 2].to_digit(16)
  u8(high * 16 + low)
}

fn hex_digit(value: u8) -> u8 {
  require value < 16

  if value < 10 { '0' + value } else { 'A' + (value - 10) }
}
