// Says what a link means, and which links are refused, as RFC 3986 and NOTES.md have it. The claims
// hold the code to this. None of it is built, and it must never call the code, or one slip would
// change both.

import ./escapes { Component }

// Whether the grammar in appendix A lets this reserved character stand unescaped in the component.
pub spec fn is_delimiter(component: Component, byte: u8) -> Bool {
  is_sub_delimiter(byte) or match component {
    :host => false
    :userinfo => byte == ':'
    :path => byte is ':' | '@' | '/'
    :query | :fragment => byte is ':' | '@' | '/' | '?'
  }
}

spec fn is_sub_delimiter(byte: u8) -> Bool {
  byte is '!' | '$' | '&' | '\'' | '(' | ')' | '*' | '+' | ',' | ';' | '='
}

pub spec fn is_unreserved(byte: Int) -> Bool {
  'a' <= byte <= 'z'
    or 'A' <= byte <= 'Z'
    or '0' <= byte <= '9'
    or byte == '-'
    or byte == '.'
    or byte == '_'
    or byte == '~'
}

// Whether the component is valid, or has only faults that are repaired.
pub spec fn is_readable(text: [u8], component: Component) -> Bool {
  not has_broken_escape(text) and not has_refused_byte(text, component)
}

pub spec fn has_broken_escape(text: [u8]) -> Bool {
  any at in 0..text.size { text[at] == '%' and not has_two_digits_after(text, at) }
}

pub spec fn has_two_digits_after(text: [u8], at: Int) -> Bool {
  0 <= at < text.size - 2 and digit_of(text[at + 1]) < 16 and digit_of(text[at + 2]) < 16
}

pub spec fn has_refused_byte(text: [u8], component: Component) -> Bool {
  any byte in text { is_refused(component, byte) }
}

pub spec fn is_refused(component: Component, byte: u8) -> Bool {
  byte < ' ' or byte == 0x7f or match component {
    :host => byte < 0x80 and not (is_unreserved(byte) or is_sub_delimiter(byte) or byte == '%')
    :userinfo => byte is '\\' | '@'
    :path => byte == '\\'
    :query | :fragment => false
  }
}

// What a component says, as one number for each character or escape. That's the byte that it stands
// for, or 256 more for a delimiter, so `/` and `%2F` differ while `a` and `%61` don't.
pub spec fn meaning(text: [u8], component: Component) -> [Int] {
  if text.size == 0 { return [] }
  if text[0] == '%' and text.size >= 3 {
    [data_meaning(escape_value(text, 0), component)] + meaning(text[3..], component)
  } else if is_delimiter(component, text[0]) {
    [256 + text[0]] + meaning(text[1..], component)
  } else {
    [data_meaning(text[0], component)] + meaning(text[1..], component)
  }
}

// Case means nothing in a host.
pub spec fn data_meaning(byte: Int, component: Component) -> Int {
  if component is :host and 'A' <= byte <= 'Z' { byte + 32 } else { byte }
}

pub spec fn escape_value(text: [u8], at: Int) -> Int {
  require 0 <= at < text.size - 2

  16 * digit_of(text[at + 1]) + digit_of(text[at + 2])
}
