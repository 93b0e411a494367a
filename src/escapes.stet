// Gives the bytes and percent escapes of a URL's component their one normal spelling (RFC 3986,
// sections 2 and 6.2.2).

import ./problem { Problem }
import ./rfc { data_meaning, escape_value, is_unreserved, meaning }

pub type Component = userinfo | host | path | query | fragment

// These mean the same whether they're escaped or not.
const unreserved =
  ascii_set_where(c => c is 'a'..='z' | 'A'..='Z' | '0'..='9' | '-' | '.' | '_' | '~')

// Returns whether the byte is a delimiter that may stand unescaped in the component. Such a byte
// doesn't mean the same as its escape.
table is_delimiter(component: Component, byte: u8) -> Bool {
  _                            | '!' or '$' or '&' or '\'' or '(' or ')' => true
  _                            | '*' or '+' or ',' or ';' or '='         => true
  :host                        | _                                       => false
  _                            | ':'                                     => true
  :path or :query or :fragment | '@' or '/'                              => true
  :query or :fragment          | '?'                                     => true
  _                            | _                                       => false
}

// Returns whether programs disagree on what the byte means here, so that escaping it would be a
// guess. Browsers drop a tab or a newline, and read a backslash before the query as a slash.
table is_refused(component: Component, byte: u8) -> Bool {
  _                  | 0..=0x1f or 0x7f => true
  :host              | 0..=0x7f         => true
  :userinfo          | '@'              => true
  :userinfo or :path | '\\'             => true
  _                  | _                => false
}

// Returns the component with unreserved characters decoded, other escapes in upper case, and bytes
// that a URL can't hold escaped. A host's letters are also put in lower case.
pub fn tidy(input: [u8], component: Component) -> List<u8> fails Problem {
  claim succeeds == rfc.is_readable(input, component)
  claim if fails problem { rfc.component_has_problem(input, component, problem) }
  claim if succeeds { is_tidy(result, component) }
  claim if is_tidy(input, component) { succeeds and result == input }
  claim if succeeds { meaning(result, component) == meaning(input, component) }

  // An escaped slash stays escaped, and a slash stays a slash.
  claim if succeeds and component is :path { result.count_of('/') == input.count_of('/') } by {
    meaning_keeps_slashes(input)

    // The result means the same as the input, so the two counts meet in that meaning.
    if succeeds { meaning_keeps_slashes(result) }
  }

  claim if succeeds and component is :path { begin_alike(result, input) }

  var out = List<u8>(), at = 0
  out.reserve(input.size)
  while at < input.size {
    invariant at <= input.size and is_tidy(out, component)
    invariant every done in 0..at {
      not rfc.is_refused(component, input[done])
        and (component is :fragment or input[done] != '%' or rfc.has_two_digits_after(input, done))
    }

    invariant if is_tidy(input, component) { out == input[..at] and not is_in_escape(input, at) }
    invariant meaning(out, component) + meaning(input[at..], component) == meaning(input, component)
    invariant if component is :path { begin_alike(out, input[..at]) }

    spec before = out
    byte = input[at]
    if byte == '%' and escaped_byte(input, at) is some(value) {
      add_data(edit out, value, component)
      at += 3
    } else if is_delimiter(component, byte) {
      out.push(byte)
      proof tidy_texts_join(before, [byte], component)
      at += 1
    } else {
      // Servers read a stray % in different ways, but they never see the fragment.
      if byte == '%' and component is not :fragment { fail :bad_escape }
      if not unreserved.has(byte) and is_refused(component, byte) { fail :bad_character }
      add_data(edit out, byte, component)
      at += 1
    }
  }

  out
}

// Appends a byte that stands for itself, and not for a delimiter.
fn add_data(edit out: List<u8>, byte: u8, component: Component) {
  claim out == old out + spelling(byte, component)
  claim if is_tidy(old out, component) {
    is_tidy(out, component)
      and meaning(out, component) == meaning(old out, component) + [data_meaning(byte, component)]
  } by {
    spelling_is_tidy(byte, component)
    if is_tidy(old out, component) {
      tidy_texts_join(old out, spelling(byte, component), component)
    }
  }

  if unreserved.has(byte) {
    out.push(if component is :host { byte.lower_ascii() } else { byte })
  } else {
    out.extend(['%', hex_digit(byte / 16), hex_digit(byte % 16)])
  }
}

// Returns the byte that the two hex digits after the % at `at` stand for.
fn escaped_byte(input: [u8], at: Size) -> u8? {
  if at + 2 >= input.size { return none }
  high = try input[at + 1].to_digit(16)
  low = try input[at + 2].to_digit(16)
  u8(high * 16 + low)
}

fn hex_digit(value: u8) -> u8 {
  require value < 16

  if value < 10 { '0' + value } else { 'A' + (value - 10) }
}

// The rest of this file is only for the proofs.

// Whether the component is in its normal spelling.
pub spec fn is_tidy(text: [u8], component: Component) -> Bool {
  every at in 0..text.size {
    if text[at] == '%' {
      at + 2 < text.size
        and is_upper_hex(text[at + 1])
        and is_upper_hex(text[at + 2])
        and not is_unreserved(escape_value(text, at))
    } else if component is :host and 'A' <= text[at] <= 'Z' {
      is_in_escape(text, at)
    } else {
      is_unreserved(text[at]) or rfc.is_delimiter(component, text[at])
    }
  }
}

// How a path begins decides what it's resolved against.
pub spec fn begin_alike(a: [u8], b: [u8]) -> Bool {
  (a.size == 0) == (b.size == 0)
    and (a == "/") == (b == "/")
    and a.starts_with("/") == b.starts_with("/")
    and a.starts_with("//") == b.starts_with("//")
}

spec fn is_in_escape(text: [u8], at: Int) -> Bool {
  require 0 <= at <= text.size

  (at >= 1 and text[at - 1] == '%') or (at >= 2 and text[at - 2] == '%')
}

spec fn is_upper_hex(byte: u8) -> Bool { byte is '0'..='9' | 'A'..='F' }

spec fn spelling(byte: u8, component: Component) -> [u8] {
  if not is_unreserved(byte) { return ['%', hex_digit(byte / 16), hex_digit(byte % 16)] }
  [if component is :host { byte.lower_ascii() } else { byte }]
}

proof fn spelling_is_tidy(byte: u8, component: Component) {
  claim is_tidy(spelling(byte, component), component)
  claim meaning(spelling(byte, component), component) == [data_meaning(byte, component)]
}

pub proof fn tidy_texts_join(a: [u8], b: [u8], component: Component) {
  require is_tidy(a, component), is_tidy(b, component)
  decreases a.size

  claim is_tidy(a + b, component)
  claim meaning(a + b, component) == meaning(a, component) + meaning(b, component)

  if a.size > 0 {
    step = if a[0] == '%' { 3 } else { 1 }
    tidy_texts_join(a[step..], b, component)
  }
}

// So two paths that mean the same have the same number of slashes.
proof fn meaning_keeps_slashes(path: [u8]) {
  decreases path.size

  claim meaning(path, :path).count_of(rfc.slash) == path.count_of('/')

  if path.size > 0 {
    is_escape = path[0] == '%' and rfc.has_two_digits_after(path, 0)
    meaning_keeps_slashes(path[if is_escape { 3 } else { 1 }..])
  }
}

pub proof fn tidy_is_readable(text: [u8], component: Component) {
  claim if is_tidy(text, component) { rfc.is_readable(text, component) }
}

pub proof fn has_one_spelling(a: [u8], b: [u8], component: Component) {
  require is_tidy(a, component), is_tidy(b, component)
  decreases a.size

  claim if meaning(a, component) == meaning(b, component) { a == b }

  if a.size > 0 and b.size > 0 and meaning(a, component) == meaning(b, component) {
    step = if a[0] == '%' { 3 } else { 1 }
    has_one_spelling(a[step..], b[step..], component)
  }
}
