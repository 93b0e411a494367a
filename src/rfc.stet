// Says what a link means, and which links are refused, as RFC 3986 and NOTES.md have it. The claims
// hold the code to this. None of it is built, and it must never call the code, or one slip would
// change both.

import addr
import ./escapes { Component }
import ./problem { Problem }

// Characters and escapes (section 2).

// Whether the grammar in appendix A lets this reserved character stand unescaped in the component.
pub spec fn is_delimiter(component: Component, byte: u8) -> Bool {
  is_sub_delimiter(byte) or match component {
    :host => false
    :userinfo => byte == ':'
    :path => byte is ':' | '@' | '/'
    :query | :fragment => byte is ':' | '@' | '/' | '?'
  }
}

spec fn is_sub_delimiter(byte: u8) -> Bool {
  byte is '!' | '$' | '&' | '\'' | '(' | ')' | '*' | '+' | ',' | ';' | '='
}

pub spec fn is_unreserved(byte: Int) -> Bool {
  'a' <= byte <= 'z'
    or 'A' <= byte <= 'Z'
    or '0' <= byte <= '9'
    or byte == '-'
    or byte == '.'
    or byte == '_'
    or byte == '~'
}

// Whether the component is valid, or has only faults that are repaired.
pub spec fn is_readable(text: [u8], component: Component) -> Bool {
  not has_broken_escape(text, component) and not has_refused_byte(text, component)
}

// In a fragment, a `%` without two digits after it isn't an escape, but stands for itself.
pub spec fn has_broken_escape(text: [u8], component: Component) -> Bool {
  component is not :fragment
    and any at in 0..text.size { text[at] == '%' and not has_two_digits_after(text, at) }
}

pub spec fn has_two_digits_after(text: [u8], at: Int) -> Bool {
  0 <= at < text.size - 2 and digit_of(text[at + 1]) < 16 and digit_of(text[at + 2]) < 16
}

pub spec fn has_refused_byte(text: [u8], component: Component) -> Bool {
  any byte in text { is_refused(component, byte) }
}

pub spec fn is_refused(component: Component, byte: u8) -> Bool {
  byte < ' ' or byte == 0x7f or match component {
    :host => byte < 0x80 and not (is_unreserved(byte) or is_sub_delimiter(byte) or byte == '%')
    :userinfo => byte is '\\' | '@'
    :path => byte == '\\'
    :query | :fragment => false
  }
}

// What a component says, as one number for each character or escape. That's the byte that it stands
// for, or 256 more for a delimiter, so `/` and `%2F` differ while `a` and `%61` don't.
pub spec fn meaning(text: [u8], component: Component) -> [Int] {
  if text.size == 0 { return [] }
  if text[0] == '%' and has_two_digits_after(text, 0) {
    [data_meaning(escape_value(text, 0), component)] + meaning(text[3..], component)
  } else if is_delimiter(component, text[0]) {
    [256 + text[0]] + meaning(text[1..], component)
  } else {
    [data_meaning(text[0], component)] + meaning(text[1..], component)
  }
}

// Case means nothing in a host.
pub spec fn data_meaning(byte: Int, component: Component) -> Int {
  if component is :host and 'A' <= byte <= 'Z' { byte + 32 } else { byte }
}

pub spec fn escape_value(text: [u8], at: Int) -> Int {
  require 0 <= at < text.size - 2

  16 * digit_of(text[at + 1]) + digit_of(text[at + 2])
}

pub spec fn optional_meaning(text: [u8]?, component: Component) -> [Int]? {
  if text is some(present) { meaning(present, component) } else { none }
}

pub spec fn is_absent_or_readable(text: [u8]?, component: Component) -> Bool {
  if text is some(present) { is_readable(present, component) } else { true }
}

// The authority (section 3.2).

// What an authority means.
pub spec data Server { userinfo: [Int]?, host: Host, port: Int? }

// An IPv4 address has only one spelling apart from escapes, so it's left as a name.
pub spec type Host = name([Int]) | ipv6(addr.Addr) | future_address([u8])

// An authority as it's written. The host has its brackets, and the port has its colon.
pub spec data WrittenServer { userinfo: [u8]?, host: [u8], port: [u8] }

// The host follows the last `@`, so any other is a fault of the userinfo.
pub spec fn split_server(text: [u8]) -> WrittenServer {
  at_sign = text.find_last_where(byte => byte == '@')
  rest = if at_sign is some(at) { text[at + 1..] } else { text }
  end = if rest.starts_with("[") {
    if rest.find(']') is some(bracket) { bracket + 1 } else { rest.size }
  } else {
    rest.find(':') else rest.size
  }

  WrittenServer {
    userinfo: if at_sign is some(at) { text[..at] } else { none },
    host: rest[..end],
    port: rest[end..],
  }
}

pub spec fn server(text: [u8]) -> Server {
  written = split_server(text)
  Server {
    userinfo: optional_meaning(written.userinfo, :userinfo),
    host: host(written.host),
    port: port(written.port),
  }
}

pub spec fn is_readable_server(text: [u8]) -> Bool {
  written = split_server(text)
  is_absent_or_readable(written.userinfo, :userinfo)
    and is_readable_host(written.host)
    and is_readable_port(written.port)
}

pub spec fn host(text: [u8]) -> Host {
  inside = in_brackets(text) else return :name(meaning(text, :host))
  if addr.parse_spec(inside) is some(address) {
    :ipv6(address)
  } else {
    :future_address(inside.lower_ascii())
  }
}

// What a host means under http, https, ws, wss and ftp, where it's a DNS name or an address.
pub spec fn web_host(text: [u8]) -> Host { without_final_dots(host(text)) }

pub spec fn without_final_dots(named: Host) -> Host {
  if named is :name(name) { :name(before_final_dots(name)) } else { named }
}

pub spec fn before_final_dots(name: [Int]) -> [Int] {
  if name.last() == dot { before_final_dots(name[..name.size - 1]) } else { name }
}

pub spec fn is_empty_host(named: Host) -> Bool { named is :name(name) and name.size == 0 }

// Whether the host ends in a number, but isn't four decimal numbers with no leading zeros.
pub spec fn is_unclear_host(named: Host) -> Bool {
  opaque

  named is :name(name) and is_number(last_label(name)) and not is_ipv4(name)
}

pub spec fn last_label(name: [Int]) -> [Int] {
  name[(name.find_last_where(item => item == dot) else -1) + 1..]
}

pub spec fn is_number(label: [Int]) -> Bool {
  if begins(label, ['0', 'x']) {
    every item in label[2..] { '0' <= item <= '9' or 'a' <= item <= 'f' }
  } else {
    label.size > 0 and every item in label { '0' <= item <= '9' }
  }
}

pub spec fn is_ipv4(name: [Int]) -> Bool {
  any text: List<u8> {
    parsed_ipv4(text) is not none and meaning(text, :host) == name
  }
}

pub spec fn is_readable_host(text: [u8]) -> Bool {
  inside = in_brackets(text) else return is_readable(text, :host)
  addr.parse_spec(inside) is some(:v6(_, _)) or is_future_address(inside.lower_ascii())
}

spec fn in_brackets(text: [u8]) -> [u8]? {
  if text.starts_with("[") and text.ends_with("]") { text[1..text.size - 1] } else { none }
}

// Whether the text, which is in lower case, is an IPvFuture.
pub spec fn is_future_address(text: [u8]) -> Bool {
  version_end = text.find_or_end('.')
  1 < version_end < text.size - 1
    and text[0] == 'v'
    and (every at in 1..version_end { digit_of(text[at]) < 16 })
    and every byte in text { is_unreserved(byte) or is_sub_delimiter(byte) or byte == ':' }
}

pub spec fn port(text: [u8]) -> Int? {
  if text.size <= 1 { none } else { value_of_digits(text[1..], 10) }
}

pub spec fn is_readable_port(text: [u8]) -> Bool {
  text.size == 0
    or (text[0] == ':'
      and (every byte in text[1..] { '0' <= byte <= '9' })
      and value_of_digits(text[1..], 10) <= 65_535)
}

// A whole link (sections 3 and 4).

// What a link or an address means. A component that's empty isn't the same as one that's absent.
pub spec data Meaning {
  scheme: [u8]?,
  server: Server?,
  path: [Int],
  query: [Int]?,
  fragment: [Int]?,
}

// A link as it's written, without the delimiters between its components.
pub spec data Written { scheme: [u8]?, server: [u8]?, path: [u8], query: [u8]?, fragment: [u8]? }

// Splits a link as the pattern in appendix B does, but a scheme has to be spelled like one.
pub spec fn split(link: [u8]) -> Written {
  (page, fragment) = link.trim().cut('#')
  (location, query) = page.cut('?')
  (first, after_colon) = location.cut(':')
  has_scheme = after_colon is not none and is_scheme(first)
  hierarchy = if has_scheme { location[first.size + 1..] } else { location }
  has_server = hierarchy.starts_with("//")
  server_text = if has_server { hierarchy[2..].cut('/').0 } else { [] }
  Written {
    scheme: if has_scheme { first } else { none },
    server: if has_server { server_text } else { none },
    path: if has_server { hierarchy[2 + server_text.size..] } else { hierarchy },
    query,
    fragment,
  }
}

pub spec fn written_host(link: [u8]) -> [u8]? {
  if split(link).server is some(text) { split_server(text).host } else { none }
}

pub spec fn is_scheme(text: [u8]) -> Bool {
  text.size > 0
    and text[0] is 'a'..='z' | 'A'..='Z'
    and every byte in text { byte is 'a'..='z' | 'A'..='Z' | '0'..='9' | '+' | '-' | '.' }
}

// What a link says before it's resolved, so its path still has its dot segments.
pub spec fn reference(link: [u8]) -> Meaning {
  written = split(link)
  Meaning {
    scheme: if written.scheme is some(text) { text.lower_ascii() } else { none },
    server: if written.server is some(text) { server(text) } else { none },
    path: meaning(written.path, :path),
    query: optional_meaning(written.query, :query),
    fragment: optional_meaning(written.fragment, :fragment),
  }
}

pub spec fn is_readable_link(link: [u8]) -> Bool {
  written = split(link)
  (if written.server is some(text) { is_readable_server(text) } else { true })
    and is_readable(written.path, :path)
    and is_absent_or_readable(written.query, :query)
    and is_absent_or_readable(written.fragment, :fragment)
}

// What's wrong with a link. One that has several problems may be reported with any of them.

pub spec fn address_has_problem(text: [u8], problem: Problem) -> Bool {
  match problem {
    :no_scheme => split(text).scheme is none
    :no_host => lacks_host(address(text))
    :unclear_address => has_unclear_host(address(text))
    else => link_has_problem(text, problem)
  }
}

pub spec fn has_problem_on(page: Meaning, link: [u8], problem: Problem) -> Bool {
  match problem {
    :no_host => lacks_host(resolve(page, reference(link)))
    :unclear_address => has_unclear_host(resolve(page, reference(link)))
    else => link_has_problem(link, problem)
  }
}

// These are the problems that a link has on any page.
pub spec fn link_has_problem(link: [u8], problem: Problem) -> Bool {
  written = split(link)
  (written.server is some(text) and server_has_problem(text, problem))
    or component_has_problem(written.path, :path, problem)
    or component_has_problem(written.query else [], :query, problem)
    or component_has_problem(written.fragment else [], :fragment, problem)
}

pub spec fn server_has_problem(text: [u8], problem: Problem) -> Bool {
  written = split_server(text)
  component_has_problem(written.userinfo else [], :userinfo, problem)
    or host_has_problem(written.host, problem)
    or port_has_problem(written.port, problem)
}

pub spec fn host_has_problem(text: [u8], problem: Problem) -> Bool {
  if text.starts_with("[") {
    problem is :bad_address and not is_readable_host(text)
  } else {
    component_has_problem(text, :host, problem)
  }
}

// Without a colon, what follows the host isn't a port but a stray character.
pub spec fn port_has_problem(text: [u8], problem: Problem) -> Bool {
  not is_readable_port(text)
    and if text.starts_with(":") { problem is :bad_port } else { problem is :bad_character }
}

pub spec fn component_has_problem(text: [u8], component: Component, problem: Problem) -> Bool {
  (problem is :bad_escape and has_broken_escape(text, component))
    or (problem is :bad_character and has_refused_byte(text, component))
}

// Paths (section 5.2). These work on meanings, so `%2E` is a dot, and `%2F` isn't a slash.

pub const slash: Int = 256 + '/'
pub const dot: Int = '.'

pub spec fn remove_dot_segments(path: [Int]) -> [Int] { after_steps(path, []) }

// Steps A to E of section 5.2.4, which move the path from an input buffer to an output buffer.
pub spec fn after_steps(input: [Int], output: [Int]) -> [Int] {
  decreases input.size

  if input.size == 0 { return output }
  if begins(input, [dot, dot, slash]) { return after_steps(input[3..], output) }
  if begins(input, [dot, slash]) or begins(input, [slash, dot, slash]) {
    return after_steps(input[2..], output)
  }

  if input == [slash, dot] { return output + [slash] }
  if begins(input, [slash, dot, dot, slash]) {
    return after_steps(input[3..], before_last_slash(output))
  }

  if input == [slash, dot, dot] { return before_last_slash(output) + [slash] }
  if input == [dot] or input == [dot, dot] { return output }
  end = 1 + (input[1..].find(slash) else input.size - 1)
  after_steps(input[end..], output + input[..end])
}

pub spec fn begins(path: [Int], start: [Int]) -> Bool {
  start.size <= path.size and path[..start.size] == start
}

pub spec fn before_last_slash(path: [Int]) -> [Int] {
  path[..path.find_last_where(item => item == slash) else 0]
}

// The path up to and including its last slash.
pub spec fn folder(path: [Int]) -> [Int] {
  if path.has(slash) { before_last_slash(path) + [slash] } else { [] }
}

// Where a link leads (sections 5.2.2 and 6.2.3).

// What an absolute address means.
pub spec fn address(text: [u8]) -> Meaning {
  link = reference(text)
  normalized_for_scheme(Meaning { ..link, path: remove_dot_segments(link.path) })
}

pub spec fn is_readable_address(text: [u8]) -> Bool {
  is_readable_link(text) and split(text).scheme is not none and not has_bad_host(address(text))
}

pub spec fn is_readable_on(page: Meaning, link: [u8]) -> Bool {
  is_readable_link(link) and not has_bad_host(resolve(page, reference(link)))
}

spec fn has_bad_host(url: Meaning) -> Bool { lacks_host(url) or has_unclear_host(url) }

// Whether it's a web address whose host is missing or empty (section 3.2.2).
pub spec fn lacks_host(url: Meaning) -> Bool {
  if not is_web_scheme(url.scheme else []) { return false }
  named = url.server else return true
  is_empty_host(named.host)
}

spec fn has_unclear_host(url: Meaning) -> Bool {
  is_web_scheme(url.scheme else []) and url.server is some(named) and is_unclear_host(named.host)
}

// Under these, a URL needs a host, a name's final dots mean nothing, and a host that ends in a
// number has to be an address.
pub spec fn is_web_scheme(scheme: [u8]) -> Bool {
  scheme is "http" | "https" | "ws" | "wss" | "ftp"
}

// The strict form of section 5.2.2. The base is what an address means, so if it has a server its
// path isn't empty, and section 5.2.3 needs no case for that.
pub spec fn resolve(base: Meaning, link: Meaning) -> Meaning {
  var target = link
  if link.scheme is not none {
    target.path = remove_dot_segments(link.path)
  } else {
    target.scheme = base.scheme
    if link.server is not none {
      target.path = remove_dot_segments(link.path)
    } else {
      target.server = base.server
      if link.path.size == 0 {
        target.path = base.path
        if link.query is none { target.query = base.query }
      } else if link.path[0] == slash {
        target.path = remove_dot_segments(link.path)
      } else {
        target.path = remove_dot_segments(folder(base.path) + link.path)
      }
    }
  }

  normalized_for_scheme(target)
}

// After a host, the scheme's default port means the same as none, and an empty path the same as
// `/`. Under a web scheme, a name means the same without its final dots.
pub spec fn normalized_for_scheme(url: Meaning) -> Meaning {
  named = url.server else return url
  scheme = url.scheme else []
  is_default = named.port == default_port(scheme)
  Meaning {
    ..url,
    server: Server {
      ..named,
      host: if is_web_scheme(scheme) { without_final_dots(named.host) } else { named.host },
      port: if is_default { none } else { named.port },
    },
    path: if url.path.size == 0 { [slash] } else { url.path },
  }
}

pub spec fn default_port(scheme: [u8]) -> Int? {
  match scheme {
    "ftp" => 21
    "http" | "ws" => 80
    "https" | "wss" => 443
    else => none
  }
}
