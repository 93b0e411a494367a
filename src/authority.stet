// Reads and writes the part of a URL that follows `//` (RFC 3986, section 3.2).

part proofs/authority_spelling, proofs/dotted_hosts, proofs/numeric_hosts

import addr
import ./escapes
import ./problem { Problem }
import ./proofs/list_size { max_list_size }
import ./rfc

// Each field is in normal form. An address in the host keeps its brackets.
pub data Authority { userinfo: List<u8>?, host: List<u8>, port: u16? }

// What a host stands for. An address has its bytes in network order.
pub type HostKind = name | ipv4([u8; 4]) | ipv6([u8; 16]) | future_address

pub fn parse(text: [u8]) -> Authority fails Problem {
  claim succeeds == rfc.is_readable_server(text)
  claim if fails problem { rfc.server_has_problem(text, problem) }
  claim if succeeds { result.is_normal() and result.meaning() == rfc.server(text) }
  claim every written: Authority {
    if written.is_normal() and text == written.spelled() { succeeds and result == written }
  } by {
    splits_back(written)
  }

  var userinfo: List<u8>? = none, rest = text
  if text.find_last('@') is some(at) {
    userinfo = escapes.tidy(text[..at], :userinfo)
    rest = text[at + 1..]
  }

  end = host_end(rest)
  Authority { userinfo, host: parse_host(rest[..end]), port: parse_port(rest[end..]) }
}

// The colons of an address in brackets don't begin the port.
fn host_end(text: [u8]) -> Size {
  if text.starts_with("[") {
    min(text.find_or_end(']') + 1, text.size)
  } else {
    text.find_or_end(':')
  }
}

pub fn parse_host(text: [u8]) -> List<u8> fails Problem {
  claim succeeds == rfc.is_readable_host(text)
  claim if fails problem { rfc.host_has_problem(text, problem) }
  claim if succeeds {
    is_normal_host(result) and rfc.host(result) == rfc.host(text)
  }

  claim if is_normal_host(text) { succeeds and result == text }

  if not text.starts_with("[") { return escapes.tidy(text, :host) }
  if not text.ends_with("]") { fail :bad_address }

  lowered = text.lower_ascii()
  if is_future_address(lowered[1..lowered.size - 1]) { return lowered }

  address = addr.parse(text[1..text.size - 1]) else fail :bad_address
  if address is :v4(_) { fail :bad_address }
  proof addr.text_round_trip(address)
  concat(["[", address.text(), "]"])
}

// Turns a host in normal form into a web host, or says why it can't be one. Both a web address and
// a `site` line get their host from here, so this is the place for any new rule about it.
pub fn tidy_web_host(edit host: List<u8>) fails Problem {
  proved require is_normal_host(host)

  claim if succeeds {
    is_normal_web_host(host) and rfc.host(host) == rfc.web_host(old host)
  }

  remove_final_dots(edit host)
  if host.is_empty() { fail :no_host }
  if is_unclear_address(host) { fail :unclear_address }
}

// Takes a host in normal form, where `%2E` is already a dot, and an address in brackets can't end
// in one. Every final dot goes, or normalizing again would remove another.
fn remove_final_dots(edit host: List<u8>) {
  proved require is_normal_host(host)

  claim is_normal_host(host) and not host.ends_with(".")
  claim rfc.host(host) == rfc.web_host(old host)
  claim if not (old host).ends_with(".") { host == old host }

  while host.ends_with(".") {
    invariant is_normal_host(host) and rfc.web_host(host) == rfc.web_host(old host)
    decreases host.size

    proof web_host_ignores_just_a_final_dot(host)
    host.truncate(host.size - 1)
  }
}

// Returns whether the host ends in a number without being a plain IPv4 address. Programs read such
// a host in different ways, and curl fetches `127.1` and `0x7f000001` from 127.0.0.1.
fn is_unclear_address(host: [u8]) -> Bool {
  proved require is_normal_host(host)

  claim result == rfc.is_unclear_host(rfc.host(host)) by { shows_if_it_is_unclear(host) }

  is_number(host.cut_last('.').1 else host) and addr.parse(host) is none
}

fn is_number(label: [u8]) -> Bool {
  if label.strip_prefix("0x") is some(digits) { return digits.all(byte => lower_hex.has(byte)) }
  not label.is_empty() and label.all(byte => byte.is_digit())
}

const lower_hex = ascii_set("0123456789abcdef")
const future_characters = ascii_set("abcdefghijklmnopqrstuvwxyz0123456789-._~!$&'()*+,;=:")

// Returns whether the text is what the RFC calls IPvFuture, such as `v7.a:b`, in lower case.
fn is_future_address(text: [u8]) -> Bool {
  claim result == spells_future_address(text)

  if not text.starts_with("v") { return false }
  dot = text.skip(1, lower_hex)
  1 < dot < text.size - 1 and text[dot] == '.' and text.skip(dot, future_characters) == text.size
}

// Reads what follows the host. A colon with no digits after it names no port.
fn parse_port(text: [u8]) -> u16? fails Problem {
  claim succeeds == rfc.is_readable_port(text)
  claim if fails problem { rfc.port_has_problem(text, problem) }
  claim if succeeds { port_number(result) == rfc.port(text) }
  claim every port: u16? {
    if text == spelled_port(port) { succeeds and result == port }
  }

  if text.is_empty() or text == ":" { return none }
  if text[0] != ':' { fail :bad_character }
  u16(text[1..].parse_digits_max(10, 65_535) else fail :bad_port)
}

pub fn Authority.write(self, edit out: List<u8>) {
  claim out == old out + @spelled()

  if @userinfo is some(userinfo) {
    out.extend(userinfo)
    out.push('@')
  }

  out.extend(@host)
  if @port is some(port) {
    out.push(':')
    out.extend_number(port, 10)
  }
}

// Only four decimal numbers with no leading zeros make an IPv4 address, so `git://127.1` has a
// name.
pub fn Authority.host_kind(self) -> HostKind {
  claim if @is_normal() { result.describes(@host) }

  is_bracketed = @host.starts_with("[") and @host.ends_with("]")
  match addr.parse(if is_bracketed { @host[1..@host.size - 1] } else { @host[..] }) {
    some(:v4(address)) => :ipv4(address.be_bytes())
    some(:v6(high, low)) => {
      var bytes = [u8(0); 16]
      bytes.store_be64(0, high)
      bytes.store_be64(8, low)
      :ipv6(bytes)
    }
    none => if is_bracketed { :future_address } else { :name }
  }
}

// The rest of this file is only for the proofs.

pub spec fn HostKind.describes(self, host: [u8]) -> Bool {
  match self {
    :name => rfc.host(host) is :name(_) and addr.parse_spec(host) is none
    :ipv4(bytes) => addr.parse_spec(host) is some(address) and bytes[..] == addr.bytes_of(address)
    :ipv6(bytes) => rfc.host(host) is :ipv6(address) and bytes[..] == addr.bytes_of(address)
    :future_address => rfc.host(host) is :future_address(_)
  }
}

pub spec fn Authority.meaning(self) -> rfc.Server {
  rfc.Server {
    userinfo: rfc.optional_meaning(@userinfo, :userinfo),
    host: rfc.host(@host),
    port: port_number(@port),
  }
}

pub spec fn port_number(port: u16?) -> Int? {
  if port is some(number) { Int(number) } else { none }
}

pub spec fn Authority.spelled(self) -> [u8] {
  spelled_userinfo(@userinfo) + @host + spelled_port(@port)
}

spec fn spelled_userinfo(userinfo: List<u8>?) -> [u8] {
  if userinfo is some(text) { text + "@" } else { [] }
}

spec fn spelled_port(port: u16?) -> [u8] {
  if port is some(number) { ":" + signed_decimal(number) } else { [] }
}

pub spec fn Authority.is_normal(self) -> Bool {
  is_normal_host(@host)
    and if @userinfo is some(text) { escapes.is_tidy(text, :userinfo) } else { true }
}

pub spec fn is_normal_host(host: [u8]) -> Bool {
  if not host.starts_with("[") { return escapes.is_tidy(host, :host) }
  if not host.ends_with("]") { return false }
  inside = host[1..host.size - 1]
  spells_future_address(inside)
    or (addr.parse_spec(inside) is some(address)
      and address is :v6(_, _)
      and inside == addr.text_of(address))
}

pub spec fn is_normal_web_host(host: [u8]) -> Bool {
  is_normal_host(host)
    and host.size > 0
    and not host.ends_with(".")
    and not rfc.is_unclear_host(rfc.host(host))
}

spec fn spells_future_address(text: [u8]) -> Bool {
  if not text.starts_with("v") { return false }
  dot = text.skip(1, lower_hex)
  1 < dot < text.size - 1
    and text[dot] == '.'
    and every byte in text { future_characters.has(byte) }
}
