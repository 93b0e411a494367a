// Reads and writes the part of a URL that follows `//` (RFC 3986, section 3.2).

import addr
import ./escapes
import ./problem { Problem }

// Each field is in normal form. An address in the host keeps its brackets.
pub data Authority { userinfo: List<u8>?, host: List<u8>, port: u16? }

// What a host stands for. An address has its bytes in network order.
pub type HostKind = name | ipv4([u8; 4]) | ipv6([u8; 16]) | future_address

pub fn parse(text: [u8]) -> Authority fails Problem {
  var userinfo: List<u8>? = none, rest = text
  if text.find('@') is some(at) {
    userinfo = escapes.tidy(text[..at], :userinfo)
    rest = text[at + 1..]
  }

  end = host_end(rest)
  Authority { userinfo, host: parse_host(rest[..end]), port: parse_port(rest[end..]) }
}

// The colons of an address in brackets don't begin the port.
fn host_end(text: [u8]) -> Size {
  if text.starts_with("[") {
    min(text.find_or_end(']') + 1, text.size)
  } else {
    text.find_or_end(':')
  }
}

fn parse_host(text: [u8]) -> List<u8> fails Problem {
  if not text.starts_with("[") { return escapes.tidy(text, :host) }
  if not text.ends_with("]") { fail :bad_address }

  inside = text[1..text.size - 1]
  if addr.parse(inside) is some(address) and address is :v6(_, _) {
    return concat(["[", address.text(), "]"])
  }

  lowered = text.lower_ascii()
  if not is_future_address(lowered[1..lowered.size - 1]) { fail :bad_address }
  lowered
}

const lower_hex = ascii_set("0123456789abcdef")
const future_characters = ascii_set("abcdefghijklmnopqrstuvwxyz0123456789-._~!$&'()*+,;=:")

// Returns whether the text is what the RFC calls IPvFuture, such as `v7.a:b`, in lower case.
fn is_future_address(text: [u8]) -> Bool {
  if not text.starts_with("v") { return false }
  dot = text.skip(1, lower_hex)
  1 < dot < text.size - 1 and text[dot] == '.' and text.skip(dot, future_characters) == text.size
}

// Reads what follows the host. A colon with no digits after it names no port.
fn parse_port(text: [u8]) -> u16? fails Problem {
  if text.is_empty() or text == ":" { return none }
  if text[0] != ':' { fail :bad_address }
  u16(text[1..].parse_digits_max(10, 65_535) else fail :bad_port)
}

pub fn Authority.write(self, edit out: List<u8>) {
  if @userinfo is some(userinfo) {
    out.extend(userinfo)
    out.push('@')
  }

  out.extend(@host)
  if @port is some(port) {
    out.push(':')
    out.extend_number(port, 10)
  }
}

// Only four decimal numbers with no leading zeros make an IPv4 address, so `127.1` is a name.
pub fn Authority.host_kind(self) -> HostKind {
  is_bracketed = @host.starts_with("[") and @host.ends_with("]")
  match addr.parse(if is_bracketed { @host[1..@host.size - 1] } else { @host[..] }) {
    some(:v4(address)) => :ipv4(address.be_bytes())
    some(:v6(high, low)) => {
      var bytes = [u8(0); 16]
      bytes.store_be64(0, high)
      bytes.store_be64(8, low)
      :ipv6(bytes)
    }
    none => if is_bracketed { :future_address } else { :name }
  }
}
