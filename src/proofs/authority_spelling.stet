part of authority

// A normal authority's text reads back as that authority, and no other normal text means the same.

spec fn has_only_address_characters(text: [u8]) -> Bool {
  every byte in text { byte is '0'..='9' | 'a'..='f' | ':' | '.' }
}

proof fn ipv6_characters(address: addr.Addr) {
  claim has_only_address_characters(addr.text_of(address))

  if address is :v6(high, low) {
    groups = addr.groups(high, low)

    // The groups before a `::`, or all eight.
    prove every to in 0..=8 { has_only_address_characters(ip_joined(groups, 0, to)) } by {
      groups_characters(groups, 0, to)
    }

    // The groups after it.
    prove every from in 0..=8 { has_only_address_characters(ip_joined(groups, from, 8)) } by {
      // This is the same induction as above.
      groups_characters(groups, from, 8)
    }
  }
}

proof fn groups_characters(groups: [Int], from: Int, to: Int) {
  require 0 <= from <= to <= groups.size
  decreases to

  claim has_only_address_characters(ip_joined(groups, from, to))

  if from < to {
    groups_characters(groups, from, to - 1)
    group_characters(groups[to - 1])
  }
}

proof fn group_characters(group: Int) { claim has_only_address_characters(ip_hex(group)) }

proof fn host_characters(host: [u8]) {
  require is_normal_host(host)

  claim every byte in host { '!' <= byte <= '~' and byte is not '@' | '/' | '?' | '#' }
  claim if host.starts_with("[") {
    host.find_or_end(']') == host.size - 1
  } else {
    not host.has(':')
  }

  if host.starts_with("[") and addr.parse_spec(host[1..host.size - 1]) is some(address) {
    ipv6_characters(address)
  }
}

// Nothing in an authority could be taken for the end of it.
pub proof fn characters(authority: Authority) {
  require authority.is_normal()

  claim every byte in authority.spelled() { '!' <= byte <= '~' and byte is not '/' | '?' | '#' }
}

proof fn splits_back(authority: Authority) {
  spec rest = authority.host + spelled_port(authority.port)

  claim if authority.is_normal() {
    authority.spelled().find_last('@') == authority.userinfo.map(text => text.size)
      and if rest.starts_with("[") {
        rest.find_or_end(']') + 1 == authority.host.size
      } else {
        rest.find_or_end(':') == authority.host.size
      }
  }

  if authority.is_normal() { host_characters(authority.host) }
}

pub proof fn spells_its_meaning(authority: Authority) {
  require authority.is_normal()

  claim rfc.is_readable_server(authority.spelled())
  claim rfc.server(authority.spelled()) == authority.meaning()
  claim rfc.split_server(authority.spelled()).host == authority.host

  splits_back(authority)
  written = rfc.split_server(authority.spelled())
  prove written.userinfo == authority.userinfo
  prove written.host == authority.host and written.port == spelled_port(authority.port)
}

pub proof fn has_one_spelling(a: Authority, b: Authority) {
  require a.is_normal(), b.is_normal()

  claim if a.meaning() == b.meaning() { a == b }

  escapes.has_one_spelling(a.userinfo else [], b.userinfo else [], :userinfo)
  if not a.host.starts_with("[") and not b.host.starts_with("[") {
    escapes.has_one_spelling(a.host, b.host, :host)
  }
}

pub proof fn host_has_one_spelling(host: List<u8>) {
  require is_normal_host(host)

  claim every other: List<u8> {
    if is_normal_host(other) and rfc.host(other) == rfc.host(host) { other == host }
  } by {
    if not other.starts_with("[") and not host.starts_with("[") {
      escapes.has_one_spelling(other, host, :host)
    }
  }
}
