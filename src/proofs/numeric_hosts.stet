part of authority

// The code looks for a number in a host's bytes, and src/rfc.stet in what they mean. The two agree
// on a normal host, where no digit, letter or dot is escaped.

pub proof fn shows_if_it_is_unclear(host: [u8]) {
  require is_normal_host(host), host.size <= max_list_size

  spec label = host[(host.find_last('.') else -1) + 1..]

  claim rfc.is_unclear_host(rfc.host(host)) == (is_number(label) and addr.parse_spec(host) is none)

  if host.starts_with("[") {
    prove label[label.size - 1] == ']'
    prove not is_number(label)
    return
  }

  last_label_keeps_meaning(host)
  means_itself(label)
  prove rfc.is_number(rfc.meaning(label, :host)) == is_number(label)
  ipv4_has_one_spelling(host)
  prove not host.has(':')
  ip_spelled(host)
}

proof fn last_label_keeps_meaning(name: [u8]) {
  require escapes.is_tidy(name, :host)

  spec start = (name.find_last('.') else -1) + 1

  claim escapes.is_tidy(name[start..], :host)
  claim rfc.last_label(rfc.meaning(name, :host)) == rfc.meaning(name[start..], :host)

  escapes.tidy_texts_join(name[..start], name[start..], :host)
  final_dot_keeps_meaning(name[..start])
  hides_no_dot(name[start..])
}

proof fn hides_no_dot(label: [u8]) {
  require escapes.is_tidy(label, :host), not label.has('.')
  decreases label.size

  claim not rfc.meaning(label, :host).has(rfc.dot)

  if label.size > 0 {
    hides_no_dot(label[if label[0] == '%' { 3 } else { 1 }..])
  }
}

proof fn means_itself(name: [u8]) {
  require escapes.is_tidy(name, :host)
  decreases name.size

  spec meant = rfc.meaning(name, :host)

  claim if (every byte in name { rfc.is_unreserved(byte) })
      or (every item in meant { rfc.is_unreserved(item) }) {
    meant.size == name.size and every at in 0..name.size { meant[at] == name[at] }
  }

  if name.size > 0 and name[0] != '%' { means_itself(name[1..]) }
}

proof fn ipv4_has_one_spelling(name: [u8]) {
  require escapes.is_tidy(name, :host), name.size <= max_list_size

  claim rfc.is_ipv4(rfc.meaning(name, :host)) == (parsed_ipv4(name) is not none)

  prove every text: List<u8> {
    if parsed_ipv4(text) is not none and rfc.meaning(text, :host) == rfc.meaning(name, :host) {
      text == name
    }
  } by {
    if parsed_ipv4(text) is not none { escapes.has_one_spelling(text, name, :host) }
  }
}
