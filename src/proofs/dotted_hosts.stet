part of authority

// The code looks for a final dot in a host's bytes, and src/rfc.stet in what they mean. The two
// agree on a normal host, where no dot is escaped.

// A final dot doesn't change the web host, and a host with none is its own web host.
pub proof fn web_host_ignores_just_a_final_dot(host: [u8]) {
  require is_normal_host(host)

  claim if host.ends_with(".") {
    rest = host[..host.size - 1]
    is_normal_host(rest) and rfc.web_host(rest) == rfc.web_host(host)
  } else {
    rfc.web_host(host) == rfc.host(host)
  }

  if not host.starts_with("[") { final_dot_keeps_meaning(host) }
}

// A tidy name's meaning ends in a dot just when its last byte is one.
proof fn final_dot_keeps_meaning(name: [u8]) {
  require escapes.is_tidy(name, :host)
  decreases name.size

  claim if name.ends_with(".") {
    rest = name[..name.size - 1]
    escapes.is_tidy(rest, :host)
      and rfc.meaning(name, :host) == rfc.meaning(rest, :host) + [rfc.dot]
  } else {
    rfc.meaning(name, :host).last() != rfc.dot
  }

  if name.ends_with(".") {
    // No escape ends in a dot, so what's before one is tidy too.
    escapes.tidy_texts_join(name[..name.size - 1], ".", :host)
  } else if name.size > 0 {
    final_dot_keeps_meaning(name[if name[0] == '%' { 3 } else { 1 }..])
  }
}
