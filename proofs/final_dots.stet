part of links

proof fn read_alike(a: [u8], b: [u8]) {
  require adds_a_final_dot(a, b)

  claim rfc.is_readable_link(a) == rfc.is_readable_link(b)
  claim if rfc.is_readable_link(a) {
    rfc.web_host(rfc.written_host(a) else []) == rfc.web_host(rfc.written_host(b) else [])
  }

  name = rfc.written_host(a) else return
  host = rfc.written_host(b) else return
  dot = host[name.size..]
  prove host == name + dot
  stays_as_readable(name, dot)
  if rfc.is_readable(name, :host) { means_one_more_dot(name, dot) }
}

proof fn stays_as_readable(name: [u8], dot: [u8]) {
  require dot is "." | "%2E" | "%2e"

  claim rfc.is_readable(name + dot, :host) == rfc.is_readable(name, :host)
}

proof fn means_one_more_dot(name: [u8], dot: [u8]) {
  require dot is "." | "%2E" | "%2e", not rfc.has_broken_escape(name, :host)
  decreases name.size

  claim rfc.meaning(name + dot, :host) == rfc.meaning(name, :host) + [rfc.dot]

  if name.size > 0 {
    means_one_more_dot(name[if name[0] == '%' { 3 } else { 1 }..], dot)
  }
}

proof fn only_dots_go(name: [Int]) {
  spec kept = rfc.before_final_dots(name)

  decreases name.size

  claim rfc.begins(name, kept) and every at in kept.size..name.size { name[at] == '.' }

  if name.size > 0 { only_dots_go(name[..name.size - 1]) }
}
