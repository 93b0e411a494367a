part of links

// What a caller can rely on in a URL's host. These claims list the web schemes and restate the
// rules in their own words, so that a slip in src/rfc.stet can't change them too.

// So whatever fetches a web address has no host to guess, and finds the one that the checker saw.
pub proof fn a_web_address_shows_its_host(url: Url) {
  claim if url.parts().scheme is "http" | "https" | "ws" | "wss" | "ftp" {
    url.parts().host is some(host)
      and host.text.size > 0
      and not host.text.ends_with(".")
      and rfc.written_host(url.text()) == host.text
      and rfc.written_host(url.page()) == host.text
  }

  spec page = Url { ..url, fragment: none }
  if url.spelled().size <= max_list_size { spells_its_meaning(url) }
  if page.spelled().size <= max_list_size { spells_its_meaning(page) }
}

// The two give one Url, and so one page and one key. A link may take its scheme from the page.
pub proof fn a_final_dot_never_makes_another_url(page: Url, a: [u8], b: [u8]) {
  require adds_a_final_dot(a, b) or adds_a_final_dot(b, a)
  require (rfc.reference(a).scheme else page.scheme[..]) is "http" | "https" | "ws" | "wss" | "ftp"

  claim if page.resolve(a) returns url { page.resolve(b) == url }
  claim if parse(a) returns url { parse(b) == url }

  if adds_a_final_dot(a, b) { read_alike(a, b) } else { read_alike(b, a) }
  if page.resolve(a) returns first and page.resolve(b) returns second {
    has_one_spelling(first, second)
  }

  if parse(a) returns first and parse(b) returns second { has_one_spelling(first, second) }
}

// Whether the second link is the first with one more dot after its host name, escaped or not.
spec fn adds_a_final_dot(a: [u8], b: [u8]) -> Bool {
  a_server = rfc.split(a).server else return false
  b_server = rfc.split(b).server else return false
  (first, second) = (rfc.split_server(a_server), rfc.split_server(b_server))
  rfc.Written { ..rfc.split(a), server: none } == rfc.Written { ..rfc.split(b), server: none }
    and first.userinfo == second.userinfo
    and first.port == second.port
    and is_name_with_a_dot(second.host, first.host)
}

spec fn is_name_with_a_dot(host: [u8], name: [u8]) -> Bool {
  not name.starts_with("[") and (host == name + "." or host == name + "%2E" or host == name + "%2e")
}

// So leaving out dots never sends the checker to another site.
pub proof fn a_host_loses_only_final_dots(page: Url, link: [u8]) {
  claim if rfc.written_host(link) is some(host) and page.resolve(link) returns url {
    url.is_on(host)
  }

  claim if rfc.written_host(link) is some(host) and parse(link) returns url { url.is_on(host) }

  if rfc.written_host(link) is some(host) and rfc.host(host) is :name(name) { only_dots_go(name) }
}

// Whether the URL has the host that's written, less nothing but a web name's final dots.
spec fn Url.is_on(self, written: [u8]) -> Bool {
  server = @meaning().server else return false
  if @scheme is "http" | "https" | "ws" | "wss" | "ftp" and rfc.host(written) is :name(given) {
    server.host is :name(kept)
      and rfc.begins(given, kept)
      and every at in kept.size..given.size { given[at] == '.' }
  } else {
    server.host == rfc.host(written)
  }
}

// So a checker that goes by the parts never takes a numeric address for a name.
pub proof fn a_web_host_that_ends_in_a_number_is_an_address(url: Url) {
  claim if url.parts().scheme is "http" | "https" | "ws" | "wss" | "ftp"
      and url.parts().host is some(host)
      and ends_in_number(host.text) {
    host.kind is :ipv4(_)
  }

  if url.authority is some(server) { authority.shows_if_it_is_unclear(server.host) }
}

spec fn ends_in_number(host: [u8]) -> Bool {
  label = host[(host.find_last('.') else -1) + 1..]
  (label.size > 0 and every byte in label { digit_of(byte) < 10 })
    or ((label.starts_with("0x") or label.starts_with("0X"))
      and every byte in label[2..] { digit_of(byte) < 16 })
}
