// Splits a link, absolute or relative, into its five components (RFC 3986, sections 3 and 4).

import ./authority { Authority }
import ./escapes { Component, is_tidy }
import ./problem { Problem }
import ./rfc

// Each component is spelled in its normal way, but the path still has its dot segments. A component
// that's empty isn't the same as one that's absent.
pub data Reference {
  scheme: List<u8>?,
  authority: Authority?,
  path: List<u8>,
  query: List<u8>?,
  fragment: List<u8>?,
}

// Whitespace around the link is ignored (appendix C).
pub fn parse(link: [u8]) -> Reference fails Problem {
  claim succeeds == rfc.is_readable_link(link)
  claim if fails problem { rfc.link_has_problem(link, problem) }
  claim if succeeds {
    result.is_normal() and result.meaning() == rfc.reference(link)
  }

  claim if succeeds and not may_name_site(link) {
    result.scheme is none and result.authority is none
  }

  claim every written: Reference {
    if written.is_normal() and written.is_unambiguous() and link == written.spelled() {
      succeeds and result == written
    }
  } by {
    if written.is_normal() and written.is_unambiguous() { splits_back(written) }
  }

  (page, fragment) = link.trim().cut('#')
  (location, query) = page.cut('?')
  (scheme, hierarchy) = cut_scheme(location)
  (server, path) = cut_authority(hierarchy)
  Reference {
    scheme: scheme.map(text => text.lower_ascii()),
    authority: if server is some(text) { authority.parse(text) } else { none },
    path: escapes.tidy(path, :path),
    query: if query is some(text) { escapes.tidy(text, :query) } else { none },
    fragment: if fragment is some(text) { escapes.tidy(text, :fragment) } else { none },
  }
}

const scheme_characters =
  ascii_set_where(c => c is 'a'..='z' | 'A'..='Z' | '0'..='9' | '+' | '-' | '.')

// If what's before the first colon can't be a scheme, as in `10:30.html`, it's part of the path.
fn cut_scheme(text: [u8]) -> ([u8]?, [u8]) {
  claim if text.cut(':').1 is some(rest) and rfc.is_scheme(text.cut(':').0) {
    result.0 == text.cut(':').0 and result.1 == rest
  } else {
    result.0 is none and result.1 == text
  }

  end = text.skip(0, scheme_characters)
  if end < text.size and text[end] == ':' and text[0].is_letter() {
    (text[..end], text[end + 1..])
  } else {
    (none, text)
  }
}

fn cut_authority(text: [u8]) -> ([u8]?, [u8]) {
  if not text.starts_with("//") { return (none, text) }
  end = 2 + text[2..].find_or_end('/')
  (text[2..end], text[end..])
}

// The rest of this file is only for the proofs.

// Whether the link begins with `//`, or has a colon before its first `/`, `?` or `#`.
pub spec fn may_name_site(link: [u8]) -> Bool {
  text = link.trim()
  text.starts_with("//") or text.cut('#').0.cut('?').0.cut('/').0.has(':')
}

pub spec fn Reference.meaning(self) -> rfc.Meaning {
  rfc.Meaning {
    scheme: @scheme,
    server: optional_server(@authority),
    path: rfc.meaning(@path, :path),
    query: rfc.optional_meaning(@query, :query),
    fragment: rfc.optional_meaning(@fragment, :fragment),
  }
}

pub spec fn optional_server(server: Authority?) -> rfc.Server? {
  if server is some(present) { present.meaning() } else { none }
}

pub spec fn Reference.is_normal(self) -> Bool {
  (if @scheme is some(scheme) { is_normal_scheme(scheme) } else { true })
    and (if @authority is some(server) {
      server.is_normal() and (@path.size == 0 or @path.starts_with("/"))
    } else {
      not @path.starts_with("//")
    })
    and is_tidy(@path, :path)
    and is_absent_or_tidy(@query, :query)
    and is_absent_or_tidy(@fragment, :fragment)
}

// Whether the path couldn't be taken to begin with a scheme (section 4.2).
pub spec fn Reference.is_unambiguous(self) -> Bool {
  @scheme is not none or not @path.cut('/').0.has(':')
}

pub spec fn is_normal_scheme(scheme: [u8]) -> Bool {
  scheme.size > 0
    and scheme[0] is 'a'..='z'
    and every byte in scheme { byte is 'a'..='z' | '0'..='9' | '+' | '-' | '.' }
}

pub spec fn is_absent_or_tidy(text: List<u8>?, component: Component) -> Bool {
  if text is some(present) { is_tidy(present, component) } else { true }
}

// The components joined together, as in section 5.3.
pub spec fn Reference.spelled(self) -> [u8] {
  (if @scheme is some(scheme) { scheme + ":" } else { [] })
    + spelled_authority(@authority)
    + @path
    + delimited('?', @query)
    + delimited('#', @fragment)
}

pub spec fn spelled_authority(server: Authority?) -> [u8] {
  if server is some(present) { "//" + present.spelled() } else { [] }
}

pub spec fn delimited(delimiter: u8, text: List<u8>?) -> [u8] {
  if text is some(present) { [delimiter] + present } else { [] }
}

proof fn splits_back(written: Reference) {
  require written.is_normal(), written.is_unambiguous()

  spec scheme = written.scheme else []
  spec hierarchy = spelled_authority(written.authority) + written.path
  spec location = if written.scheme is none { hierarchy } else { scheme + ":" + hierarchy }
  spec page = location + delimited('?', written.query)
  spec text = written.spelled()

  claim text.trim() == text
  claim text.cut('#').0 == page and text.cut('#').1 == written.fragment
  claim page.cut('?').0 == location and page.cut('?').1 == written.query
  claim if written.scheme is none {
    not (location.has(':') and rfc.is_scheme(location.cut(':').0))
  } else {
    location.cut(':').0 == scheme and location.cut(':').1 == hierarchy
  }

  claim if written.authority is some(server) {
    end = 2 + server.spelled().size
    hierarchy.starts_with("//")
      and 2 + hierarchy[2..].find_or_end('/') == end
      and hierarchy[2..end] == server.spelled()
      and hierarchy[end..] == written.path
  } else {
    hierarchy == written.path
  }

  if written.authority is some(server) { authority.characters(server) }
  prove every byte in location { '!' <= byte <= '~' and byte is not '?' | '#' }
  prove every byte in page { '!' <= byte <= '~' and byte != '#' }
  prove text == page + delimited('#', written.fragment)
}

pub proof fn spells_its_meaning(written: Reference) {
  require written.is_normal(), written.is_unambiguous()

  claim rfc.is_readable_link(written.spelled())
  claim rfc.reference(written.spelled()) == written.meaning()
  claim if written.authority is some(server) { rfc.written_host(written.spelled()) == server.host }

  splits_back(written)
  found = rfc.split(written.spelled())
  prove found.scheme == written.scheme
  prove found.path == written.path
  prove found.query == written.query and found.fragment == written.fragment
  prove (found.server is none) == (written.authority is none)
  escapes.tidy_is_readable(written.path, :path)
  if written.authority is some(server) {
    prove found.server == server.spelled()
    authority.spells_its_meaning(server)
  }
}
