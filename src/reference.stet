// Splits a link, absolute or relative, into its five components (RFC 3986, sections 3 and 4).

import ./authority { Authority }
import ./escapes
import ./problem { Problem }

// Each component is spelled in its normal way, but the path still has its dot segments. A component
// that's empty isn't the same as one that's absent.
pub data Reference {
  scheme: List<u8>?,
  authority: Authority?,
  path: List<u8>,
  query: List<u8>?,
  fragment: List<u8>?,
}

// Whitespace around the link is ignored (appendix C).
pub fn parse(link: [u8]) -> Reference fails Problem {
  (page, fragment) = link.trim().cut('#')
  (location, query) = page.cut('?')
  (scheme, hierarchy) = cut_scheme(location)
  (server, path) = cut_authority(hierarchy)
  Reference {
    scheme: scheme.map(text => text.lower_ascii()),
    authority: if server is some(text) { authority.parse(text) } else { none },
    path: escapes.tidy(path, :path),
    query: if query is some(text) { escapes.tidy(text, :query) } else { none },
    fragment: if fragment is some(text) { escapes.tidy(text, :fragment) } else { none },
  }
}

const scheme_characters =
  ascii_set_where(c => c is 'a'..='z' | 'A'..='Z' | '0'..='9' | '+' | '-' | '.')

// If what's before the first colon can't be a scheme, as in `10:30.html`, it's part of the path.
fn cut_scheme(text: [u8]) -> ([u8]?, [u8]) {
  end = text.skip(0, scheme_characters)
  if end < text.size and text[end] == ':' and text[0].is_letter() {
    (text[..end], text[end + 1..])
  } else {
    (none, text)
  }
}

fn cut_authority(text: [u8]) -> ([u8]?, [u8]) {
  if not text.starts_with("//") { return (none, text) }
  end = 2 + text[2..].find_or_end('/')
  (text[2..end], text[end..])
}
