// Leaves out of a URL's components what its site's rules say makes no difference. They're in normal
// form, where an escaped delimiter is still escaped, so they can be cut at the delimiter's byte.

import ./rules { Site }

// Returns the path without its sessions, and then without a last segment that's an index.
pub fn path(text: [u8], site: Site) -> List<u8> {
  var segments = text.split('/').map(segment => without_sessions(segment, site))
  edit last = segments[segments.size - 1]
  if site.is_index(last) { last.clear() }
  segments.join("/")
}

fn without_sessions(segment: [u8], site: Site) -> List<u8> {
  var kept = List<[u8]>()
  for piece in segment.split(';') {
    if kept.is_empty() or not site.is_session(name(piece)) { kept.push(piece) }
  }

  // A dot segment would make this the path of another page.
  left = kept.join(";")
  if left is "." | ".." { segment } else { left }
}

// Returns the query without its dropped parameters, and sorted if the rules say so. Returns none if
// they leave nothing of it.
pub fn query(text: [u8], site: Site) -> List<u8>? {
  if not site.has_drops() and not site.sorts() { return text }

  var kept = text.split('&').filter(pair => not pair.is_empty() and not site.drops(name(pair)))
  if site.sorts() { kept.sort_by(pair => name(pair)) }
  if kept.is_empty() { none } else { kept.join("&") }
}

fn name(pair: [u8]) -> [u8] { pair.cut('=').0 }
