// Leaves out of a URL's components what its site's rules say makes no difference. They're in normal
// form, where an escaped delimiter is still escaped, so they can be cut at the delimiter's byte.

part proofs/cutting, proofs/normal_keys, proofs/equal_keys

import ./escapes { Component, is_tidy }
import ./paths
import ./rules { Site }

// Returns the path without its sessions, and then without a last segment that's an index.
pub fn path(text: [u8], site: Site) -> List<u8> {
  claim result == kept_segments(text, site).join("/")

  var segments = text.split('/').map(segment => without_sessions(segment, site))
  edit last = segments[segments.size - 1]
  if site.is_index(last) { last.clear() }

  // The lists are compared before they're joined, which saves the prover a long search.
  prove segments == kept_segments(text, site)
  segments.join("/")
}

fn without_sessions(segment: [u8], site: Site) -> List<u8> {
  claim result == kept_of_segment(segment, site)

  pieces = segment.split(';').list()
  kept = pieces[..1] + pieces[1..].filter(piece => not site.is_session(name(piece)))

  // A dot segment would make this the path of another page.
  left = kept.join(";")
  if left is "." | ".." { segment } else { left }
}

// Returns the query without its dropped parameters, and sorted if the rules say so. Returns none if
// they leave nothing of it.
pub fn query(text: [u8], site: Site) -> List<u8>? {
  claim is_key_of_query(result, text, site)
  claim if is_tidy(text, :query) and result is some(joined) { is_tidy(joined, :query) }

  if not site.has_drops() and not site.sorts() { return text }

  var kept = text.split('&').filter(pair => not pair.is_empty() and not is_dropped(pair, site))
  prove kept == kept_parameters(text, site)
  if site.sorts() {
    kept.sort_by(pair => name(pair))
    prove is_sorted_from(kept, kept_parameters(text, site))
  }

  proof parameters_read_back(text, site, kept)
  if kept.is_empty() { none } else { kept.join("&") }
}

// Returns whether the `drop` rules remove this parameter. Some sites also separate parameters with
// `;`, and there the others in the pair would go too, so only `drop *` removes such a pair.
fn is_dropped(pair: [u8], site: Site) -> Bool {
  claim result == is_dropped_spec(pair, site)

  if pair.has(';') { site.has_lone_star() } else { site.drop_matches(name(pair)) }
}

fn name(pair: [u8]) -> [u8] { pair.cut('=').0 }

// The rest of this file is only for the proofs. A name that ends in `_spec` checks the function
// that has the rest of that name.

spec fn name_of(pair: [u8]) -> [u8] { pair[..pair.find_or_end('=')] }

spec fn is_dot_segment(segment: [u8]) -> Bool { segment == "." or segment == ".." }

spec fn kept_pieces(segment: [u8], site: Site) -> [[u8]] {
  pieces = segment.parts(';')
  [pieces[0]] + pieces[1..].filter(piece => not site.is_session_spec(name_of(piece)))
}

spec fn kept_of_segment(segment: [u8], site: Site) -> [u8] {
  left = kept_pieces(segment, site).join(";")
  if is_dot_segment(left) { segment } else { left }
}

// What's left between the path's slashes. An index leaves an empty segment.
pub spec fn kept_segments(text: [u8], site: Site) -> [[u8]] {
  segments = text.parts('/').map(segment => kept_of_segment(segment, site))
  last = segments.size - 1
  if site.is_index_spec(segments[last]) { segments.with_item_at(last, []) } else { segments }
}

pub spec fn kept_parameters(text: [u8], site: Site) -> [[u8]] {
  text.parts('&').filter(pair => pair.size > 0 and not is_dropped_spec(pair, site))
}

spec fn is_dropped_spec(pair: [u8], site: Site) -> Bool {
  if pair.has(';') { site.has_lone_star_spec() } else { site.drop_matches_spec(name_of(pair)) }
}

spec fn is_named_before(a: [u8], b: [u8]) -> Bool { name_of(a).less(name_of(b)) }

// Whether these are just the given parameters, ordered by name, and otherwise as they were.
pub spec fn is_sorted_from(sorted: [[u8]], given: [[u8]]) -> Bool {
  sorted.sorted(is_named_before) and keeps_ties(sorted, given, is_named_before)
}

pub spec fn is_key_of_query(key: [u8]?, text: [u8]?, site: Site) -> Bool {
  if not site.has_drops() and not site.sorts() { return key == text }
  kept = kept_parameters(text else [], site)
  joined = key else return kept.size == 0
  if site.sorts() { is_sorted_from(joined.parts('&'), kept) } else { joined.parts('&') == kept }
}

// Whether two queries differ only in ways that the rules allow.
pub spec fn queries_match(a: [u8]?, b: [u8]?, site: Site) -> Bool {
  if not site.has_drops() and not site.sorts() { return a == b }
  (first, second) = (kept_parameters(a else [], site), kept_parameters(b else [], site))
  if not site.sorts() { return first == second }
  any sorted: List<List<u8>> {
    is_sorted_from(sorted, first) and is_sorted_from(sorted, second)
  }
}
