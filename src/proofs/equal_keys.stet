part of keys

proof fn segment_is_its_own_key(segment: [u8], site: Site) {
  claim kept_of_segment(kept_of_segment(segment, site), site) == kept_of_segment(segment, site)

  kept = kept_pieces(segment, site)
  pieces_read_back(segment, site)
  filter_all(kept[1..], piece => not site.is_session_spec(name_of(piece)))
}

pub proof fn path_is_its_own_key(text: [u8], site: Site) {
  spec kept = kept_segments(text, site)

  claim kept_segments(kept.join("/"), site) == kept

  segments_read_back(text, site)
  prove every at in 0..kept.size { kept_of_segment(kept[at], site) == kept[at] } by {
    segment_is_its_own_key(text.parts('/')[at], site)
  }
}

pub proof fn query_is_its_own_key(text: [u8]?, key: [u8]?, site: Site) {
  require is_key_of_query(key, text, site)

  claim is_key_of_query(key, key, site)

  if (site.has_drops() or site.sorts()) and key is some(joined) {
    pairs = joined.parts('&')
    prove kept_parameters(joined, site) == pairs
    keeps_ties_by_indexes(pairs, pairs, range_list(0, pairs.size), is_named_before)
  }
}

spec fn parameters_of(key: [u8]?) -> [[u8]] {
  if key is some(joined) { joined.parts('&') } else { [] }
}

proof fn parameters_tell_keys_apart(a: [u8]?, b: [u8]?) {
  claim (parameters_of(a) == parameters_of(b)) == (a == b)

  if a is some(joined) { parts_rejoin(joined, joined.parts('&'), "&") }
  if b is some(joined) { parts_rejoin(joined, joined.parts('&'), "&") }
}

pub proof fn query_has_one_key(text: [u8]?, a: [u8]?, b: [u8]?, site: Site) {
  require is_key_of_query(a, text, site), is_key_of_query(b, text, site)

  claim a == b

  queries_share_a_key(text, a, text, b, site)
}

pub proof fn queries_share_a_key(a: [u8]?, a_key: [u8]?, b: [u8]?, b_key: [u8]?, site: Site) {
  require is_key_of_query(a_key, a, site), is_key_of_query(b_key, b, site)

  claim (a_key == b_key) == queries_match(a, b, site)

  parameters_tell_keys_apart(a_key, b_key)
  if not site.sorts() { return }
  (first, second) = (kept_parameters(a else [], site), kept_parameters(b else [], site))
  prove every sorted: List<List<u8>> {
    if is_sorted_from(sorted, first) and is_sorted_from(sorted, second) { a_key == b_key }
  } by {
    if is_sorted_from(sorted, first) and is_sorted_from(sorted, second) {
      stable_sorts_agree(sorted, parameters_of(a_key), first, is_named_before)
      stable_sorts_agree(sorted, parameters_of(b_key), second, is_named_before)
    }
  }
}

proof fn segment_is_left_alone(segment: [u8], site: Site) {
  require site.has_no_rules()

  claim kept_of_segment(segment, site) == segment

  prove kept_pieces(segment, site) == segment.parts(';')
}

pub proof fn path_is_left_alone(text: [u8], site: Site) {
  require site.has_no_rules()

  claim kept_segments(text, site).join("/") == text

  prove every segment in text.parts('/') { kept_of_segment(segment, site) == segment } by {
    segment_is_left_alone(segment, site)
  }

  prove kept_segments(text, site) == text.parts('/')
}
