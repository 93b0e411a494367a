part of keys

proof fn pieces_read_back(segment: [u8], site: Site) {
  claim kept_pieces(segment, site).join(";").parts(';') == kept_pieces(segment, site)
  claim every piece in kept_pieces(segment, site) { segment.parts(';').has(piece) }

  parts_lack_delimiter(segment, ';')
}

proof fn segment_stays_normal(segment: [u8], site: Site) {
  spec kept = kept_of_segment(segment, site)

  claim if not segment.has('/') { not kept.has('/') }
  claim if is_tidy(segment, :path) { is_tidy(kept, :path) }
  claim if not is_dot_segment(segment) { not is_dot_segment(kept) }
  claim if segment.size == 0 { kept.size == 0 }

  left = kept_pieces(segment, site).join(";")
  pieces_read_back(segment, site)
  prove if not segment.has('/') { not left.has('/') } by {
    parts_lack_byte(segment, ';', '/')
    parts_lack_byte(left, ';', '/')
  }

  prove if is_tidy(segment, :path) { is_tidy(left, :path) } by { parts_are_tidy(left, ';', :path) }
}

pub proof fn segments_read_back(text: [u8], site: Site) {
  claim kept_segments(text, site).join("/").parts('/') == kept_segments(text, site)

  prove every segment in text.parts('/') { not kept_of_segment(segment, site).has('/') } by {
    segment_stays_normal(segment, site)
  }
}

pub proof fn path_stays_normal(text: [u8], site: Site) {
  require paths.is_normal_from_root(text)

  claim paths.is_normal_from_root(kept_segments(text, site).join("/"))

  kept = kept_segments(text, site)
  segments_read_back(text, site)
  prove every segment in text.parts('/') { is_tidy(kept_of_segment(segment, site), :path) } by {
    parts_are_tidy(text, '/', :path)
    segment_stays_normal(segment, site)
  }

  prove is_tidy(kept.join("/"), :path) by { parts_are_tidy(kept.join("/"), '/', :path) }
  prove paths.has_no_dot_segments(kept.join("/")) by {
    parts_are_no_dots(text)
    parts_are_no_dots(kept.join("/"))
  }

  prove kept.size > 1 and kept[0].size == 0 by { segment_stays_normal(text.parts('/')[0], site) }
}

proof fn parameters_read_back(text: [u8], site: Site, kept: [[u8]]) {
  require is_permutation(kept, kept_parameters(text, site))

  claim if kept.size > 0 { kept.join("&").parts('&') == kept }
  claim if is_tidy(text, :query) { is_tidy(kept.join("&"), :query) }

  prove every pair in kept { text.parts('&').has(pair) }

  parts_are_tidy(kept.join("&"), '&', :query)
}
