part of keys

// What cutting a text at a delimiter, or joining its parts, keeps true.

proof fn joined_reads_back(parts: [[u8]], delimiter: u8) {
  require parts.size > 0, every part in parts { not part.has(delimiter) }
  decreases parts.size

  claim parts.join([delimiter]).parts(delimiter) == parts

  last = parts.size - 1
  parts_join(parts[..last].join([delimiter]), delimiter, parts[last])
  if last > 0 { joined_reads_back(parts[..last], delimiter) }
}

proof fn parts_lack_delimiter(text: [u8], delimiter: u8) {
  decreases text.size

  claim every part in text.parts(delimiter) { not part.has(delimiter) }

  end = text.find_or_end(delimiter)
  if end < text.size { parts_lack_delimiter(text[end + 1..], delimiter) }
}

proof fn parts_lack_byte(text: [u8], delimiter: u8, byte: u8) {
  require byte != delimiter
  decreases text.size

  claim (not text.has(byte)) == every part in text.parts(delimiter) { not part.has(byte) }

  end = text.find_or_end(delimiter)
  prove text.parts(delimiter)[0] == text[..end]
  if end < text.size { parts_lack_byte(text[end + 1..], delimiter, byte) }
}

// A delimiter is never inside an escape.
proof fn halves_are_tidy(text: [u8], at: Int, component: Component) {
  require 0 <= at < text.size, text[at] is '/' | ';' | '&', component is :path | :query

  claim is_tidy(text, component)
    == (is_tidy(text[..at], component) and is_tidy(text[at + 1..], component))
}

proof fn parts_are_tidy(text: [u8], delimiter: u8, component: Component) {
  require delimiter is '/' | ';' | '&', component is :path | :query
  decreases text.size

  claim is_tidy(text, component) == every part in text.parts(delimiter) { is_tidy(part, component) }

  end = text.find_or_end(delimiter)
  prove text.parts(delimiter)[0] == text[..end]
  if end < text.size {
    halves_are_tidy(text, end, component)
    parts_are_tidy(text[end + 1..], delimiter, component)
  }
}

proof fn first_segment_is_no_dot(text: [u8]) {
  spec end = text.find_or_end('/')

  claim paths.has_no_dot_segments(text)
    == (not is_dot_segment(text[..end])
      and (end == text.size or paths.has_no_dot_segments(text[end + 1..])))
}

proof fn parts_are_no_dots(text: [u8]) {
  decreases text.size

  claim paths.has_no_dot_segments(text)
    == every part in text.parts('/') { not is_dot_segment(part) }

  end = text.find_or_end('/')
  prove text.parts('/')[0] == text[..end]
  first_segment_is_no_dot(text)
  if end < text.size { parts_are_no_dots(text[end + 1..]) }
}
