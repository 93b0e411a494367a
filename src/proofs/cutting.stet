part of keys

// What cutting a text at a delimiter, or joining its parts, keeps true.

proof fn parts_lack_delimiter(text: [u8], delimiter: u8) {
  decreases text.size

  claim every part in text.parts(delimiter) { not part.has(delimiter) }

  end = text.find_or_end(delimiter)
  if end < text.size { parts_lack_delimiter(text[end + 1..], delimiter) }
}

proof fn parts_lack_byte(text: [u8], delimiter: u8, byte: u8) {
  require byte != delimiter
  decreases text.size

  claim (not text.has(byte)) == every part in text.parts(delimiter) { not part.has(byte) }

  end = text.find_or_end(delimiter)
  if end < text.size { parts_lack_byte(text[end + 1..], delimiter, byte) }
}

proof fn parts_are_tidy(text: [u8], delimiter: u8, component: Component) {
  require delimiter is '/' | ';' | '&', component is :path | :query
  decreases text.size

  claim is_tidy(text, component) == every part in text.parts(delimiter) { is_tidy(part, component) }

  end = text.find_or_end(delimiter)
  if end < text.size { parts_are_tidy(text[end + 1..], delimiter, component) }
}

proof fn parts_are_no_dots(text: [u8]) {
  decreases text.size

  claim paths.has_no_dot_segments(text)
    == every part in text.parts('/') { not is_dot_segment(part) }

  end = text.find_or_end('/')
  if end < text.size { parts_are_no_dots(text[end + 1..]) }
}
