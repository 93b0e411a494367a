part of paths

// Removing dot segments from a tidy path's text does the same as removing them from its meaning.
pub proof fn steps_keep_meaning(input: [u8], output: [u8]) {
  require is_tidy(input, :path), is_tidy(output, :path)
  decreases input.size

  claim meaning(after_rfc_steps(input, output)) == rfc.after_steps(meaning(input), meaning(output))

  if input.size == 0 { return }
  leading_dots_are_kept(input)
  last_slash_is_kept(output)
  if input.starts_with("../") {
    steps_keep_meaning(input[3..], output)
  } else if input.starts_with("./") or input.starts_with("/./") {
    steps_keep_meaning(input[2..], output)
  } else if input == "/." {
    escapes.tidy_texts_join(output, "/", :path)
  } else if input.starts_with("/../") {
    steps_keep_meaning(input[3..], without_last_segment(output))
  } else if input == "/.." {
    // The path ends in the parent folder.
    escapes.tidy_texts_join(without_last_segment(output), "/", :path)
  } else if input != "." and input != ".." {
    end = 1 + input[1..].find_or_end('/')
    first_segment_is_kept(input, end)
    escapes.tidy_texts_join(output, input[..end], :path)
    steps_keep_meaning(input[end..], output + input[..end])
  }
}

// A tidy path never escapes a dot, so its text shows which step applies.
proof fn leading_dots_are_kept(path: [u8]) {
  require is_tidy(path, :path)

  spec (dot, slash) = (rfc.dot, rfc.slash)

  claim path.starts_with("../") == rfc.begins(meaning(path), [dot, dot, slash])
  claim path.starts_with("./") == rfc.begins(meaning(path), [dot, slash])
  claim path.starts_with("/./") == rfc.begins(meaning(path), [slash, dot, slash])
  claim path.starts_with("/../") == rfc.begins(meaning(path), [slash, dot, dot, slash])
  claim (path == ".") == (meaning(path) == [dot])
  claim (path == "..") == (meaning(path) == [dot, dot])
  claim (path == "/.") == (meaning(path) == [slash, dot])
  claim (path == "/..") == (meaning(path) == [slash, dot, dot])
  claim if path.starts_with("./") or path.starts_with("/./") {
    meaning(path[2..]) == meaning(path)[2..]
  }

  claim if path.starts_with("../") or path.starts_with("/../") {
    meaning(path[3..]) == meaning(path)[3..]
  }

  first_byte_is_kept(path)
  if path.size > 0 and path[0] is '.' | '/' {
    first_byte_is_kept(path[1..])
    if path.size > 1 and path[1] is '.' | '/' { first_byte_is_kept(path[2..]) }
  }
}

proof fn first_byte_is_kept(path: [u8]) {
  require is_tidy(path, :path)

  claim (path.size == 0) == (meaning(path).size == 0)
  claim if path.size > 0 {
    (path[0] == '.') == (meaning(path)[0] == rfc.dot)
      and (path[0] == '/') == (meaning(path)[0] == rfc.slash)
  }

  claim if path.size > 0 and path[0] is '.' | '/' {
    is_tidy(path[1..], :path) and meaning(path[1..]) == meaning(path)[1..]
  }
}

proof fn first_segment_is_kept(path: [u8], end: Int) {
  require is_tidy(path, :path), path.size > 0, end == 1 + path[1..].find_or_end('/')

  claim is_tidy(path[..end], :path) and is_tidy(path[end..], :path)
  claim meaning(path) == meaning(path[..end]) + meaning(path[end..])
  claim meaning(path[..end]).size
    == 1 + (meaning(path)[1..].find(rfc.slash) else meaning(path).size - 1)

  splits_at_slash(path, end)
  slashes_are_kept(path[..end])
}

proof fn last_slash_is_kept(path: [u8]) {
  require is_tidy(path, :path)

  claim is_tidy(without_last_segment(path), :path)
  claim meaning(without_last_segment(path)) == rfc.before_last_slash(meaning(path))
  claim if path.find_last('/') is some(at) {
    meaning(path[..at + 1]) == rfc.folder(meaning(path))
  } else {
    rfc.folder(meaning(path)).size == 0
  }

  if path.find_last('/') is some(at) {
    splits_at_slash(path, at)
    slashes_are_kept(path[at + 1..])
    escapes.tidy_texts_join(path[..at], "/", :path)
  }
}

// A slash is never inside an escape.
proof fn splits_at_slash(path: [u8], at: Int) {
  require is_tidy(path, :path), 0 <= at <= path.size, at == path.size or path[at] == '/'

  claim is_tidy(path[..at], :path) and is_tidy(path[at..], :path)
  claim meaning(path) == meaning(path[..at]) + meaning(path[at..])
}

proof fn slashes_are_kept(path: [u8]) {
  require is_tidy(path, :path)
  decreases path.size

  claim path.has('/') == meaning(path).has(rfc.slash)

  if path.size > 0 {
    slashes_are_kept(path[if path[0] == '%' { 3 } else { 1 }..])
  }
}

pub proof fn destination_keeps_meaning(base: [u8], link: [u8]) {
  require is_tidy(base, :path), is_tidy(link, :path)

  claim (link.size == 0) == (meaning(link).size == 0)
  claim meaning(destination(base, link)) == rfc.remove_dot_segments(
    if rfc.begins(meaning(link), [rfc.slash]) {
      meaning(link)
    } else {
      rfc.folder(meaning(base)) + meaning(link)
    }
  )

  start = base[..(base.find_last('/') else -1) + 1]
  first_byte_is_kept(link)
  last_slash_is_kept(base)
  escapes.tidy_texts_join(start, link, :path)
  steps_keep_meaning(link, [])
  steps_keep_meaning(start + link, [])
}
