// Removes a path's dot segments, and joins paths (RFC 3986, section 5.2).

part proofs/path_meaning, proofs/climbing, proofs/shortest

import ./escapes { is_tidy }
import ./rfc

// Returns the path without its `.` and `..` segments (section 5.2.4).
pub fn remove_dot_segments(path: [u8]) -> List<u8> {
  claim result == after_rfc_steps(path, [])
  claim has_no_dot_segments(result)
  claim if has_no_dot_segments(path) { result == path }
  claim if is_tidy(path, :path) { is_tidy(result, :path) }
  claim if path.starts_with("/") { result.starts_with("/") }
  claim if is_tidy(path, :path) { meaning(result) == rfc.remove_dot_segments(meaning(path)) } by {
    steps_keep_meaning(path, [])
  }

  var out = List<u8>(), at = 0
  out.reserve(path.size)
  while at < path.size {
    invariant at == path.size
      or path[at] == '/'
      or (out.size == 0 and (at == 0 or path[at - 1] == '/'))
    invariant after_rfc_steps(path[at..], out) == after_rfc_steps(path, [])
    invariant has_no_dot_segments(out)  // Dropping the last segment can't uncover one.
    invariant if has_no_dot_segments(path) { out == path[..at] }
    invariant if path.starts_with("/") {
      out.starts_with("/") or (out.size == 0 and at < path.size and path[at] == '/')
    }

    // Each segment is taken with the slash before it. Only the first may have none.
    has_slash = path[at] == '/'
    start = if has_slash { at + 1 } else { at }
    end = start + path[start..].find_or_end('/')
    dots = count_dots(path[start..end])
    if dots == 0 {
      out.extend(path[at..end])
      at = end
    } else if has_slash {
      if dots == 2 { out.truncate(out.find_last('/') else 0) }
      if end == path.size { out.push('/') }
      at = end
    } else {
      at = min(end + 1, path.size)
    }
  }

  out
}

// Returns 1 for `.`, 2 for `..`, and 0 for any other segment.
fn count_dots(segment: [u8]) -> Int {
  if segment == "." { 1 } else if segment == ".." { 2 } else { 0 }
}

// Returns the path up to and including its last slash.
pub fn folder(path: [u8]) -> [u8] {
  if path.find_last('/') is some(slash) { path[..slash + 1] } else { path[..0] }
}

// Returns the path that `link` names from the page at `base` (sections 5.2.2 and 5.2.3).
pub fn resolve(base: [u8], link: [u8]) -> List<u8> {
  claim result == destination(base, link)
  claim has_no_dot_segments(result)
  claim if is_tidy(base, :path) and is_tidy(link, :path) { is_tidy(result, :path) }
  claim if base.starts_with("/") { result.starts_with("/") }
  claim if is_tidy(base, :path) and is_tidy(link, :path) {
    meaning(result) == rfc.remove_dot_segments(
      if rfc.begins(meaning(link), [rfc.slash]) {
        meaning(link)
      } else {
        rfc.folder(meaning(base)) + meaning(link)
      }
    )
  } by {
    destination_keeps_meaning(base, link)
  }

  if link.starts_with("/") { return remove_dot_segments(link) }
  remove_dot_segments(concat([folder(base), link]))
}

// Returns a short path that leads from the page at `base` to `target`.
pub fn relative(base: [u8], target: [u8]) -> List<u8> {
  proved require is_normal_from_root(base) and is_normal_from_root(target)

  claim is_tidy(result, :path) and is_read_as_path(result)
  claim destination(base, result) == target
  claim not ends_in_dot_segment(result)

  // No other path is shorter, and one from the root doesn't win a tie.
  claim every other: List<u8> {
    if is_read_as_path(other)
        and not ends_in_dot_segment(other)
        and destination(base, other) == target {
      result.size <= other.size
        and (result.size < other.size or not result.starts_with("/") or other.starts_with("/"))
    }
  } by {
    none_is_shorter(base, target, folder(base.common_prefix(target)).size, other)
  }

  shared = folder(base.common_prefix(target)).size
  levels = base[shared..].count(byte => byte == '/')
  rest = target[shared..]

  // A first segment that's empty or has a colon would be read as something other than a path.
  first = rest.cut('/').0
  needs_dot = levels == 0 and (first.is_empty() or first.has(':'))
  climb = if needs_dot { "./" } else { "../".repeat(levels) }
  proof climbing_arrives(base, target, shared, climb)
  proof without_authority_reads_back(target)

  var from_root = List<u8>()
  add_without_authority(edit from_root, target)
  if from_root.size < climb.size + rest.size { from_root } else { concat([climb, rest]) }
}

// Appends a path that has no authority before it.
pub fn add_without_authority(edit out: List<u8>, path: [u8]) {
  claim out == old out + without_authority(path)

  if path.starts_with("//") { out.extend("/.") }  // Or its first segment would be read as a host.
  out.extend(path)
}

// The rest of this file is only for the proofs.

pub spec fn meaning(path: [u8]) -> [Int] { rfc.meaning(path, :path) }

pub spec fn is_normal_from_root(path: [u8]) -> Bool {
  path.starts_with("/") and is_tidy(path, :path) and has_no_dot_segments(path)
}

// Whether a link that begins with this can't be taken to name a scheme, a host or the page itself.
pub spec fn is_read_as_path(link: [u8]) -> Bool {
  link.size > 0 and not link.starts_with("//") and not link.cut('/').0.has(':')
}

pub spec fn ends_in_dot_segment(path: [u8]) -> Bool {
  path == "." or path == ".." or path.ends_with("/.") or path.ends_with("/..")
}

// Where the link leads from the page at `base`.
pub spec fn destination(base: [u8], link: [u8]) -> [u8] {
  start = if link.starts_with("/") { [] } else { base[..(base.find_last('/') else -1) + 1] }
  after_rfc_steps(start + link, [])
}

pub spec fn has_no_dot_segments(path: [u8]) -> Bool {
  every at in 0..path.size {
    if path[at] == '.' and (at == 0 or path[at - 1] == '/') {
      not is_segment_end(path, at + 1)
        and not (path[at + 1] == '.' and is_segment_end(path, at + 2))
    }
  }
}

spec fn is_segment_end(path: [u8], at: Int) -> Bool {
  require 0 <= at

  at >= path.size or path[at] == '/'
}

// Steps A to E of section 5.2.4, which move the path from an input buffer to an output buffer.
pub spec fn after_rfc_steps(input: [u8], output: [u8]) -> [u8] {
  decreases input.size

  if input.size == 0 { return output }
  if input.starts_with("../") { return after_rfc_steps(input[3..], output) }
  if input.starts_with("./") or input.starts_with("/./") {
    return after_rfc_steps(input[2..], output)
  }

  if input == "/." { return output + "/" }
  if input.starts_with("/../") {
    return after_rfc_steps(input[3..], without_last_segment(output))
  }

  if input == "/.." { return without_last_segment(output) + "/" }
  if input == "." or input == ".." { return output }
  end = 1 + input[1..].find_or_end('/')
  after_rfc_steps(input[end..], output + input[..end])
}

spec fn without_last_segment(path: [u8]) -> [u8] { path[..path.find_last('/') else 0] }

pub spec fn without_authority(path: [u8]) -> [u8] {
  if path.starts_with("//") { "/." + path } else { path }
}

pub proof fn without_authority_reads_back(path: [u8]) {
  require has_no_dot_segments(path), is_tidy(path, :path)

  claim is_tidy(without_authority(path), :path)
  claim after_rfc_steps(without_authority(path), []) == path
  claim after_rfc_steps(path, []) == path

  steps_only_move(path, [])
}

proof fn steps_only_move(input: [u8], output: [u8]) {
  require has_no_dot_segments(input)
  decreases input.size

  claim after_rfc_steps(input, output) == output + input

  if input.size > 0 {
    end = 1 + input[1..].find_or_end('/')
    steps_only_move(input[end..], output + input[..end])
  }
}
