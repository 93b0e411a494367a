part of paths

// Going up to a folder that both paths are in, and then down, leads from one to the other.
proof fn climbing_arrives(base: [u8], target: [u8], shared: Int, climb: [u8]) {
  spec levels = base[shared..].count_of('/')
  spec rest = target[shared..]

  require is_normal_from_root(base), is_normal_from_root(target)
  require 0 < shared <= min(base.size, target.size)
  require base[..shared] == target[..shared], base[shared - 1] == '/'
  require climb
    == if levels == 0 and (rest.starts_with("/") or not is_read_as_path(rest)) {
      "./"
    } else {
      "../".repeat(levels)
    }

  claim is_tidy(climb + rest, :path) and is_read_as_path(climb + rest)
  claim not (climb + rest).starts_with("/") and destination(base, climb + rest) == target

  // The base's folder is `kept`, which the target shares, and then `left`, which the climb undoes.
  last = base.find_last('/') else 0
  kept = base[..shared - 1]
  left = base[shared - 1..last]
  prove base[..last] == kept + left
  prove base[shared - 1..] == left + "/" + base[last + 1..]
  prove left.count_of('/') == levels
  steps_move_a_folder(base[..last], "/" + climb + rest, [])
  steps_climb(kept, left, rest)
  prove after_rfc_steps("/" + climb + rest, kept + left) == after_rfc_steps("/" + rest, kept)

  steps_only_move("/" + rest, kept)
  climb_characters(levels)
  escapes.tidy_texts_join(climb, rest, :path)
  prove if climb.size > 0 {
    (climb + rest).cut('/').0 == "." or (climb + rest).cut('/').0 == ".."
  }
}

proof fn climb_characters(levels: Int) {
  require levels >= 0
  decreases levels

  claim every byte in "../".repeat(levels).bytes { byte is '.' | '/' }
  claim "../".repeat(levels).size == 3 * levels
  claim if levels > 0 { "../".repeat(levels) == "../" + "../".repeat(levels - 1) }

  if levels > 0 { climb_characters(levels - 1) }
}

proof fn steps_move_a_folder(path: [u8], rest: [u8], output: [u8]) {
  require has_no_dot_segments(path), path.size == 0 or path[0] == '/', rest.starts_with("/")
  decreases path.size

  claim after_rfc_steps(path + rest, output) == after_rfc_steps(rest, output + path)

  if path.size > 0 {
    end = 1 + path[1..].find_or_end('/')
    prove (path + rest)[1..].find_or_end('/') == end - 1
    steps_move_a_folder(path[end..], rest, output + path[..end])
  }
}

// Each `../` takes one of the folders in `left` off the output.
proof fn steps_climb(kept: [u8], left: [u8], rest: [u8]) {
  require left.size == 0 or left[0] == '/'
  decreases left.size

  claim after_rfc_steps("/" + "../".repeat(left.count_of('/')) + rest, kept + left)
    == after_rfc_steps("/" + rest, kept)

  if left.size > 0 {
    last = left.find_last('/') else 0
    levels = left.count_of('/')
    prove left[..last].count_of('/') == levels - 1
    climb_characters(levels)
    prove without_last_segment(kept + left) == kept + left[..last]
    steps_climb(kept, left[..last], rest)
  }
}
