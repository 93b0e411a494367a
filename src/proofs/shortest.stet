part of paths

// A path is at least as long as the one of its kind that `relative` considers. `shared` is the size
// of the deepest folder that the base and the target are both in.
proof fn none_is_shorter(base: [u8], target: [u8], shared: Int, link: [u8]) {
  spec levels = base[shared..].count_of('/')
  spec rest = target[shared..]
  spec needs_dot = levels == 0 and (rest.starts_with("/") or not is_read_as_path(rest))

  require is_normal_from_root(base), is_normal_from_root(target)
  require 0 < shared <= min(base.size, target.size)
  require base[..shared] == target[..shared], base[shared - 1] == '/'
  require every at in shared..min(base.size, target.size) {
    not (base[at] == '/' and base[..at + 1] == target[..at + 1])
  }

  require is_read_as_path(link), not ends_in_dot_segment(link), destination(base, link) == target

  claim link.size
    >= if link.starts_with("/") {
      without_authority(target).size
    } else {
      (if needs_dot { 2 } else { 3 * levels }) + rest.size
    }

  if link.starts_with("/") {
    steps_only_shorten(link, [])
    return
  }

  last = base.find_last('/') else 0
  start = base[..last]
  steps_move_a_folder(start, "/" + link, [])
  prove after_rfc_steps("/" + link, start) == target
  steps_only_shorten("/" + link, start)
  steps_pay_for_each_level("/" + link, start)

  // What the link keeps of the base is a folder that the target is in, so it's no deeper than
  // `shared`, and the link has to leave at least `levels` folders.
  prove kept_size("/" + link, start) < shared
  prove base[shared - 1..] == base[shared - 1..last] + "/" + base[last + 1..]
  prove base[shared - 1..last].count_of('/') == levels
}

// The steps either change nothing, or drop at least a `/.`.
proof fn steps_only_shorten(input: [u8], output: [u8]) {
  require input.size == 0 or input[0] == '/', not ends_in_dot_segment(input)
  decreases input.size

  claim after_rfc_steps(input, output) == output + input
    or after_rfc_steps(input, output).size <= output.size + input.size - 2

  if input.starts_with("/./") {
    steps_only_shorten(input[2..], output)
  } else if input.starts_with("/../") {
    steps_only_shorten(input[3..], without_last_segment(output))
  } else if input.size > 0 {
    end = 1 + input[1..].find_or_end('/')
    steps_only_shorten(input[end..], output + input[..end])
  }
}

// How much of the output the steps never take back.
spec fn kept_size(input: [u8], output: [u8]) -> Int {
  decreases input.size

  claim 0 <= result <= output.size

  if input.size == 0 { return output.size }
  if input.starts_with("/./") { return kept_size(input[2..], output) }
  if input.starts_with("/../") { return kept_size(input[3..], without_last_segment(output)) }
  end = 1 + input[1..].find_or_end('/')
  min(output.size, kept_size(input[end..], output + input[..end]))
}

// The input holds three bytes for each folder that it leaves, and all that it then adds.
proof fn steps_pay_for_each_level(input: [u8], output: [u8]) {
  spec kept = kept_size(input, output)
  spec reached = after_rfc_steps(input, output)

  require input.size == 0 or input[0] == '/', not ends_in_dot_segment(input)
  require output.size == 0 or output[0] == '/'
  decreases input.size

  claim kept == output.size or output[kept] == '/'
  claim kept <= reached.size and reached[..kept] == output[..kept]
  claim input.size == 0 or (kept < reached.size and reached[kept] == '/')
  claim input.size >= 3 * output[kept..].count_of('/') + reached.size - kept

  if input.starts_with("/./") {
    steps_pay_for_each_level(input[2..], output)
  } else if input.starts_with("/../") {
    parent = without_last_segment(output)
    steps_pay_for_each_level(input[3..], parent)
    if output.size > 0 {
      prove output[kept..] == parent[kept..] + "/" + output[parent.size + 1..]
    }
  } else if input.size > 0 {
    end = 1 + input[1..].find_or_end('/')
    longer = output + input[..end]
    steps_pay_for_each_level(input[end..], longer)
  }
}
