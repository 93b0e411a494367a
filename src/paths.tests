fn without_dots(path: Str) -> Text { remove_dot_segments(path).utf8_lossy() }

test without_dots {
  ""                   => ""
  "/a/b/c/./../../g"   => "/a/g"
  "mid/content=5/../6" => "mid/6"
  "/a/b/.."            => "/a/"
  "/a/."               => "/a/"
  "/../../a"           => "/a"
  "/a//../b"           => "/a/b"
  "/a//b"              => "/a//b"
  "/.../..a/.b/c."     => "/.../..a/.b/c."
  "/a/..%2Fb"          => "/a/..%2Fb"
  "../.././a"          => "a"
  ".."                 => ""
}

fn resolved(base: Str, link: Str) -> Text { resolve(base, link).utf8_lossy() }

test resolved {
  "/a/b", "c"      => "/a/c"
  "/a/b/", "c"     => "/a/b/c"
  "/a/b", "../c"   => "/c"
  "/a/b", "/c/./d" => "/c/d"
  "a", "b"         => "b"
}

// Steps A to E of section 5.2.4, as the RFC words them.
fn plain_without_dots(path: Str) -> Text {
  var input: Text = path, output = ""
  while not input.is_empty() {
    if input.starts_with("../") {
      input = input[3..]
    } else if input.starts_with("./") {
      input = input[2..]
    } else if input.starts_with("/./") or input == "/." {
      input = "/" + input[min(3, input.size)..]
    } else if input.starts_with("/../") or input == "/.." {
      input = "/" + input[min(4, input.size)..]
      output.truncate(output.find_last('/') else 0)
    } else if input == "." or input == ".." {
      input = ""
    } else {
      end = 1 + input[1..].find_or_end('/')
      output.add(input[..end])
      input = input[end..]
    }
  }

  output
}

test "every short path agrees with the RFC's own steps" {
  var paths: List<Text> = [""]
  for _ in 0..9 {
    paths = paths.flat_map(path => [path + "/", path + ".", path + "a"])
    for path in paths { expect without_dots(path) == plain_without_dots(path) }
  }
}
