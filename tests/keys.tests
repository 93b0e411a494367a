// Tries each rule for keys on examples.

import /links

fn key(rules: Str, address: Str) -> Text {
  links.parse(address).key(links.parse_rules(rules)).utf8_lossy()
}

test "with no rules, the key is the page" {
  expect key("", "http://h/index.html?b&&a#x") == "http://h/index.html?b&&a"
  expect key("", "HTTP://H:80?") == "http://h/?"
}

test "a listed host becomes its section's first, and the user and port stay" {
  rules = "site A %62 é\nsite [0::1] c"
  expect key(rules, "http://{each("a", "B", "%C3%a9")}/") == "http://a/"
  expect key(rules, "https://ann@c:81/") == "https://ann@[::1]:81/"
}

test "a section applies only to a whole host" {
  address = "http://{each("x.b", "b.x", "b.", "bb", "b@x")}/"
  expect key("site a b *.b\nsecure", address) == address
}

test "http becomes https unless the normal form has a port" {
  expect key("secure", each("http://h", "http://h:80", "http://h:", "https://h:443"))
    == "https://h/"
  address = each("http://h:443/", "http://h:81/", "https://h:80/")
  expect key("secure", address) == address
}

test "a rule applies to its own section, or to every host if it's before the first" {
  expect key("secure\nsite a b", "http://b/") == "https://a/"
  expect key("secure\nsite a b", "http://c/") == "https://c/"

  rules = "site a\nsite b\n\n# still b\nsecure\nsite c"
  expect key(rules, "http://b/") == "https://b/"
  address = "http://{each("a", "c", "d")}/"
  expect key(rules, address) == address
}

test "no rule applies under another scheme" {
  address = each("ftp://b/", "ws://b/", "wss://b/", "httpx://b/", "mailto:ann@b", "s:/.//b")
  expect key("site a b\nsecure", "{address}#top") == address
}

fn path_key(path: Str) -> Text {
  key("session s\nindex i\nsite h\nsession %74 x*\nindex é.html y* ..", "http://h{path}")
    .trim_prefix("http://h")
}

test path_key {
  "/a;s=1;t=2=3;s;s=/b;t" => "/a/b"
  "/a;;s=1;"              => "/a;;"
  "/;s=1/;s=1"            => "//"
  "/s=1/s/s;s"            => "/s=1/s/s"
  "/a;S=1;ss=1;v=s;s%3D1" => "/a;S=1;ss=1;v=s;s%3D1"
  "/a;s=1%3Bv%2Fb"        => "/a"
  "/.;s;t=1/%2e%2e;s"     => "/.;s;t=1/..;s"
  "/..;s;v/...;s"         => "/..;v/..."
  "/a?b;s=1/i"            => "/a?b;s=1/i"
  "/i"                    => "/"
  "/i/i"                  => "/i/"
  "/a/%c3%a9.html;s=1?q"  => "/a/?q"
  "/i;v"                  => "/i;v"
  "/i/;s"                 => "/i/"
  "/ai"                   => "/ai"
  "/a;x*;x1/y1"           => "/a;x1/y1"
  "/y*"                   => "/"
}
