fn normal(text: Str) -> Text {
  var out = List<u8>()
  parse(text).write(edit out)
  out.utf8_lossy()
}

test normal {
  ""                                  => ""
  "WWW.Example.COM"                   => "www.example.com"
  "example.com."                      => "example.com."
  "Ann:P%77@Host:8080"                => "Ann:Pw@host:8080"
  "@host"                             => "@host"
  "host:"                             => "host"
  "host:0"                            => "host:0"
  "host:0000000000000000000000065535" => "host:65535"
  "a%40b%3a1"                         => "a%40b%3A1"
  "%31%32%37.0.0.1"                   => "127.0.0.1"
  "127.000.0.1"                       => "127.000.0.1"
  "[V1F.A:b]:1"                       => "[v1f.a:b]:1"
}

// These are from RFC 5952.
test "an IPv6 address has one spelling" {
  expect normal("[2001:0DB8:0:0:0:0:0:0001]:80") == "[2001:db8::1]:80"
  expect normal("[2001:db8:0:0:1:0:0:1]") == "[2001:db8::1:0:0:1]"
  expect normal("[2001:0:0:1:0:0:0:1]") == "[2001:0:0:1::1]"
  expect normal("[2001:db8::1:1:1:1:1]") == "[2001:db8:0:1:1:1:1:1]"
  expect normal("[0:0:0:0:0:0:0:0]") == "[::]"
  expect normal("[::FFFF:c000:0201]") == "[::ffff:192.0.2.1]"
  expect normal("[64:ff9b::192.0.2.1]") == "[64:ff9b::c000:201]"
}

test "brackets have to hold an address" {
  expect parse(each("[", "[]", "[::1", "[[::1]]", "[1.2.3.4]")) fails :bad_address
  expect parse(each("[1::2::3]", "[1:2:3:4:5:6:7]", "[12345::]", "[::1.2.3.04]")) fails :bad_address
  expect parse(each("[fe80::1%25eth0]", "[v.a]", "[v1.]", "[vg.a]", "[v1.%41]")) fails :bad_address
}

test "a good address isn't blamed for a stray character after it" {
  expect parse(each("[::1]", "ann@[v1.a]") + each("8080", "x", "]", " :80")) fails :bad_character
}

test "a port has to be a number that fits" {
  expect parse(
    each("h:65536", "h:99999999999999999999", "h:+1", "h:-1", "h:8a", "h:%38", "::1")
  ) fails :bad_port
}

test "a host that could be mistaken for another is refused" {
  expect parse(each("a@b@c", `good\@evil`, "a b", "a]")) fails :bad_character
}

test "a second @ is reported as such, and not as a fault of the host or the port" {
  user = each("ann@example.com:secret", "ann:p@ss:word", "ann:p@[ss", "ann@h:80")
  expect parse("{user}@" + each("h", "h:81", "[::1]")) fails :bad_character
}
