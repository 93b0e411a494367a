fn normal(address: [u8]) -> Text { normalize(address).utf8_lossy() }

test "the equivalent spellings in RFC 3986, section 6.2" {
  expect normal("eXAMPLE://a/./b/../b/%63/%7bfoo%7d") == "example://a/b/c/%7Bfoo%7D"
  expect normal("HTTP://www.EXAMPLE.com/") == "http://www.example.com/"
  expect normal("http://example.com" + each("", "/", ":/", ":80/")) == "http://example.com/"
}

test normal {
  "https://h:443"           => "https://h/"
  "http://h:443"            => "http://h:443/"
  "https://h:80"            => "https://h:80/"
  "WS://h:080"              => "ws://h/"
  "wss://h:443"             => "wss://h/"
  "ftp://h:21"              => "ftp://h/"
  "other://h:80"            => "other://h:80/"
  "http://h?"               => "http://h/?"
  "http://h#"               => "http://h/#"
  "http://h#a?b/../c"       => "http://h/#a?b/../c"
  "http://h/A?b=2&a=1/../C" => "http://h/A?b=2&a=1/../C"
  "http://h/a/%2e%2E/b"     => "http://h/b"
  "http://h/a%2f..%2fb"     => "http://h/a%2F..%2Fb"
  " \t\r\nhttp://h/a b\r\n" => "http://h/a%20b"
  "file:///etc/../tmp"      => "file:///tmp"
  "MAILTO:Ann@Example.com"  => "mailto:Ann@Example.com"
  "a:"                      => "a:"
}

test "removing dot segments never makes a host out of a path" {
  expect normal(each("a:/.//evil", "a:/b/..//evil", "a:b/..//evil")) == "a:/.//evil"
}

test "bytes that aren't UTF-8 are escaped" {
  expect normal(concat(["http://h/caf", [0xe9]])) == "http://h/caf%E9"
}

test "an address needs a scheme" {
  expect parse(
    each("", "/a", "//h/", "www.example.com", ":a", "1a:b", "%68ttp://h", "a?b:c")
  ) fails :no_scheme
}

test "a fault in any component is reported" {
  expect parse(each("a://%@h", "a://%", "a:/%", "a:?%", "a:#%", "a:/%/..")) fails :bad_escape
}

test "a page leaves out only the fragment" {
  expect parse("http://h/a?b#c").page() == "http://h/a?b"
}
