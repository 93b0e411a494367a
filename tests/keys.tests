// Tries each rule for keys on examples.

import /links

fn key(rules: Str, address: Str) -> Text {
  links.parse(address).key(links.parse_rules(rules)).utf8_lossy()
}

test "with no rules, the key is the page" {
  expect key("", "http://h/index.html?b&&a#x") == "http://h/index.html?b&&a"
  expect key("", "HTTP://H:80?") == "http://h/?"
}

test "a byte order mark before the rules changes no key" {
  expect key("\u{feff}# rules\ndrop a", "http://h/?a=1&b=2") == "http://h/?b=2"
  expect key("\u{feff}", "http://h/index.html?b&&a#x") == "http://h/index.html?b&&a"
}

test "a listed host becomes its section's first, and the user and port stay" {
  rules = "site A %62 é\nsite [0::1] c"
  expect key(rules, "http://{each("a", "B", "%C3%a9")}/") == "http://a/"
  expect key(rules, "https://ann@c:81/") == "https://ann@[::1]:81/"
}

test "a section applies only to a whole host" {
  address = "http://{each("x.b", "b.x", ".b", "bb", "b@x")}/"
  expect key("site a b %2A.b\nsecure", address) == address
}

test "a final dot on a URL's host never makes another key" {
  expect key("", "http://example.com./a#x") == "http://example.com/a"
  expect key("site a b\nsecure", "http://b{each(".", "%2e", "..")}/") == "https://a/"
  expect key("site a b\nsecure", "ftp://b./") == "ftp://b/"
}

test "a listed host loses its final dot" {
  rules = "site example.com. www.example.com\nsecure"
  expect key(rules, each("http://www.example.com./a", "http://example.com/a"))
    == "https://example.com/a"
  expect key("site 127.0.0.1%2e b..", "http://b/") == "http://127.0.0.1/"
}

test "a section lists each spelling of its hosts, but not an IPv4 address inside an IPv6 one" {
  rules = "secure\nsite 127.0.0.1 [::1] localhost"
  expect key(rules, "http://LOCALHOST.:8080/a") == "http://127.0.0.1:8080/a"
  expect key(rules, "http://[0::1]:80/a") == "https://127.0.0.1/a"
  expect key(rules, "http://[::ffff:127.0.0.1]/a") == "https://[::ffff:127.0.0.1]/a"
}

test "http becomes https unless the normal form has a port" {
  expect key("secure", each("http://h", "http://h:80", "http://h:", "https://h:443"))
    == "https://h/"
  address = each("http://h:443/", "http://h:81/", "https://h:80/")
  expect key("secure", address) == address
}

test "a rule applies to its own section, or to every host if it's before the first" {
  expect key("secure\nsite a b", "http://b/") == "https://a/"
  expect key("secure\nsite a b", "http://c/") == "https://c/"

  rules = "site a\nsite b\n\n# still b\nsecure\nsite c"
  expect key(rules, "http://b/") == "https://b/"
  address = "http://{each("a", "c", "d")}/"
  expect key(rules, address) == address
}

test "no rule applies under another scheme" {
  address = each("ftp://b/", "ws://b/", "wss://b/", "httpx://b/", "mailto:ann@b", "s:/.//b")
  expect key("site a b\nsecure", "{address}#top") == address
}

fn path_key(path: Str) -> Text {
  key("session s\nindex i\nsite h\nsession %74 x*\nindex é.html y* ..", "http://h{path}")
    .trim_prefix("http://h")
}

test path_key {
  "/a;s=1;t=2=3;s;s=/b;t" => "/a/b"
  "/a;;s=1;"              => "/a;;"
  "/;s=1/;s=1"            => "//"
  "/s=1/s/s;s"            => "/s=1/s/s"
  "/a;S=1;ss=1;v=s;s%3D1" => "/a;S=1;ss=1;v=s;s%3D1"
  "/a;s=1%3Bv%2Fb"        => "/a"
  "/.;s;t=1/%2e%2e;s"     => "/.;s;t=1/..;s"
  "/..;s;v/...;s"         => "/..;v/..."
  "/a?b;s=1/i"            => "/a?b;s=1/i"
  "/i"                    => "/"
  "/i/i"                  => "/i/"
  "/a/%c3%a9.html;s=1?q"  => "/a/?q"
  "/i;v"                  => "/i;v"
  "/i/;s"                 => "/i/"
  "/ai"                   => "/ai"
  "/a;x*;x1/y1"           => "/a;x1/y1"
  "/y*"                   => "/"
}

test "only a final star in a dropped name matches any ending" {
  expect key("drop *", "http://h/index.html?b&&a#x") == "http://h/index.html"
  expect key("drop *", "http://h/?=1&=") == "http://h/"
  expect key("drop ab* abcd* b*", "http://h/?a&ab&abc=1&cab&b2&a=b") == "http://h/?a&cab&a=b"
  expect key("drop a*b c**", "http://h/?axb&a*b&a*bc&c&c*&c*d") == "http://h/?axb&a*bc&c"
  expect key("drop a%2a", "http://h/?a&ab&a*&a%2A") == "http://h/?a&ab&a*"
}

test "a parameter with a semicolon isn't dropped, and sorts as one" {
  rules = "drop sid utm_*\nsort"
  address = "http://h/?" + each("sid=2;page=3", "sid=2;page=4", "utm_id;page=4")
  expect key(rules, address) == address
  expect key(rules, "http://h/?z=1&sid=2;page=3&sid=4&a=1") == "http://h/?a=1&sid=2;page=3&z=1"
  expect key(rules, "http://h/?" + each("sid=2%3Bpage=3", "utm_id=2?page=4")) == "http://h/"
}

test "only a star alone drops a parameter with a semicolon" {
  rules = each("drop sid utm_*\nsort\ndrop *", "drop *\nsite h", "site h\ndrop a *")
  expect key(rules, "http://h/?sid=2;page=3") == "http://h/"

  address = "http://h/?*=1;a&%2A=1;a"
  expect key(each("drop **", "drop %2A", "site g\ndrop *"), address) == address
}

test "a dropped name is tidied as a query is" {
  expect key("drop f[]", "http://h/?f%5b%5d=1&f[]=2&f=3") == "http://h/?f=3"
  expect key("drop é*", "http://h/?%c3%a9a&è") == "http://h/?%C3%A8"
}

test "empty parameters go just where a drop or a sort applies" {
  rules = "site a\ndrop x\nsite b\ndrop x*\nsite c\nsort\nsite d\nindex x\nsession x"
  host = each("a", "b", "c")
  expect key(rules, "http://{host}/?&=&&q&") == "http://{host}/?=&q"
  expect key(rules, "http://{host}/?{each("", "&&")}") == "http://{host}/"
  address = "http://{each("d", "e")}/?{each("", "&x&&q&")}"
  expect key(rules, address) == address
}

test "parameters with equal names keep their order in a long query too" {
  values = List.filled_by(300, at => 300 - at)
  mixed = values.map(value => "b={value}&a={value}").join("&")
  sorted = (values.map(value => "a={value}") + values.map(value => "b={value}")).join("&")
  expect key("sort", "http://h/?{mixed}") == "http://h/?{sorted}"
}

const shop = """
  # every site
  drop utm_* fbclid

  site example.com WWW.Example.com
    secure
    index index.html default.aspx
    session jsessionid
    drop %73id
    sort
  """

test "the everyday spellings of a shop's page share a key, and keep their own pages" {
  (address, page) = each(
    ("https://example.com/shop/?cat=2&page=3", "https://example.com/shop/?cat=2&page=3"),
    ("https://example.com/shop/?page=3&&cat=2&#top", "https://example.com/shop/?page=3&&cat=2&"),
    (
      "HTTP://www.example.com:80/shop/index.html?utm_source=news&page=3&sid=9&cat=2",
      "http://www.example.com/shop/index.html?utm_source=news&page=3&sid=9&cat=2",
    ),
    (
      "https://example.com/shop/default.aspx;jsessionid=A1?cat=2&fbclid&page=3&utm_=",
      "https://example.com/shop/default.aspx;jsessionid=A1?cat=2&fbclid&page=3&utm_=",
    ),
  )

  expect key(shop, address) == "https://example.com/shop/?cat=2&page=3"
  expect links.parse(address).page() == page
  expect links.normalize(address) == page + (if address.has('#') { "#top" } else { "" })
}

test "where the shop's rules apply" {
  expect key(shop, "http://shop.example.com/index.html?z=1&utm_id=4&sid=2")
    == "http://shop.example.com/index.html?z=1&sid=2"
  expect key(shop, "http://other.example/a?") == "http://other.example/a"
  expect key(shop, "http://ann@www.example.com:443/index.html") == "http://ann@example.com:443/"
  expect key(shop, "ftp://www.example.com/index.html?utm_id=4#x")
    == "ftp://www.example.com/index.html?utm_id=4"
}

test "the shop's queries" {
  expect key(shop, "https://example.com/?b=2&a-b=1&a=9&B&a=1&a=9&a&a=")
    == "https://example.com/?B&a=9&a=1&a=9&a&a=&a-b=1&b=2"
  expect key(shop, "https://example.com/?x=1%26sid=2&sid%3D3&SID=4&s%69d=5&side=6")
    == "https://example.com/?SID=4&sid%3D3&side=6&x=1%26sid=2"
}

test "the shop's paths" {
  expect key(shop, "https://example.com/a;v=1;jsessionid=X;w/b;jsessionid;jsessionid=Y")
    == "https://example.com/a;v=1;w/b"
  expect key(shop, "https://example.com/a/..;jsessionid=X/b;jsessionid=X")
    == "https://example.com/a/..;jsessionid=X/b"
  address = "https://example.com/"
    + each("jsessionid=X/a%3Bjsessionid=X", "index.html/a%2Findex.html", "Index.html")
  expect key(shop, address) == address
}
