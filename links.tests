// Tries the calls on examples, by subject. Those for keys are in tests/keys.tests.

const docs_page = "https://example.com/docs/a.html"

fn normal(address: [u8]) -> Text { normalize(address).utf8_lossy() }

fn resolved(base: Str, link: Str) -> Text { parse(base).resolve(link).text().utf8_lossy() }

fn port(address: Str) -> u16? { parse(address).parts().port }

fn host_kind(host: Str) -> HostKind? { parse("http://{host}/").parts().host?.kind }

// Reading an address, and its normal form.

test "the equivalent spellings in RFC 3986, section 6.2" {
  expect normal("eXAMPLE://a/./b/../b/%63/%7bfoo%7d") == "example://a/b/c/%7Bfoo%7D"
  expect normal("HTTP://www.EXAMPLE.com/") == "http://www.example.com/"
  expect normal("http://example.com" + each("", "/", ":/", ":80/")) == "http://example.com/"
}

test normal {
  "https://h:443"           => "https://h/"
  "http://h:443"            => "http://h:443/"
  "https://h:80"            => "https://h:80/"
  "WS://h:080"              => "ws://h/"
  "wss://h:443"             => "wss://h/"
  "ftp://h:21"              => "ftp://h/"
  "other://h:80"            => "other://h:80/"
  "http://h?"               => "http://h/?"
  "http://h#"               => "http://h/#"
  "http://h#a?b/../c"       => "http://h/#a?b/../c"
  "http://h/A?b=2&a=1/../C" => "http://h/A?b=2&a=1/../C"
  "http://h/a/%2e%2E/b"     => "http://h/b"
  "http://h/a%2f..%2fb"     => "http://h/a%2F..%2Fb"
  " \t\r\nhttp://h/a b\r\n" => "http://h/a%20b"
  "file:///etc/../tmp"      => "file:///tmp"
  "file://localhost/a"      => "file://localhost/a"
  "MAILTO:Ann@Example.com"  => "mailto:Ann@Example.com"
  "a:"                      => "a:"
}

test "a scheme that only resembles a known one has no default port, and needs no host" {
  scheme = each("ftps", "sftp", "ft", "httpx", "shttp", "https+x", "wsx", "wsss", "w")
  address = "{scheme}://h:{each(21, 80, 443)}/"
  expect normal(address) == address
  expect port("{scheme}://h/") is none
  expect normal("{scheme}:///a") == "{scheme}:///a"
}

test "removing dot segments never makes a host out of a path" {
  expect normal(each("a:/.//evil", "a:/b/..//evil", "a:b/..//evil")) == "a:/.//evil"
}

test "an escaped delimiter stays distinct from the delimiter, in every component" {
  (before, after) =
    each(("s://", "@h/"), ("s://h", "/"), ("s://h/", ""), ("s://h/?", ""), ("s://h/#", ""))
  for byte in ":/?#[]@!$&'()*+,;=%".bytes {
    address = before + "%{byte.hex(2)}".upper_ascii() + after
    expect normal(address.lower_ascii()) == address
    expect resolved("s://other/a?q", address[2..]) == address
  }
}

test "an address may have a star or a comma where a rule may not" {
  expect normal("http://*.example.com/a,b?c,d") == "http://*.example.com/a,b?c,d"
}

test "bytes that aren't UTF-8 are escaped" {
  expect normal(concat(["http://h/caf", [0xe9]])) == "http://h/caf%E9"
}

test "only a host's ASCII letters have a case, and there's no Punycode" {
  expect normal("http://BÜCHER.example/") == "http://b%C3%9Ccher.example/"
  expect normal("http://bücher.example/") == "http://b%C3%BCcher.example/"
  expect normal("http://XN--bcher-kva.example/") == "http://xn--bcher-kva.example/"
}

test "the content of a data link is a path like any other" {
  expect normal("data:text/html,a/../b") == "data:text/b"
  expect normal("data:text/plain,100%") fails :bad_escape
}

test "a page leaves out only the fragment" {
  expect parse("http://h/a?b#c").page() == "http://h/a?b"
}

// Refusing an address.

test "an address needs a scheme" {
  expect parse(
    each("", "/a", "//h/", "www.example.com", ":a", "1a:b", "%68ttp://h", "a?b:c")
  ) fails :no_scheme
}

test "a fault in any component is reported" {
  expect parse(each("a://%@h", "a://%", "a:/%", "a:?%", "a:/%/..")) fails :bad_escape
  expect parse(concat(["a:#", [1], "x"])) fails :bad_character
}

fn complaint(address: Str) -> Text {
  _ = parse(address) catch problem { return describe(problem) }
  "accepted"
}

test complaint {
  "example.com/a"       => "the address has no scheme"
  "http://h/100%"       => "a % isn't followed by two hex digits"
  "http://[::1]8080/"   => "there's a control character, or a character that can't be in that part"
  "ftp://ann@h:pass@h/" => "there's a control character, or a character that can't be in that part"
  "http://[::g]/"       => "the host in brackets isn't an IP address"
  "http://h:65536/"     => "the port isn't a number from 0 to 65535"
  "http:///other/x"     => "the address has no host"
  "http://127.1/"       => "the host ends in a number but isn't a plain IPv4 address"
}

// Resolving a link.

fn resolved_in_rfc(link: Str) -> Text { resolved("http://a/b/c/d;p?q", link) }

// Every example in section 5.4 but `http:g`, which is in the next test. Only `//g` differs, as its
// normal form ends in a slash.
test resolved_in_rfc {
  "g:h"           => "g:h"
  "g"             => "http://a/b/c/g"
  "./g"           => "http://a/b/c/g"
  "g/"            => "http://a/b/c/g/"
  "/g"            => "http://a/g"
  "//g"           => "http://g/"
  "?y"            => "http://a/b/c/d;p?y"
  "g?y"           => "http://a/b/c/g?y"
  "#s"            => "http://a/b/c/d;p?q#s"
  "g#s"           => "http://a/b/c/g#s"
  "g?y#s"         => "http://a/b/c/g?y#s"
  ";x"            => "http://a/b/c/;x"
  "g;x"           => "http://a/b/c/g;x"
  "g;x?y#s"       => "http://a/b/c/g;x?y#s"
  ""              => "http://a/b/c/d;p?q"
  "."             => "http://a/b/c/"
  "./"            => "http://a/b/c/"
  ".."            => "http://a/b/"
  "../"           => "http://a/b/"
  "../g"          => "http://a/b/g"
  "../.."         => "http://a/"
  "../../"        => "http://a/"
  "../../g"       => "http://a/g"
  "../../../g"    => "http://a/g"
  "../../../../g" => "http://a/g"
  "/./g"          => "http://a/g"
  "/../g"         => "http://a/g"
  "g."            => "http://a/b/c/g."
  ".g"            => "http://a/b/c/.g"
  "g.."           => "http://a/b/c/g.."
  "..g"           => "http://a/b/c/..g"
  "./../g"        => "http://a/b/g"
  "./g/."         => "http://a/b/c/g/"
  "g/./h"         => "http://a/b/c/g/h"
  "g/../h"        => "http://a/b/c/h"
  "g;x=1/./y"     => "http://a/b/c/g;x=1/y"
  "g;x=1/../y"    => "http://a/b/c/y"
  "g?y/./x"       => "http://a/b/c/g?y/./x"
  "g?y/../x"      => "http://a/b/c/g?y/../x"
  "g#s/./x"       => "http://a/b/c/g#s/./x"
  "g#s/../x"      => "http://a/b/c/g#s/../x"
}

test "a link with the page's own scheme is never read as relative" {
  expect resolved_in_rfc("http:g") fails :no_host
  expect resolved("s://a/b/c/d;p?q", "s:g") == "s:g"
}

test resolved {
  "http://h", "a"                => "http://h/a"
  "http://h/a?q#f", ""           => "http://h/a?q"
  "http://h/a?q", "?"            => "http://h/a?"
  "http://ann@h:81/a", "b"       => "http://ann@h:81/b"
  "http://ann@h:81/a", "//other" => "http://other/"
  "https://h/", "//H:443"        => "https://h/"
  "http://h/a/b/..", "c"         => "http://h/a/c"
  "http://h/a/b", "%2e%2e/c"     => "http://h/c"
  "http://h/a%2Fb", "c"          => "http://h/c"
  "http://h/a/", "10:30.html"    => "http://h/a/10:30.html"
  "http://h/a/", "..//other"     => "http://h//other"
  "http://h/a/", "%2F%2Fother"   => "http://h/a/%2F%2Fother"
  "s://h/a/", "///other/x"       => "s:///other/x"
  "a:/b", "..//other"            => "a:/.//other"
  "a:/.//b/c", "d"               => "a:/.//b/d"
  "mailto:ann@h?q", "bo@h"       => "mailto:bo@h"
  "a:b/c?q", "d"                 => "a:b/d"
  "a:b/c?q", "/d"                => "a:/d"
  "a:b/c?q", "//h"               => "a://h/"
  "a:", "%2e/../"                => "a:"
  "a:?q", "b"                    => "a:b"
  "mailto:ann@h", "?subject=hi"  => "mailto:ann@h?subject=hi"
}

test "on any kind of page, a link with no path keeps the query unless it has its own" {
  page = each("http://h/a", "http://ann@h:81/", "file:///a", "mailto:ann@h", "a:", "a:/.//b")
  expect resolved("{page}?subject=hi#old", "") == "{page}?subject=hi"
  expect resolved("{page}?subject=hi#old", "#f") == "{page}?subject=hi#f"
  expect resolved("{page}?subject=hi#old", "?") == "{page}?"
  expect resolved("{page}?subject=hi#old", "?q#f") == "{page}?q#f"
}

test "a form feed around a link is ignored, unlike a no-break space or a vertical tab" {
  expect resolved("http://h/d/", "\x0ca\x0c") == "http://h/d/a"
  expect resolved("http://h/d/", "\u{a0}a") == "http://h/d/%C2%A0a"
  expect resolved("http://h/d/", each("\x0ba", "a\x0b")) fails :bad_character
}

test "a byte order mark is part of a link" {
  expect resolved("http://h/d/", "\u{feff}a") == "http://h/d/%EF%BB%BFa"
}

test "a backslash is escaped from the query on" {
  expect resolved("http://h/", `a#b\c`) == "http://h/a#b%5Cc"
  expect resolved("http://h/", `a?b\c`) == "http://h/a?b%5Cc"
}

test "a link that a browser would take to another site is refused" {
  expect resolved("http://h/", each(`\\other`, `/\other`, "/\t/other")) fails :bad_character
}

test "a path that begins with two slashes stays on the page's host" {
  page = parse(docs_page)
  target = page.resolve("/.//other/x")
  expect target.text() == "https://example.com//other/x"
  expect target.parts().host == Host { text: "example.com", kind: :name }
  expect page.link_to(target) == "..//other/x"
}

// A stray % in a fragment.

test "a stray % in a fragment doesn't lose the page" {
  page = parse(docs_page + each("", "#50%"))
  target = page.resolve(each("b.html#100%", "b.html#100%25"))
  expect target.text() == "https://example.com/docs/b.html#100%25"
  expect target.page() == "https://example.com/docs/b.html"
  expect target.parts().fragment == "100%25"
  expect page.link_to(target) == "b.html#100%25"
}

test "each % in a fragment is judged before anything is decoded" {
  (fragment, tidied) = each(
    ("50%off", "50%25off"),
    ("%7e%zz%2f%4", "~%25zz%2F%254"),
    ("%4%31", "%2541"),
    ("%%32%35", "%2525"),
    ("%#% 1%é%4 ", "%25%23%25%201%25%C3%A9%254"),
  )

  expect normal("http://h/#" + each(fragment, tidied)) == "http://h/#{tidied}"
}

test "a stray % before the fragment is refused" {
  link = each("100%.html", "sale?off=50%", "sale?off=50%#x%", "a%#41", "a?%4#1")
  expect resolved(docs_page, link) fails :bad_escape
}

test "a stray % in a fragment isn't blamed for another problem" {
  expect parse(docs_page).resolve(concat(["#5%", [1], "x"])) fails :bad_character
  expect resolved(docs_page, "///other#5%") fails :no_host
  expect parse("b.html#5%") fails :no_scheme
}

// Web hosts that are missing.

test "a web address needs a host" {
  address = each("HTTP:///x", "http://ann@/x", "http://:80/x", "ftp:/pub", "ws:x", "wss://")
  expect parse(address) fails :no_host
  expect normalize(address) fails :no_host
}

test "an address with neither a scheme nor a host is refused for its scheme" {
  expect parse("///x") fails :no_scheme
  expect normalize("///x") fails :no_scheme
}

test "a link that would lead to a web address with no host is refused" {
  link = each("///other/x", "//", "//?q", "//:8080/x", "https:/other/x", "https:other/x", "http:g")
  expect resolved(docs_page, link) fails :no_host
  expect resolved("file:///docs/a.html", "http:///x") fails :no_host
}

test "other schemes need no host" {
  address = each("file:///a", "file:/a", "mailto:Joe@Example.COM")
  expect normal(address) == address
  expect resolved("file:///docs/a.html", "///other/x") == "file:///other/x"
  expect resolved(docs_page, address) == address
}

test "a web host of nothing but dots is no host" {
  server = each(".", "..", "%2e", "ann@.:81")
  expect parse("http://{server}/x") fails :no_host
  expect resolved(docs_page, "//{server}/x") fails :no_host
}

// Web hosts that end in a dot.

test "a web host is written without its final dot" {
  url = parse("https://Example.COM./docs/a.html#top")
  expect url.text() == "https://example.com/docs/a.html#top"
  expect url.page() == "https://example.com/docs/a.html"
  expect url.parts().host == Host { text: "example.com", kind: :name }
  expect normal(each("http://example.com.", "http://example.com%2e:80/")) == "http://example.com/"
  expect normal("wss://example.com.:443/chat") == "wss://example.com/chat"
}

test "every final dot goes, under each web scheme and whatever follows the host" {
  scheme = each("http", "HTTPS", "ws", "wss", "ftp")
  dots = each(".", "%2E", "..", ".%2e.")
  rest = each("", ":", ":81", "/a", "?q", "#f", " ")
  expect normal("{scheme}://h{dots}{rest}") == normal("{scheme}://h{rest}")
  expect resolved("{scheme}://g/", "//h{dots}{rest}") == normal("{scheme}://h{rest}")
}

test "no other dot goes" {
  expect normal("ftp://ann.@files.example.com.:2121/a./b.?q=c.#d.")
    == "ftp://ann.@files.example.com:2121/a./b.?q=c.#d."
  expect normal("http://.a..b./") == "http://.a..b/"
  expect normal("http://h%252E/") == "http://h%252e/"
  expect normal("http://h。/") == "http://h%E3%80%82/"
}

test "a final dot makes no difference on the page or in a link" {
  page = parse("https://example.com./docs/a.html")
  target =
    page.resolve(each("b.html", "//example.com/docs/b.html", "https://example.com./docs/b.html"))
  expect target.text() == "https://example.com/docs/b.html"
  expect page.link_to(target) == "b.html"

  other = page.resolve("//other.example./x")
  expect other.text() == "https://other.example/x"
  expect page.link_to(other) == "//other.example/x"
}

test "what's left without a final dot may be a numeric address" {
  url = parse("http://127.0.0.1.:8080/")
  expect url.text() == "http://127.0.0.1:8080/"
  expect url.parts().host == Host { text: "127.0.0.1", kind: :ipv4([127, 0, 0, 1]) }
}

test "a host in brackets, or under another scheme, keeps its final dot" {
  address = each("http://[v1.a.]/", "file://server./a", "mailto:ann@example.com.", "httpx://./")
  expect normal(address) == address
  expect resolved(docs_page, address) == address
  expect parse("http://[::1]./") fails :bad_character

  page = parse("git://example.com/a")
  target = page.resolve("//example.com./b")
  expect target.text() == "git://example.com./b"
  expect page.link_to(target) == "//example.com./b"
  expect page.resolve("http://example.com./b").text() == "http://example.com/b"
}

// Web hosts that end in a number.

test "a web host that ends in a number is refused unless it's a plain IPv4 address" {
  address = each(
    "http://127.1/",
    "http://2130706433/",
    "https://0177.0.0.1/",
    "ws://0x7f.0.0.1/",
    "wss://0X7F000001/",
    "ftp://127.%31.:21/",
    "http://1.2.3.256/",
    "http://1.2.3.04/",
    "http://example.09/",
    "http://0x/",
  )

  expect parse(address) fails :unclear_address
  expect normalize(address) fails :unclear_address
}

test "a link is refused for a numeric host just if it would lead to a web address" {
  expect resolved("https://example.com/", "//127.1/x") fails :unclear_address
  expect resolved("git://h/", "http://127.1/x") fails :unclear_address
  expect resolved("git://h/", "//127.1/x") == "git://127.1/x"
}

test "other hosts with digits are still addresses or names" {
  expect normal("http://127.0.0.1./") == "http://127.0.0.1/"
  expect host_kind("127.0.0.1.") == :ipv4([127, 0, 0, 1])

  address = each("http://163.com/", "http://1.2.3.4a/", "http://h1/", "http://0xg/", "git://127.1/")
  expect normal(address) == address
  expect parse(address).parts().host?.kind == :name
  expect host_kind("[v1.127.1]") == :future_address
}

test "full-width digits make a name" {
  host = "%EF%BC%91%EF%BC%92%EF%BC%97.%EF%BC%91"
  expect normal("http://１２７.１/") == "http://{host}/"
  expect parse("http://１２７.１/").parts().host == Host { text: host, kind: :name }
}

test "a numeric host doesn't hide another problem" {
  expect parse("//127.1/") fails :no_scheme
  expect parse("http://127.1:65536/") fails :bad_port
  expect parse("http://127.1/100%") fails :bad_escape
}

test "under another scheme, a numeric host that isn't a plain address is a name" {
  host = each("1.2.3.256", "1.2.3.04", "127.1", "0x7f.0.0.1")
  expect parse("git://{host}/").parts().host?.kind == :name
}

// Writing a link.

fn link(base: Str, target: Str) -> Text { parse(base).link_to(parse(target)).utf8_lossy() }

test link {
  "http://h/docs/a", "HTTP://H:80/docs/./%62" => "b"
  "http://h/docs/a", "http://h/docs/a/b"      => "a/b"
  "http://h/docs/ab/c", "http://h/docs/ac/c"  => "../ac/c"
  "http://h/docs/a/b", "http://h/docs/a"      => "../a"
  "http://h/docs/a/b", "http://h/docs/"       => "../"
  "http://h/docs/a", "http://h/docs/"         => "./"
  "http://h/a/b/c/d", "http://h/e"            => "/e"
  "http://h/a/b/c", "http://h/a/x"            => "../x"
  "http://h/a/b/c", "http://h/a/"             => "../"
  "http://h/a", "http://h/"                   => "/"
  "http://h/docs/a", "http://h/docs/b:c"      => "./b:c"
  "http://h/docs/a", "http://h/docs//b"       => ".//b"
  "http://h/a/b/c", "http://h//d"             => "/.//d"
  "http://h/a?q#f", "http://h/a?q"            => ""
  "http://h/a?", "http://h/a?"                => ""
  "http://h/a", "http://h/a?"                 => "?"
  "http://h/a#f", "http://h/a#f"              => "#f"
  "mailto:ann@h?q", "mailto:ann@h?q"          => ""
  "http://h/a?q", "http://h/a?q#f"            => "#f"
  "http://h/a?q", "http://h/a?r"              => "?r"
  "http://h/a?q", "http://h/a#f"              => "a#f"
  "http://h/a?q", "http://h/b?q"              => "b?q"
  "http://h/docs/?q", "http://h/docs/"        => "./"
  "http://h/a", "http://h:81/a"               => "//h:81/a"
  "http://ann@h/a", "http://h/a"              => "//h/a"
  "http://h/a", "https://h/a"                 => "https://h/a"
  "file://h/a", "file:/a"                     => "file:/a"
  "mailto:ann@h", "mailto:bo@h"               => "mailto:bo@h"
  "s:a/b", "s:a/c"                            => "s:a/c"
}

// Every URL that can be put together from a few awkward pieces.
fn small_world() -> List<Url> {
  var paths: List<Text> = ["", "a", "a/b", "/.//a"]
  segments: List<Text> = ["", "a", "a:b"]
  for a in segments {
    paths.push("/{a}")
    for b in segments {
      paths.push("/{a}/{b}")
      for c in segments { paths.push("/a/{a}/{b}/{c}") }
    }
  }

  var urls = List<Url>()
  for path in paths {
    for ending in ["", "?", "?q#f"] {
      urls.push(parse("s:" + (if path.starts_with("//") { "/." } else { "" }) + path + ending))
      if path.starts_with("/") { urls.push(parse("s://h{path}{ending}")) }
    }
  }

  urls
}

test "a written link resolves to its target, and within a site it's always relative" {
  urls = small_world()
  for base in urls {
    for target in urls {
      written = base.link_to(target)
      expect base.resolve(written).text() == target.text()
      expect written.size <= target.text().size
      if target.authority is not none { expect not written.starts_with("s:") }
      if base.authority is not none and target.authority is not none {
        expect not written.starts_with("//")
      }
    }
  }
}

// A URL's parts.

test "the parts are in normal form" {
  url = parse("HTTP://Ann@Example.COM:8080/a/../%7eb%2f?q=%3d#Top")
  expect url.parts() == Parts {
    scheme: "http",
    userinfo: "Ann",
    host: Host { text: "example.com", kind: :name },
    port: 8080,
    path: "/~b%2F",
    query: "q=%3D",
    fragment: "Top",
  }
}

test "an empty part isn't an absent one" {
  expect parse("a:").parts() == Parts {
    scheme: "a",
    userinfo: none,
    host: none,
    port: none,
    path: "",
    query: none,
    fragment: none,
  }

  expect parse("a://@?#").parts() == Parts {
    scheme: "a",
    userinfo: "",
    host: Host { text: "", kind: :name },
    port: none,
    path: "/",
    query: "",
    fragment: "",
  }
}

test "a host and a port with no slashes before them are a scheme and a path" {
  expect parse("localhost:8080/admin").parts() == Parts {
    scheme: "localhost",
    userinfo: none,
    host: none,
    port: none,
    path: "8080/admin",
    query: none,
    fragment: none,
  }
}

test port {
  "http://h"      => 80
  "https://h:443" => 443
  "http://h:0"    => 0
  "other://h"     => none
  "other:a"       => none
}

test host_kind {
  "192.0.2.255"   => :ipv4([192, 0, 2, 255])
  "%31.2.3.4"     => :ipv4([1, 2, 3, 4])
  "[2001:db8::1]" => :ipv6([0x20, 0x01, 0x0d, 0xb8, 0, 0, 0, 0, 0, 0, 0, 0, 0, 0, 0, 1])
  "[v1.a]"        => :future_address
}

fn segments(address: Str) -> List<Text> {
  parse(address).segments().map(segment => segment.utf8_lossy())
}

test segments {
  "http://h/a%2fb//c/"   => ["a%2Fb", "", "c", ""]
  "http://h"             => [""]
  "a:b/c"                => ["b", "c"]
  "a:"                   => []
  "a:/.//b"              => ["", "b"]
  "http://h//"           => ["", ""]
  "http://h/a;b=1/c:d@e" => ["a;b=1", "c:d@e"]
  "http://h/a?b/c#d/e"   => ["a"]
}

test "a query is split only at delimiters that aren't escaped" {
  expect parse("a:?x=1%262&&flag&x%3d==&=").parameters() == [
    Parameter { name: "x", value: "1%262" },
    Parameter { name: "flag", value: none },
    Parameter { name: "x%3D", value: "=" },
    Parameter { name: "", value: "" },
  ]
  expect parse(each("a:", "a:?")).parameters().is_empty()
}

test "only & ends a parameter" {
  expect parse("http://h/?next=/a?b=1&c=2").parameters()
    == [Parameter { name: "next", value: "/a?b=1" }, Parameter { name: "c", value: "2" }]
  expect parse("a:??x;y=1;z=+,#f&g").parameters() == [Parameter { name: "?x;y", value: "1;z=+," }]
}
