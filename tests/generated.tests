// Tries the rules on generated links, and compares the library with Stet's own `url`, which shares
// none of its parsing or resolving.

import addr
import url as other
import /links
import /src/problem { Problem }

// Random text seldom has any structure, so links are put together from these.
table Piece       | text: Str {
  slash           | "/"
  dot             | "."
  up              | "../"
  letter          | "a"
  capital         | "B"
  digit           | "2"
  colon           | ":"
  at              | "@"
  question        | "?"
  hash            | "#"
  percent         | "%"
  space           | " "
  accent          | "é"
  escaped_dot     | "%2e"
  escaped_slash   | "%2f"
  escaped_percent | "%25"
  escaped_letter  | "%43"
  host            | "//h"
  numeric_host    | "//h.2.."
  ipv6            | "//[0::A]"
  port            | ":080"
}

table Start | text: Str {
  site      | "http://h/"
  deep      | "http://h/a/b/c"
  scheme    | "HTTP:"
  root      | "s:/"
}

fn joined(pieces: [Piece]) -> Text { pieces.map(piece => piece.text).join("") }

fn ascii(bytes: [u8]) -> Text { bytes.utf8_lossy() }

// `url` has rules of its own for `http:`, so it's given a scheme that it doesn't know.
fn with_unknown_scheme(address: [u8]) -> Text { "x" + ascii(address) }

// It also refuses some names that section 3.2.2 allows, such as `2` or one with an escape, so a
// name is checked against the grammar here, and then replaced.
fn text_for_other(url: links.Url) -> Text {
  text = with_unknown_scheme(url.text())
  host = url.parts().host else return text
  if host.kind is not :name { return text }
  expect not has_broken_escape(ascii(host.text))
  expect host.text.all(byte => byte.is_letter() or byte.is_digit() or "-._~!$&'()*+,;=%".has(byte))

  server = text.find_bytes("//") else panic("a host follows two slashes")
  start = server + 2 + (url.parts().userinfo.map(userinfo => userinfo.size + 1) else 0)
  text[..start] + "name" + text[start + host.text.size..]
}

// `url` lets these through, though RFC 3986 doesn't. A stray % in a fragment isn't one.
fn has_broken_escape(text: Str) -> Bool { text.cut('#').0.bytes.percent_decode() is none }

// Of the schemes that are generated, only http has rules for its host. `url` keeps final dots, so
// it finds a host in `//./`, and a name in `//2../`.
fn web_host(address: Str) -> Text? {
  if not address.lower_ascii().starts_with("http:") { return none }
  theirs = try other.parse(with_unknown_scheme(address))
  ascii((theirs.raw_host else "").replace("%2e", ".").trim_end_chars("."))
}

fn lacks_host(address: Str) -> Bool { web_host(address) == "" }

// No piece has the `x` of a hex number.
fn has_unclear_host(address: Str) -> Bool {
  host = web_host(address) else return false
  label = host.cut_last('.').1 else host[..]
  not label.is_empty() and label.bytes.all(byte => byte.is_digit()) and addr.parse(host) is none
}

// Returns why a link that `url` takes to the target should be refused here, if it should be.
fn expected_problem(link: Str, target: Str) -> Problem? {
  if has_broken_escape(link) { return :bad_escape }
  if lacks_host(target) { return :no_host }
  if has_unclear_host(target) { :unclear_address } else { none }
}

test "a normal form is a valid URL, and is its own normal form" (
  start: Start,
  pieces: List<Piece>,
) {
  url = links.parse(start.text + joined(pieces)) catch _ { return }
  expect other.parse(text_for_other(url)) is not none
  expect url.text().percent_decode() is not none
  expect links.normalize(url.text()) == url.text()
}

test "what another parser accepts is accepted" (start: Start, pieces: List<Piece>) {
  address = start.text + joined(pieces)
  if other.parse(with_unknown_scheme(address)) is none { return }
  if expected_problem(address, address) is some(problem) {
    expect links.parse(address) fails problem
  } else {
    expect links.parse(address) succeeds
  }
}

test "another parser finds the same parts in a normal form" (start: Start, pieces: List<Piece>) {
  url = links.parse(start.text + joined(pieces)) catch _ { return }
  text = text_for_other(url)
  theirs = other.parse(text) else panic("not a valid URL")
  ours = url.parts()
  expect theirs.userinfo.map(part => ascii(part)) == ours.userinfo.map(part => ascii(part))
  expect theirs.query.map(part => ascii(part)) == ours.query.map(part => ascii(part))
  expect theirs.fragment.map(part => ascii(part)) == ours.fragment.map(part => ascii(part))
  expect (theirs.raw_host is none) == (ours.host is none)
  if ours.host is not none { expect theirs.path == ascii(ours.path) }
}

test "another resolver reaches the same URL" (base: List<Piece>, link: List<Piece>) {
  page = links.parse("http://h/" + joined(base)) catch _ { return }
  theirs = other.resolve(ascii(page.text()), joined(link)) else return
  if expected_problem(joined(link), theirs) is some(problem) {
    expect page.resolve(joined(link)) fails problem
  } else {
    expect page.resolve(joined(link)).text() == links.normalize(theirs)
  }
}

// Each kind of page: with and without a user, a port, a host, a root and a path.
table Page   | text: Str {
  site       | "s://h/"
  account    | "s://ann@h:81/a/b"
  empty_host | "s:///a/"
  rooted     | "s:/a/b"
  rootless   | "s:a/b"
  mailbox    | "s:ann@h"
  bare       | "s:"
}

// `url` takes `%2e` for a dot only in a path that begins with a slash, while section 2.3 has no
// such exception. So it's given dot segments unescaped.
fn with_plain_dots(link: Str) -> Text {
  end = link.find_in(ascii_set("?#")) else link.size
  segments = link[..end].split('/').map(segment => {
    plain = segment.replace("%2e", ".")
    if plain == "." or plain == ".." { plain } else { "{segment}" }
  })

  segments.join("/") + link[end..]
}

// `url` refuses more than this library does, so it only resolves here. What's refused is proved.
test "another resolver reaches the same URL from any kind of page" (
  start: Page,
  base: List<Piece>,
  link: List<Piece>,
) {
  page = links.parse(start.text + joined(base) + each("", "?q")) catch _ { return }
  ours = page.resolve(joined(link)) catch _ { return }
  theirs =
    other.resolve_as_written(ascii(page.text()), with_plain_dots(joined(link).trim())) else return
  expect ascii(ours.text()) == ascii(links.normalize(theirs))
}

test "a written link resolves to its target" (
  start: Start,
  shared: List<Piece>,
  a: List<Piece>,
  b: List<Piece>,
) {
  base = links.parse(start.text + joined(shared + a)) catch _ { return }
  target = links.parse(start.text + joined(shared + b)) catch _ { return }
  written = base.link_to(target)
  expect base.resolve(written).text() == target.text()
  if other.resolve(ascii(base.text()), ascii(written)) is some(theirs) {
    expect theirs == ascii(target.text())
  }
}

test "any bytes are either refused or resolved to printable ASCII" (link: List<u8>) {
  target = links.parse("http://h/a/b?q").resolve(link) catch _ { return }
  expect target.text().all(byte => '!' <= byte <= '~')
}

type Respelling = as_it_is | escaped | after_dot | after_detour

test "equivalent spellings have one normal form" (path: List<(Piece, Respelling)>) {
  var plain = "http://h/", respelled = "hTTp://%48:080/"
  for (piece, respelling) in path {
    is_segment_start = plain.ends_with("/") and not plain.has('?') and not plain.has('#')
    plain.add(piece.text)
    respelled.add(match respelling {
      :escaped if piece is :letter | :capital | :digit | :dot => "%{piece.text[0].hex(2)}"
      :after_dot if is_segment_start => "./{piece.text}"
      :after_detour if is_segment_start => "detour/../{piece.text}"
      else => piece.text
    })
  }

  // A % may join the next pieces in an escape, whose digits can't be respelled.
  if path.any(((piece, _)) => piece is :percent) { return }
  expect links.normalize(respelled + "z") == links.normalize(plain + "z")
}

// Pieces that are in normal form, and that end no parameter or segment.
table Word          | text: Str {
  letter            | "a"
  colon             | ":"
  semicolon         | ";"
  plus              | "+"
  escaped_slash     | "%2F"
  escaped_ampersand | "%26"
  escaped_equals    | "%3D"
}

fn spelled(words: [Word]) -> Text { words.map(word => word.text).join("") }

test "the segments that a path was made of are given back" (
  first: List<Word>,
  rest: List<List<Word>>,
) {
  segments = [spelled(first)] + rest.map(words => spelled(words))
  url = links.parse("http://h/" + segments.join("/") + each("", "?a/b", "#a/b"))
  expect url.segments().map(segment => ascii(segment)) == segments
}

test "the parameters that a query was made of are given back" (
  pairs: List<(List<Word>, List<Word>?)>,
) {
  inside = each("", "?", "/", "=")
  var written = List<Text>(), expected = List<(Text, Text?)>()
  for (name_words, value_words) in pairs {
    name = spelled(name_words)
    value = value_words.map(words => spelled(words) + inside + spelled(words))
    written.push(if value is some(text) { "{name}={text}" } else { name })
    if not name.is_empty() or value is not none { expected.push((name, value)) }
  }

  url = links.parse("http://h/a&b?" + written.join("&") + each("", "#a&b"))
  expect url.parameters().map(found => (ascii(found.name), found.value.map(text => ascii(text))))
    == expected
}
