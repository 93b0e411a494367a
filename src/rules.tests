fn bad_line(text: [u8]) -> Int? {
  _ = parse(text) catch bad { return bad.number }
  none
}

test "blank lines and comments are ignored" {
  expect bad_line(each("", "\n", " \t\r\n\n", "#", " \t#bogus = \x01sort a", "# é\n")) is none
}

test "a rule needs a known first word, and just the words that it takes" {
  expect bad_line(each("bogus", "Secure", "%73ecure", "secure a", "secure # why", "site")) == 1
  expect bad_line(each("Sort", "sort a", "drop", "drop a=1", "drop a # why", "index a/b")) == 1
}

test "only spaces and tabs end a word, and only LF and CRLF end a line" {
  expect bad_line(" \tsite \t a\tb \r\n\tsecure\t\nsecure") is none
  expect bad_line(each("secure\r", "secure\r\r\n", "secure\rsecure", "\r", "site\x0ca")) == 1
}

test "a host has to be one that a link could have, with nothing else" {
  host = each("h:80", "h:", "ann@h", "@h", "h/", "//h", "h?", "h#", "#", "h%", "a\\b", "a<b")
  expect bad_line("site {each("", "g ")}{host}") == 1
}

test "a host in brackets has to be an address" {
  expect bad_line("site [::1] [V7.a:b] 192.0.2.7") is none
  expect bad_line("site {each("[::g]", "[::1]:80", "[::1]]", "[::1", "[]", "[", "[1.2.3.4]")}") == 1
}

test "a host can't be named twice, however it's spelled" {
  expect bad_line(each("site h H", "site h g %68", "site é %c3%a9")) == 1
  expect bad_line("site g h\nsite i H") == 2
  expect bad_line("site h .h 127.0.0.1") is none
}

test "a host with and without a final dot is named twice" {
  expect bad_line(each("site example.com EXAMPLE.com.", "site h%2e h", "site h. h..")) == 1
  expect bad_line("site a.example.\nsort\nsite a.example") == 3
  expect bad_line("site [v1.a] [v1.a.]") is none
}

test "a host can't be just dots, or have one after its brackets" {
  expect bad_line("site {each("", "g ")}{each(".", "..", "%2E", "[::1].")}") == 1
}

test "a host that ends in a number has to be a plain IPv4 address" {
  expect bad_line("site {each("", "g ")}{each("127.1", "0X7f000001", "example.%39.")}") == 1
  expect bad_line("site 127.0.0.1. 163.com h1") is none
}

test "the first bad line is reported, and every line counts" {
  expect bad_line("site [::1]\n\nsite [0::1]\nbogus") == 3
  expect bad_line("# why\r\n\r\n \nsecure\nbogus\nbogus\n") == 5
}

test "a rule that takes names needs one" { expect bad_line(each("session", "index \t")) == 1 }

test "a name can hold a delimiter only if it's escaped" {
  rule = each("session", "index", "drop") + each(" ", " good ")
  for byte in "/?#&=;".bytes {
    expect bad_line("{rule}a{Char(byte)}b") == 1
    expect bad_line("{rule}a%{byte.hex(2)}b") is none
  }
}

test "a name is refused if its part of a link would refuse it" {
  rule = each("session", "index")
  expect bad_line("{rule} {each("50%", "%4g", "a\x00", "a\x7f", "a\rb", "a\\b")}") == 1
  expect bad_line("{rule} é [] a:b@c . ..") is none
  expect bad_line("drop {each("50%", "%4*", "%*", "a\x00*", "a\x7f")}") == 1
  expect bad_line("drop a\\b * ** é*") is none
}

test "a slip that would change a rule's meaning is refused" {
  text = each(
    "drop utm_*, fbclid",
    "index a.html,b.html",
    "session a,",
    "site example.com, www.example.com",
    "site *.example.com",
    "site [v1.a,b]",
    "site [v1.*]",
    "site example.com secure",
    "site sort",
    "drop a\u{a0}",
    "# rules\rdrop a\r",
  )

  expect bad_line(text) == 1
}

test "what only resembles a slip is accepted" {
  text = each(
    "drop a sort",
    "session session",
    "drop a%2Cb",
    "site secure.example.com Secure",
    "site sort. %64rop a%2Cb %2A a%C2%A0",
    "drop à ¡",
    "# a, b *\r\n",
    "# a\u{a0}b",
  )

  expect bad_line(text) is none
}

test "a slip is refused wherever it is in a host or a name, and is accepted if it's escaped" {
  (keyword, slips) =
    each(("site", ",*\u{a0}"), ("session", ",\u{a0}"), ("index", ",\u{a0}"), ("drop", ",\u{a0}"))

  words = "ab  cd ef"
  at = each(0..=words.size)
  (start, end) = ("sort\r\n{keyword} {words[..at]}", "{words[at..]}\nsecure")
  for slip in slips.chars {
    expect bad_line("{start}{slip}{end}") == 2
    escaped = "{slip}".bytes.map(byte => "%{byte.hex(2)}").join("")
    expect bad_line(start + escaped + end) is none
  }
}

test "a rule that has run on from a site line is refused, though a name may be a keyword" {
  rule = each("site g", "secure", "session s", "index i", "drop d", "sort")
  expect bad_line("site {each("", "h ")}{rule}") == 1
  expect bad_line("{each("session", "index", "drop")} {rule}") is none
}

test "a CR is refused wherever it is, unless an LF follows it" {
  text = "# why\n\n site h \n\t# why not\ndrop a\n#"
  at = each(0..=text.size)
  number = text[..at].count("\n") + 1
  expect bad_line("{text[..at]}\r{text[at..]}") == if text.get(at) == '\n' { none } else { number }
}

const mark = "\u{feff}"

test "one byte order mark is ignored, and only at the very start" {
  expect bad_line(mark + each("", "secure", "# rules\ndrop a")) is none
  expect bad_line("{each(mark, " ")}{mark}sort") == 1
  expect bad_line("sort\n{mark}sort") == 2
  expect bad_line(concat([[0xef, 0xbb], "sort"])) == 1
}
