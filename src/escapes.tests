fn tidied(input: [u8], component: Component) -> Text { tidy(input, component).utf8_lossy() }

test tidied {
  "", :path                     => ""
  "%7euser/%41%2d%5F", :path    => "~user/A-_"
  "a%2fb%3f%23", :path          => "a%2Fb%3F%23"
  "%2541", :path                => "%2541"
  "%25%34%31", :path            => "%2541"
  "%00%ff", :path               => "%00%FF"
  "my café", :path              => "my%20caf%C3%A9"
  "a=1%262&b=+%2b/?", :query    => "a=1%262&b=+%2B/?"
  `a[]=\|`, :query              => "a%5B%5D=%5C%7C"
  "a#b", :fragment              => "a%23b"
  "Ann:p%40%3a", :userinfo      => "Ann:p%40%3A"
  "WWW.%45xample.%c3%a9", :host => "www.example.%C3%A9"
  "é.FR", :host                 => "%C3%A9.fr"
}

test "a stray % is refused, except in a fragment, where it stands for itself" {
  (input, repaired) = each(
    ("%", "%25"),
    ("100%", "100%25"),
    ("%4", "%254"),
    ("%4g", "%254g"),
    ("%g4", "%25g4"),
    ("%%34%31", "%2541"),
  )

  expect tidy(input, each(:userinfo, :host, :path, :query)) fails :bad_escape
  expect tidied(input, :fragment) == repaired
}

test "a control character is refused" {
  expect tidy(['a', each(0, '\t', '\n', 0x1f, 0x7f)], each(Component.all)) fails :bad_character
}

test "a character that programs read in different ways is refused" {
  expect tidy(`a\b`, each(:userinfo, :host, :path)) fails :bad_character
  expect tidy("a@b", each(:userinfo, :host)) fails :bad_character
  expect tidy(each("a b", "a:b", "a]", "a<b"), :host) fails :bad_character
}

test "only the escapes of letters, digits and -._~ are decoded" {
  for component in Component.all {
    for byte in 0..256 {
      escape = "%{byte.hex(2)}"
      is_decoded = u8(byte).is_letter() or u8(byte).is_digit() or "-._~".has(u8(byte))
      plain = if component is :host { u8(byte).lower_ascii() } else { u8(byte) }
      expect tidied(escape, component)
        == if is_decoded { "{Char(plain)}" } else { escape.upper_ascii() }
    }
  }
}

// The printable characters that NOTES.md says are refused. A lone % has a rule of its own.
table refused_in(component: Component) -> Str {
  :host               => " \"#/:<>?@[\\]^`\{|}"
  :userinfo           => "@\\"
  :path               => "\\"
  :query or :fragment => ""
}

test "each byte is kept if the grammar allows it, and else is escaped unless it has to be refused" {
  for component in Component.all {
    allowed = "-._~!$&'()*+,;=" + match component {
      :host => ""
      :userinfo => ":"
      :path => ":@/"
      :query | :fragment => ":@/?"
    }

    for number in 0..256 {
      byte = u8(number)
      if byte.is_letter() or byte.is_digit() or allowed.has(byte) {
        expect tidy([byte], component)
          == [if component is :host { byte.lower_ascii() } else { byte }]
      } else if byte == '%' and component is not :fragment {
        expect tidy([byte], component) fails :bad_escape
      } else if byte < ' ' or byte == 0x7f or refused_in(component).has(byte) {
        expect tidy([byte], component) fails :bad_character
      } else {
        expect tidied([byte], component) == "%{byte.hex(2)}".upper_ascii()
      }
    }
  }
}
