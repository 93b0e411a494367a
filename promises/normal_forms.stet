part of links

// What a Url means, how it's spelled, and what a caller can rely on in the text that it's given.

// What the URL means, for claims.
spec fn Url.meaning(self) -> rfc.Meaning {
  rfc.Meaning {
    scheme: @scheme,
    server: reference.optional_server(@authority),
    path: rfc.meaning(@path, :path),
    query: rfc.optional_meaning(@query, :query),
    fragment: rfc.optional_meaning(@fragment, :fragment),
  }
}

// The normal form, for claims.
spec fn Url.spelled(self) -> [u8] {
  @scheme
    + ":"
    + reference.spelled_authority(@authority)
    + @spelled_path()
    + reference.delimited('?', @query)
    + reference.delimited('#', @fragment)
}

spec fn Url.spelled_path(self) -> [u8] {
  if @authority is none { paths.without_authority(@path) } else { @path }
}

spec fn Url.spelled_ending(self) -> [u8] {
  reference.delimited('?', @query) + reference.delimited('#', @fragment)
}

spec fn Parameter.spelled(self) -> [u8] {
  if @value is some(value) { @name + "=" + value } else { @name }
}

pub proof fn normalizing_twice_changes_nothing(address: [u8]) {
  claim if normalize(address) returns once { normalize(once) == once }
}

pub proof fn normal_forms_match_just_when_meanings_do(a: [u8], b: [u8]) {
  claim if normalize(a) returns first and normalize(b) returns second {
    (first == second) == (rfc.address(a) == rfc.address(b))
  }

  if parse(a) returns first and parse(b) returns second { has_one_spelling(first, second) }
}

// So the checker never visits a page twice under two spellings, nor takes two pages for one.
pub proof fn pages_match_just_when_meanings_do(a: Url, b: Url) {
  spec first = Url { ..a, fragment: none }
  spec second = Url { ..b, fragment: none }

  claim (a.page() == b.page()) == (first.meaning() == second.meaning())

  has_one_spelling(first, second)
  if first.spelled().size <= max_list_size { spells_its_meaning(first) }
  if second.spelled().size <= max_list_size { spells_its_meaning(second) }
}

// So no link can put a space, a line break or a zero byte in a request that the checker sends.
pub proof fn what_is_written_is_printable(page: Url, target: Url) {
  claim is_printable(target.text()) and is_printable(target.page())
  claim is_printable(page.link_to(target))

  spells_printably(target)
}

spec fn is_printable(text: [u8]) -> Bool {
  every byte in text { '!' <= byte <= '~' }
}
