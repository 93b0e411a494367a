part of links

// What a caller can rely on, whatever follows a link's `#`.

// So a stray % in a fragment never gets a link refused, or takes it to another page.
pub proof fn a_fragment_never_changes_the_page(page: Url, a: [u8], b: [u8]) {
  require differ_only_in_fragments(a, b)

  claim if page.resolve(a) returns _ { page.resolve(b) never fails _ }
  claim if page.resolve(a) returns first and page.resolve(b) returns second {
    first.page() == second.page()
  }

  claim if parse(a) returns _ { parse(b) never fails _ }
  claim if parse(a) returns first and parse(b) returns second { first.page() == second.page() }

  if page.resolve(a) returns first and page.resolve(b) returns second {
    pages_match_just_when_meanings_do(first, second)
  }

  if parse(a) returns first and parse(b) returns second {
    pages_match_just_when_meanings_do(first, second)
  }
}

// Either link may have no fragment, or one with anything in it but a control character.
spec fn differ_only_in_fragments(a: [u8], b: [u8]) -> Bool {
  (first, first_fragment) = a.trim().cut('#')
  (second, second_fragment) = b.trim().cut('#')
  first == second
    and has_no_controls(first_fragment else [])
    and has_no_controls(second_fragment else [])
}

spec fn has_no_controls(text: [u8]) -> Bool {
  every byte in text { byte >= ' ' and byte != 0x7f }
}
