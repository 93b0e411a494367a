part of links

// The components that are written in a Url's normal form.
spec fn Url.as_reference(self) -> Reference {
  require @spelled().size <= max_list_size

  Reference {
    scheme: @scheme,
    authority: @authority,
    path: @spelled_path(),
    query: @query,
    fragment: @fragment,
  }
}

// A Url's normal form spells a Reference from which that Url is built again.
proof fn reads_back(url: Url, text: [u8]) {
  require text.size <= max_list_size

  claim if text == url.spelled() {
    written = url.as_reference()
    written.is_normal()
      and written.spelled() == text
      and paths.after_rfc_steps(written.path, []) == url.path
  }

  paths.without_authority_reads_back(url.path)
}

// Read afresh by the RFC's rules, a Url's normal form means what the Url does.
proof fn spells_its_meaning(url: Url) {
  require url.spelled().size <= max_list_size

  claim rfc.address(url.spelled()) == url.meaning()
  claim if url.authority is some(server) { rfc.written_host(url.spelled()) == server.host }

  written = url.as_reference()
  paths.without_authority_reads_back(url.path)
  prove written.spelled() == url.spelled()
  reference.spells_its_meaning(written)
  paths.steps_keep_meaning(written.path, [])
  if url.authority is some(server) { authority.web_host_ignores_just_a_final_dot(server.host) }
}

proof fn has_one_spelling(a: Url, b: Url) {
  claim if a.meaning() == b.meaning() { a == b }

  escapes.has_one_spelling(a.path, b.path, :path)
  escapes.has_one_spelling(a.query else [], b.query else [], :query)
  escapes.has_one_spelling(a.fragment else [], b.fragment else [], :fragment)
  if a.authority is some(first) and b.authority is some(second) {
    authority.has_one_spelling(first, second)
  }
}

proof fn spells_printably(url: Url) {
  claim is_printable(url.spelled()) and is_printable(url.spelled_ending())

  // The other components are tidy, but a host may be an address in brackets.
  if url.authority is some(server) { authority.characters(server) }
}
