part of links

// Whether the RFC's rules take the link from this page to the target.
spec fn Url.is_link_to(self, link: [u8], target: Url) -> Bool {
  rfc.is_readable_link(link) and rfc.resolve(@meaning(), rfc.reference(link)) == target.meaning()
}

// Each link that `relative_link` writes leads to the target. `start` is what's before its query.
proof fn relative_link_arrives(page: Url, target: Url, start: List<u8>, link: [u8]) {
  spec query = if start.size == 0 and page.query == target.query { none } else { target.query }

  require page.scheme == target.scheme
  require link
    == start + reference.delimited('?', query) + reference.delimited('#', target.fragment)
  require if page.authority != target.authority {
    target.authority is not none
      and start == reference.spelled_authority(target.authority) + target.path
  } else if start.size == 0 {
    page.path == target.path and (page.query is none or target.query is not none)
  } else {
    escapes.is_tidy(start, :path)
      and paths.is_read_as_path(start)
      and paths.destination(page.path, start) == target.path
  }

  claim page.is_link_to(link, target)

  has_server = page.authority != target.authority
  written = Reference {
    scheme: none,
    authority: if has_server { target.authority } else { none },
    path: if has_server { target.path } else { start },
    query,
    fragment: target.fragment,
  }

  prove written.spelled() == link
  reference.spells_its_meaning(written)
  paths.destination_keeps_meaning(page.path, written.path)
  paths.without_authority_reads_back(target.path)
  if target.authority is some(server) { authority.web_host_ignores_just_a_final_dot(server.host) }
  prove rfc.resolve(page.meaning(), written.meaning()) == target.meaning()
}
