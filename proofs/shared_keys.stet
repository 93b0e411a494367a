part of links

proof fn has_one_key(url: Url, a: Url, b: Url, rules: Rules) {
  require a.is_key_of(url, rules), b.is_key_of(url, rules)

  claim a == b

  if url.scheme is "http" | "https" and url.authority is some(server) {
    keys.query_has_one_key(url.query, a.query, b.query, rules.site(server.host))
  }
}

proof fn is_its_own_key(url: Url, key: Url, rules: Rules) {
  require key.is_key_of(url, rules)

  claim key.is_key_of(key, rules)

  if url.scheme is "http" | "https"
      and url.authority is some(given)
      and key.authority is some(server) {
    site = rules.site(given.host)

    // A section lists its own first host, so the key has the same rules as the URL.
    site_rules.hosts_share_a_site(rules, given.host, server.host)
    keys.path_is_its_own_key(url.path, site)
    keys.query_is_its_own_key(url.query, key.query, site)
  }
}

proof fn share_a_key(a: Url, a_key: Url, b: Url, b_key: Url, rules: Rules) {
  require a_key.is_key_of(a, rules), b_key.is_key_of(b, rules)

  claim (a_key == b_key) == differ_only_as_allowed(a, b, rules)

  if a.scheme is not "http" | "https" or b.scheme is not "http" | "https" { return }
  first = a.authority else return
  second = b.authority else return
  site_rules.hosts_share_a_site(rules, first.host, second.host)
  if first.host == second.host or rules.lists_together(first.host, second.host) {
    site = rules.site(first.host)
    keys.segments_read_back(a.path, site)
    keys.queries_share_a_key(a.query, a_key.query, b.query, b_key.query, site)
  }
}
