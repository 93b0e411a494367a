part of links

// What a key is, and what a caller can rely on when it keeps keys in a set of visited pages.

// Whether this is what the rules make of the URL.
spec fn Url.is_key_of(self, url: Url, rules: Rules) -> Bool {
  if url.scheme is not "http" | "https" { return self == Url { ..url, fragment: none } }
  given = url.authority else return false
  site = rules.site(given.host)
  (if site.is_secure() and given.port is none { @scheme == "https" } else { @scheme == url.scheme })
    and @authority is some(server)
    and server.userinfo == given.userinfo
    and server.host == site.host
    and server.port == given.port
    and @path == keys.kept_segments(url.path, site).join("/")
    and keys.is_key_of_query(@query, url.query, site)
    and @fragment is none
}

pub proof fn a_key_is_a_normal_form(url: Url, rules: Rules) {
  claim normalize(url.key(rules)) == url.key(rules)
}

pub proof fn a_key_is_its_own_key(url: Url, rules: Rules) {
  claim parse(url.key(rules)).key(rules) == url.key(rules)

  if url.under(rules) returns once and once.under(rules) returns twice {
    is_its_own_key(url, once, rules)
    has_one_key(once, once, twice, rules)
  }
}

// So the checker visits a page once however its site spells it, and skips no other page.
pub proof fn keys_match_just_when_the_rules_allow(a: Url, b: Url, rules: Rules) {
  claim (a.key(rules) == b.key(rules)) == differ_only_as_allowed(a, b, rules)

  if a.under(rules) returns first and b.under(rules) returns second {
    share_a_key(a, first, b, second, rules)
    pages_match_just_when_meanings_do(first, second)
    has_one_spelling(first, second)
  }
}

spec fn differ_only_as_allowed(a: Url, b: Url, rules: Rules) -> Bool {
  if a.scheme is not "http" | "https" or b.scheme is not "http" | "https" {
    return Url { ..a, fragment: none } == Url { ..b, fragment: none }
  }

  first = a.authority else return false
  second = b.authority else return false
  site = rules.site(first.host)
  (a.scheme == b.scheme or (site.is_secure() and first.port is none))
    and first.userinfo == second.userinfo
    and (first.host == second.host or rules.lists_together(first.host, second.host))
    and first.port == second.port
    and keys.kept_segments(a.path, site) == keys.kept_segments(b.path, site)
    and keys.queries_match(a.query, b.query, site)
}

// So one site's rules never make the checker skip a page of another.
pub proof fn a_host_with_no_rules_keeps_its_pages(text: [u8], url: Url) {
  spec lines = rule_text.lines(text)

  require if url.meaning().server is some(server) {
    rule_text.section_of(server.host, lines).size == 0
      and every rule: rule_text.Rule { not rule_text.applies(rule, server.host, lines) }
  }

  claim if parse_rules(text) returns rules { url.key(rules) == url.page() }

  if parse_rules(text) returns rules and url.authority is some(server) {
    site = rules.site(server.host)
    site_rules.a_site_has_the_rules_in_the_text(rules, lines, server.host, [])
    prove every name: List<u8> { not (site.is_session_spec(name) or site.is_index_spec(name)) } by {
      site_rules.a_site_has_the_rules_in_the_text(rules, lines, server.host, name)
    }

    keys.path_is_left_alone(url.path, site)
  }
}

pub proof fn with_no_rules_the_key_is_the_page(url: Url) {
  claim url.key(parse_rules("")) == url.page()

  a_host_with_no_rules_keeps_its_pages("", url)
}

// So a site that separates parameters with `;` loses no page to a `drop` that names just one of
// them.
pub proof fn a_key_keeps_parameters_with_semicolons(text: [u8], url: Url, pair: List<u8>) {
  spec lines = rule_text.lines(text)

  require url.has_parameter(pair) and pair.has(';')
  require if url.meaning().server is some(server) {
    not rule_text.applies(:drop("*"), server.host, lines)
  }

  claim if parse_rules(text) returns rules { parse(url.key(rules)).has_parameter(pair) }

  if parse_rules(text) returns rules and url.under(rules) returns key {
    if url.authority is some(server) {
      site_rules.a_site_has_the_rules_in_the_text(rules, lines, server.host, [])
      prove keys.kept_parameters(url.query else [], rules.site(server.host)).has(pair)
    }

    prove key.has_parameter(pair)
  }
}

spec fn Url.has_parameter(self, pair: [u8]) -> Bool {
  @query is some(query) and query.parts('&').has(pair)
}
