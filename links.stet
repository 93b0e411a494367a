// Parses, resolves and normalizes URLs as RFC 3986 defines them, for a caller in C.
//
// Text goes in and out as bytes, since a link from a page needn't be valid UTF-8. What comes out
// is always printable ASCII.

part proofs/normal_form, proofs/written_links, proofs/shared_keys, proofs/final_dots

// A panic would abort the caller's whole process.
must not panic

import ./src/authority { Authority, HostKind, is_unclear_address, remove_final_dots }
import ./src/escapes
import ./src/keys
import ./src/paths
import ./src/problem { Problem }
import ./src/reference { Reference }
import ./src/rfc
import ./src/rule_text
import ./src/rules as site_rules { BadLine, Rules }

// An absolute URL in normal form.
pub type Url {
  scheme: List<u8>,
  authority: Authority?,
  path: List<u8>,
  query: List<u8>?,
  fragment: List<u8>?,
}
  claim reference.is_normal_scheme(@scheme)
  claim if @authority is some(server) {
    server.is_normal()
      and @path.starts_with("/")
      and (server.port is none or server.port != default_port(@scheme))
  }
  claim if rfc.needs_host(@scheme) {
    @authority is some(server) and authority.is_normal_web_host(server.host)
  }
  claim escapes.is_tidy(@path, :path) and paths.has_no_dot_segments(@path)
  claim reference.is_absent_or_tidy(@query, :query)
  claim reference.is_absent_or_tidy(@fragment, :fragment)

// The components of a Url, without their delimiters. They're in normal form, so they still have
// their escapes, and they point into the Url.
pub data Parts {
  scheme: [u8],
  userinfo: [u8]?,
  host: Host?,
  // The port to connect to. That's the scheme's default if the URL has a host but names no port.
  port: u16?,
  path: [u8],
  query: [u8]?,
  fragment: [u8]?,
}

// The text of an IPv6 or future address has its brackets.
pub data Host { text: [u8], kind: HostKind }

// One `name=value` of a query. With no `=`, it has no value.
pub data Parameter { name: [u8], value: [u8]? }

// Reads an absolute URL, such as the address of a page.
export fn parse(address: [u8]) -> Url fails Problem {
  claim terminates
  claim succeeds == rfc.is_readable_address(address)
  claim if fails problem { rfc.address_has_problem(address, problem) }
  claim if succeeds { result.meaning() == rfc.address(address) }
  claim every url: Url {
    if address == url.spelled() { succeeds and result == url }
  } by {
    reads_back(url, address)
  }

  Reference { scheme, authority, path, query, fragment } = take reference.parse(address)
  Url(scheme else fail :no_scheme, authority, paths.remove_dot_segments(path), query, fragment)
}

// Returns the normal form of an absolute URL.
export fn normalize(address: [u8]) -> List<u8> fails Problem {
  claim terminates
  claim succeeds == rfc.is_readable_address(address)
  claim if fails problem { rfc.address_has_problem(address, problem) }

  // No escape is decoded, and nothing else is changed, if that would change the meaning.
  claim if succeeds { rfc.address(result) == rfc.address(address) }

  parse(address).text()
}

// Returns where a link on this page leads (section 5.2.2).
export fn Url.resolve(self, link: [u8]) -> Url fails Problem {
  claim terminates
  claim succeeds == rfc.is_readable_on(@meaning(), link)
  claim if fails problem { rfc.has_problem_on(@meaning(), link, problem) }
  claim if succeeds {
    result.meaning() == rfc.resolve(@meaning(), rfc.reference(link))
  }

  claim every url: Url {
    if link == url.spelled() { succeeds and result == url }
  } by {
    reads_back(url, link)
  }

  // No amount of `../` or of escapes takes a link off the page's site.
  claim if succeeds and not reference.may_name_site(link) {
    result.scheme == @scheme and result.authority == @authority
  }

  Reference { scheme, authority, path, query, fragment } = take reference.parse(link)
  if scheme is not none or authority is not none {
    Url(scheme else @scheme, authority, paths.remove_dot_segments(path), query, fragment)
  } else if path.is_empty() {
    Url(@scheme, @authority, @path, query else @query, fragment)
  } else {
    Url(@scheme, @authority, paths.resolve(@path, path), query, fragment)
  }
}

// Returns a short link that leads from this page to the target. If the two have too little in
// common, it's the target's normal form.
export fn Url.link_to(self, target: Url) -> List<u8> {
  claim terminates
  claim if @resolve(result) returns reached { reached == target }
  claim @resolve(result) never fails _
  claim result.is_empty() == (target == Url { ..self, fragment: none })

  // Only what the page would supply is left out, and all of that is.
  claim result
    == if @scheme != target.scheme {
      target.spelled()
    } else if @authority != target.authority {
      if target.authority is none { target.spelled() } else { target.spelled()[@scheme.size + 1..] }
    } else if @path == target.path and @query == target.query {
      reference.delimited('#', target.fragment)
    } else if @path == target.path and target.query is not none {
      target.spelled_ending()
    } else if @path.starts_with("/") and target.path.starts_with("/") {
      paths.relative(@path, target.path) + target.spelled_ending()
    } else {
      target.spelled()
    }

  link = @relative_link(target) else return target.text()
  proof if @resolve(link) returns reached { has_one_spelling(reached, target) }
  link
}

// Leaves out as many of the target's leading components as this page would supply.
fn Url.relative_link(self, target: Url) -> List<u8>? {
  claim if result is some(link) { @is_link_to(link, target) }

  if @scheme != target.scheme { return none }

  var link = List<u8>()
  if @authority != target.authority {
    if target.authority is none { return none }
    target.add_hierarchy(edit link)
  } else if @path != target.path or (@query is not none and target.query is none) {
    // Browsers don't resolve a path against one such as `mailto:ann@example.com`.
    if not (@path.starts_with("/") and target.path.starts_with("/")) { return none }
    link = paths.relative(@path, target.path)
  }

  spec start = link
  if not link.is_empty() or @query != target.query { add_component(edit link, '?', target.query) }
  add_component(edit link, '#', target.fragment)
  proof relative_link_arrives(self, target, start, link)
  link
}

// Returns a sentence that says what's wrong. It's never freed.
export fn describe(problem: Problem) -> Str {
  claim terminates

  problem.message
}

// Leaves out a default port and a web host's final dots, and gives a host at least the path `/`
// (section 6.2.3). Refuses a web address with no host, since a program that fetches one may take
// its first segment for the host. Also refuses one whose host may be an address in disguise.
fn Url.new(
  take scheme: List<u8>,
  take authority: Authority?,
  take path: List<u8>,
  take query: List<u8>?,
  take fragment: List<u8>?,
) -> Url fails Problem {
  proved require reference.is_normal_scheme(scheme)
  proved require if authority is some(server) {
    server.is_normal() and (path.size == 0 or path.starts_with("/"))
  }

  proved require escapes.is_tidy(path, :path) and paths.has_no_dot_segments(path)
  proved require reference.is_absent_or_tidy(query, :query)
  proved require reference.is_absent_or_tidy(fragment, :fragment)

  if is_web_scheme(scheme) {
    edit server = authority else fail :no_host
    remove_final_dots(edit server.host)
    if server.host.is_empty() { fail :no_host }
    if is_unclear_address(server.host) { fail :unclear_address }
  }

  if edit authority is some(server) {
    if server.port == default_port(scheme) { server.port = none }
    if path.is_empty() { path.push('/') }
  }

  Url { scheme, authority, path, query, fragment }
}

// These are http, https, ws, wss and ftp.
fn is_web_scheme(scheme: [u8]) -> Bool { default_port(scheme) is not none }

fn default_port(scheme: [u8]) -> u16? {
  claim authority.port_number(result) == rfc.default_port(scheme)

  if scheme == "http" or scheme == "ws" { return 80 }
  if scheme == "https" or scheme == "wss" { return 443 }
  if scheme == "ftp" { 21 } else { none }
}

// Returns the normal form.
export fn Url.text(self) -> List<u8> {
  claim terminates
  claim result == @spelled()
  claim rfc.address(result) == @meaning() by { spells_its_meaning(self) }

  var out = @page()
  add_component(edit out, '#', @fragment)
  out
}

// Returns the normal form without its fragment. Links to the same page give the same text.
export fn Url.page(self) -> List<u8> {
  claim terminates
  claim result + reference.delimited('#', @fragment) == @spelled()

  var out = copy @scheme
  out.push(':')
  @add_hierarchy(edit out)
  add_component(edit out, '?', @query)
  out
}

// Reads a text of rules for keys, or refuses it with the number of its first bad line.
export fn parse_rules(text: [u8]) -> Rules fails BadLine {
  spec lines = rule_text.lines(text)

  claim terminates
  claim succeeds == (rule_text.first_bad(lines) is none)
  claim if fails bad { rule_text.first_bad(lines) == bad.number }
  claim if succeeds { result.follows(lines) }

  site_rules.parse(text)
}

// Returns one text for all the URLs that the rules call the same page. It's for a set of visited
// pages, and not for fetching.
export fn Url.key(self, rules: Rules) -> List<u8> {
  claim terminates
  claim parse(result).is_key_of(self, rules)

  @under(rules).page()
}

// Returns the URL whose normal form is the key.
fn Url.under(self, rules: Rules) -> Url {
  claim result.is_key_of(self, rules)

  if @scheme is "http" | "https" and @authority is some(server) {
    site = rules.site(server.host)
    proof keys.path_stays_normal(@path, site)
    Url {
      scheme: if site.is_secure() and server.port is none { copy "https".bytes } else { @scheme },
      authority: Authority { ..server, host: site.host },
      path: keys.path(@path, site),
      query: if @query is some(query) { keys.query(query, site) } else { none },
      fragment: none,
    }
  } else {
    Url { ..self, fragment: none }
  }
}

// Returns the components.
export fn Url.parts(self) -> Parts {
  claim terminates
  claim result.scheme == @scheme and result.path == @path
  claim result.query == @query and result.fragment == @fragment
  claim if @authority is some(server) {
    result.userinfo == server.userinfo
      and authority.port_number(result.port)
        == (authority.port_number(server.port) else rfc.default_port(@scheme))
      and result.host is some(host)
      and host.text == server.host
      and host.kind.describes(host.text)
  } else {
    result.userinfo is none and result.host is none and result.port is none
  }

  var parts = Parts {
    scheme: @scheme,
    userinfo: none,
    host: none,
    port: none,
    path: @path,
    query: @query,
    fragment: @fragment,
  }

  if @authority is some(server) {
    parts.userinfo = server.userinfo
    parts.host = Host { text: server.host, kind: server.host_kind() }
    parts.port = server.port else default_port(@scheme)
  }

  parts
}

// Returns the path's segments, which point into the Url. A path that ends in a slash ends in an
// empty one.
export fn Url.segments(self) -> List<[u8]> {
  claim terminates
  claim result.is_empty() == @path.is_empty()

  // Nothing of the path is lost, and it's cut at every slash and nowhere else.
  claim (if @path.starts_with("/") { "/" } else { "" }) + result.join("/") == @path
  claim every segment in result { not segment.has('/') }

  if @path.is_empty() { return [] }
  (@path.strip_prefix("/") else @path[..]).split('/').list()
}

// Returns what's between the query's `&` signs, in order and without the empty ones. They point
// into the Url.
export fn Url.parameters(self) -> List<Parameter> {
  claim terminates

  // Nothing of the query is lost but `&` signs, and a name ends at its first `=`.
  claim result.map(parameter => parameter.spelled())
    == (@query else []).parts('&').filter(pair => pair.size > 0)
  claim every parameter in result { not parameter.name.has('=') }

  var parameters = List<Parameter>()
  if @query is some(query) {
    for pair in query.split('&') {
      if pair.is_empty() { continue }
      (name, value) = pair.cut('=')
      parameters.push(Parameter { name, value })
    }
  }

  parameters
}

// Appends the authority and the path.
fn Url.add_hierarchy(self, edit out: List<u8>) {
  if @authority is some(server) {
    out.extend("//")
    server.write(edit out)
    out.extend(@path)
  } else {
    paths.add_without_authority(edit out, @path)
  }
}

fn add_component(edit out: List<u8>, delimiter: u8, component: List<u8>?) {
  if component is some(text) {
    out.push(delimiter)
    out.extend(text)
  }
}

// What the URL means, for claims.
spec fn Url.meaning(self) -> rfc.Meaning {
  rfc.Meaning {
    scheme: @scheme,
    server: reference.optional_server(@authority),
    path: rfc.meaning(@path, :path),
    query: rfc.optional_meaning(@query, :query),
    fragment: rfc.optional_meaning(@fragment, :fragment),
  }
}

// Whether the RFC's rules take the link from this page to the target.
spec fn Url.is_link_to(self, link: [u8], target: Url) -> Bool {
  rfc.is_readable_link(link) and rfc.resolve(@meaning(), rfc.reference(link)) == target.meaning()
}

// The normal form, for claims.
spec fn Url.spelled(self) -> [u8] {
  @scheme
    + ":"
    + reference.spelled_authority(@authority)
    + @spelled_path()
    + reference.delimited('?', @query)
    + reference.delimited('#', @fragment)
}

spec fn Url.spelled_ending(self) -> [u8] {
  reference.delimited('?', @query) + reference.delimited('#', @fragment)
}

spec fn Url.spelled_path(self) -> [u8] {
  if @authority is none { paths.without_authority(@path) } else { @path }
}

// Whether this is what the rules make of the URL.
spec fn Url.is_key_of(self, url: Url, rules: Rules) -> Bool {
  if url.scheme is not "http" | "https" { return self == Url { ..url, fragment: none } }
  given = url.authority else return false
  site = rules.site(given.host)
  (if site.is_secure() and given.port is none { @scheme == "https" } else { @scheme == url.scheme })
    and @authority is some(server)
    and server.userinfo == given.userinfo
    and server.host == site.host
    and server.port == given.port
    and @path == keys.kept_segments(url.path, site).join("/")
    and keys.is_key_of_query(@query, url.query, site)
    and @fragment is none
}

spec fn differ_only_as_allowed(a: Url, b: Url, rules: Rules) -> Bool {
  if a.scheme is not "http" | "https" or b.scheme is not "http" | "https" {
    return Url { ..a, fragment: none } == Url { ..b, fragment: none }
  }

  first = a.authority else return false
  second = b.authority else return false
  site = rules.site(first.host)
  (a.scheme == b.scheme or (site.is_secure() and first.port is none))
    and first.userinfo == second.userinfo
    and (first.host == second.host or rules.lists_together(first.host, second.host))
    and first.port == second.port
    and keys.kept_segments(a.path, site) == keys.kept_segments(b.path, site)
    and keys.queries_match(a.query, b.query, site)
}

spec fn is_printable(text: [u8]) -> Bool {
  every byte in text { '!' <= byte <= '~' }
}

// Either link may have no fragment, or one with anything in it but a control character.
spec fn differ_only_in_fragments(a: [u8], b: [u8]) -> Bool {
  (first, first_fragment) = a.trim().cut('#')
  (second, second_fragment) = b.trim().cut('#')
  first == second
    and has_no_controls(first_fragment else [])
    and has_no_controls(second_fragment else [])
}

spec fn has_no_controls(text: [u8]) -> Bool {
  every byte in text { byte >= ' ' and byte != 0x7f }
}

// Whether the second link is the first with one more dot after its host name, escaped or not.
spec fn adds_a_final_dot(a: [u8], b: [u8]) -> Bool {
  a_server = rfc.split(a).server else return false
  b_server = rfc.split(b).server else return false
  (first, second) = (rfc.split_server(a_server), rfc.split_server(b_server))
  rfc.Written { ..rfc.split(a), server: none } == rfc.Written { ..rfc.split(b), server: none }
    and first.userinfo == second.userinfo
    and first.port == second.port
    and is_name_with_a_dot(second.host, first.host)
}

spec fn is_name_with_a_dot(host: [u8], name: [u8]) -> Bool {
  not name.starts_with("[") and (host == name + "." or host == name + "%2E" or host == name + "%2e")
}

// Whether the URL has the host that's written, less nothing but a web name's final dots.
spec fn Url.is_on(self, written: [u8]) -> Bool {
  server = @meaning().server else return false
  if @scheme is "http" | "https" | "ws" | "wss" | "ftp" and rfc.host(written) is :name(given) {
    server.host is :name(kept)
      and rfc.begins(given, kept)
      and every at in kept.size..given.size { given[at] == '.' }
  } else {
    server.host == rfc.host(written)
  }
}

spec fn ends_in_number(host: [u8]) -> Bool {
  label = host[(host.find_last('.') else -1) + 1..]
  (label.size > 0 and every byte in label { digit_of(byte) < 10 })
    or ((label.starts_with("0x") or label.starts_with("0X"))
      and every byte in label[2..] { digit_of(byte) < 16 })
}

spec fn Url.has_parameter(self, pair: [u8]) -> Bool {
  @query is some(query) and query.parts('&').has(pair)
}

spec fn Parameter.spelled(self) -> [u8] {
  if @value is some(value) { @name + "=" + value } else { @name }
}

pub proof fn normalizing_twice_changes_nothing(address: [u8]) {
  claim if normalize(address) returns once { normalize(once) == once }
}

pub proof fn normal_forms_match_just_when_meanings_do(a: [u8], b: [u8]) {
  claim if normalize(a) returns first and normalize(b) returns second {
    (first == second) == (rfc.address(a) == rfc.address(b))
  }

  if parse(a) returns first and parse(b) returns second { has_one_spelling(first, second) }
}

// So the checker never visits a page twice under two spellings, nor takes two pages for one.
pub proof fn pages_match_just_when_meanings_do(a: Url, b: Url) {
  spec first = Url { ..a, fragment: none }
  spec second = Url { ..b, fragment: none }

  claim (a.page() == b.page()) == (first.meaning() == second.meaning())

  has_one_spelling(first, second)
  if first.spelled().size <= 1 << 48 { spells_its_meaning(first) }
  if second.spelled().size <= 1 << 48 { spells_its_meaning(second) }
}

// So whatever fetches a web address has no host to guess, and finds the one that the checker saw.
pub proof fn a_web_address_shows_its_host(url: Url) {
  claim if url.parts().scheme is "http" | "https" | "ws" | "wss" | "ftp" {
    url.parts().host is some(host)
      and host.text.size > 0
      and not host.text.ends_with(".")
      and rfc.written_host(url.text()) == host.text
      and rfc.written_host(url.page()) == host.text
  }

  spec page = Url { ..url, fragment: none }
  if url.spelled().size <= 1 << 48 { spells_its_meaning(url) }
  if page.spelled().size <= 1 << 48 { spells_its_meaning(page) }
}

// So a checker that goes by the parts never takes a numeric address for a name.
pub proof fn a_web_host_that_ends_in_a_number_is_an_address(url: Url) {
  claim if url.parts().scheme is "http" | "https" | "ws" | "wss" | "ftp"
      and url.parts().host is some(host)
      and ends_in_number(host.text) {
    host.kind is :ipv4(_)
  }

  if url.authority is some(server) { authority.shows_if_it_is_unclear(server.host) }
}

// So a stray % in a fragment never gets a link refused, or takes it to another page.
pub proof fn a_fragment_never_changes_the_page(page: Url, a: [u8], b: [u8]) {
  require differ_only_in_fragments(a, b)

  claim if page.resolve(a) returns _ { page.resolve(b) never fails _ }
  claim if page.resolve(a) returns first and page.resolve(b) returns second {
    first.page() == second.page()
  }

  claim if parse(a) returns _ { parse(b) never fails _ }
  claim if parse(a) returns first and parse(b) returns second { first.page() == second.page() }

  if page.resolve(a) returns first and page.resolve(b) returns second {
    pages_match_just_when_meanings_do(first, second)
  }

  if parse(a) returns first and parse(b) returns second {
    pages_match_just_when_meanings_do(first, second)
  }
}

// The two give one Url, and so one page and one key. A link may take its scheme from the page.
pub proof fn a_final_dot_never_makes_another_url(page: Url, a: [u8], b: [u8]) {
  require adds_a_final_dot(a, b) or adds_a_final_dot(b, a)
  require (rfc.reference(a).scheme else page.scheme[..]) is "http" | "https" | "ws" | "wss" | "ftp"

  claim if page.resolve(a) returns url { page.resolve(b) == url }
  claim if parse(a) returns url { parse(b) == url }

  if adds_a_final_dot(a, b) { read_alike(a, b) } else { read_alike(b, a) }
  if page.resolve(a) returns first and page.resolve(b) returns second {
    has_one_spelling(first, second)
  }

  if parse(a) returns first and parse(b) returns second { has_one_spelling(first, second) }
}

// So leaving out dots never sends the checker to another site.
pub proof fn a_host_loses_only_final_dots(page: Url, link: [u8]) {
  claim if rfc.written_host(link) is some(host) and page.resolve(link) returns url {
    url.is_on(host)
  }

  claim if rfc.written_host(link) is some(host) and parse(link) returns url { url.is_on(host) }

  if rfc.written_host(link) is some(host) and rfc.host(host) is :name(name) { only_dots_go(name) }
}

// So no link can put a space, a line break or a zero byte in a request that the checker sends.
pub proof fn what_is_written_is_printable(page: Url, target: Url) {
  claim is_printable(target.text()) and is_printable(target.page())
  claim is_printable(page.link_to(target))

  spells_printably(target)
}

pub proof fn a_key_is_a_normal_form(url: Url, rules: Rules) {
  claim normalize(url.key(rules)) == url.key(rules)
}

pub proof fn a_key_is_its_own_key(url: Url, rules: Rules) {
  claim parse(url.key(rules)).key(rules) == url.key(rules)

  if url.under(rules) returns once and once.under(rules) returns twice {
    is_its_own_key(url, once, rules)
    has_one_key(once, once, twice, rules)
  }
}

// So the checker visits a page once however its site spells it, and skips no other page.
pub proof fn keys_match_just_when_the_rules_allow(a: Url, b: Url, rules: Rules) {
  claim (a.key(rules) == b.key(rules)) == differ_only_as_allowed(a, b, rules)

  if a.under(rules) returns first and b.under(rules) returns second {
    share_a_key(a, first, b, second, rules)
    pages_match_just_when_meanings_do(first, second)
    has_one_spelling(first, second)
  }
}

// So one site's rules never make the checker skip a page of another.
pub proof fn a_host_with_no_rules_keeps_its_pages(text: [u8], url: Url) {
  spec lines = rule_text.lines(text)

  require if url.meaning().server is some(server) {
    rule_text.section_of(server.host, lines).size == 0
      and every rule: rule_text.Rule { not rule_text.applies(rule, server.host, lines) }
  }

  claim if parse_rules(text) returns rules { url.key(rules) == url.page() }

  if parse_rules(text) returns rules and url.authority is some(server) {
    site = rules.site(server.host)
    site_rules.a_site_has_the_rules_in_the_text(rules, lines, server.host, [])
    prove every name: List<u8> { not (site.names_session(name) or site.names_index(name)) } by {
      site_rules.a_site_has_the_rules_in_the_text(rules, lines, server.host, name)
    }

    keys.path_is_left_alone(url.path, site)
  }
}

// So a site that separates parameters with `;` loses no page to a `drop` that names just one of
// them.
pub proof fn a_key_keeps_parameters_with_semicolons(text: [u8], url: Url, pair: List<u8>) {
  spec lines = rule_text.lines(text)

  require url.has_parameter(pair) and pair.has(';')
  require if url.meaning().server is some(server) {
    not rule_text.applies(:drop("*"), server.host, lines)
  }

  claim if parse_rules(text) returns rules { parse(url.key(rules)).has_parameter(pair) }

  if parse_rules(text) returns rules and url.under(rules) returns key {
    if url.authority is some(server) {
      site_rules.a_site_has_the_rules_in_the_text(rules, lines, server.host, [])
      prove keys.kept_parameters(url.query else [], rules.site(server.host)).has(pair)
    }

    prove key.has_parameter(pair)
  }
}

// So no rule that an editor shows on a line of its own is read as part of a comment.
pub proof fn rules_with_a_lone_cr_are_refused(text: [u8], at: Size) {
  require text.get(at) == '\r' and text.get(at + 1) != '\n'

  claim parse_rules(text) fails _

  site_rules.a_lone_cr_makes_a_bad_line(text, at)
}

pub proof fn with_no_rules_the_key_is_the_page(url: Url) {
  claim url.key(parse_rules("")) == url.page()

  a_host_with_no_rules_keeps_its_pages("", url)
}
