// Parses, resolves and normalizes URLs as RFC 3986 defines them, for a caller in C.
//
// Text goes in and out as bytes, since a link from a page needn't be valid UTF-8. What comes out
// is always printable ASCII.
//
// This file has the calls, each with the claims about that one call. promises/ has the claims that
// span several calls, by subject, with the terms that the claims use. proofs/ has only what's
// needed to prove them.

part promises/normal_forms, promises/fragments, promises/hosts
part promises/reading_rules, promises/keys
part proofs/normal_form, proofs/written_links, proofs/shared_keys, proofs/final_dots

// A panic would abort the caller's whole process.
must not panic

import ./src/authority { Authority, HostKind, tidy_web_host }
import ./src/escapes
import ./src/keys
import ./src/paths
import ./src/problem { Problem }
import ./src/proofs/list_size { max_list_size }
import ./src/reference { Reference }
import ./src/rfc
import ./src/rule_text
import ./src/rules as site_rules { BadLine, Rules }

// An absolute URL in normal form.
pub type Url {
  scheme: List<u8>,
  authority: Authority?,
  path: List<u8>,
  query: List<u8>?,
  fragment: List<u8>?,
}
  claim reference.is_normal_scheme(@scheme)
  claim if @authority is some(server) {
    server.is_normal()
      and @path.starts_with("/")
      and (server.port is none or server.port != default_port(@scheme))
  }
  claim if rfc.is_web_scheme(@scheme) {
    @authority is some(server) and authority.is_normal_web_host(server.host)
  }
  claim escapes.is_tidy(@path, :path) and paths.has_no_dot_segments(@path)
  claim reference.is_absent_or_tidy(@query, :query)
  claim reference.is_absent_or_tidy(@fragment, :fragment)

// Leaves out a default port, and gives a host at least the path `/` (section 6.2.3). A web address
// has to have a web host. With none, a program that fetches it may take its first segment for one.
fn Url.new(
  take scheme: List<u8>,
  take authority: Authority?,
  take path: List<u8>,
  take query: List<u8>?,
  take fragment: List<u8>?,
) -> Url fails Problem {
  proved require reference.is_normal_scheme(scheme)
  proved require if authority is some(server) {
    server.is_normal() and (path.size == 0 or path.starts_with("/"))
  }

  proved require escapes.is_tidy(path, :path) and paths.has_no_dot_segments(path)
  proved require reference.is_absent_or_tidy(query, :query)
  proved require reference.is_absent_or_tidy(fragment, :fragment)

  if is_web_scheme(scheme) {
    edit server = authority else fail :no_host
    tidy_web_host(edit server.host)
  }

  if edit authority is some(server) {
    if server.port == default_port(scheme) { server.port = none }
    if path.is_empty() { path.push('/') }
  }

  Url { scheme, authority, path, query, fragment }
}

// Returns whether the rules for a web host apply under this scheme.
fn is_web_scheme(scheme: [u8]) -> Bool {
  claim result == rfc.is_web_scheme(scheme)

  scheme is "http" | "https" | "ws" | "wss" | "ftp"
}

fn default_port(scheme: [u8]) -> u16? {
  claim authority.port_number(result) == rfc.default_port(scheme)

  if scheme == "http" or scheme == "ws" { return 80 }
  if scheme == "https" or scheme == "wss" { return 443 }
  if scheme == "ftp" { 21 } else { none }
}

// Reading an address or a link.

// Reads an absolute URL, such as the address of a page.
export fn parse(address: [u8]) -> Url fails Problem {
  claim terminates
  claim succeeds == rfc.is_readable_address(address)
  claim if fails problem { rfc.address_has_problem(address, problem) }
  claim if succeeds { result.meaning() == rfc.address(address) }
  claim every url: Url {
    if address == url.spelled() { succeeds and result == url }
  } by {
    reads_back(url, address)
  }

  Reference { scheme, authority, path, query, fragment } = take reference.parse(address)
  Url(scheme else fail :no_scheme, authority, paths.remove_dot_segments(path), query, fragment)
}

// Returns where a link on this page leads (section 5.2.2).
export fn Url.resolve(self, link: [u8]) -> Url fails Problem {
  claim terminates
  claim succeeds == rfc.is_readable_on(@meaning(), link)
  claim if fails problem { rfc.has_problem_on(@meaning(), link, problem) }
  claim if succeeds {
    result.meaning() == rfc.resolve(@meaning(), rfc.reference(link))
  }

  claim every url: Url {
    if link == url.spelled() { succeeds and result == url }
  } by {
    reads_back(url, link)
  }

  // No amount of `../` or of escapes takes a link off the page's site.
  claim if succeeds and not reference.may_name_site(link) {
    result.scheme == @scheme and result.authority == @authority
  }

  Reference { scheme, authority, path, query, fragment } = take reference.parse(link)
  if scheme is not none or authority is not none {
    Url(scheme else @scheme, authority, paths.remove_dot_segments(path), query, fragment)
  } else if path.is_empty() {
    Url(@scheme, @authority, @path, query else @query, fragment)
  } else {
    Url(@scheme, @authority, paths.resolve(@path, path), query, fragment)
  }
}

// Returns a sentence that says what's wrong. It's never freed.
export fn describe(problem: Problem) -> Str {
  claim terminates

  problem.message
}

// Writing the normal form.

// Returns the normal form of an absolute URL.
export fn normalize(address: [u8]) -> List<u8> fails Problem {
  claim terminates
  claim succeeds == rfc.is_readable_address(address)
  claim if fails problem { rfc.address_has_problem(address, problem) }

  // No escape is decoded, and nothing else is changed, if that would change the meaning.
  claim if succeeds { rfc.address(result) == rfc.address(address) }

  parse(address).text()
}

// Returns the normal form.
export fn Url.text(self) -> List<u8> {
  claim terminates
  claim result == @spelled()
  claim rfc.address(result) == @meaning() by { spells_its_meaning(self) }

  var out = @page()
  add_component(edit out, '#', @fragment)
  out
}

// Returns the normal form without its fragment. Links to the same page give the same text.
export fn Url.page(self) -> List<u8> {
  claim terminates
  claim result + reference.delimited('#', @fragment) == @spelled()

  var out = copy @scheme
  out.push(':')
  @add_hierarchy(edit out)
  add_component(edit out, '?', @query)
  out
}

// Appends the authority and the path.
fn Url.add_hierarchy(self, edit out: List<u8>) {
  if @authority is some(server) {
    out.extend("//")
    server.write(edit out)
    out.extend(@path)
  } else {
    paths.add_without_authority(edit out, @path)
  }
}

fn add_component(edit out: List<u8>, delimiter: u8, component: List<u8>?) {
  if component is some(text) {
    out.push(delimiter)
    out.extend(text)
  }
}

// Writing a link from one URL to another.

// Returns a short link that leads from this page to the target. If the two have too little in
// common, it's the target's normal form.
export fn Url.link_to(self, target: Url) -> List<u8> {
  claim terminates
  claim if @resolve(result) returns reached { reached == target }
  claim @resolve(result) never fails _
  claim result.is_empty() == (target == Url { ..self, fragment: none })

  // Only what the page would supply is left out, and all of that is.
  claim result
    == if @scheme != target.scheme {
      target.spelled()
    } else if @authority != target.authority {
      if target.authority is none { target.spelled() } else { target.spelled()[@scheme.size + 1..] }
    } else if @path == target.path and @query == target.query {
      reference.delimited('#', target.fragment)
    } else if @path == target.path and target.query is not none {
      target.spelled_ending()
    } else if @path.starts_with("/") and target.path.starts_with("/") {
      paths.relative(@path, target.path) + target.spelled_ending()
    } else {
      target.spelled()
    }

  link = @relative_link(target) else return target.text()
  proof if @resolve(link) returns reached { has_one_spelling(reached, target) }
  link
}

// Leaves out as many of the target's leading components as this page would supply.
fn Url.relative_link(self, target: Url) -> List<u8>? {
  claim if result is some(link) { @is_link_to(link, target) }

  if @scheme != target.scheme { return none }

  var link = List<u8>()
  if @authority != target.authority {
    if target.authority is none { return none }
    target.add_hierarchy(edit link)
  } else if @path != target.path or (@query is not none and target.query is none) {
    // Browsers don't resolve a path against one such as `mailto:ann@example.com`.
    if not (@path.starts_with("/") and target.path.starts_with("/")) { return none }
    link = paths.relative(@path, target.path)
  }

  spec start = link
  if not link.is_empty() or @query != target.query { add_component(edit link, '?', target.query) }
  add_component(edit link, '#', target.fragment)
  proof relative_link_arrives(self, target, start, link)
  link
}

// A URL's parts.

// The components of a Url, without their delimiters. They're in normal form, so they still have
// their escapes, and they point into the Url.
pub data Parts {
  scheme: [u8],
  userinfo: [u8]?,
  host: Host?,
  // The port to connect to. That's the scheme's default if the URL has a host but names no port.
  port: u16?,
  path: [u8],
  query: [u8]?,
  fragment: [u8]?,
}

// The text of an IPv6 or future address has its brackets.
pub data Host { text: [u8], kind: HostKind }

// One `name=value` of a query. With no `=`, it has no value.
pub data Parameter { name: [u8], value: [u8]? }

// Returns the components.
export fn Url.parts(self) -> Parts {
  claim terminates
  claim result.scheme == @scheme and result.path == @path
  claim result.query == @query and result.fragment == @fragment
  claim if @authority is some(server) {
    result.userinfo == server.userinfo
      and authority.port_number(result.port)
        == (authority.port_number(server.port) else rfc.default_port(@scheme))
      and result.host is some(host)
      and host.text == server.host
      and host.kind.describes(host.text)
  } else {
    result.userinfo is none and result.host is none and result.port is none
  }

  var parts = Parts {
    scheme: @scheme,
    userinfo: none,
    host: none,
    port: none,
    path: @path,
    query: @query,
    fragment: @fragment,
  }

  if @authority is some(server) {
    parts.userinfo = server.userinfo
    parts.host = Host { text: server.host, kind: server.host_kind() }
    parts.port = server.port else default_port(@scheme)
  }

  parts
}

// Returns the path's segments, which point into the Url. A path that ends in a slash ends in an
// empty one.
export fn Url.segments(self) -> List<[u8]> {
  claim terminates
  claim result.is_empty() == @path.is_empty()

  // Nothing of the path is lost, and it's cut at every slash and nowhere else.
  claim (if @path.starts_with("/") { "/" } else { "" }) + result.join("/") == @path
  claim every segment in result { not segment.has('/') }

  if @path.is_empty() { return [] }
  (@path.strip_prefix("/") else @path[..]).split('/').list()
}

// Returns what's between the query's `&` signs, in order and without the empty ones. They point
// into the Url.
export fn Url.parameters(self) -> List<Parameter> {
  claim terminates

  // Nothing of the query is lost but `&` signs, and a name ends at its first `=`.
  claim result.map(parameter => parameter.spelled())
    == (@query else []).parts('&').filter(pair => pair.size > 0)
  claim every parameter in result { not parameter.name.has('=') }

  var parameters = List<Parameter>()
  if @query is some(query) {
    for pair in query.split('&') {
      if pair.is_empty() { continue }
      (name, value) = pair.cut('=')
      parameters.push(Parameter { name, value })
    }
  }

  parameters
}

// Keys under a site's own rules.

// Reads a text of rules for keys, or refuses it with the number of its first bad line.
export fn parse_rules(text: [u8]) -> Rules fails BadLine {
  spec lines = rule_text.lines(text)

  claim terminates
  claim succeeds == (rule_text.first_bad(lines) is none)
  claim if fails bad { rule_text.first_bad(lines) == bad.number }
  claim if succeeds { result.follows(lines) }

  site_rules.parse(text)
}

// Returns one text for all the URLs that the rules call the same page. It's for a set of visited
// pages, and not for fetching.
export fn Url.key(self, rules: Rules) -> List<u8> {
  claim terminates
  claim parse(result).is_key_of(self, rules)

  @under(rules).page()
}

// Returns the URL whose normal form is the key.
fn Url.under(self, rules: Rules) -> Url {
  claim result.is_key_of(self, rules)

  if @scheme is "http" | "https" and @authority is some(server) {
    site = rules.site(server.host)
    proof keys.path_stays_normal(@path, site)
    Url {
      scheme: if site.is_secure() and server.port is none { copy "https".bytes } else { @scheme },
      authority: Authority { ..server, host: site.host },
      path: keys.path(@path, site),
      query: if @query is some(query) { keys.query(query, site) } else { none },
      fragment: none,
    }
  } else {
    Url { ..self, fragment: none }
  }
}
