// Compares keys with a slow model, under generated rules. The model is given the rules and the URL
// in pieces, so it shares none of the library's cutting or tidying.

import /links

// There are only a few of each, so that rules and URLs often meet.
table Name | written: Str | normal: Str {
  a        | "a"          | "a"
  escaped  | "%61"        | "a"
  capital  | "A"          | "A"
  longer   | "a-[]"       | "a-%5B%5D"
  equals   | "a%3d"       | "a%3D"
  a_star   | "a*"         | "a*"
  star     | "*"          | "*"
  dot      | "."          | "."
}

table Host | written: Str | normal: Str {
  h        | "h"          | "h"
  capital  | "H"          | "h"
  dotted   | "h."         | "h"
  www      | "www.h"      | "www.h"
  two_dots | "www.h.%2e"  | "www.h"
  ipv6     | "[0::1]"     | "[::1]"
  future   | "[v1.h.]"    | "[v1.h.]"
}

type Rule = secure | sort | session(Name) | index(Name) | drop(Name)
type FewRules = List<Rule> where it.size <= 3  // More for every host would hide a section's own.
type Section { hosts: List<Host>, rules: List<Rule> }
type RuleFile { everywhere: FewRules, sections: List<Section> }

// A piece of a parameter or of a segment. With no name and no value, it's empty.
type Pair { name: Name?, value: u8? }

// What's between two `&` signs. The second pair follows a `;`.
type Parameter { first: Pair, second: Pair? }
type Segment { first: Name?, pieces: List<Pair> }

type Address {
  is_https: Bool,
  host: Host,
  has_port: Bool,
  path: List<Segment>,
  query: List<Parameter>?,
}

// How a URL is written, and its normal form.

fn Pair.normal_name(self) -> Str { @name?.normal else "" }

fn Pair.ending(self) -> Text {
  if @value is some(value) { "={value}" } else { "" }
}

fn Pair.normal(self) -> Text { @normal_name() + @ending() }
fn Pair.written(self) -> Text { (@name?.written else "") + @ending() }

fn Parameter.normal_name(self) -> Text {
  if @first.value is none and @second is some(second) {
    "{@first.normal_name()};{second.normal_name()}"
  } else {
    @first.normal_name()
  }
}

fn Parameter.normal(self) -> Text {
  @first.normal() + (@second.map(second => ";{second.normal()}") else "")
}

fn Parameter.written(self) -> Text {
  @first.written() + (@second.map(second => ";{second.written()}") else "")
}

fn Segment.normal(self) -> Text {
  (@first?.normal else "") + @pieces.map(piece => ";{piece.normal()}").join("")
}

fn Segment.written(self) -> Text {
  (@first?.written else "") + @pieces.map(piece => ";{piece.written()}").join("")
}

fn normal_query(parameters: [Parameter]) -> Text {
  "?" + parameters.map(parameter => parameter.normal()).join("&")
}

fn written_query(parameters: [Parameter]) -> Text {
  "?" + parameters.map(parameter => parameter.written()).join("&")
}

fn Address.port(self) -> Str {
  if @has_port { ":81" } else { "" }
}

fn Address.written(self) -> Text {
  path = @path.map(segment => segment.written()).join("/")
  query = @query.map(parameters => written_query(parameters)) else ""
  "{if @is_https { "https" } else { "http" }}://ann@{@host.written}{@port()}/{path}{query}#top"
}

// How the rules are written.

// No generated URL has the name `unused`. It's there so that some lines have several names.
fn Rule.line(self) -> Text {
  match self {
    :secure => "secure\n"
    :sort => " sort\r\n"
    :session(name) => "session\t{name.written}\n"
    :index(name) => "index unused {name.written}\n\n"
    :drop(name) => "drop {name.written} unused\n# why\n"
  }
}

// A host can only be listed once, so its later mentions go, and so does a section left with none.
fn RuleFile.without_repeated_hosts(self) -> RuleFile {
  var listed = Set<Text>(), sections = List<Section>()
  for section in @sections {
    hosts = section.hosts.filter(host => listed.add(host.normal))
    if not hosts.is_empty() { sections.push(Section { ..section, hosts }) }
  }

  RuleFile { ..self, sections }
}

fn RuleFile.written(self) -> Text {
  var text = @everywhere.map(rule => rule.line()).join("")
  for section in @sections {
    text.add("site {section.hosts.map(host => host.written).join(" ")}\n")
    for rule in section.rules { text.add(rule.line()) }
  }

  text
}

// The model.

// The rules that apply to a host, and the host that its keys have.
type Site { host: Host, rules: List<Rule> }

fn RuleFile.site(self, host: Host) -> Site {
  for section in @sections {
    if section.hosts.any(named => named.normal == host.normal) {
      return Site { host: section.hosts[0], rules: @everywhere + section.rules }
    }
  }

  Site { host, rules: @everywhere }
}

fn Rule.drops(self, parameter: Parameter) -> Bool {
  :drop(name) = self else return false
  if parameter.second is not none { return name is :star }
  match name {
    :star => true
    :a_star => parameter.normal_name().starts_with("a")
    else => parameter.normal_name() == name.normal
  }
}

fn model_segment(segment: Segment, is_last: Bool, rules: [Rule]) -> Text {
  pieces = segment.pieces.filter(piece => {
    not rules.any(rule => rule is :session(name) and name.normal == piece.normal_name())
  })

  left = Segment { ..segment, pieces }.normal()
  if left == "." { return segment.normal() }
  if is_last and rules.any(rule => rule is :index(name) and name.normal == left) {
    ""
  } else {
    left
  }
}

fn model_path(segments: [Segment], rules: [Rule]) -> Text {
  var path = "/"
  for at, segment in segments {
    if segment.normal() == "." { continue }  // The normal form has already lost it.
    is_last = at == segments.size - 1
    path.add(model_segment(segment, is_last, rules))
    if not is_last { path.add("/") }
  }

  path
}

fn model_query(parameters: [Parameter], rules: [Rule]) -> Text {
  if not rules.any(rule => rule is :sort | :drop(_)) { return normal_query(parameters) }

  var kept = List<Parameter>()
  for parameter in parameters {
    if parameter.normal().is_empty() or rules.any(rule => rule.drops(parameter)) { continue }
    name = parameter.normal_name()
    later = kept.find_where(placed => rules.has(:sort) and placed.normal_name() > name)
    kept.insert(later else kept.size, parameter)
  }

  if kept.is_empty() { "" } else { normal_query(kept) }
}

fn model_key(address: Address, site: Site) -> Text {
  is_https = address.is_https or (site.rules.has(:secure) and not address.has_port)
  origin = "{if is_https { "https" } else { "http" }}://ann@{site.host.normal}{address.port()}"
  query = address.query.map(parameters => model_query(parameters, site.rules)) else ""
  origin + model_path(address.path, site.rules) + query
}

test "a key is the model's, is a normal form, and is its own key" (
  everywhere: FewRules,
  sections: List<Section>,
  addresses: List<Address>,
) {
  file = RuleFile { everywhere, sections }.without_repeated_hosts()
  rules = links.parse_rules(each("", "\u{feff}") + file.written())
  for address in addresses {
    key = links.parse(address.written()).key(rules)
    expect key.utf8_lossy() == model_key(address, file.site(address.host))
    expect links.normalize(key) == key
    expect links.parse(key).key(rules) == key
  }
}
