// Reads a text of rules, which say what else makes two URLs one page on a site.

part proofs/reading_rules

import ./authority
import ./escapes { Component }
import ./patterns { Patterns }
import ./rfc
import ./rule_text { Line, Rule }

// A text of rules that was accepted.
pub type Rules {
  // The rules before the first section. They aren't copied into each one, since both may be many.
  everywhere: RuleSet = RuleSet {},
  sections: List<Section> = [],
  // For each host that's listed, the position of its section.
  listed: Map<List<u8>, Int> = Map(),
}
  claim every host, at in @listed {
    0 <= at < @sections.size and authority.is_normal_web_host(host)
  }
  claim every at, section in @sections { @listed.get(section.first_host) == at }

// Why a text of rules was refused. Lines are counted from 1.
pub data BadLine { number: Int }

type Section { first_host: List<u8>, rules: RuleSet = RuleSet {} }

// What the rules in one part of the text add up to. Names are in normal form.
type RuleSet {
  is_secure: Bool = false,
  sessions: Set<List<u8>> = Set(),
  indexes: Set<List<u8>> = Set(),
  drops: Patterns = Patterns(),
  sorts: Bool = false,
}

// The rules that apply to one host, and the host that its keys have.
pub type Site { pub readonly host: [u8], everywhere: read RuleSet, own: read RuleSet }

const no_rules = RuleSet {}

pub fn parse(text: [u8]) -> Rules fails BadLine {
  spec lines = rule_text.lines(text)

  claim succeeds == (rule_text.first_bad(lines) is none)
  claim if fails bad { rule_text.first_bad(lines) == bad.number }
  claim if succeeds { result.follows(lines) }

  var rules = Rules {}
  for at, line in without_byte_order_mark(text).lines() {
    invariant rule_text.first_bad(lines[..at]) is none
    invariant rules.follows(lines[..at])  // Each host has just the rules that have been read.

    proof first_bad_stays(lines, at + 1)
    if not rules.add(line, proof_only(lines[..at])) { fail BadLine { number: at + 1 } }
  }

  rules
}

fn without_byte_order_mark(text: [u8]) -> [u8] {
  claim result == rule_text.after_mark(text)

  text.strip_prefix("\u{feff}") else text
}

// Adds one line's rule, or returns false if the line is bad.
fn Rules.add(edit self, line: [u8], earlier: ProofOnly<List<Line>>) -> Bool {
  proved require @follows(earlier)

  claim result == rule_text.is_good(rule_text.line(line), earlier)
  claim if result { @follows(earlier + [rule_text.line(line)]) } by {
    follows_one_more(old self, self, earlier, rule_text.line(line))
  }

  // The line has lost its CRLF. After any other CR, a comment would hide what looks like a rule.
  if line.has('\r') { return false }

  words = line.split_where(byte => byte is ' ' | '\t').filter(word => not word.is_empty())
  if words.is_empty() or words[0].starts_with("#") { return true }
  if words[0] == "site" { return @add_section(words[1..], earlier) }
  @add_rule(words[0], words[1..])
}

fn Rules.add_rule(edit self, keyword: [u8], words: [[u8]]) -> Bool {
  claim result == rule_text.is_rule(Line { keyword, words })
  claim if result { @adds_rule(old self, Line { keyword, words }) }

  if @sections.is_empty() { return @everywhere.add(keyword, words) }
  @sections[@sections.size - 1].rules.add(keyword, words)
}

fn Rules.add_section(edit self, words: [[u8]], earlier: ProofOnly<List<Line>>) -> Bool {
  proved require @follows(earlier)

  claim result == rule_text.are_new_hosts(words, earlier)
  claim if result { @adds_section(old self, words) }

  for at, word in words {
    invariant if at == 0 { identical(self, old self) } else { @adds_section(old self, words[..at]) }
    invariant at == 0 or rule_text.are_new_hosts(words[..at], earlier)

    host = parse_site_host(word) else return false
    proof authority.host_has_one_spelling(host)
    proof one_more_host(words, at, earlier)
    if @listed.has(host) { return false }
    if at == 0 { @sections.push(Section { first_host: host }) }
    @listed[host] = @sections.size - 1
  }

  not words.is_empty()
}

// Reads a host as an http link would, or returns none if such a link couldn't have it, or if it's
// more likely a slip than a host.
fn parse_site_host(word: [u8]) -> List<u8>? {
  claim (result is not none) == rule_text.is_host(word)
  claim if result is some(host) {
    authority.is_normal_web_host(host) and rfc.host(host) == rfc.web_host(word)
  }

  if word is "site" | "secure" | "session" | "index" | "drop" | "sort" { return none }
  if word.has('*') or has_false_separator(word) { return none }

  var host = authority.parse_host(word) catch _ { return none }
  authority.tidy_web_host(edit host) catch _ { return none }
  host
}

fn RuleSet.add(edit self, keyword: [u8], words: [[u8]]) -> Bool {
  spec line = Line { keyword, words }

  claim result == rule_text.is_rule(line)
  claim if result {
    every rule: Rule {
      @has(rule) == ((old self).has(rule) or rule_text.says(line, rule))
    }
  }

  match keyword {
    "secure" if words.is_empty() => @is_secure = true
    "session" => @sessions.extend(parse_names(words, :path) else return false)
    "index" => @indexes.extend(parse_names(words, :path) else return false)
    "drop" => @drops.extend(parse_names(words, :query) else return false)
    "sort" if words.is_empty() => @sorts = true
    else => return false
  }

  true
}

// Returns none if there's no name, or a bad one.
fn parse_names(words: [[u8]], component: Component) -> List<List<u8>>? {
  claim (result is not none) == rule_text.are_names(words, component)
  claim if result is some(names) {
    every name: List<u8> {
      names.has(name) == rule_text.has_name(words, name, component)
    }
  }

  if words.is_empty() { return none }

  var names = List<List<u8>>()
  for word in words {
    if word.any(byte => byte is '/' | '?' | '#' | '&' | '=' | ';') { return none }
    if has_false_separator(word) { return none }
    name = escapes.tidy(word, component) catch _ { return none }
    proof name_has_one_spelling(word, name, component)
    names.push(name)
  }

  names
}

// A comma or a no-break space looks as if it ends a word, but would be part of it.
fn has_false_separator(word: [u8]) -> Bool { word.has(',') or word.contains("\u{a0}") }

// Returns the rules for a host that's in normal form.
pub fn Rules.site(self, host: [u8]) -> Site {
  at = @listed.get(host) else return Site { host, everywhere: @everywhere, own: no_rules }
  Site { host: @sections[at].first_host, everywhere: @everywhere, own: @sections[at].rules }
}

pub fn Site.is_secure(self) -> Bool { @everywhere.is_secure or @own.is_secure }

pub fn Site.is_session(self, name: [u8]) -> Bool {
  claim result == @is_session_spec(name)

  @everywhere.sessions.has(name) or @own.sessions.has(name)
}

pub fn Site.is_index(self, segment: [u8]) -> Bool {
  claim result == @is_index_spec(segment)

  @everywhere.indexes.has(segment) or @own.indexes.has(segment)
}

pub fn Site.has_drops(self) -> Bool { not (@everywhere.drops.is_empty() and @own.drops.is_empty()) }

// Returns whether a name after `drop` matches this one. That alone doesn't say whether a parameter
// is dropped, which `is_dropped` in keys.stet decides.
pub fn Site.drop_matches(self, name: [u8]) -> Bool {
  claim result == @drop_matches_spec(name)

  @everywhere.drops.matches(name) or @own.drops.matches(name)
}

// Returns whether one of the names after `drop` is `*` alone.
pub fn Site.has_lone_star(self) -> Bool {
  claim result == @has_lone_star_spec()

  @everywhere.drops.has_lone_star() or @own.drops.has_lone_star()
}

pub fn Site.sorts(self) -> Bool { @everywhere.sorts or @own.sorts }

// The rest of this file is only for the proofs. A name that ends in `_spec` checks the function
// that has the rest of that name.

pub spec fn Site.is_session_spec(self, name: [u8]) -> Bool {
  @everywhere.sessions.has(name) or @own.sessions.has(name)
}

pub spec fn Site.is_index_spec(self, name: [u8]) -> Bool {
  @everywhere.indexes.has(name) or @own.indexes.has(name)
}

pub spec fn Site.drop_matches_spec(self, name: [u8]) -> Bool {
  @everywhere.drops.matches_spec(name) or @own.drops.matches_spec(name)
}

pub spec fn Site.has_lone_star_spec(self) -> Bool {
  @everywhere.drops.has("*") or @own.drops.has("*")
}

pub spec fn Site.has_no_rules(self) -> Bool {
  not (@is_secure() or @sorts() or @has_drops())
    and every name: List<u8> { not (@is_session_spec(name) or @is_index_spec(name)) }
}

pub spec fn Rules.lists_together(self, a: [u8], b: [u8]) -> Bool {
  @listed.has(a) and @listed.get(a) == @listed.get(b)
}

pub proof fn hosts_share_a_site(rules: Rules, a: [u8], b: [u8]) {
  claim (rules.site(a).host == rules.site(b).host) == (a == b or rules.lists_together(a, b))
  claim if a == b or rules.lists_together(a, b) { identical(rules.site(a), rules.site(b)) }
  claim if b == rules.site(a).host { a == b or rules.lists_together(a, b) }
}

// Whether every host has just the rules that the lines give it.
pub spec fn Rules.follows(self, lines: [Line]) -> Bool {
  (@sections.size == 0) == (rule_text.last_section(lines).size == 0) and every host: List<u8> {
    if authority.is_normal_host(host) { @follows_for(host, lines) }
  }
}

spec fn Rules.follows_for(self, host: [u8], lines: [Line]) -> Bool {
  section = rule_text.section_of(rfc.host(host), lines)
  is_in_last = rule_text.lists(rule_text.last_section(lines), rfc.host(host))
  (if @listed.get(host) is some(at) {
    section.size > 0
      and rfc.host(@sections[at].first_host) == rfc.web_host(section[0])
      and is_in_last == (at == @sections.size - 1)
  } else {
    section.size == 0 and not is_in_last
  })
    and every rule: Rule {
      @has(rule, host) == rule_text.applies(rule, rfc.host(host), lines)
    }
}

spec fn Rules.has(self, rule: Rule, host: [u8]) -> Bool {
  @everywhere.has(rule) or (@listed.get(host) is some(at) and @sections[at].rules.has(rule))
}

spec fn RuleSet.has(self, rule: Rule) -> Bool {
  match rule {
    :secure => @is_secure
    :sort => @sorts
    :session(name) => @sessions.has(name)
    :index(name) => @indexes.has(name)
    :drop(name) => @drops.has(name)
  }
}

// So the rules that a key is made with are just those that the text gives its host.
pub proof fn a_site_has_the_rules_in_the_text(
  rules: Rules,
  lines: [Line],
  host: List<u8>,
  name: List<u8>,
) {
  require rules.follows(lines), authority.is_normal_host(host)

  spec (site, meant) = (rules.site(host), rfc.host(host))
  spec section = rule_text.section_of(meant, lines)

  claim if section.size == 0 {
    site.host == host
  } else {
    rfc.host(site.host) == rfc.web_host(section[0])
  }

  claim site.is_secure() == rule_text.applies(:secure, meant, lines)
  claim site.sorts() == rule_text.applies(:sort, meant, lines)
  claim site.is_session_spec(name) == rule_text.applies(:session(name), meant, lines)
  claim site.is_index_spec(name) == rule_text.applies(:index(name), meant, lines)
  claim site.has_lone_star_spec() == rule_text.applies(:drop("*"), meant, lines)
  claim site.has_drops()
    == any dropped: List<u8> { rule_text.applies(:drop(dropped), meant, lines) }
  claim site.drop_matches_spec(name) == any dropped: List<u8> {
    rule_text.applies(:drop(dropped), meant, lines) and rule_text.matches(dropped, name)
  }

  prove rules.follows_for(host, lines)

  // A site's two sets hold all of its host's rules between them.
  prove every rule: Rule {
    (site.everywhere.has(rule) or site.own.has(rule)) == rule_text.applies(rule, meant, lines)
  }

  prove every dropped: List<u8> {
    (site.everywhere.drops.has(dropped) or site.own.drops.has(dropped))
      == rule_text.applies(:drop(dropped), meant, lines)
  }

  patterns.matches_what_it_has(site.everywhere.drops, name)
  patterns.matches_what_it_has(site.own.drops, name)
}
