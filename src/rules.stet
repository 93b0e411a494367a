// Reads a text of rules, which say what else makes two URLs one page on a site.

import ./authority

// A text of rules that was accepted.
pub type Rules {
  // The rules before the first section. They aren't copied into each one, since both may be many.
  everywhere: RuleSet = RuleSet {},
  sections: List<Section> = [],
  // For each host that's listed, the position of its section.
  listed: Map<List<u8>, Int> = Map(),
}

// Why a text of rules was refused. Lines are counted from 1.
pub data BadLine { number: Int }

type Section { first_host: List<u8>, rules: RuleSet = RuleSet {} }

// What the rules in one part of the text add up to.
type RuleSet { is_secure: Bool = false }

// The rules that apply to one host, and the host that its keys have.
pub type Site { pub readonly host: [u8], everywhere: read RuleSet, own: read RuleSet }

const no_rules = RuleSet {}

pub fn parse(text: [u8]) -> Rules fails BadLine {
  var rules = Rules {}
  for at, line in text.lines() {
    words = line.split_where(byte => byte is ' ' | '\t').filter(word => not word.is_empty())
    if words.is_empty() or words[0].starts_with("#") { continue }
    if not rules.add(words[0], words[1..]) { fail BadLine { number: at + 1 } }
  }

  rules
}

// Adds one line's rule, or returns false if the line is bad.
fn Rules.add(edit self, keyword: [u8], words: [[u8]]) -> Bool {
  if keyword == "site" { return @add_section(words) }
  if @sections.is_empty() { return @everywhere.add(keyword, words) }
  @sections[@sections.size - 1].rules.add(keyword, words)
}

fn Rules.add_section(edit self, words: [[u8]]) -> Bool {
  for at, word in words {
    host = authority.parse_host(word) catch _ { return false }
    if @listed.has(host) { return false }
    if at == 0 { @sections.push(Section { first_host: host }) }
    @listed[host] = @sections.size - 1
  }

  not words.is_empty()
}

fn RuleSet.add(edit self, keyword: [u8], words: [[u8]]) -> Bool {
  if keyword != "secure" or not words.is_empty() { return false }
  @is_secure = true
  true
}

// Returns the rules for a host that's in normal form.
pub fn Rules.site(self, host: [u8]) -> Site {
  at = @listed.get(host) else return Site { host, everywhere: @everywhere, own: no_rules }
  Site { host: @sections[at].first_host, everywhere: @everywhere, own: @sections[at].rules }
}

pub fn Site.is_secure(self) -> Bool { @everywhere.is_secure or @own.is_secure }
