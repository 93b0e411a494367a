// Says what a text of rules means, and which of its lines are bad. The claims hold the code to
// this. None of it is built, and it must never call the code, or one slip would change both.

import ./escapes { Component, is_tidy }
import ./rfc

// A blank line has an empty keyword. A lone CR is one with no LF after it.
pub spec data Line { keyword: [u8], words: [[u8]], has_lone_cr: Bool = false }

pub spec fn lines(text: [u8]) -> [Line] {
  after_mark(text).line_list().map(written => line(written))
}

// One byte order mark at the very start is no part of a line.
pub spec fn after_mark(text: [u8]) -> [u8] {
  if text.starts_with([0xef, 0xbb, 0xbf]) { text[3..] } else { text }
}

pub spec fn line(written: [u8]) -> Line {
  words = written.split_where(byte => byte is ' ' | '\t').filter(word => word.size > 0)
  has_lone_cr = written.has('\r')
  if words.size == 0 { return Line { keyword: [], words: [], has_lone_cr } }
  Line { keyword: words[0], words: words[1..], has_lone_cr }
}

// Which lines are bad.

// The number of the first bad line, counting from 1.
pub spec fn first_bad(all: [Line]) -> Int? {
  last = all.last() else return none
  earlier = all[..all.size - 1]
  if first_bad(earlier) is some(number) { return number }
  if is_good(last, earlier) { none } else { all.size }
}

pub spec fn is_good(next: Line, earlier: [Line]) -> Bool {
  if next.has_lone_cr { return false }
  if next.keyword.size == 0 or next.keyword.starts_with("#") { return true }
  if next.keyword == "site" { are_new_hosts(next.words, earlier) } else { is_rule(next) }
}

pub spec fn is_rule(next: Line) -> Bool {
  match next.keyword {
    "secure" | "sort" => next.words.size == 0
    "session" | "index" => are_names(next.words, :path)
    "drop" => are_names(next.words, :query)
    else => false
  }
}

pub spec fn are_names(words: [[u8]], component: Component) -> Bool {
  words.size > 0 and every word in words { is_name(word, component) }
}

pub spec fn is_name(word: [u8], component: Component) -> Bool {
  rfc.is_readable(word, component)
    and not has_false_separator(word)
    and every byte in word { byte is not '/' | '?' | '#' | '&' | '=' | ';' }
}

// A comma or a no-break space.
spec fn has_false_separator(word: [u8]) -> Bool { word.has(',') or word.contains([0xc2, 0xa0]) }

pub spec fn are_new_hosts(words: [[u8]], earlier: [Line]) -> Bool {
  words.size > 0 and every at in 0..words.size {
    is_host(words[at])
      and not lists(words[..at], rfc.web_host(words[at]))
      and section_of(rfc.web_host(words[at]), earlier).size == 0
  }
}

pub spec fn is_host(word: [u8]) -> Bool {
  if word is "site" | "secure" | "session" | "index" | "drop" | "sort" { return false }
  if word.has('*') or has_false_separator(word) { return false }
  host = rfc.web_host(word)
  rfc.is_readable_host(word) and not rfc.is_empty_host(host) and not rfc.is_unclear_host(host)
}

// What the lines of an accepted text mean. A section is known by the words of its `site` line.

pub spec fn lists(section: [[u8]], host: rfc.Host) -> Bool {
  any word in section { rfc.web_host(word) == host }
}

// This is empty if no section lists the host.
pub spec fn section_of(host: rfc.Host, all: [Line]) -> [[u8]] {
  last = all.last() else return []
  if last.keyword == "site" and lists(last.words, host) { return last.words }
  section_of(host, all[..all.size - 1])
}

// This is empty before the first section.
pub spec fn last_section(all: [Line]) -> [[u8]] {
  last = all.last() else return []
  if last.keyword == "site" { last.words } else { last_section(all[..all.size - 1]) }
}

// A name is in normal form, and one that's dropped still has any final `*`.
pub type Rule = secure | sort | session(List<u8>) | index(List<u8>) | drop(List<u8>)

pub spec fn applies(rule: Rule, host: rfc.Host, all: [Line]) -> Bool {
  last = all.last() else return false
  earlier = all[..all.size - 1]
  section = last_section(earlier)
  applies(rule, host, earlier) or (says(last, rule) and (section.size == 0 or lists(section, host)))
}

pub spec fn says(next: Line, rule: Rule) -> Bool {
  match rule {
    :secure => next.keyword == "secure"
    :sort => next.keyword == "sort"
    :session(name) => next.keyword == "session" and has_name(next.words, name, :path)
    :index(name) => next.keyword == "index" and has_name(next.words, name, :path)
    :drop(name) => next.keyword == "drop" and has_name(next.words, name, :query)
  }
}

pub spec fn has_name(words: [[u8]], name: [u8], component: Component) -> Bool {
  any word in words { is_tidied(word, name, component) }
}

pub spec fn is_tidied(word: [u8], name: [u8], component: Component) -> Bool {
  opaque

  is_tidy(name, component) and rfc.meaning(name, component) == rfc.meaning(word, component)
}

pub spec fn matches(dropped: [u8], name: [u8]) -> Bool {
  if dropped.ends_with("*") {
    name.starts_with(dropped[..dropped.size - 1])
  } else {
    name == dropped
  }
}
