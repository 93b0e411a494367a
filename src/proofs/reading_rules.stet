part of rules

// What one line does to the rules, and why they then still follow the text.

spec fn Rules.adds_rule(self, before: Rules, line: Line) -> Bool {
  identical(@listed, before.listed)
    and @sections.size == before.sections.size
    and (every at, section in @sections { section.first_host == before.sections[at].first_host })
    and every host: List<u8> {
      is_reached = @sections.size == 0 or @listed.get(host) == @sections.size - 1
      every rule: Rule {
        @has(rule, host) == (before.has(rule, host) or (is_reached and rule_text.says(line, rule)))
      }
    }
}

spec fn Rules.adds_section(self, before: Rules, words: [[u8]]) -> Bool {
  last = before.sections.size
  identical(@everywhere, before.everywhere)
    and @sections.size == last + 1
    and identical(@sections[..last], before.sections)
    and words.size > 0
    and rfc.host(@sections[last].first_host) == rfc.web_host(words[0])
    and (every rule: Rule { not @sections[last].rules.has(rule) })
    and every host: List<u8> {
      is_new = authority.is_normal_host(host) and rule_text.lists(words, rfc.host(host))
      if is_new {
        @listed.get(host) == last and not before.listed.has(host)
      } else {
        @listed.get(host) == before.listed.get(host)
      }
    }
}

proof fn follows_one_more(before: Rules, after: Rules, earlier: [Line], line: Line) {
  require before.follows(earlier)
  require if line.keyword == "site" {
    after.adds_section(before, line.words)
  } else {
    after.adds_rule(before, line)
  }

  claim after.follows(earlier + [line])
}

proof fn first_bad_stays(lines: [Line], count: Int) {
  require 0 <= count <= lines.size
  decreases lines.size

  claim if rule_text.first_bad(lines[..count]) is some(number) {
    rule_text.first_bad(lines) == number
  }

  if count < lines.size { first_bad_stays(lines[..lines.size - 1], count) }
}

pub proof fn a_lone_cr_makes_a_bad_line(text: [u8], at: Int) {
  require text.get(at) == '\r' and text.get(at + 1) != '\n'

  claim rule_text.first_bad(rule_text.lines(text)) is not none

  rest = rule_text.after_mark(text)
  lone_cr_stays_in_its_line(rest, at - (text.size - rest.size))
  good_lines_have_no_cr(rule_text.lines(text))
}

proof fn lone_cr_stays_in_its_line(text: [u8], at: Int) {
  require text.get(at) == '\r' and text.get(at + 1) != '\n'
  decreases text.size

  claim any line in text.line_list() { line.has('\r') }

  end = text.find_or_end('\n')
  if end < at { lone_cr_stays_in_its_line(text[end + 1..], at - end - 1) }
}

proof fn good_lines_have_no_cr(lines: [Line]) {
  decreases lines.size

  claim if rule_text.first_bad(lines) is none {
    every line in lines { not line.has_lone_cr }
  }

  if lines.size > 0 { good_lines_have_no_cr(lines[..lines.size - 1]) }
}

proof fn one_more_host(words: [[u8]], at: Int, earlier: [Line]) {
  require 0 <= at < words.size, at == 0 or rule_text.are_new_hosts(words[..at], earlier)

  claim rule_text.are_new_hosts(words[..at + 1], earlier)
    == (rule_text.is_host(words[at])
      and not rule_text.lists(words[..at], rfc.web_host(words[at]))
      and rule_text.section_of(rfc.web_host(words[at]), earlier).size == 0)
}

proof fn name_has_one_spelling(word: [u8], name: [u8], component: Component) {
  require rule_text.is_tidied(word, name, component)

  claim every other: List<u8> {
    rule_text.is_tidied(word, other, component) == (other == name)
  } by {
    if escapes.is_tidy(other, component) { escapes.has_one_spelling(other, name, component) }
  }
}
