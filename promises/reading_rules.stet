part of links

// What a caller can rely on when a text of rules is read, beyond the claims of `parse_rules`.

// So no rule that an editor shows on a line of its own is read as part of a comment.
pub proof fn rules_with_a_lone_cr_are_refused(text: [u8], at: Size) {
  require text.get(at) == '\r' and text.get(at + 1) != '\n'

  claim parse_rules(text) fails _

  site_rules.a_lone_cr_makes_a_bad_line(text, at)
}
