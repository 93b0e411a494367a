// Why an address or a link was refused. C numbers these by position, so a new one goes last.
pub table Problem | message: Str {
  no_scheme       | "the address has no scheme"
  bad_escape      | "a % isn't followed by two hex digits"
  bad_character   | "there's a control character, or a character that can't be in that part"
  bad_address     | "the host in brackets isn't an IP address"
  bad_port        | "the port isn't a number from 0 to 65535"
  no_host         | "the address has no host"
  unclear_address | "the host ends in a number but isn't a plain IPv4 address"
}
