// A set of names, in which a final `*` matches any ending.

import ./proofs/list_size { max_list_size }
import ./rule_text

pub type Patterns {
  whole: Set<List<u8>>,
  // What comes before each final `*`. A name is looked up once for each of their sizes, so a long
  // query is still quick under thousands of them.
  prefixes: Set<List<u8>>,
  prefix_sizes: Set<Size>,
}
  claim every name in @whole { not name.ends_with("*") }
  // A prefix has room for its `*` again, so a proof can name the pattern that it came from.
  claim every prefix in @prefixes {
    @prefix_sizes.has(prefix.size) and prefix.size < max_list_size
  }

pub fn Patterns.new() -> Patterns {
  Patterns { whole: Set(), prefixes: Set(), prefix_sizes: Set() }
}

pub fn Patterns.extend(edit self, patterns: [List<u8>]) {
  claim every other: List<u8> {
    @has(other) == ((old self).has(other) or patterns.has(other))
  }

  for pattern in patterns { @add(pattern) }
}

fn Patterns.add(edit self, pattern: [u8]) {
  claim every other: List<u8> { @has(other) == ((old self).has(other) or other == pattern) }

  if pattern.strip_suffix("*") is some(prefix) {
    @prefixes.add(prefix)
    @prefix_sizes.add(prefix.size)
  } else {
    @whole.add(pattern)
  }
}

pub fn Patterns.is_empty(self) -> Bool { @whole.is_empty() and @prefixes.is_empty() }

pub fn Patterns.matches(self, name: [u8]) -> Bool {
  claim result == @matches_spec(name)

  @whole.has(name) or @prefix_sizes.any(size => size <= name.size and @prefixes.has(name[..size]))
}

// Returns whether one of the patterns is `*` alone.
pub fn Patterns.has_lone_star(self) -> Bool {
  claim result == @has("*")

  @prefixes.has("".bytes)
}

// The rest of this file is only for the proofs. A name that ends in `_spec` checks the function
// that has the rest of that name.

pub spec fn Patterns.matches_spec(self, name: [u8]) -> Bool {
  @whole.has(name) or any prefix in @prefixes { name.starts_with(prefix) }
}

// Whether this very pattern was added, with any final `*`.
pub spec fn Patterns.has(self, pattern: [u8]) -> Bool {
  if pattern.ends_with("*") {
    @prefixes.has(pattern[..pattern.size - 1])
  } else {
    @whole.has(pattern)
  }
}

pub proof fn matches_what_it_has(patterns: Patterns, name: List<u8>) {
  require name.size <= max_list_size

  claim patterns.matches_spec(name)
    == any pattern: List<u8> { patterns.has(pattern) and rule_text.matches(pattern, name) }
  claim patterns.is_empty() == every pattern: List<u8> { not patterns.has(pattern) }

  prove every prefix in patterns.prefixes {
    patterns.has(prefix + "*") and rule_text.matches(prefix + "*", name) == name.starts_with(prefix)
  }
}
