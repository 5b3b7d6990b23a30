// Matches the NAMEs of `--stacked` or `--only` against the names of an OBJ file's faces.
import system

pub type PatternOption = stacked | only

// An option's pattern that matches no face, which is probably a slip.
pub data UnmatchedPattern { option: PatternOption, pattern: Text }

data Pattern { bytes: List<u8>, has_matched: Bool = false }

// The NAMEs that one option was given.
pub type Patterns {
  option: PatternOption,
  patterns: List<Pattern>,
  pub readonly is_matching: Bool = false,  // whether any matches the names that were tried last
}

pub fn Patterns.new(option: PatternOption, given: [Text]) -> Patterns {
  Patterns { option, patterns: given.map(text => Pattern { bytes: system.raw_name_bytes(text) }) }
}

// Takes all of one face's names. It goes on after a match, to record each pattern that has one.
pub fn Patterns.try_names(edit self, names: [[u8]]) {
  @is_matching = false
  for name in names {
    for edit pattern in @patterns {
      if not matches(pattern.bytes, name) { continue }
      pattern.has_matched = true
      @is_matching = true
    }
  }
}

pub fn Patterns.refuse_unmatched(self) {
  if @patterns.first_where(pattern => not pattern.has_matched) is some(unmatched) {
    fail UnmatchedPattern { option: @option, pattern: system.decode_file_name(unmatched.bytes) }
  }
}

// A final `*` matches any ending. Nothing matches an empty name.
fn matches(pattern: [u8], name: [u8]) -> Bool {
  if name.is_empty() { return false }
  if pattern.strip_suffix("*") is some(start) { name.starts_with(start) } else { name == pattern }
}
