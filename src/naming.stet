// Follows an OBJ file's `o` and `g` lines, to know what each face is called.
import ./layout { Name }

// Faces come in runs, which have the same names because no `o` or `g` line parts them.
pub type Naming {
  object: List<u8> = [],                   // the whole name on the latest `o` line
  groups: List<List<u8>>? = none,          // the words of the latest `g` line since then
  shown: List<Name> = [],                  // what the report calls each run
  pub readonly has_changed: Bool = false,  // whether the next face begins a run
}

pub fn Naming.new() -> Naming { Naming {} }

pub fn Naming.set_object(edit self, words: [[u8]]) {
  @object = words.join(" ")
  @groups = none
  @has_changed = true
}

pub fn Naming.set_groups(edit self, words: [[u8]]) {
  @groups = words.map(word => copy word)
  @has_changed = true
}

// The faces from this line on are shown by the words of the latest `o` or `g` line.
pub fn Naming.begin_run(edit self, first_line: Int) {
  bytes = if @groups is some(groups) { groups.join(" ") } else { copy @object }
  @shown.push(Name { first_line, bytes })
  @has_changed = false
}

// All that a pattern can match the latest run by: its object, its shown name and its groups.
pub fn Naming.names_to_match(self) -> List<[u8]> {
  var names: List<[u8]> = [@object]
  if @shown.last() is some(name) { names.push(name.bytes) }
  if @groups is some(groups) {
    for group in groups { names.push(group) }
  }

  // This is only for speed. The shown name usually repeats the object or the only group, and each
  // name is tried against every pattern, of which there may be thousands.
  names.dedup()
  names
}

pub fn Naming.finish(take self) -> List<Name> { take @shown }
