// Helpers with which the tests write their layouts.
import ./layout { Layout }

pub fn parse(text: [u8]) -> Layout {
  var reader = layout.Reader.new()
  for line in text.split('\n') { reader.add_line(line) }
  reader.finish()
}

// A layout on sheets of 64 units. The first of these triangles is on line 2.
pub fn with_triangles(triangles: [Str]) -> Layout {
  parse("sheet 64\n" + triangles.map(triangle => "triangle {triangle}\n").join(""))
}
