// Helpers with which the tests write their layouts.
import ./layout { Layout }

pub fn parse(text: [u8]) -> Layout {
  var reader = layout.Reader.new()
  for line in text.split('\n') { reader.add_line(line) }
  reader.finish()
}
