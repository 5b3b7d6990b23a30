// What the readers of both formats share: they count lines, and refuse damaged ones, alike.

pub data InvalidLine { line: Int, message: LogLine }
pub data NoTriangles {}

pub table Damage | message: LogLine {
  zero_byte      | "the line has a zero byte, so the file is damaged or isn't plain text"
  lone_cr        | "a line has to end with LF or CR LF, and not with CR alone"
}

// `number` is that of the line that's being read, counting from 1.
pub type LineCounter { pub readonly number: Int = 0 }

pub fn LineCounter.new() -> LineCounter { LineCounter {} }

// A crash can leave zeros where lines used to be, so no part of a line may have one.
pub fn LineCounter.begin(edit self, line: [u8]) {
  @number += 1
  if line.has(0) { fail @invalid(Damage.zero_byte.message) }
}

// If a file's lines end with CR alone, they all arrive as one. So a reader passes this the part of
// a line that it might skip, where the lines that follow could hide.
pub fn LineCounter.refuse_lone_cr(self, text: [u8]) {
  if text.trim_end().has('\r') { fail @invalid(Damage.lone_cr.message) }
}

pub fn LineCounter.invalid(self, take message: LogLine) -> InvalidLine {
  InvalidLine { line: @number, message }
}
