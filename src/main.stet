// The command: it reads a layout, checks it, and prints what it found.
import cli
import io
import ./check
import ./crowding
import ./geometry { Length }
import ./layout { Layout }
import ./native
import ./obj
import ./patterns
import ./reading
import ./report
import ./selection

const exit_clean: u8 = 0
const exit_faults: u8 = 1
const exit_bad_input: u8 = 2
const exit_lost_output: u8 = 3

// Checks how a model's triangles are laid out on its textures.
data Options {
  file: cli.FileOrDash?,  // the layout, or standard input if it's left out
  resolution: Length?,    // pixels along a sheet's side, if not one for each unit, or 4096 for OBJ
  halvings: Size = 4,     // how many times to halve the resolution
  obj: Bool,              // read OBJ, even if the file's name doesn't end in .obj
  round: Bool,            // round an OBJ file's positions to the nearest ten-millionth
  // mark the faces of this OBJ object or group as stacked; a final * matches any ending
  stacked: List<Text>,
  // report only on islands with a face in this OBJ object or group; a final * matches any ending
  only: List<Text>,
}
  where is_obj(file, obj) or not round, "--round needs OBJ input",
    is_obj(file, obj) or stacked.is_empty(), "--stacked needs OBJ input",
    is_obj(file, obj) or only.is_empty(), "--only needs OBJ input"

Options is cli.Cli {
  file as "FILE",
  resolution as "--resolution PIXELS",
  halvings as "--halvings N",
  stacked as "--stacked NAME",
  only as "--only NAME"
}

fn is_obj(file: cli.FileOrDash?, is_forced: Bool) -> Bool {
  is_forced or (file is some(named) and named.text().lower_ascii().ends_with(".obj"))
}

fn read_layout(options: Options) -> Layout {
  // Neither a failed read nor a refused line is passed over.
  claim if succeeds {
    io.Reader.each_line returned _
      and native.Reader.add_line never failed
      and obj.Reader.add_line never failed
  }

  claim before obj.Reader.new(may_round, _, _) { may_round == options.round }

  path = if options.file is some(named) { named.path() } else { none }
  input = io.reader_or_stdin(path)
  if is_obj(options.file, options.obj) {
    var reader = obj.Reader.new(options.round, options.stacked, options.only)
    input.each_line(line => reader.add_line(line))
    reader.finish()
  } else {
    var reader = native.Reader.new()
    input.each_line(line => reader.add_line(line))
    reader.finish()
  }
}

fn main() -> u8 {
  // What's checked is a layout that was read in full.
  claim before check.check(checked, _) { last read_layout returned input and input == checked }

  // Its positions are only rounded if that was asked for.
  claim before read_layout(used) {
    last cli.read<Options> returned asked and asked.round == used.round
  }

  // It has a triangle, so an export that died before its first one is never called clean.
  claim before check.check(checked, _) { not checked.faces.is_empty() }

  // It's checked at the resolutions that were asked for.
  claim before check.check(checked, used) {
    last cli.read<Options> returned asked
      and used == crowding.resolutions(
        asked.resolution else (if checked.format is :obj { 4096 } else { checked.sheet_side }),
        asked.halvings,
      )
  }

  // What's reported is all that the check found, or what `--only` keeps of that. The faults that
  // are reported and left out add up to the check's total.
  claim before selection.narrow(given, faces) {
    last check.check returned found
      and found == given
      and last read_layout returned input
      and faces == input.faces
  }

  claim before report.each_line(_, shown, left_out, _) {
    last check.check returned found
      and shown.fault_count() + left_out == found.fault_count()
      and last cli.read<Options> returned asked
      and if asked.only.is_empty() {
        shown == found
      } else {
        last selection.narrow returned kept and shown == kept
      }
  }

  // The exit code gives the check's verdict, on just the chosen islands if `--only` was given.
  // `--help`, which checks nothing, is a failed `cli.read`.
  claim if result == exit_clean or result == exit_faults {
    cli.read failed _
      or (last cli.read<Options> returned asked
        and if asked.only.is_empty() {
          last check.check returned found and (found.fault_count() == 0) == (result == exit_clean)
        } else {
          last selection.narrow returned kept
            and (kept.fault_count() == 0) == (result == exit_clean)
        })
  }

  options = cli.read<Options>("uvcheck") catch e { return cli.report(e) }
  input = read_layout(options) catch e {
    return match e {
      reading.InvalidLine(invalid) =>
        io.report(exit_bad_input, "uvcheck: line {invalid.line}: {invalid.message}")
      reading.NoTriangles(_) => io.report(exit_bad_input, "uvcheck: the layout has no triangles")
      patterns.UnmatchedPattern(unmatched) => io.report(
        exit_bad_input,
        "uvcheck: --{unmatched.option.name} {unmatched.pattern} matches no face",
      )
      io.Error(reason) => io.report(exit_bad_input, "uvcheck: {reason}")
    }
  }

  resolutions =
    crowding.resolutions(options.resolution else input.default_resolution(), options.halvings)
  found = check.check(input, resolutions)
  total = found.fault_count()
  shown = if options.only.is_empty() { found } else { selection.narrow(found, input.faces) }
  left_out = total - shown.fault_count()
  io.with_stdout(add => report.each_line(input, shown, left_out, line => add("{line}\n"))) catch e {
    return io.report(exit_lost_output, "uvcheck: the report is incomplete: {e}")
  }

  if shown.fault_count() == 0 { exit_clean } else { exit_faults }
}
