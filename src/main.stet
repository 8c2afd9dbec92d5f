// escape [PLAN] [--summary] [--metres] [--svg FILE]
//
// Exits with 0 if the plan passes, 1 if it fails, 2 if it can't be checked, and 3 if output was
// lost.
import cli
import file_changes
import io
import system
import ./inspections { Inspection }
import ./mistakes { Mistake }
import ./notations { Notation }
import ./picture
import ./plans { Plan }
import ./report

// Checks the walking distance to an exit from all over a floor plan, and again with each exit
// closed.
data Options {
  plan: cli.File?,
  svg: cli.File?,  // draw the longest walks in this file
  summary: Bool,   // print only the tables of results
  metres: Bool,    // give lengths in metres, for a plan whose unit is mm or cm
  // refuse a larger grid, which is usually a mistake in the spacing
  max_points: PointCount = 25_000_000,
}

type PointCount = Int where it >= 1

Options is cli.Cli {
  plan as "PLAN", svg as "--svg FILE", summary as "-s --summary", max_points as "--max-points N"
}

fn inspect(options: Options) -> (Inspection, Notation) {
  plan = read_plan(options.plan?.path())
  notation = Notation(plan.unit, in_metres: options.metres)
  if options.svg is some(svg) and not may_overwrite(svg.path()) {
    fail Mistake { line: none, message: "the picture would overwrite a file that isn't a picture" }
  }

  (Inspection(plan, options.max_points, is_drawn: options.svg is not none), notation)
}

const picture_mark = "<svg"

// The picture replaces a file only if that's empty, or begins as a picture does.
fn may_overwrite(path: Path) -> Bool {
  stat = io.stat(path) else return true
  if stat.kind is not :file or stat.size == 0 { return true }

  io.open(path).read_exact(0, picture_mark.size) is some(start) and start == picture_mark.bytes
}

fn read_plan(path: Path?) -> Plan {
  bytes = io.reader_or_stdin(path).read_all()
  plans.read(bytes.utf8() else fail Mistake { line: none, message: "the plan isn't UTF-8 text" })
}

fn save_picture(inspection: Inspection, notation: Notation, path: Path) {
  file_changes.save_by_writer(path, (edit file) => {
    file = picture.write(inspection, notation, file.take(), (edit out, piece) => out.add(piece))

    // Another program may have written the file since `inspect` looked. It isn't replaced yet.
    if not may_overwrite(path) { fail io.error(path, :changed) }
  }) catch io.Error { reason: :invalid | :not_file, .. } {
    // A Writer can't write to a pipe, or to a device such as /dev/null.
    io.save_or_print(path, add => add(picture.draw(inspection, notation)))
  }
}

fn publish(inspection: Inspection, notation: Notation, options: Options) {
  // The picture comes first, so that it's saved even if the report is piped to `head`.
  if options.svg is some(svg) { save_picture(inspection, notation, svg.path()) }

  io.with_stdout(print => report.write(inspection, notation, options.summary, print))
}

fn complain(exit_code: u8, message: Str) -> u8 {
  io.report(exit_code, "escape: {system.unquoted_line(message)}")
}

fn main() -> u8 {
  // Once a plan has been inspected, it exits with 0 only if that's safe, and 1 only if it isn't.
  claim every inspect returned inspected {
    result == 3 or result == if inspected.0.is_safe() { 0 } else { 1 }
  }

  // It never exits with 0 for a plan that couldn't be checked, or whose report was lost.
  claim if inspect failed _ { result == 2 }
  claim if publish failed _ { result == 3 }

  // It can't skip the report, or say that one was lost when it wasn't.
  claim after inspect(_) returned _ { publish called }
  claim if publish returned _ { result != 3 }

  options = cli.read<Options>("escape") catch e { return cli.report(e) }
  (inspection, notation) = inspect(options) catch e {
    return match e {
      Mistake { line: some(line), message } => complain(2, "line {line}: {message}")
      Mistake { line: none, message } => complain(2, message)
      io.Error(error) => complain(2, "{error}")
    }
  }

  publish(inspection, notation, options) catch e { return complain(3, "output was lost: {e}") }
  if inspection.passes() { 0 } else { 1 }
}
