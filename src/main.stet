// striplog [FILE] [--length MM] [--kerf MM]
import cli
import io
import system
import ./depths { Depth, Length }
import ./logs
import ./problems { Problem }
import ./reports

// Lists the layers, gaps and fractures in a borehole's strip log, and proposes specimens to cut.
data Options {
  file: cli.FileOrDash?,  // the log, or standard input if there's none
  length: Length?,        // propose specimens this many millimeters long
  kerf: Depth = 0,        // leave this many millimeters between specimens, for the saw
} where length is not none or kerf == 0, "--kerf needs --length"

Options is cli.Cli {
  file as "FILE", length as "-l --length MM", kerf as "-k --kerf MM"
}

const bad_log: u8 = 1
const unreadable_file: u8 = 2
const lost_output: u8 = 3

fn decode(input: [u8]) -> Str {
  input.utf8() else {
    index = input.split('\n').list().find_where(line => line.utf8() is none)
      else panic("text whose lines are all UTF-8 is UTF-8")
    fail problems.at(index + 1, "this line isn't UTF-8")
  }
}

fn describe(problem: Problem) -> LogLine {
  "line {problem.line}: {system.unquoted_line(problem.message)}"
}

fn main() -> u8 {
  options = cli.read<Options>("striplog") catch e { return cli.report(e) }
  input = io.reader_or_stdin(options.file?.path()).read_all() catch e {
    return io.report(unreadable_file, "striplog: {e}")
  }

  log = logs.read(decode(input)) catch problem {
    return io.report(bad_log, "striplog: {describe(problem)}")
  }

  for link in log.links {
    if link.is_doubtful {
      Log.line(
        "striplog: warning: line {link.description.line}: this description may belong to another layer, so begin it with a depth, such as @12.35"
      )
    }
  }

  var report = reports.listing(log)
  if options.length is some(length) {
    report += "\n{reports.cutting_plan(log, length, options.kerf)}"
  }

  io.with_stdout(print => print(report)) catch e {
    return io.report(lost_output, "striplog: the output is incomplete: {e}")
  }

  0
}
