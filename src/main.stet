// striplog [FILE] [--length MM | --order FILE] [--kerf MM] [--skip-repeats]
import cli
import io
import system
import ./depths { Depth, Length }
import ./logs { Repeats, StripLog }
import ./orders { Request }
import ./plans
import ./problems { Problem }
import ./reports
import ./specimens

// Lists the layers, gaps and fractures in a borehole's strip log, and proposes specimens to cut.
data Options {
  file: cli.FileOrDash?,  // the log, or standard input if there's none
  length: Length?,        // propose specimens this many millimeters long
  order: cli.File?,       // propose specimens for each request in this CSV file
  kerf: Depth = 0,        // leave this many millimeters between specimens, for the saw
  skip_repeats: Bool,     // skip a page's first row if it repeats the last row of the page before
}
  where length is none or order is none, "--order can't be used with --length",
    length is not none or order is not none or kerf == 0, "--kerf needs --length or --order"

Options is cli.Cli {
  file as "FILE",
  length as "-l --length MM",
  order as "--order FILE",
  kerf as "-k --kerf MM",
  skip_repeats as "--skip-repeats"
}

fn Options.repeats(self) -> Repeats {
  if not @skip_repeats { return :refuse }
  if @length is none and @order is none { :skip_for_listing } else { :skip_for_cutting }
}

const bad_log: u8 = 1
const unreadable_file: u8 = 2
const bad_order: u8 = 2
const lost_output: u8 = 3

fn decode(input: [u8]) -> Str {
  input.utf8() else {
    index = input.split('\n').list().find_where(line => line.utf8() is none)
      else panic("text whose lines are all UTF-8 is UTF-8")
    fail problems.at(index + 1, "this line isn't UTF-8")
  }
}

fn describe(problem: Problem) -> LogLine {
  "line {problem.line}: {system.unquoted_line(problem.message)}"
}

fn warn_if_short(order: cli.File, request: Request, found: Size, log: StripLog) {
  if not plans.is_short(request, found) { return }
  var message = "found {found.with_noun("specimen")}"
  if request.count is some(count) { message += " of the {count.with_commas()} wanted" }
  if request.rock is some(rock) and not log.has_rock(rock) {
    message += ", as the log has no such rock: {rock}"
  }

  Log.line("striplog: warning: {order}: {describe(problems.at(request.line, message))}")
}

fn main() -> u8 {
  options = cli.read<Options>("striplog") catch e { return cli.report(e) }
  var requests = List<Request>()
  if options.order is some(order) {
    requests = orders.parse(io.reader(order.path()).read_all()) catch e {
      return match e {
        io.Error(error) => io.report(unreadable_file, "striplog: {error}")
        Problem(problem) => io.report(bad_order, "striplog: {order}: {describe(problem)}")
        orders.NoRequest(_) => io.report(bad_order, "striplog: {order}: the order has no request")
      }
    }
  }

  input = io.reader_or_stdin(options.file?.path()).read_all() catch e {
    return io.report(unreadable_file, "striplog: {e}")
  }

  log = logs.read(decode(input), options.repeats()) catch problem {
    return io.report(bad_log, "striplog: {describe(problem)}")
  }

  for link in log.links {
    if link.is_doubtful {
      Log.line(
        "striplog: warning: line {link.description.line}: this description may belong to another layer, so begin it with a depth, such as @12.35"
      )
    }
  }

  var report = reports.listing(log)
  if options.length is some(length) {
    plan = specimens.propose(log.core, length, options.kerf)
    report += "\n{reports.length_plan(plan, length, options.kerf)}"
  } else if options.order is some(order) {
    plan = plans.cut_order(log.core, requests, options.kerf)
    for at, request in requests { warn_if_short(order, request, plan[at].size, log) }
    report += "\n{reports.order_plan(requests, plan, options.kerf)}"
  }

  io.with_stdout(print => print(report)) catch e {
    return io.report(lost_output, "striplog: the output is incomplete: {e}")
  }

  0
}
