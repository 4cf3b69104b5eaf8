// Runs the real main on a simulated machine, for tests.
import server/scenarios { CommandResult, run_command, write_file }
import ./main as command

pub const short_log = """
  Depth | Rock | Fractures | Missing | Description
  1.0   | SST  |           |         |
        | SST  |           |         |
        | SST  |     /     |         |
        |      |           |    X    |
  1.4   | SHL  |           |         |
  """

pub const short_listing = """
  Layers and gaps
  Top (m)  Bottom (m)  Length (mm)  Material        Description
    1.000       1.300          300  SST
    1.300       1.400          100  (missing core)
    1.400       1.500          100  SHL

  Fractures
  Top (m)  Bottom (m)  Length (mm)
    1.200       1.300          100

  """

// The machine has `short_log` in a file named "log".
pub fn with_tool(scene: fn()) {
  scenarios.run(command.main, autostart: false, files: [("log", short_log)], scene)
}

pub const order_heading = "Test,Length,Count,Rock,From,To\n"

// Saves the requests below an order's heading, as order.csv.
pub fn write_order(requests: Str) { write_file("order.csv", "{order_heading}{requests}") }

// Expects this report, exit code 0, and a warning for each of the doubtful lines and no others. Any
// `requests` are cut as an order.
pub fn expect_report(
  log: Str,
  report: Str,
  doubtful_lines: [Int],
  arguments: Str = "",
  requests: Str = "",
) {
  advice = "this description may belong to another layer, so begin it with a depth, such as @12.35"
  warnings = doubtful_lines.map(line => "striplog: warning: line {line}: {advice}\n").join("")
  with_tool(() => {
    if not requests.is_empty() { write_order(requests) }
    order = if requests.is_empty() { "" } else { "--order order.csv" }
    expect run_command("{arguments} {order}", input: log)
      == CommandResult { stdout: report, stderr: warnings }
  })
}

// Expects the log's usual listing and then these tables, with these warnings and exit code 0.
pub fn expect_order(log: Str, order: Str, kerf: Int, tables: Str, warnings: [Str] = []) {
  with_tool(() => {
    write_file("order.csv", order)
    listing = run_command("", input: log).stdout
    expect run_command("--order order.csv --kerf {kerf}", input: log) == CommandResult {
      stdout: "{listing}\n{tables}\n",
      stderr: warnings.map(warning => "striplog: warning: order.csv: {warning}\n").join(""),
    }
  })
}

pub fn expect_refusal(log: Str, arguments: Str, reason: Str) {
  with_tool(() => {
    expect run_command(arguments, input: log)
      == CommandResult { exit_code: 1, stderr: "striplog: {reason}\n" }
  })
}
