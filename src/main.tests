// These tests run the real main on a simulated machine.
import server/scenarios { CommandResult, run_command, start_command, write_file }
import ./commands { short_listing, short_log, with_tool, write_order }

test "a log is listed from a file or from standard input" with scenarios {
  with_tool(() => {
    expect run_command("log") == CommandResult { stdout: short_listing }
    expect run_command("", input: short_log) == CommandResult { stdout: short_listing }
    expect run_command("-", input: short_log) == CommandResult { stdout: short_listing }
  })
}

test "specimens follow the listing" with scenarios {
  plan = """
    3 specimens of 95 mm, allowing 5 mm for each saw cut
    No.  Top (m)  Bottom (m)  Rock
      1    1.000       1.095  SST
      2    1.100       1.195  SST
      3    1.400       1.495  SHL
    """
  with_tool(() => {
    expect run_command("log --length 95 --kerf 5")
      == CommandResult { stdout: "{short_listing}\n{plan}\n" }
    expect run_command("log -l 201") == CommandResult {
      stdout: "{short_listing}\nNo unbroken rock is long enough for a specimen of 201 mm\n",
    }
  })
}

test "a file with CR LF, a form feed and a change of scale is read" with scenarios {
  log = """
    Borehole BH-2
    Key: Limestone = _|__
    Key: Limestone = __|_
    Depth (m) | Rock | Fractures | Missing | Description
    ----------+------+-----------+---------+------------
    3.0       | _|__ |           |         | * Gray, shelly,
    3.1       | __|_ |           |         |   with calcite
    \u{c}Scale: 50 mm per row
    Depth (m) | Rock | Fractures | Missing | Description
    3.2       | _|__ |           |         |   veins.
              |      |           |         |
              | __|_ |           |         |

    """
  report = """
    Layers and gaps
    Top (m)  Bottom (m)  Length (mm)  Material      Description
      3.000       3.250          250  Limestone     Gray, shelly, with calcite veins.
      3.250       3.300           50  (not logged)
      3.300       3.350           50  Limestone

    No fractures

    No unbroken rock is long enough for a specimen of 251 mm

    """
  with_tool(() => {
    write_file("bh2.txt", log.replace("\n", "\r\n"))
    expect run_command("bh2.txt --length 251") == CommandResult { stdout: report }
  })
}

test "a bad log prints only the line at fault, and exits with 1" with scenarios {
  with_tool(() => {
    expect run_command("", input: short_log.replace("1.4 ", "    ")) == CommandResult {
      exit_code: 1,
      stderr: "striplog: line 2: this page needs a second depth, or a Scale line\n",
    }

    expect run_command("", input: concat(["title\n", [u8(0xff)]]))
      == CommandResult { exit_code: 1, stderr: "striplog: line 2: this line isn't UTF-8\n" }
  })
}

test "a bad command line or a missing file exits with 2" with scenarios {
  arguments = each("log -l 0", "log -l 1.5", "log -l 5 -k -1", "log -k 3", "absent")
  with_tool(() => {
    expect run_command(arguments) is CommandResult { exit_code: 2, stdout: "", .. }
  })
}

test "a log can't send control codes to the terminal" with scenarios {
  with_tool(() => {
    result = run_command("-l 50", input: short_log.replace("SHL", each("SHL\u{1b}", "S\u{1b}HL")))
    expect result.exit_code == 0 and not result.stdout.contains("\u{1b}")
  })
}

test "a reader that goes away ends the tool with 141" with scenarios {
  with_tool(() => {
    process = start_command("log")
    process.close_output()
    expect process.wait_for_exit(1m) == 141
  })
}

const example_log: [u8] = embed "../examples/bh7.txt"
const example_report: [u8] = embed "../examples/bh7.out"

test "the example in README.md" with scenarios {
  with_tool(() => {
    expect run_command("--length 140 --kerf 3", input: example_log)
      == CommandResult { stdout: example_report.utf8_lossy() }
  })
}

const example_order: [u8] = embed "../examples/order.csv"
const example_order_report: [u8] = embed "../examples/order.out"

test "the order in README.md" with scenarios {
  with_tool(() => {
    write_file("order.csv", example_order)
    expect run_command("--order order.csv --kerf 3", input: example_log)
      == CommandResult { stdout: example_order_report.utf8_lossy() }
  })
}

test "a bad order exits with 2, before the log is looked at" with scenarios {
  (requests, reason) = each(
    ("UCS,50,1,,,\nDisc,25,2,SST,1.3,1.3\n", "line 3: From has to be less than To"),
    (",,,,,\n", "the order has no request"),
  )

  log = each("log", "-", "absent")
  with_tool(() => {
    write_order(requests)
    expect run_command("{log} --order order.csv", input: "not a log\n")
      == CommandResult { exit_code: 2, stderr: "striplog: order.csv: {reason}\n" }
  })
}

test "an order that can't be read is named" with scenarios {
  with_tool(() => {
    expect run_command("--order absent.csv", input: "not a log\n") == CommandResult {
      exit_code: 2,
      stderr: "striplog: \"absent.csv\": no such file or folder\n",
    }
  })
}

test "--order with --length is a bad option" with scenarios {
  with_tool(() => {
    write_order("UCS,50,1,,,\n")
    result = run_command("log --order order.csv --length 50")
    expect result is CommandResult { exit_code: 2, stdout: "", .. }
    expect result.stderr.contains("--order can't be used with --length")
  })
}

test "--skip-repeats is in the help, and takes no value" with scenarios {
  with_tool(() => {
    expect run_command("--help").stdout.contains("--skip-repeats  ")
    expect run_command("--skip-repeats log") == CommandResult { stdout: short_listing }
  })
}
