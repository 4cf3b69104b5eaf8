// These tests run the real main on a simulated machine.
import server/scenarios { CommandResult, run_command, start_command, write_file }
import ./commands {
  expect_refusal, expect_report, short_listing, short_log, with_tool, write_order,
}

test "a log is listed from a file or from standard input" with scenarios {
  with_tool(() => {
    expect run_command("log") == CommandResult { stdout: short_listing }
    expect run_command("", input: short_log) == CommandResult { stdout: short_listing }
    expect run_command("-", input: short_log) == CommandResult { stdout: short_listing }
  })
}

test "specimens follow the listing" with scenarios {
  plan = """
    3 specimens of 95 mm, allowing 5 mm for each saw cut
    No.  Top (m)  Bottom (m)  Rock
      1    1.000       1.095  SST
      2    1.100       1.195  SST
      3    1.400       1.495  SHL
    """
  with_tool(() => {
    expect run_command("log --length 95 --kerf 5")
      == CommandResult { stdout: "{short_listing}\n{plan}\n" }
    expect run_command("log -l 201") == CommandResult {
      stdout: "{short_listing}\nNo unbroken rock is long enough for a specimen of 201 mm\n",
    }
  })
}

test "a file with CR LF, a form feed and a change of scale is read" with scenarios {
  log = """
    Borehole BH-2
    Key: Limestone = _|__
    Key: Limestone = __|_
    Depth (m) | Rock | Fractures | Missing | Description
    ----------+------+-----------+---------+------------
    3.0       | _|__ |           |         | * Gray, shelly,
    3.1       | __|_ |           |         |   with calcite
    \u{c}Scale: 50 mm per row
    Depth (m) | Rock | Fractures | Missing | Description
    3.2       | _|__ |           |         |   veins.
              |      |           |         |
              | __|_ |           |         |

    """
  report = """
    Layers and gaps
    Top (m)  Bottom (m)  Length (mm)  Material      Description
      3.000       3.250          250  Limestone     Gray, shelly, with calcite veins.
      3.250       3.300           50  (not logged)
      3.300       3.350           50  Limestone

    No fractures

    No unbroken rock is long enough for a specimen of 251 mm

    """
  with_tool(() => {
    write_file("bh2.txt", log.replace("\n", "\r\n"))
    expect run_command("bh2.txt --length 251") == CommandResult { stdout: report }
  })
}

test "a fracture at a scale of thirds rules out each millimeter that it touches" with scenarios {
  log = """
    Scale: 1 m per 3 rows
    Depth | Rock | Fractures | Missing | Description
    0.000 | SST  |           |         |
          | SST  | /         |         |
          | SST  |           |         |
    1.000 | SHL  |           | X       |
    """
  report = """
    Layers and gaps
    Top (m)  Bottom (m)  Length (mm)  Material        Description
      0.000       1.000         1000  SST
      1.000       1.333          333  (missing core)

    Fractures
    Top (m)  Bottom (m)  Length (mm)
      0.333       0.667          334

    2 specimens of 333 mm
    No.  Top (m)  Bottom (m)  Rock
      1    0.000       0.333  SST
      2    0.667       1.000  SST

    """
  expect_report(log, report, [], "--length 333")
}

test "a bad log prints only the line at fault, and exits with 1" with scenarios {
  with_tool(() => {
    expect run_command("", input: short_log.replace("1.4 ", "    ")) == CommandResult {
      exit_code: 1,
      stderr: "striplog: line 2: this page needs a second depth, or a Scale line\n",
    }

    expect run_command("", input: concat(["title\n", [u8(0xff)]]))
      == CommandResult { exit_code: 1, stderr: "striplog: line 2: this line isn't UTF-8\n" }
  })
}

test "a bad command line or a missing file exits with 2" with scenarios {
  arguments = each("log -l 0", "log -l 1.5", "log -l 5 -k -1", "log -k 3", "absent")
  with_tool(() => {
    expect run_command(arguments) is CommandResult { exit_code: 2, stdout: "", .. }
  })
}

test "a log can't send control codes to the terminal" with scenarios {
  with_tool(() => {
    result = run_command("-l 50", input: short_log.replace("SHL", each("SHL\u{1b}", "S\u{1b}HL")))
    expect result.exit_code == 0 and not result.stdout.contains("\u{1b}")
  })
}

test "a reader that goes away ends the tool with 141" with scenarios {
  with_tool(() => {
    process = start_command("log")
    process.close_output()
    expect process.wait_for_exit(1m) == 141
  })
}

test "a doubtful link is marked and warned of, until its depth is stated" with scenarios {
  log = """
    Depth | Rock | Fractures | Missing | Description
    1.0   | SST  |           |         | * Pale,
    1.1   | COA  |           |         |   fine
          | SHL  |           |         | * Dark
    """
  with_tool(() => {
    doubtful = run_command("", input: log)
    expect doubtful.exit_code == 0 and doubtful.stdout.contains("COA       (?) Dark\n")
    expect doubtful.stderr.starts_with("striplog: warning: line 4: ")

    stated = run_command("", input: log.replace("Dark", "@1.2 Dark"))
    expect stated.stdout.contains("SHL       Dark\n") and stated.stderr == ""
  })
}

test "a note beside lost core puts the descriptions that it displaces in doubt" with scenarios {
  log = """
    Depth | Rock | Fractures | Missing | Description
    1.0   | SST  |           |         | * Pale sandstone,
    1.1   |      |           |    X    |   fine grained.
          | SHL  |           |         | * Core washed out.
          | COAL |           |         | * Dark shale.
          | LST  |           |         | * Bright coal.
          | LST  |           |         | * Gray limestone.
    """
  report = """
    Layers and gaps
    Top (m)  Bottom (m)  Length (mm)  Material        Description
      1.000       1.100          100  SST             Pale sandstone, fine grained.
      1.100       1.200          100  (missing core)
      1.200       1.300          100  SHL             (?) Core washed out.
      1.300       1.400          100  COAL            (?) Dark shale.
      1.400       1.600          200  LST             (?) Bright coal.
                                                      (?) Gray limestone.

    No fractures

    """
  expect_report(log, report, [4, 5, 6, 7])
}

test "a note that states its depth displaces nothing" with scenarios {
  log = """
    Depth | Rock | Fractures | Missing | Description
    1.0   | SST  |           |         | * Pale sandstone,
    1.1   |      |           |    X    |   fine grained.
          | SHL  |           |         | * @1.1 Core washed out.
          | COAL |           |         | * Dark shale.
          | LST  |           |         | * Bright coal.
          | LST  |           |         | * Gray limestone.
    """
  report = """
    Layers and gaps
    Top (m)  Bottom (m)  Length (mm)  Material        Description
      1.000       1.100          100  SST             Pale sandstone, fine grained.
      1.100       1.200          100  (missing core)  Core washed out.
      1.200       1.300          100  SHL             Dark shale.
      1.300       1.400          100  COAL            Bright coal.
      1.400       1.600          200  LST             Gray limestone.

    No fractures

    """
  expect_report(log, report, [])
}

test "a note on a joint is in doubt, and the specimens are still proposed" with scenarios {
  log = """
    Depth | Rock | Fractures | Missing | Description
    1.0   | SST  |           |         | * Pale sandstone,
    1.1   | SST  |     /     |         |   fine.
          | SHL  |           |         | * Joint, iron stained.
          | SHL  |           |         | * Dark shale.
          | COAL |           |         | * Bright coal.
    """
  report = """
    Layers and gaps
    Top (m)  Bottom (m)  Length (mm)  Material  Description
      1.000       1.200          200  SST       Pale sandstone, fine.
      1.200       1.400          200  SHL       (?) Joint, iron stained.
                                                (?) Dark shale.
      1.400       1.500          100  COAL      Bright coal.

    Fractures
    Top (m)  Bottom (m)  Length (mm)
      1.100       1.200          100

    4 specimens of 100 mm
    No.  Top (m)  Bottom (m)  Rock
      1    1.000       1.100  SST
      2    1.200       1.300  SHL
      3    1.300       1.400  SHL
      4    1.400       1.500  COAL

    """
  expect_report(log, report, [4, 5], "--length 100")
}

test "a note that's pushed to a rock that resumes below its gap is in doubt" with scenarios {
  log = """
    Depth | Rock | Fractures | Missing | Description
    1.0   | SST  |           |         | * Pale sandstone,
    1.1   |      |           |    X    |   fine grained.
          | SST  |           |         | * Core washed out.
          | SST  |           |         |
    """
  report = """
    Layers and gaps
    Top (m)  Bottom (m)  Length (mm)  Material        Description
      1.000       1.100          100  SST             Pale sandstone, fine grained.
      1.100       1.200          100  (missing core)
      1.200       1.400          200  SST             (?) Core washed out.

    No fractures

    """
  expect_report(log, report, [4])
}

test "notes that stay beside their run's first layer aren't in doubt" with scenarios {
  log = """
    Depth | Rock | Fractures | Missing | Description
    1.0   | SST  |           |         | * Pale sandstone.
    1.1   | SST  |     /     |         | * Joint, clean.
          | SST  |           |         | * Mica on bedding.
          | SHL  |           |         | * Dark shale.
    """
  report = """
    Layers and gaps
    Top (m)  Bottom (m)  Length (mm)  Material  Description
      1.000       1.300          300  SST       Pale sandstone.
                                                Joint, clean.
                                                Mica on bedding.
      1.300       1.400          100  SHL       Dark shale.

    Fractures
    Top (m)  Bottom (m)  Length (mm)
      1.100       1.200          100

    """
  expect_report(log, report, [])
}

test "a run carries on over a page, and ends where there's room" with scenarios {
  log = """
    Depth | Rock | Fractures | Missing | Description
    1.0   | SST  |           |         | * Pale sandstone.
    1.1   | SST  |           |         | * Mica on bedding,
          | SST  |     /     |         |   and some coal.

    Scale: 50 mm per row
    Depth | Rock | Fractures | Missing | Description
    1.3   | SHL  |           |         |
          | SHL  |           |         | * Joint, clean.
          | SHL  |           |         |
          | SHL  |           |         | * Dark shale.
          | SHL  |           |         |
          | SHL  |           |         |
          | SHL  |           |         | * Pyrite.
    """
  report = """
    Layers and gaps
    Top (m)  Bottom (m)  Length (mm)  Material  Description
      1.000       1.300          300  SST       Pale sandstone.
                                                Mica on bedding, and some coal.
      1.300       1.650          350  SHL       (?) Joint, clean.
                                                (?) Dark shale.
                                                Pyrite.

    Fractures
    Top (m)  Bottom (m)  Length (mm)
      1.200       1.300          100

    """
  expect_report(log, report, [9, 11])
}

test "a slip below a note with a depth further down is in doubt" with scenarios {
  log = """
    Depth | Rock | Fractures | Missing | Description
    1.0   | SST  |           |         | * Pale sandstone.
    1.1   | SST  |           |    X    | * @1.55 Joint in limestone,
          | SHL  |           |         |   iron stained,
          | COAL |           |         |   rough.
          | LST  |           |         | * Core washed out.
          | LST  |     /     |         | * Dark shale.
          | LST  |           |         | * Bright coal.
          | LST  |           |         | * Gray limestone.
    """
  report = """
    Layers and gaps
    Top (m)  Bottom (m)  Length (mm)  Material        Description
      1.000       1.100          100  SST             Pale sandstone.
      1.100       1.200          100  (missing core)
      1.200       1.300          100  SHL             (?) Core washed out.
      1.300       1.400          100  COAL            (?) Dark shale.
      1.400       1.800          400  LST             Joint in limestone, iron stained, rough.
                                                      (?) Bright coal.
                                                      (?) Gray limestone.

    Fractures
    Top (m)  Bottom (m)  Length (mm)
      1.500       1.600          100

    """
  expect_report(log, report, [6, 7, 8, 9])
}

test "a note with a depth further down puts nothing in doubt if none is spare" with scenarios {
  log = """
    Depth | Rock | Fractures | Missing | Description
    1.0   | SST  |           |         | * Pale sandstone.
    1.1   | SST  |           |         | * @1.45 Joint in limestone,
          | SHL  |           |         |   iron stained,
          | COAL |           |         |   rough.
          | LST  |     /     |         | * Dark shale.
          | LST  |           |         | * Bright coal.
          | LST  |           |         | * Gray limestone.
    """
  report = """
    Layers and gaps
    Top (m)  Bottom (m)  Length (mm)  Material  Description
      1.000       1.200          200  SST       Pale sandstone.
      1.200       1.300          100  SHL       Dark shale.
      1.300       1.400          100  COAL      Bright coal.
      1.400       1.700          300  LST       Joint in limestone, iron stained, rough.
                                                Gray limestone.

    Fractures
    Top (m)  Bottom (m)  Length (mm)
      1.400       1.500          100

    """
  expect_report(log, report, [])
}

test "notes that stay with the layer that their run's depth names aren't in doubt" with scenarios {
  log = """
    Depth | Rock | Fractures | Missing | Description
    1.0   | SST  |           |         | * Pale sandstone.
    1.1   | SST  |           |         | * @1.2 Gray limestone,
          | LST  |           |         |   shelly.
          | LST  |     /     |         | * Joint, clean.
          | LST  |           |         | * Calcite vein.
    """
  report = """
    Layers and gaps
    Top (m)  Bottom (m)  Length (mm)  Material  Description
      1.000       1.200          200  SST       Pale sandstone.
      1.200       1.500          300  LST       Gray limestone, shelly.
                                                Joint, clean.
                                                Calcite vein.

    Fractures
    Top (m)  Bottom (m)  Length (mm)
      1.300       1.400          100

    """
  expect_report(log, report, [])
}

test "notes lower down don't take the marks off descriptions that have slipped" with scenarios {
  log = """
    Depth | Rock | Fractures | Missing | Description
    1.0   | SST  |           |         | * Pale sandstone.
    1.1   | CLAY |           |         |
          | COAL |           |         | * Bright coal.
          | SHL  |           |         | * Dark shale.
          | LST  |           |         | * Gray limestone.
          | LST  |           |         |
          | LST  |           |         |
          | LST  |     /     |         | * Joint, clean.
          | LST  |     /     |         | * Joint, rough.
    """
  report = """
    Layers and gaps
    Top (m)  Bottom (m)  Length (mm)  Material  Description
      1.000       1.100          100  SST       Pale sandstone.
      1.100       1.200          100  CLAY      (?) Bright coal.
      1.200       1.300          100  COAL      (?) Dark shale.
      1.300       1.400          100  SHL       (?) Gray limestone.
      1.400       1.900          500  LST       Joint, clean.
                                                Joint, rough.

    Fractures
    Top (m)  Bottom (m)  Length (mm)
      1.700       1.900          200

    """
  expect_report(log, report, [4, 5, 6])
}

test "a note with a depth neither stops the count of a spill, nor adds to it" with scenarios {
  log = """
    Depth | Rock | Fractures | Missing | Description
    1.0   | SST  |           |         | * Pale sandstone,
    1.1   | COAL |           |         |   fine.
          | SHL  |     /     |         | * Bright coal.
          | SHL  |           |         | * @1.2 Joint, clean.
          | SHL  |           |         | * Dark shale.
          | SHL  |           |         |
          | SHL  |           |         |
          | MDST |           |         | * Red mudstone.

    Depth | Rock | Fractures | Missing | Description
    1.8   | CLAY |           |         |
    1.9   | LST  |           |         | * Gray limestone.
          | LST  |     /     |         | * @2.0 Joint, rough.
    """
  report = """
    Layers and gaps
    Top (m)  Bottom (m)  Length (mm)  Material  Description
      1.000       1.100          100  SST       Pale sandstone, fine.
      1.100       1.200          100  COAL      Bright coal.
      1.200       1.700          500  SHL       Joint, clean.
                                                Dark shale.
      1.700       1.800          100  MDST      Red mudstone.
      1.800       1.900          100  CLAY      (?) Gray limestone.
      1.900       2.100          200  LST       Joint, rough.

    Fractures
    Top (m)  Bottom (m)  Length (mm)
      1.200       1.300          100
      2.000       2.100          100

    """
  expect_report(log, report, [13])
}

test "an @ depth at the very end of the log is outside it" with scenarios {
  log = """
    Depth | Rock | Fractures | Missing | Description
    1.0   | SST  |           |         | * Pale sandstone.
    1.1   | SHL  |           |         | * @1.2 Dark shale.
    """
  expect_refusal(log, "", "line 3: 1.200 m isn't within the logged depth")
}

const example_log: [u8] = embed "../examples/bh7.txt"
const example_report: [u8] = embed "../examples/bh7.out"

test "the example in README.md" with scenarios {
  with_tool(() => {
    expect run_command("--length 140 --kerf 3", input: example_log)
      == CommandResult { stdout: example_report.utf8_lossy() }
  })
}

const example_order: [u8] = embed "../examples/order.csv"
const example_order_report: [u8] = embed "../examples/order.out"

test "the order in README.md" with scenarios {
  with_tool(() => {
    write_file("order.csv", example_order)
    expect run_command("--order order.csv --kerf 3", input: example_log)
      == CommandResult { stdout: example_order_report.utf8_lossy() }
  })
}

test "a bad order exits with 2, before the log is looked at" with scenarios {
  (requests, reason) = each(
    ("UCS,50,1,,,\nDisc,25,2,SST,1.3,1.3\n", "line 3: From has to be less than To"),
    (",,,,,\n", "the order has no request"),
  )

  log = each("log", "-", "absent")
  with_tool(() => {
    write_order(requests)
    expect run_command("{log} --order order.csv", input: "not a log\n")
      == CommandResult { exit_code: 2, stderr: "striplog: order.csv: {reason}\n" }
  })
}

test "an order that can't be read is named" with scenarios {
  with_tool(() => {
    expect run_command("--order absent.csv", input: "not a log\n") == CommandResult {
      exit_code: 2,
      stderr: "striplog: \"absent.csv\": no such file or folder\n",
    }
  })
}

test "--order with --length is a bad option" with scenarios {
  with_tool(() => {
    write_order("UCS,50,1,,,\n")
    result = run_command("log --order order.csv --length 50")
    expect result is CommandResult { exit_code: 2, stdout: "", .. }
    expect result.stderr.contains("--order can't be used with --length")
  })
}

test "--skip-repeats is in the help, and takes no value" with scenarios {
  with_tool(() => {
    expect run_command("--help").stdout.contains("--skip-repeats  ")
    expect run_command("--skip-repeats log") == CommandResult { stdout: short_listing }
  })
}
