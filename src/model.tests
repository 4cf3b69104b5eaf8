// Draws random logs, and compares what the command prints with a slow model. The model uses none of
// the program's code: it keeps a sample for each sixth of a millimeter, which every scale here
// fills.
import server/scenarios { run_command }
import ./main as command

table Mark     | pattern: Str | fracture: Str | missing: Str | material: Str {
  sand         | "::"         | " "           | " "          | "Sand"
  other_sand   | ".."         | " "           | " "          | "Sand"
  broken_sand  | "::"         | "|"           | " "          | "Sand"
  shale        | "--"         | " "           | " "          | "--"
  broken_shale | "--"         | "/"           | " "          | "--"
  lost         | "  "         | " "           | "X"          | "(missing core)"
  lost_sand    | "::"         | " "           | "X"          | "(missing core)"
  blank        | "  "         | " "           | " "          | "(not logged)"
}

table RowHeight  | sixths: Int | line: Str {
  one            | 6           | "Scale: 1 mm per row"
  halves         | 9           | "Scale: 3 mm per 2 rows"
  thirds         | 20          | "Scale: 0.01 m per 3 rows"
  five           | 30          | "Scale: 5 mm per row"
  five_by_labels | 30          | ""
}

type Small = Int where 0 <= it <= 4
type Marks = List<Mark> where it.size <= 8
data Sheet { skip: Small, height: RowHeight, marks: Marks }
type Sheets = List<Sheet> where it.size <= 4

fn in_meters(millimeters: Int) -> Text { "{millimeters / 1000}.{(millimeters % 1000).zero_pad(3)}" }

// Returns the log's text, and its samples from the top of the hole to the last that's drawn.
fn draw(sheets: [Sheet]) -> (Text, List<Mark>) {
  var text = "Key: Sand = ::\nKey: Sand = ..\n", samples = List<Mark>()
  for sheet in sheets {
    // A page starts on a whole millimeter. Joints that need rounding are in cores.tests.
    if samples.size % 6 != 0 { samples.grow_to(samples.size.round_up(6) + 6, :blank) }
    samples.grow_by(sheet.skip * 6, :blank)
    text.add("{sheet.height.line}\nDepth|Rock|Fractures|Missing|Description\n")
    for mark in sheet.marks + [Mark.blank] {
      label = if samples.size % 6 == 0 { in_meters(samples.size / 6) } else { "     " }
      text.add("{label}| {mark.pattern} |    {mark.fracture}    |   {mark.missing}   |\n")
      samples.grow_by(sheet.height.sixths, mark)
    }

    samples.truncate(samples.size - sheet.height.sixths)
  }

  samples.truncate((samples.find_last_where(mark => mark != :blank) else -1) + 1)
  (text, samples)
}

// Prints a line for each run of millimeters that have the same name.
fn runs(names: [Text?]) -> List<Text> {
  var lines = List<Text>(), top = 0
  for bottom in 1..=names.size {
    if bottom < names.size and names[bottom] == names[top] { continue }
    if names[top] is some(name) {
      lines.push("{in_meters(top)} {in_meters(bottom)} {bottom - top} {name}".trim())
    }

    top = bottom
  }

  lines
}

// A millimeter is listed as whatever its deepest sample shows.
fn expected_intervals(samples: [Mark]) -> List<Text> {
  first = samples.find_where(mark => mark != :blank) else panic("something is drawn")
  var names = List<Text?>()
  for at in 5..samples.size by 6 {
    names.push(if at >= first { Text(samples[at].material) } else { none })
  }

  runs(names)
}

fn expected_fractures(samples: [Mark]) -> List<Text> {
  var names = List<Text?>()
  for part in samples.chunks(6) {
    names.push(if part.any(mark => mark.fracture != " ") { Text("") } else { none })
  }

  runs(names)
}

fn fits(samples: [Mark], top: Int, length: Int) -> Bool {
  (top + length) * 6 <= samples.size and samples[top * 6..(top + length) * 6].all(mark => {
    mark is :sand | :other_sand | :shale and mark.material == samples[top * 6].material
  })
}

fn expected_specimens(samples: [Mark], length: Int, kerf: Int) -> List<Text> {
  var lines = List<Text>(), top = 0
  while top * 6 < samples.size {
    if fits(samples, top, length) {
      rock = samples[top * 6].material
      lines.push("{lines.size + 1} {in_meters(top)} {in_meters(top + length)} {rock}")
      top += length + kerf
    } else {
      top += 1
    }
  }

  lines
}

// The most that any plan could give, found by trying each depth both with a specimen and without.
fn most_specimens(samples: [Mark], length: Int, kerf: Int) -> Int {
  var most_from = List.filled(samples.size / 6 + kerf + 1, 0)
  for top in reverse 0..samples.size / 6 {
    most_from[top] = most_from[top + 1]
    if fits(samples, top, length) {
      most_from[top] = max(most_from[top], 1 + most_from[top + length + kerf])
    }
  }

  most_from[0]
}

// Returns a section's lines below its title and heading, with single spaces between the columns.
fn body(section: Str) -> List<Text> {
  lines = section.lines()
  lines[min(2, lines.size)..].map(line => line.words().list().join(" "))
}

test "the report matches the model" (sheets: Sheets, size: Small, kerf: Small) with scenarios {
  (text, samples) = draw(sheets)
  length = 2 * size + 1
  scenarios.run(command.main, autostart: false, () => {
    result = run_command("--length {length} --kerf {kerf}", input: text)
    if samples.is_empty() {
      expect result.exit_code == 1
      return
    }

    expect result.exit_code == 0 and result.stderr == ""
    [intervals, fractures, specimens] =
      result.stdout.split_text("\n\n").list() else panic("a report has three sections")
    expect body(intervals) == expected_intervals(samples)
    expect body(fractures) == expected_fractures(samples)
    expect body(specimens) == expected_specimens(samples, length, kerf)
    expect body(specimens).size == most_specimens(samples, length, kerf)
  })
}
