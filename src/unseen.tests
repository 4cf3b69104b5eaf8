// Tests of line breaks, characters that can't be seen, and text that looks the same.
import unicode
import server/scenarios
import ./commands { expect_report }
import ./logs { StripLog }
import ./orders
import ./plans
import ./problems { Problem }
import ./reports
import ./samples { described, heading, read_lines, spans }

// The lists of characters use none of the program's code.
fn with_property(name: Str) -> List<Char> {
  ranges = unicode.property_ranges(name) else panic("Unicode has this property")
  var found = List<Char>()
  for range in ranges.chunks(2) {
    for code in range[0]..=range[1] {
      found.push(Char.of(u32(code)) else panic("no surrogate has this property"))
    }
  }

  found
}

// These include the blank braille pattern, and the musical note that has no head.
fn spaces() -> List<Char> { with_property("White_Space") + ['\u{2800}', '\u{1d159}'] }

// The format characters that Unicode doesn't call ignorable are left out if they have a shape.
fn zero_width() -> List<Char> {
  controls = with_property("Cc").filter(character => not character.is_space())
  formats = with_property("Cf")
    .filter(character => character is '\u{fff9}'..='\u{fffb}' | '\u{13430}'..='\u{1343f}')
  with_property("Default_Ignorable_Code_Point") + controls + formats
}

fn characters() -> List<Char> { spaces() + zero_width() }

// These end a line, or are refused inside one.
fn is_line_break(character: Char) -> Bool {
  character is '\n'..='\r' | '\u{85}' | '\u{2028}' | '\u{2029}'
}

test "a row that follows a lone carriage return isn't taken for a description" {
  expect read_lines([
    "Scale: 1 m per row",
    "#",
    "0    |SST |         |       |\r     |SST |    /    |       |",
    "     |SST |         |       |",
  ]) fails Problem { line: 3, .. }
}

// With just one label on each page, nothing shows that a row or a setting has been missed.
const plain_log = """
  Borehole 9
  Key: Sand = SST
  Scale: 1 m per row
  {heading}
  -----+----+---------+-------+-----------
  0    |SST |         |       |* Pale,
       |SST |    /    |       |  fine
       |    |         |       |
       |SHL |         |   X   |

  Page 2
  Scale: 2 m per row
  {heading}
  4    |SHL |         |       |* @1 Joint
       |SHL |         |       |
  """

fn expect_reads_as_plain(log: StripLog) {
  plain = logs.read(plain_log)
  expect log.core.rows == plain.core.rows
  expect described(log) == described(plain)
}

// These are all that Unicode counts as ending a line, and an editor may show any of them that way.
test "however a line ends, the log is read the same or refused" {
  ending = each("\r\n", "\r\r\n", "\r", "\u{b}", "\u{c}", "\u{85}", "\u{2028}", "\u{2029}")
  lines = plain_log.lines()
  changed = each(0..lines.size)
  text = "{lines[..changed + 1].join("\n")}{ending}{lines[changed + 1..].join("\n")}"
  log = logs.read(text) catch _ {
    expect not ending.has('\n')
    return
  }

  expect_reads_as_plain(log)
}

test "a scale is read after the byte order mark that joining two files leaves" {
  log = read_lines([
    "Borehole 9",
    "\u{feff}Scale: 1 m per 3 rows",
    "#",
    "0    |SST |         |       |",
    "0.333|SST |         |       |",
    "     |SST |         |       |",
  ])

  expect spans(log) == [(0, 1000, :rock("SST"))]
}

test "a blank row with a zero-width space in it is still a gap" {
  log = read_lines([
    "#",
    "0    |SST |         |       |",
    "1    |\u{200b}    |         |       |",
    "     |SST |         |       |",
  ])

  expect spans(log)
    == [(0, 1000, :rock("SST")), (1000, 2000, :not_logged), (2000, 3000, :rock("SST"))]
}

test "a character that can't be seen changes nothing, at the edge of a line, a strip or a name" {
  hidden =
    each("\u{feff}", "\u{200b}", "\u{200e}", "\u{2060}", "\u{0}", "\u{1b}", "\u{7f}", "\u{9f}")
  text = "\n{plain_log}\n"
  for at in 1..text.size {
    if [text[at - 1], text[at]].any(byte => byte is '\n' | '|' | '*' | ':' | '=') {
      expect_reads_as_plain(logs.read("{text[..at]}{hidden}{text[at..]}"))
    }
  }
}

test "no character that can't be seen is a rock, a mark, a row or a description" {
  for character in characters().filter(character => not is_line_break(character)) {
    blank = unicode.pad_end("{character}", 4)
    log = read_lines([
      "Key: {character}Sand{character} = {character}SST{character}",
      "#",
      "0    |SST |{blank}     |{blank}   |{character}",
      "1{blank}|{blank}|         |       |",
      "     |SST |         |       |",
      "{character}",
    ])

    expect spans(log)
      == [(0, 1000, :rock("Sand")), (1000, 2000, :not_logged), (2000, 3000, :rock("Sand"))]
    expect log.links.is_empty() and not log.core.rows.any(row => row.is_fractured)
  }
}

test "a line break is still refused if only a control character or U+2800 lies beyond it" {
  ending = each("\r", "\u{b}", "\u{85}", "\u{2028}", "\u{2029}")
  beyond = each("\u{0}", "\u{7f}", "\u{2800}")
  expect logs.read(
    each("Hole 9{ending}{beyond}\n{plain_log}", "{beyond}{ending}{plain_log}")
  ) fails Problem { line: 1, .. }
}

fn read_description(text: Str) -> StripLog {
  read_lines(["#", "0    |SST |         |       |{text}", "1    |SHL |         |       |"])
}

test "a description reads the same whichever of its spaces are tabs" {
  spaced = each(" * Dark  shale ", "* @1.5 Dark shale", "@1.5  Dark", "Dips @ 45 | 50")
  var tabbed = ""
  for character in spaced.chars {
    if character == ' ' { tabbed.add(each(" ", "\t")) } else { tabbed.push_char(character) }
  }

  expect read_description(tabbed).links == read_description(spaced).links
}

test "a tab in a description counts as a space" with scenarios {
  log = """
    Depth | Rock | Fractures | Missing | Description
    1.0   | SST  |           |         | * Pale\tsandstone,
    1.1   | SHL  |           |         | \tfine.
          | COAL |           |         | *\t@1.1\tDark shale.
          | COAL |           |         | * @1.2\tBright coal.
    """
  report = """
    Layers and gaps
    Top (m)  Bottom (m)  Length (mm)  Material  Description
      1.000       1.100          100  SST       Pale sandstone, fine.
      1.100       1.200          100  SHL       Dark shale.
      1.200       1.400          200  COAL      Bright coal.

    No fractures

    """
  expect_report(log, report, [])
}

test "a character that can't be seen is neither cut as rock nor listed as a fracture"
    with scenarios {
  log = """
    Depth | Rock | Fractures | Missing | Description
    1.0   | SST  |           |         |
    1.1   | \u{2800}    |           |         |
          | SST  |     \u{2800}     |         |
          | \u{7f}     |           |         |
          | SST  |           |         |
    """
  report = """
    Layers and gaps
    Top (m)  Bottom (m)  Length (mm)  Material      Description
      1.000       1.100          100  SST
      1.100       1.200          100  (not logged)
      1.200       1.300          100  SST
      1.300       1.400          100  (not logged)
      1.400       1.500          100  SST

    No fractures

    3 specimens of 100 mm
    No.  Top (m)  Bottom (m)  Rock
      1    1.000       1.100  SST
      2    1.200       1.300  SST
      3    1.400       1.500  SST

    """
  expect_report(log, report, [], "--length 100")
}

// Text that looks the same is taken as the same, wherever a log or an order is compared or read.

// Each text is changed in only one of the places where it's given.
data Texts {
  scale: Text = "1 m per row",
  depth_heading: Text = "Depth (m)",
  name: Text = "Red marl",
  pattern: Text = ". .",
  drawn: Text = ". .",
  code: Text = "Red marl",
  repeated: Text = "fine grained",
  note: Text = "@1 Joint",
  ordered: Text = "Red marl",
}

fn report_of(texts: Texts) -> Text {
  wide_heading =
    "{unicode.pad_end(texts.depth_heading, 11)}|Rock      |Fractures|Missing|Description"
  log = logs.read(
    """
      Key: Red marl = . .
      Key: {texts.name} = {texts.pattern}
      Key: Red marl = {texts.pattern}
      Scale: {texts.scale}
      {wide_heading}
      0          |{unicode.pad_end(texts.drawn, 10)}|         |       |* Soft,
                 |{unicode.pad_end(texts.code, 10)}|         |       |fine grained
      Scale: 1 m per row
      {wide_heading}
      1          |. .       |         |       |{texts.repeated}
                 |. .       |         |       |* {texts.note}
      """,
    :skip_for_cutting,
  )

  requests = orders.parse("Test,Length,Count,Rock,From,To\nUCS,3000,1,{texts.ordered},,")
  plan = plans.cut_order(log.core, requests, 0)
  "{reports.listing(log)}{reports.order_plan(requests, plan, 0)}"
}

// Puts `lookalike` in place of the plain spaces of each text in turn.
fn expect_same_report(lookalike: Str) {
  plain = Texts {}
  var changed: List<Texts> = [
    Texts { scale: plain.scale.replace(" ", lookalike) },
    Texts { depth_heading: plain.depth_heading.replace(" ", lookalike) },
    Texts { name: plain.name.replace(" ", lookalike) },
    Texts { pattern: plain.pattern.replace(" ", lookalike) },
    Texts { drawn: plain.drawn.replace(" ", lookalike) },
    Texts { code: plain.code.replace(" ", lookalike) },
    Texts { repeated: plain.repeated.replace(" ", lookalike) },
    Texts { note: plain.note.replace(" ", lookalike) },
  ]

  // An order can't hold a control character.
  if not lookalike.chars.any(character => unicode.category(character) is :control) {
    changed.push(Texts { ordered: plain.ordered.replace(" ", lookalike) })
  }

  expected = report_of(plain)
  expect expected.contains("UCS-1    0.000       3.000         3000  Red marl\n")
  for texts in changed { expect report_of(texts) == expected }
}

test "a space of any kind is taken as a plain one" {
  for space in spaces().filter(space => not is_line_break(space)) { expect_same_report("{space}") }
}

// The thousands above U+E0101 are more variation selectors, or are only reserved.
test "a zero-width character is ignored" {
  place = each("~ ", " ~")
  for character in zero_width().filter(character => Int(character) <= 0xe0101) {
    expect_same_report(place.replace("~", "{character}"))
  }
}

test "text that looks different is still told apart" {
  for other in ["Red  marl", "Redmarl", "Red\u{200b}marl", "Red ma\u{301}rl", "red marl"] {
    expect report_of(Texts { ordered: other }).contains("No specimens")
    expect report_of(Texts { code: other }) fails _
  }
}

test "names that look the same are one rock, which is ordered as it's listed" with scenarios {
  log = """
    Key: Shale\u{200e} 2 = SHL
    Key: Red\tmarl = MARL
    Key: Oolitic\u{a0}limestone = LST
    Key: Oolitic limestone = OOL
    Depth | Rock | Fractures | Missing | Description
    1.0   | SHL  |           |         |
    1.1   | MARL |           |         |
          | LST  |           |         |
          | OOL  |           |         |
    """
  report = """
    Layers and gaps
    Top (m)  Bottom (m)  Length (mm)  Material           Description
      1.000       1.100          100  Shale 2
      1.100       1.200          100  Red marl
      1.200       1.400          200  Oolitic limestone

    No fractures

    Order
    Test   Rock               Length (mm)  Wanted  Found
    Shear  Shale 2                    100       1      1
    Disc   Red marl                    50       2      2
    UCS    Oolitic limestone          200       1      1

    4 specimens
    Label    Top (m)  Bottom (m)  Length (mm)  Rock
    Shear-1    1.000       1.100          100  Shale 2
    Disc-1     1.100       1.150           50  Red marl
    Disc-2     1.150       1.200           50  Red marl
    UCS-1      1.200       1.400          200  Oolitic limestone

    """
  requests = "Shear,100,1,Shale 2,,\nDisc,50,2,Red\u{a0}marl,,\nUCS,200,1,Oolitic limestone,,\n"
  expect_report(log, report, [], requests: requests)
}

test "a no-break space will do between a repeat's words, and after an @ depth" with scenarios {
  log = """
    Depth | Rock | Fractures | Missing | Description
    1.0   | SST  |           |         | * Pale sandstone,
    1.1   | SST  |           |         |   fine grained,

    Depth | Rock | Fractures | Missing | Description
    1.1   | SST  |           |         |   fine\u{a0}grained,
    1.2   | SST  |     /     |         |   hard.
          | SHL  |           |         | * @1.2\u{a0}Joint, clean.
    """
  report = """
    Layers and gaps
    Top (m)  Bottom (m)  Length (mm)  Material  Description
      1.000       1.300          300  SST       Pale sandstone, fine grained, hard.
                                                Joint, clean.
      1.300       1.400          100  SHL

    Fractures
    Top (m)  Bottom (m)  Length (mm)
      1.200       1.300          100

    """
  expect_report(log, report, [], "--skip-repeats")
}
