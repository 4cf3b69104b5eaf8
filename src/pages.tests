import ./problems { Problem }

const rock_row = "1.5   | .... |           |         |"

fn row_counts(lines: [Str]) -> List<Int> {
  parse(lines.join("\n")).pages.map(page => Int(page.rows.size))
}

fn only_row(text: Str) -> PrintedRow { parse("{heading}\n{text}").pages[0].rows[0] }

test "a row is split into its strips" {
  expect only_row("12.5  | . .  |     /     |    X    | Shale | gray ") == PrintedRow {
    line: 2,
    label: 12_500,
    pattern: ". .",
    is_fractured: true,
    is_missing: true,
    description: "Shale | gray",
  }
}

test "a bar inside a strip is a mark" {
  row = only_row("      | _|_| |     |     |         |")
  expect row.pattern == "_|_|" and row.is_fractured and not row.is_missing
}

test "bars line up as they do on a screen" {
  expect only_row("      | 砂岩 |     \u{2571}     |         |").pattern == "砂岩"
}

test "a tab inside a pattern or a rock's name is one plain space" {
  expect only_row("      | ..\t.. |           |         |").pattern == ".. .."
  expect parse("Key: Red\tmarl = ##").key.get("##") == "Red marl"
}

test "a stated scale is for the next page alone" {
  pages = parse("Hole 7\r\nSCALE: 5 mm per row\r\n{heading}\r\n{rock_row}\r\n{heading}\r\n").pages
  expect pages.map(page => page.scale) == [some(Scale { millimeters: 5, rows: 1 }), none]
}

test "titles and ruled lines aren't rows" {
  expect row_counts(["BH-7", heading, "------|---", rock_row, "=====", "Page 2", "\u{c}{heading}"])
    == [1, 0]
}

test "a page can't be resumed without a heading" {
  end = each("", "-----", "\u{c}", "Scale: 1 m per row", "Key: Coal = ##")
  expect row_counts([heading, rock_row, end, rock_row]) fails Problem { line: 4, .. }
  expect row_counts([heading, rock_row, "\u{c}{rock_row}"]) fails Problem { line: 3, .. }
}

test "a row that can't be read for certain is refused" {
  text = each(
    "1.5   | .... |          |         |",
    "1.5   | .... |           |",
    "1.5\t| .... |           |         |",
    "                                     spilled text",
    "1,5   | .... |           |         |",
    "1.5   |      |     /     |         |",
  )

  expect only_row(text) fails Problem { line: 2, .. }
}

test "strips in another order, or depths in feet, are refused" {
  other = each("Depth | Rock | Missing | Fractures | Description", heading.replace("th", "th (ft)"))
  expect row_counts([other]) fails Problem { line: 1, .. }
}

test "a scale that's unreadable, repeated or unused is refused" {
  scale = "Scale: 1 m per row"
  expect row_counts(["Scale: 1:50", heading]) fails Problem { line: 1, .. }
  expect row_counts([scale, scale, heading]) fails Problem { line: 2, .. }
  expect row_counts([heading, rock_row, scale]) fails Problem { line: 3, .. }
}

test "a key's pattern may hold any mark, and may be repeated on each page" {
  expect parse("Key: Shale = ==|=\nKey: Shale = ==|=").key.get("==|=") == "Shale"
}

test "a key that's incomplete or contradicts itself is refused" {
  second = each("Key: Shale", "Key: Shale =", "Key: = --", "Key: Shale = ##")
  expect parse("Key: Coal = ##\n{second}") fails Problem { line: 2, .. }
}
