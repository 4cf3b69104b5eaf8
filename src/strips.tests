// Draws logs bed by bed, at a meter a row, for tests of where their descriptions go.
import ./logs { StripLog }
import ./samples { read_lines }

pub type Few = Int where 1 <= it <= 5
pub data Bed { thickness: Few, description_lines: Few, has_gap_below: Bool }

// The rows of the three drawn strips, and those of the description strip, which may be longer.
pub data Strips { drawing: List<Text> = [], text: List<Text> = [] }

pub fn Strips.draw(edit self, rock: Str, rows: Int = 1, fracture: Str = " ", missing: Str = " ") {
  @drawing.grow_by(rows, "{rock.pad_end(4)}|    {fracture}    |   {missing}   ")
}

// Begins a description beside the next row to be drawn, or as soon below that as there's room. Any
// rows that are passed over get `filler`.
pub fn Strips.describe(edit self, opening: Str, lines: Int = 1, filler: Str = "") {
  @text.grow_to(max(@drawing.size, @text.size), filler)
  @text.push(opening)
  @text.grow_by(lines - 1, "more")
}

// Prints the strips on pages of this many rows, and reads that log.
pub fn Strips.read(self, page_rows: Few, lost_page: Int? = none) -> StripLog {
  var lines = List<Text>()
  for row in 0..max(@drawing.size, @text.size) {
    if row / page_rows == lost_page { continue }
    if row % page_rows == 0 { lines.append(["Scale: 1 m per row", "#"]) }
    drawn = @drawing.get(row) else "    |         |       "
    lines.push("{row.zero_pad(5)}|{drawn}|{@text.get(row) else ""}")
  }

  read_lines(lines.map(line => line[..]))
}

// No two lines are the same, so it shows if one is moved, swapped or repeated.
pub fn later_lines(number: Int, bed: Bed) -> List<Text> {
  List.filled_by(bed.description_lines - 1, line => "part {line} of {number}")
}

// Bed 3 is of the rock R3, and its description begins "bed 3".
pub fn strips_of(beds: [Bed], is_spaced: Bool) -> Strips {
  var strips = Strips {}
  for number, bed in beds {
    if is_spaced and number > 0 { strips.text.push("") }
    strips.describe("* bed {number}")
    strips.text.append(later_lines(number, bed))
    strips.draw("R{number}", bed.thickness)
    if bed.has_gap_below { strips.draw("", missing: "X") }
  }

  strips
}
