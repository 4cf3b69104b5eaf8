// Works out the depth of each row on a page.
import ./depths { Depth, Edge, meters }
import ./problems

type RowCount = Size where it >= 1

// The two numbers are kept apart, so that rounding can't build up down a page. A row covers at
// least a millimeter, or a layer could come out with no thickness.
pub data Scale { millimeters: Depth, rows: RowCount } where rows <= millimeters

// A depth that's printed on `line`, for the top of a row. A page's rows are numbered from 0.
pub data Label { line: Int, row: Size, depth: Depth }

pub data Ruler { anchor: Label, scale: Scale }

// Reads text such as "100 mm per row" or "1 m per 3 rows".
pub fn parse(text: Str) -> Scale? {
  (amount, unit, count) = match text.words().list() {
    [amount, unit, "per", "row"] => (amount, unit, 1)
    [amount, unit, "per", count, "rows" | "row"] => (amount, unit, try count.parse_digits(10))
    else => return none
  }

  millimeters = match unit {
    "m" => try depths.parse_meters(amount)
    "mm" => try Depth.of(try amount.parse_digits(10))
    else => return none
  }

  if 1 <= count <= millimeters { Scale { millimeters, rows: count } } else { none }
}

// Fits a ruler to the page whose heading is on `heading_line`. If the page states no scale, its
// first and last labels give one. No scale is carried over from an earlier page.
pub fn fit(heading_line: Int, stated: Scale?, labels: [Label]) -> Ruler {
  claim if succeeds {
    every label in labels { agrees(result, label) }
  }

  claim if succeeds and stated is some(scale) { result.scale == scale }
  claim if succeeds { labels.size > 0 and result.anchor == labels[0] }
  claim if succeeds and stated is none {
    result.scale.millimeters == labels[labels.size - 1].depth - labels[0].depth
      and result.scale.rows == labels[labels.size - 1].row - labels[0].row
  }

  anchor = labels.first() else fail problems.at(heading_line, "this page has no depth on any row")
  ruler = Ruler { anchor, scale: stated else infer(anchor, labels[labels.size - 1]) }
  for label in labels {
    edge = ruler.top_of(label.row) else fail out_of_range(label.line)
    if not (edge.above <= label.depth <= edge.below) {
      fail problems.at(
        label.line,
        "this row is labeled {meters(label.depth)} m, but the page's scale puts it at {meters(edge.above)} m",
      )
    }
  }

  ruler
}

fn infer(first: Label, last: Label) -> Scale {
  rows = last.row - first.row
  millimeters = last.depth - first.depth
  if rows < 1 {
    fail problems.at(first.line, "this page needs a second depth, or a Scale line")
  }

  if millimeters < rows {
    fail problems.at(last.line, "depth has to increase down the page, by at least 1 mm a row")
  }

  Scale { millimeters, rows }
}

// The exact depth of a row's top, multiplied by the scale's rows to make it whole.
pub spec fn scaled_top(ruler: Ruler, row: Int) -> Int {
  ruler.anchor.depth * ruler.scale.rows + (row - ruler.anchor.row) * ruler.scale.millimeters
}

// Whether the label is less than a millimeter from where the ruler puts its row.
pub spec fn agrees(ruler: Ruler, label: Label) -> Bool {
  (label.depth - 1) * ruler.scale.rows < scaled_top(ruler, label.row)
    and scaled_top(ruler, label.row) < (label.depth + 1) * ruler.scale.rows
}

// Returns none if the row would be above the top of the hole, or too deep to count.
pub fn Ruler.top_of(self, row: Size) -> Edge? {
  // The edge is the exact depth, rounded each way.
  claim if result is some(edge) {
    edge.above * @scale.rows <= scaled_top(self, row) < (edge.above + 1) * @scale.rows
      and (edge.below - 1) * @scale.rows < scaled_top(self, row) <= edge.below * @scale.rows
  }

  rows_down = row - @anchor.row
  least = try rows_down.mul_div(@scale.millimeters, @scale.rows, :floor)
  most = try rows_down.mul_div(@scale.millimeters, @scale.rows, :ceiling)
  Edge {
    above: try Depth.of(try least.checked_add(@anchor.depth)),
    below: try Depth.of(try most.checked_add(@anchor.depth)),
  }
}

pub fn out_of_range(line: Int) -> problems.Problem {
  problems.at(line, "the page's scale puts this row above 0 m, or too deep to count")
}

// Whether the tops of two rows, each by its own ruler, are less than a millimeter apart.
pub fn Ruler.is_level(self, row: Size, other: Ruler, other_row: Size) -> Bool {
  claim result
    == ((
      scaled_top(self, row) * other.scale.rows - scaled_top(other, other_row) * @scale.rows
    ).abs() < @scale.rows * other.scale.rows)

  // Both depths would overflow if they were brought to one denominator, but their fractions don't.
  (whole, fraction) = @exact_top(row)
  (other_whole, other_fraction) = other.exact_top(other_row)
  lead = fraction * other.scale.rows - other_fraction * @scale.rows
  whole == other_whole
    or (whole == other_whole + 1 and lead < 0)
    or (whole == other_whole - 1 and lead > 0)
}

// Returns the whole millimeters, and the numerator of what's left over the scale's rows.
fn Ruler.exact_top(self, row: Size) -> (i128, i128) {
  claim result.0 * @scale.rows + result.1 == scaled_top(self, row) and 0 <= result.1 < @scale.rows

  offset = i128(row - @anchor.row) * @scale.millimeters
  (offset.floor_div(@scale.rows) + @anchor.depth, offset.floor_mod(@scale.rows))
}
