import ./problems { Problem }

fn label(row: Size, depth: Depth) -> Label { Label { line: row + 2, row, depth } }

const tenths = Scale { millimeters: 100, rows: 1 }
const thirds = Scale { millimeters: 1000, rows: 3 }

expect parse(each("100 mm per row", "0.1 m per row", "100  mm per 1 row")) == tenths
expect parse("1 m per 3 rows") == thirds

test "a scale that's malformed, or finer than a millimeter a row, is refused" {
  text = each("", "1:50", "1 ft per row", "0 mm per row", "1 m per 0 rows", "1 mm per 2 rows")
  expect parse(text) is none
}

test "one label and a stated scale place the rows above and below it" {
  ruler = fit(1, tenths, [label(2, 5000)])
  expect ruler.top_of(0) == Edge.at(4800)
  expect ruler.top_of(7) == Edge.at(5500)
}

test "labels alone give the scale" {
  expect fit(1, none, [label(0, 0), label(4, 1000), label(6, 1500)]).top_of(9) == Edge.at(2250)
}

test "rounding doesn't build up down a page" {
  ruler = fit(1, thirds, [label(0, 0), label(1, 333), label(2, 667)])
  expect ruler.top_of(1) == Edge { above: 333, below: 334 }
  expect ruler.top_of(3000) == Edge.at(1_000_000)
}

test "a label that's off the scale is refused" {
  expect fit(1, each(tenths, none), [label(0, 0), label(2, 201), label(4, 400)]) fails Problem {
    line: 4,
    message: "this row is labeled 0.201 m, but the page's scale puts it at 0.200 m",
  }
}

test "a page whose depths can't be worked out is refused" {
  expect fit(1, tenths, []) fails Problem { line: 1, .. }
  expect fit(1, none, [label(0, 0)]) fails Problem { line: 2, .. }
  expect fit(1, none, [label(0, 500), label(2, each(400, 500, 501))]) fails Problem { line: 4, .. }
}

test "a row out of range has no depth" {
  expect fit(1, tenths, [label(2, 100)]).top_of(0) is none
  expect fit(1, Scale { millimeters: 1 << 56, rows: 1 }, [label(0, 1)]).top_of(each(1, 999)) is none
}

test "two rows are level if their exact depths are less than a millimeter apart" {
  // This ruler's second row is at 333 1/3 mm, and the other's is at `quarters` / 4 mm.
  ruler = fit(1, thirds, [label(0, 0)])
  quarters = each(1324..1344)
  other = fit(1, Scale { millimeters: quarters, rows: 4 }, [label(0, 0)])
  expect ruler.is_level(1, other, 1) == (1330 <= quarters <= 1337)
  expect other.is_level(1, ruler, 1) == (1330 <= quarters <= 1337)
}

test "rows that are just a millimeter apart aren't level" {
  row = each(0..4)
  ruler = fit(1, thirds, [label(2, 5000)])
  expect ruler.is_level(row, ruler, row)
  expect not ruler.is_level(row, fit(1, thirds, [label(2, each(4999, 5001))]), row)
}

test "rows are compared exactly at the largest scales" {
  most = 1 << 56
  ruler = fit(1, Scale { millimeters: most, rows: most - 1 }, [label(0, most - 9)])
  other = fit(1, Scale { millimeters: most, rows: most - 2 }, [label(0, most - 8)])
  expect not ruler.is_level(1, other, 1)
  expect not ruler.is_level(3, other, 1)
  expect ruler.is_level(5, other, 3)
}
