import ./depths { Depth }

fn shale(top: Depth, bottom: Depth) -> Row {
  Row { top: Edge.at(top), bottom: Edge.at(bottom), material: :rock("shale") }
}

fn core_of(rows: [Row]) -> Core {
  var core = Core.new()
  for row in rows { core.add(row) }
  core
}

test "rows that meet are kept as they are" {
  expect core_of([shale(100, 200), shale(200, 250)]).rows == [shale(100, 200), shale(200, 250)]
}

test "skipped depth is not logged, even if it's one millimeter" {
  expect core_of([shale(0, 100), shale(101, 200)]).rows
    == [shale(0, 100), Row { ..shale(100, 101), material: :not_logged }, shale(101, 200)]
}

test "a row that goes back up the hole is refused" {
  expect core_of([shale(50, 100), shale(each(0, 50, 99), 200)]) fails Overlap {
    bottom: Edge { above: 100, below: 100 },
  }
}

test "rows that differ only by rounding share an edge" {
  inexact = Edge { above: 666, below: 667 }
  upper = Row { ..shale(333, 666), bottom: inexact }
  lower = Row { ..shale(667, 1000), top: inexact }
  rounded = each(666, 667)
  expect core_of([upper, shale(rounded, 1000)]).rows == [upper, lower]
  expect core_of([shale(333, rounded), lower]).rows == [upper, lower]
}
