import ./sketches { sketch }

fn tops(core: Core, length: Length, kerf: Depth = 0) -> List<Int> {
  propose(core, length, kerf).map(specimen => Int(specimen.top))
}

test "specimens are cut from the top, and needn't end where rows do" {
  expect propose(sketch("aaaa"), 150, 0)
    == [Piece { top: 0, bottom: 150, rock: "a" }, Piece { top: 150, bottom: 300, rock: "a" }]
}

test "a fracture, a gap or another rock interrupts a piece" {
  core = sketch(each("aaAaa", "aaxaa", "aa aa", "aabaa"))
  expect tops(core, 200) == [0, 300]
  expect tops(core, 201).is_empty()
}

test "nothing is cut from fractured, missing or skipped rows" {
  expect tops(sketch(each("", "AAA", "xxx", "A  X")), 1).is_empty()
}

test "a millimeter that a fractured row only partly covers is ruled out" {
  expect tops(sketch("aAa", 1000, 3), 333) == [0, 667]
  expect tops(sketch("aAa", 1000, 3), 334).is_empty()
}

test "a millimeter that's partly outside the log is ruled out" {
  expect tops(sketch(" a", 1000, 3), 332) == [334]
  expect tops(sketch(" a", 1000, 3), 333).is_empty()
}

test "the saw has room between specimens, even at a change of rock" {
  expect tops(sketch("aaa"), 98, kerf: 3) == [0, 101, 202]
  expect tops(sketch("abb"), 100, kerf: 3) == [0, 103]
}

test "specimens are counted without being listed" {
  pieces = unbroken_pieces(sketch("aXb", 1_000_000_000_000))
  expect lay_out(pieces, 7, 3) == [
    Batch { piece: 0, top: 0, count: 100_000_000_000 },
    Batch { piece: 1, top: 2_000_000_000_000, count: 100_000_000_000 },
  ]
}
