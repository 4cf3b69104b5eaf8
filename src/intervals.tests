import ./sketches { sketch }

test "rows of one material make one interval, whatever their fractures" {
  expect layers_and_gaps(sketch("aAabxx a")) == [
    Interval { top: 0, bottom: 300, material: :rock("a") },
    Interval { top: 300, bottom: 400, material: :rock("b") },
    Interval { top: 400, bottom: 600, material: :missing },
    Interval { top: 600, bottom: 700, material: :not_logged },
    Interval { top: 700, bottom: 800, material: :rock("a") },
  ]
}

test "a scale that doesn't divide evenly loses no depth" {
  expect layers_and_gaps(sketch("abc", 1000, 3)).map(layer => (layer.top, layer.bottom))
    == [(0, 333), (333, 666), (666, 1000)]
}

test "neighboring fracture marks make one zone" {
  expect fracture_zones(sketch("aABbB"))
    == [FractureZone { top: 100, bottom: 300 }, FractureZone { top: 400, bottom: 500 }]
}

test "a fracture zone takes in each millimeter that its row touches" {
  expect fracture_zones(sketch("aAa", 1000, 3)) == [FractureZone { top: 333, bottom: 667 }]
}
