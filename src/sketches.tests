// Builds small cores for tests.
import ./cores { Core, Material, Row }
import ./depths { Edge }

// Each letter is a row, and `rows` of them cover `millimeters`. An x is missing core, any other
// letter is a rock, and a capital is fractured. A space is depth that's skipped.
pub fn sketch(letters: Str, millimeters: Int = 100, rows: Int = 1) -> Core {
  var core = Core.new()
  for at, letter in letters.bytes {
    if letter == ' ' { continue }
    name = letter.lower_ascii()
    material: Material = if name == 'x' { :missing } else { :rock("{Char(name)}") }
    core.add(Row {
      top: edge(at * millimeters, rows),
      bottom: edge((at + 1) * millimeters, rows),
      material,
      is_fractured: letter != name,
    })
  }

  core
}

fn edge(numerator: Int, denominator: Int) -> Edge {
  Edge { above: numerator / denominator, below: numerator.ceil_div(denominator) }
}
