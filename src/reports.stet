// Lays out what the command prints.
import unicode
import ./cores { Material }
import ./depths { Depth, Length, meters }
import ./intervals
import ./logs { StripLog }
import ./orders { Request }
import ./specimens { Piece }

const span_headings: List<Text> = ["Top (m)", "Bottom (m)", "Length (mm)"]

fn span(top: Depth, bottom: Depth) -> List<Text> { [meters(top), meters(bottom), "{bottom - top}"] }

fn material_name(material: Material) -> Text {
  match material {
    :rock(name) => name
    :missing => "(missing core)"
    :not_logged => "(not logged)"
  }
}

pub fn listing(log: StripLog) -> Text { "{interval_section(log)}\n{fracture_section(log)}" }

// Returns the descriptions of each interval.
fn description_texts(log: StripLog) -> List<List<Text>> {
  var texts = List.filled(log.intervals.size, List<Text>())
  for link in log.links {
    mark = if link.is_doubtful { "(?) " } else { "" }
    texts[link.interval].push("{mark}{link.description.text}")
  }

  texts
}

fn interval_section(log: StripLog) -> Text {
  texts = description_texts(log)
  var rows: List<List<Text>> = [span_headings + ["Material", "Description"]]
  for index, interval in log.intervals {
    cells = span(interval.top, interval.bottom) + [material_name(interval.material)]
    rows.push(cells + copy texts[index].first_items(1))
    for i in 1..texts[index].size { rows.push(["", "", "", "", texts[index][i]]) }
  }

  "Layers and gaps\n{unicode.format_table(rows, [:right, :right, :right])}"
}

fn fracture_section(log: StripLog) -> Text {
  zones = intervals.fracture_zones(log.core)
  if zones.is_empty() { return "No fractures\n" }
  var rows: List<List<Text>> = [span_headings]
  for zone in zones { rows.push(span(zone.top, zone.bottom)) }
  "Fractures\n{unicode.format_table(rows, [:right, :right, :right])}"
}

pub fn length_plan(plan: [Piece], length: Length, kerf: Depth) -> Text {
  if plan.is_empty() {
    return "No unbroken rock is long enough for a specimen of {length} mm\n"
  }

  var rows: List<List<Text>> = [["No.", "Top (m)", "Bottom (m)", "Rock"]]
  for index, specimen in plan {
    rows.push(["{index + 1}", meters(specimen.top), meters(specimen.bottom), specimen.rock])
  }

  count = plan.size.with_noun("specimen", "specimens")
  "{count} of {length} mm{allowance(kerf)}\n{unicode.format_table(rows, [:right, :right, :right])}"
}

fn allowance(kerf: Depth) -> Text {
  if kerf > 0 { ", allowing {kerf} mm for each saw cut" } else { "" }
}

// `plan` has each request's specimens.
pub fn order_plan(requests: [Request], plan: [List<Piece>], kerf: Depth) -> Text {
  require plan.size == requests.size

  "{request_section(requests, plan)}\n{specimen_section(requests, plan, kerf)}"
}

fn request_section(requests: [Request], plan: [List<Piece>]) -> Text {
  var rows: List<List<Text>> = [["Test", "Rock", "Length (mm)", "Wanted", "Found"]]
  for at, request in requests {
    wanted = request.count.map(count => "{count}") else "all"
    rock = request.rock else "(any)"
    rows.push([request.name, rock, "{request.length}", wanted, "{plan[at].size}"])
  }

  "Order\n{unicode.format_table(rows, [:left, :left, :right, :right, :right])}"
}

fn specimen_section(requests: [Request], plan: [List<Piece>], kerf: Depth) -> Text {
  var named = List<(Str, Piece)>()
  for at, request in requests {
    for specimen in plan[at] { named.push((request.name, specimen)) }
  }

  if named.is_empty() { return "No specimens\n" }
  named.sort_by_int(((_, specimen)) => specimen.top)

  var rows: List<List<Text>> = [["Label"] + span_headings + ["Rock"]], numbers = Map<Text, Int>()
  for (name, specimen) in named {
    edit number = numbers.get_or_insert(name, 0)
    number += 1
    rows.push(["{name}-{number}"] + span(specimen.top, specimen.bottom) + [specimen.rock])
  }

  count = named.size.with_noun("specimen", "specimens")
  "{count}{allowance(kerf)}\n{unicode.format_table(rows, [:left, :right, :right, :right])}"
}
