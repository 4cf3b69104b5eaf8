// Reads small logs for tests, and sums up what's in them.
import ./cores { Material }
import ./logs { StripLog }

pub const heading = "Depth|Rock|Fractures|Missing|Description"

// Reads a log in which a line that's just # stands for the heading.
pub fn read_lines(lines: [Str]) -> StripLog {
  logs.read(lines.map(line => Text(if line == "#" { heading } else { line })).join("\n"))
}

// Each interval's top, bottom and material.
pub fn spans(log: StripLog) -> List<(Int, Int, Material)> {
  log.intervals.map(interval => (Int(interval.top), Int(interval.bottom), interval.material))
}

// Each description's interval and text, and whether it's in doubt.
pub fn described(log: StripLog) -> List<(Int, Text, Bool)> {
  log.links.map(link => (Int(link.interval), link.description.text, link.is_doubtful))
}
