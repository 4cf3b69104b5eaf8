// Depths are whole millimeters below the top of the hole. Logs and reports give them in meters.

pub type Depth = Size
pub type Length = Int where 1 <= it <= 1 << 56  // The upper bound is the same as a Depth's.

type Meters = Decimal(3)

// A boundary between two rows. At a scale such as 1 m to 3 rows it can fall inside a millimeter, so
// it's kept as the whole depths on either side. They're equal if it's exact.
pub data Edge { above: Depth, below: Depth } where above <= below

pub fn Edge.at(depth: Depth) -> Edge { Edge { above: depth, below: depth } }

// Reads a number such as 12.5. One that's finer than a millimeter is refused, and never rounded.
pub fn parse_meters(text: Str) -> Depth? {
  // Meters.read would also take a sign or an exponent, which in a log can only be a misprint.
  if not text.bytes.all(byte => byte.is_digit() or byte == '.') { return none }
  Depth.of((try Meters.read(text)).units)
}

pub fn meters(depth: Depth) -> Text { Meters.units(depth).text() }
