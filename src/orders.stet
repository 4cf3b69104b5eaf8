// Reads a lab's order, which is CSV as a spreadsheet saves it.
import csv
import ./blanks
import ./depths { Depth, Length }
import ./problems

pub type Count = Int where it >= 1

// A field that's none sets no limit.
pub data Request {
  line: Int,
  name: Text,
  length: Length,
  count: Count? = none,
  rock: Text? = none,
  from: Depth? = none,
  to: Depth? = none,
}

// The failure for an order that asks for nothing, where no one line is at fault.
pub data NoRequest {}

const heading: List<Text> = ["Test", "Length", "Count", "Rock", "From", "To"]

pub fn parse(input: [u8]) -> List<Request> {
  var requests = List<Request>(), has_heading = false

  // No value may hold a line break, even in quotes, so each line can be read by itself.
  for index, text in input.split('\n').list() {
    line = index + 1
    fields = split_fields(line, text.strip_suffix("\r") else text)
    if fields.all(field => field.is_empty()) { continue }
    if has_heading {
      requests.push(parse_request(line, fields))
    } else if fields == heading {
      has_heading = true
    } else {
      fail problems.at(line, "expected the heading {heading.join(",")}")
    }
  }

  if requests.is_empty() { fail NoRequest {} }
  requests
}

fn split_fields(line: Int, bytes: [u8]) -> List<Text> {
  text = bytes.utf8() else fail problems.at(line, "this line isn't UTF-8")
  if text.chars.any(character => blanks.is_control(character)) {
    fail problems.at(line, "this line has a control character in it, such as a tab")
  }

  strict = csv.repair(blanks.trim(text), ',', csv.Leniency { trim_around_quotes: true })
  rows = csv.rows(strict, ',') catch e { fail problems.at(line, "{e.kind.message()}") }
  fields = rows.first() else return []
  fields.map(field => Text(blanks.trim(field)))
}

fn parse_request(line: Int, fields: [Text]) -> Request {
  [name, length, count, rock, from, to] =
    fields else fail problems.at(line, "expected 6 fields, but found {fields.size}")
  if name.is_empty() { fail problems.at(line, "Test can't be empty") }
  request = Request {
    line,
    name,
    length: parse_length(line, length),
    count: parse_count(line, count),
    rock: if rock.is_empty() { none } else { blanks.plain(rock) },
    from: parse_limit(line, "From", from),
    to: parse_limit(line, "To", to),
  }

  if request.from is some(top) and request.to is some(bottom) and top >= bottom {
    fail problems.at(line, "From has to be less than To")
  }

  request
}

fn parse_length(line: Int, text: Str) -> Length {
  if text.to_int() is some(number) and Length.of(number) is some(length) { return length }
  fail problems.at(line, "Length has to be a whole number of millimeters, from 1")
}

fn parse_count(line: Int, text: Str) -> Count? {
  if text == "all" { return none }
  if text.to_int() is some(count) and count >= 1 { return count }
  fail problems.at(line, "Count has to be a whole number from 1, or \"all\"")
}

fn parse_limit(line: Int, column: Str, text: Str) -> Depth? {
  if text.is_empty() { return none }
  depths.parse_meters(text) else fail problems.at(
    line,
    "{column} has to be a depth in meters, to the millimeter at most, such as 12.35",
  )
}
