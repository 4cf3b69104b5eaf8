// Splits a log's text into pages, and each page's rows into strips.
import unicode
import ./blanks
import ./depths { Depth }
import ./problems
import ./scales { Scale }

pub data Document {
  pages: List<Page> = [],
  key: Map<Text, Text> = Map(),  // The name of the rock that each pattern stands for.
}

pub data Page { heading_line: Int, scale: Scale?, rows: List<PrintedRow> = [] }

// A fracture is only ever on a drawn row, so none can lie above or below a page's drawing.
pub data PrintedRow {
  line: Int,
  label: Depth?,
  pattern: Text,
  is_fractured: Bool,
  is_missing: Bool,
  description: Text,
  is_skipped: Bool = false,  // It was a repeat, and now only keeps its place on the page's scale.
} where not is_fractured or is_missing or not pattern.is_empty()

// A row with nothing drawn in it may still hold a label, or the end of a description.
pub fn PrintedRow.is_drawn(self) -> Bool { @is_missing or not @pattern.is_empty() }

pub fn PrintedRow.is_empty(self) -> Bool { not @is_drawn() and @description.is_empty() }

const heading = "Depth | Rock | Fractures | Missing | Description"

type Parser {
  document: Document = Document {},
  next_scale: (Int, Scale)? = none,  // A Scale line that's waiting for its page, and its number.
  bars: List<Int>? = none,           // The columns of the heading's bars, until that page ends.
}

pub fn parse(text: Str) -> Document {
  var parser = Parser {}
  for index, line in text.lines() {
    for part_number, part in line.split('\u{c}').list() {
      if part_number > 0 { parser.bars = none }  // A form feed ends the page.
      parser.read(index + 1, part)
    }
  }

  if parser.next_scale is some((line, _)) {
    fail problems.at(line, "no page follows this scale, which has to be above its page's heading")
  }

  take parser.document
}

fn Parser.read(edit self, line: Int, text: Str) {
  // What follows such a break would pass for part of a description or a title, and be lost.
  if blanks.has_line_break(text) {
    fail problems.at(line, "this line has a line break in it that isn't LF or CR LF")
  }

  if setting(text, "scale") is some(value) {
    @read_scale(line, value)
  } else if setting(text, "key") is some(value) {
    @read_key(line, value)
  } else if is_heading(text) {
    @document.pages.push(Page { heading_line: line, scale: @next_scale.take().map(next => next.1) })
    @bars = bar_columns(text)
  } else if @bars is some(bars) {
    edit page = @document.pages.last() else panic("a heading starts a page")
    if is_ruled(text) and page.rows.is_empty() { return }

    // Skipping a line here and going on would move every row below it, so the page has to end.
    if is_ruled(text) or blanks.trim(text).is_empty() {
      @bars = none
    } else {
      page.rows.push(parse_row(line, text, bars))
    }
  } else if text.contains("|") and not is_ruled(text) {
    fail problems.at(line, "this row isn't on a page, which has to begin with \"{heading}\"")
  }
}

fn Parser.read_scale(edit self, line: Int, value: Str) {
  if @next_scale is not none { fail problems.at(line, "this page already has a scale") }
  scale = scales.parse(blanks.plain(value)) else fail problems.at(
    line,
    "expected a scale of at least 1 mm a row, such as \"100 mm per row\" or \"1 m per 3 rows\"",
  )

  @next_scale = (line, scale)
  @bars = none
}

fn Parser.read_key(edit self, line: Int, value: Str) {
  (before, after) = value.cut('=')
  name = blanks.plain_name(before)
  pattern = blanks.plain_name(after else "")
  if name.is_empty() or pattern.is_empty() {
    fail problems.at(line, "expected a rock and its pattern, such as \"Sandstone = ....\"")
  }

  if @document.key.get_or_insert(pattern, name) != name {
    fail problems.at(line, "the key already gives this pattern to another rock")
  }

  @bars = none
}

// Returns the value from a line such as "Scale: 100 mm per row".
fn setting(text: Str, name: Str) -> Str? {
  (before, after) = text.cut(':')
  if blanks.trim(before).equals_no_case_ascii(name) { blanks.trim(try after) } else { none }
}

fn is_heading(text: Str) -> Bool {
  text.lower_ascii().split('|').list().map(name => blanks.plain_name(name))
    is ["depth" | "depth (m)", "rock", "fractures", "missing", "description"]
}

// A ruled line has no spaces in it, unlike a row whose pattern is made of dashes.
fn is_ruled(text: Str) -> Bool {
  rule = blanks.trim(text)
  rule.get(0) is some('-' | '=') and rule.bytes.all(byte => byte is '-' | '=' | '+' | '|')
}

fn bar_columns(text: Str) -> List<Int> {
  var columns = List<Int>(), column = 0
  for character in text.chars {
    if character == '|' { columns.push(column) }
    column += unicode.char_width(character)
  }

  columns
}

// Strips are told apart by position, since a bar can also be a fracture mark or part of a pattern.
fn split_strips(text: Str, bars: [Int]) -> List<Str> {
  var strips = List<Str>(), start = 0, column = 0
  for (offset, character) in unicode.char_indices(text) {
    if character == '|' and bars.get(strips.size) == column {
      strips.push(blanks.trim(text[start..offset]))
      start = offset + 1
    }

    column += unicode.char_width(character)
  }

  strips.push(blanks.trim(text[start..]))
  strips
}

fn parse_row(line: Int, text: Str, bars: [Int]) -> PrintedRow {
  [depth, pattern, fractures, missing, description] = split_strips(text, bars)
    else fail problems.at(
      line,
      "expected four bars in line with the heading's, or a blank line to end the page",
    )

  label = depths.parse_meters(depth)
  if label is none and not depth.is_empty() {
    fail problems.at(line, "expected a depth in meters, to the millimeter at most, such as 12.35")
  }

  is_fractured = not fractures.is_empty()
  is_missing = not missing.is_empty()
  if is_fractured and not is_missing and pattern.is_empty() {
    fail problems.at(line, "this row has a fracture, but no rock and no missing core")
  }

  PrintedRow {
    line,
    label,
    pattern: blanks.plain(pattern),
    is_fractured,
    is_missing,
    description: description.replace("\t", " "),
  }
}
