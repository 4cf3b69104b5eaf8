import ./problems { Problem }

const first_line = "Test,Length,Count,Rock,From,To\n"

fn refusal(input: [u8]) -> Text {
  _ = parse(input) catch Problem(problem) { return "{problem.line}: {problem.message}" }
  "accepted"
}

test "each line is a request, and an empty field sets no limit" {
  expect parse("{first_line}UCS,140,2,Shale,12,12.35\nUCS,27,all,,,") == [
    Request { line: 2, name: "UCS", length: 140, count: 2, rock: "Shale", from: 12000, to: 12350 },
    Request { line: 3, name: "UCS", length: 27 },
  ]
}

test "a byte order mark, CR LF, quotes and spaces are read as a spreadsheet means them" {
  top = "\u{feff}\"Test\", Length ,Count,Rock,From,To\r\n"
  expect parse("{top} \"2\"\" disc\" , +050 ,\" 03 \", \"Sand, fine\" , ,\"\"\r\n")
    == [Request { line: 2, name: "2\" disc", length: 50, count: 3, rock: "Sand, fine" }]
}

test "U+2800 is blank at either end of a value, as it is in a log's names" {
  expect parse("{first_line}A,50\u{2800},1,\u{2800}Shale\u{2800},,")
    == [Request { line: 2, name: "A", length: 50, count: 1, rock: "Shale" }]
}

test "lines with only empty fields are skipped, but counted" {
  empty = each("", "  ", ",,,,,", ",", " ,\"\",\" \",,,,,", "\r")
  expect parse("{empty}\n{first_line}{empty}\nA,1,all,,,\n{empty}\n")
    == [Request { line: 4, name: "A", length: 1 }]
}

test "an order needs a request" {
  expect parse(each("", "\n", first_line, "{first_line},,,,,\n")) fails NoRequest {}
}

test "the heading has to be exact" {
  top = each(
    "test,length,count,rock,from,to",
    "Test,Length,Count,Rock,To,From",
    "Test,Length,Count,Rock,From,To,",
    "Test;Length;Count;Rock;From;To",
    "A,1,1,,,",
  )

  expect refusal("{top}\nA,1,1,,,") == "1: expected the heading Test,Length,Count,Rock,From,To"
}

test "a bad request is refused, with its line and the reason" {
  (text, reason) = each(
    ("A,1,1,,", "expected 6 fields, but found 5"),
    ("A,1,1,,,,", "expected 6 fields, but found 7"),
    (" ,1,1,,,", "Test can't be empty"),
    ("\u{200b},1,1,,,", "Test can't be empty"),
    ("A,1,1,,2,2.000", "From has to be less than To"),
    ("A,1,1,,10,9", "From has to be less than To"),
    ("\"A\nB\",1,1,,,", "a quote isn't closed"),
  )

  expect refusal("{first_line}{text}\n") == "2: {reason}"
}

test "a length and a count are whole numbers from 1" {
  number = each("", "0", "-1", "1.5", "1e3", "1 0", "All", "9223372036854775808")
  expect refusal("{first_line}A,{number},1,,,").starts_with("2: Length has to be")
  expect refusal("{first_line}A,1,{number},,,").starts_with("2: Count has to be")
}

test "depths are written as in a log" {
  depth = each("-1", "+1", "1.0005", "1e3", "1 m", "\"1,5\"")
  expect refusal("{first_line}A,1,1,,{depth},").starts_with("2: From has to be a depth")
  expect refusal("{first_line}A,1,1,,,{depth}").starts_with("2: To has to be a depth")
}

test "a control character is refused, even at the end of a value" {
  control = each("\t", "\r", "\u{0}", "\u{1b}", "\u{7f}", "\u{85}")
  name = each("A{control}B", "A{control}", "\"{control}A\"", "\"A\"{control}")
  expect refusal("{first_line}{name},1,1,,,").starts_with("2: this line has a control character")
}

test "the first line at fault is named" {
  expect refusal(concat([first_line, "A,1,1,,,\n", [u8(0xff)]])) == "3: this line isn't UTF-8"
  expect refusal(concat([first_line, ",1,1,,,\n", [u8(0xff)]])) == "2: Test can't be empty"
}

test "any name can be quoted, unless it has a control character" (text: Text) {
  name = "<{text}>"
  order = "{first_line}\"{name.replace("\"", "\"\"")}\",1,1,,,"
  if text.chars.any(character => Int(character) < 32 or 127 <= Int(character) < 160) {
    expect parse(order) fails Problem { line: 2, .. }
  } else {
    expect parse(order)[0].name == name
  }
}
