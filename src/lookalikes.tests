// Text that looks the same is taken as the same, wherever a log or an order is compared or read.
import unicode
import ./logs
import ./orders
import ./plans
import ./reports
import ./unseen

// Each text is changed in only one of the places where it's given.
data Texts {
  scale: Text = "1 m per row",
  depth_heading: Text = "Depth (m)",
  name: Text = "Red marl",
  pattern: Text = ". .",
  drawn: Text = ". .",
  code: Text = "Red marl",
  repeated: Text = "fine grained",
  note: Text = "@1 Joint",
  ordered: Text = "Red marl",
}

fn report_of(texts: Texts) -> Text {
  heading = "{unicode.pad_end(texts.depth_heading, 11)}|Rock      |Fractures|Missing|Description"
  log = logs.read(
    """
      Key: Red marl = . .
      Key: {texts.name} = {texts.pattern}
      Key: Red marl = {texts.pattern}
      Scale: {texts.scale}
      {heading}
      0          |{unicode.pad_end(texts.drawn, 10)}|         |       |* Soft,
                 |{unicode.pad_end(texts.code, 10)}|         |       |fine grained
      Scale: 1 m per row
      {heading}
      1          |. .       |         |       |{texts.repeated}
                 |. .       |         |       |* {texts.note}
      """,
    :skip_for_cutting,
  )

  requests = orders.parse("Test,Length,Count,Rock,From,To\nUCS,3000,1,{texts.ordered},,")
  plan = plans.cut_order(log.core, requests, 0)
  "{reports.listing(log)}{reports.order_plan(requests, plan, 0)}"
}

// Puts `lookalike` in place of the plain spaces of each text in turn.
fn expect_same_report(lookalike: Str) {
  plain = Texts {}
  var changed: List<Texts> = [
    Texts { scale: plain.scale.replace(" ", lookalike) },
    Texts { depth_heading: plain.depth_heading.replace(" ", lookalike) },
    Texts { name: plain.name.replace(" ", lookalike) },
    Texts { pattern: plain.pattern.replace(" ", lookalike) },
    Texts { drawn: plain.drawn.replace(" ", lookalike) },
    Texts { code: plain.code.replace(" ", lookalike) },
    Texts { repeated: plain.repeated.replace(" ", lookalike) },
    Texts { note: plain.note.replace(" ", lookalike) },
  ]

  // An order can't hold a control character.
  if not lookalike.chars.any(character => unicode.category(character) is :control) {
    changed.push(Texts { ordered: plain.ordered.replace(" ", lookalike) })
  }

  expected = report_of(plain)
  expect expected.contains("UCS-1    0.000       3.000         3000  Red marl\n")
  for texts in changed { expect report_of(texts) == expected }
}

test "a space of any kind is taken as a plain one" {
  for space in unseen.spaces().filter(space => not unseen.is_line_break(space)) {
    expect_same_report("{space}")
  }
}

// The thousands above U+E0101 are more variation selectors, or are only reserved.
test "a zero-width character is ignored" {
  place = each("~ ", " ~")
  for character in unseen.zero_width().filter(character => Int(character) <= 0xe0101) {
    expect_same_report(place.replace("~", "{character}"))
  }
}

test "text that looks different is still told apart" {
  for other in ["Red  marl", "Redmarl", "Red\u{200b}marl", "Red ma\u{301}rl", "red marl"] {
    expect report_of(Texts { ordered: other }).contains("No specimens")
    expect report_of(Texts { code: other }) fails _
  }
}
