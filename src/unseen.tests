// Lists the characters that can't be seen, for tests. It uses none of the program's code.
import unicode

fn with_property(name: Str) -> List<Char> {
  ranges = unicode.property_ranges(name) else panic("Unicode has this property")
  var found = List<Char>()
  for range in ranges.chunks(2) {
    for code in range[0]..=range[1] {
      found.push(Char.of(u32(code)) else panic("no surrogate has this property"))
    }
  }

  found
}

// These include the blank braille pattern, and the musical note that has no head.
pub fn spaces() -> List<Char> { with_property("White_Space") + ['\u{2800}', '\u{1d159}'] }

// The format characters that Unicode doesn't call ignorable are left out if they have a shape.
pub fn zero_width() -> List<Char> {
  controls = with_property("Cc").filter(character => not character.is_space())
  formats = with_property("Cf")
    .filter(character => character is '\u{fff9}'..='\u{fffb}' | '\u{13430}'..='\u{1343f}')
  with_property("Default_Ignorable_Code_Point") + controls + formats
}

pub fn characters() -> List<Char> { spaces() + zero_width() }

// These end a line, or are refused inside one.
pub fn is_line_break(character: Char) -> Bool {
  character is '\n'..='\r' | '\u{85}' | '\u{2028}' | '\u{2029}'
}
