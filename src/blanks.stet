// A log means what it shows, so a character that can't be seen counts as blank, like a space.
import unicode

pub fn is_control(character: Char) -> Bool { character is '\u{0}'..='\u{1f}' | '\u{7f}'..='\u{9f}' }

// Unicode counts the blank braille pattern and the headless note as symbols, but they show nothing.
pub fn is_space(character: Char) -> Bool {
  character.is_space() or character is '\u{2800}' | '\u{1d159}'
}

// The two ranges are the controls for annotations and for hieroglyphs. Some controls, such as a
// tab, are spaces too, so ask `is_space` first.
fn is_zero_width(character: Char) -> Bool {
  unicode.is_default_ignorable(character)
    or is_control(character)
    or character is '\u{fff9}'..='\u{fffb}' | '\u{13430}'..='\u{1343f}'
}

fn is_unseen(character: Char) -> Bool { is_space(character) or is_zero_width(character) }

// This takes in less than `is_unseen`, so that a line break is still refused where only a control
// character or U+2800 lies beyond it.
fn is_margin(character: Char) -> Bool {
  character.is_space() or unicode.is_default_ignorable(character)
}

// Drops every character that can't be seen from both ends, whether it's a space of any kind, a
// control character or a zero-width one.
pub fn trim(text: Str) -> Str { unicode.trim_where(text, character => is_unseen(character)) }

// Returns the text as it looks, for comparing. Each space of any kind becomes a plain one, and any
// other character that can't be seen is left out.
pub fn plain(text: Str) -> Text {
  if text.bytes.all(byte => byte is ' '..='~') { return text }
  var shown = ""
  for character in text.chars {
    if is_space(character) {
      shown.push(' ')
    } else if not is_zero_width(character) {
      shown.push_char(character)
    }
  }

  shown
}

// Returns a name as it's compared and listed.
pub fn plain_name(text: Str) -> Text { plain(trim(text)) }

// Whether a line has a break inside it, and not just in its margins.
pub fn has_line_break(line: Str) -> Bool {
  inside = unicode.trim_where(line, character => is_margin(character))
  inside.chars.any(character => character is '\r' | '\u{b}' | '\u{85}' | '\u{2028}' | '\u{2029}')
}
