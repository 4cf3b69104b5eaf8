// A log means what it shows, so a character that can't be seen counts as blank, like a space.
import unicode

pub fn is_control(character: Char) -> Bool { character is '\u{0}'..='\u{1f}' | '\u{7f}'..='\u{9f}' }

// Unicode counts the blank braille pattern and the headless note as symbols, but they show nothing.
pub fn is_space(character: Char) -> Bool {
  character.is_space() or character is '\u{2800}' | '\u{1d159}'
}

// The two ranges are the controls for annotations and for hieroglyphs.
fn is_unseen(character: Char) -> Bool {
  unicode.is_default_ignorable(character)
    or is_control(character)
    or character is '\u{fff9}'..='\u{fffb}' | '\u{13430}'..='\u{1343f}'
}

// Joining two files can leave a byte order mark at the start of a line, and pasting can leave a
// zero-width space anywhere.
pub fn trim(text: Str) -> Str {
  unicode.trim_where(text, character => is_space(character) or is_unseen(character))
}

// Returns the text as it looks, for comparing. Each space of any kind becomes a plain one, and any
// other character that can't be seen is left out.
pub fn plain(text: Str) -> Text {
  if text.bytes.all(byte => byte is ' '..='~') { return text }
  var shown = ""
  for character in text.chars {
    if is_space(character) {
      shown.push(' ')
    } else if not is_unseen(character) {
      shown.push_char(character)
    }
  }

  shown
}
