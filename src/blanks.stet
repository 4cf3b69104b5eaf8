// A log means what it shows, so a character that can't be seen counts as blank, like a space.
import unicode

// Joining two files can leave a byte order mark at the start of a line, and pasting can leave a
// zero-width space anywhere.
pub fn trim(text: Str) -> Str {
  unicode.trim_where(
    text,
    character => character.is_space() or unicode.is_default_ignorable(character),
  )
}
