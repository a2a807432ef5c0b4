// What a person's name may be made of.
import unicode

// Whether the name shows as something, on one line, and leaves the words round it alone.
pub fn is_readable(name: Str) -> Bool {
  var shows = false
  for c in name.chars {
    if is_control_or_break(c) or is_direction_control(c) { return false }
    if not c.is_space() and not unicode.is_default_ignorable(c) { shows = true }
  }

  shows
}

fn is_control_or_break(c: Char) -> Bool {
  c is '\u{0}'..='\u{1f}' | '\u{7f}'..='\u{9f}' | '\u{2028}' | '\u{2029}'
}

fn is_direction_control(c: Char) -> Bool {
  c is '\u{61c}' | '\u{200e}' | '\u{200f}' | '\u{202a}'..='\u{202e}' | '\u{2066}'..='\u{2069}'
}
