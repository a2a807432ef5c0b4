// What a person's name may be made of.
import unicode

// Whether the name shows as something, on one line, and leaves the words round it alone.
pub fn is_readable(name: Str) -> Bool {
  chars = name.char_list()
  chars.all(c => not is_control_or_break(c) and not is_direction_control(c))
    and chars.any(c => not c.is_space() and not unicode.is_default_ignorable(c))
}

// A saved name, or a line of the minutes that has one, as it's shown.
pub fn without_direction_controls(text: Str) -> Text {
  // A debate can show thousands of names, and each control's UTF-8 begins with one of these.
  if not text.bytes.has(0xd8) and not text.bytes.has(0xe2) { return text }
  Text.from_chars(text.char_list().filter(c => not is_direction_control(c)))
}

fn is_control_or_break(c: Char) -> Bool {
  c is '\u{0}'..='\u{1f}' | '\u{7f}'..='\u{9f}' | '\u{2028}' | '\u{2029}'
}

fn is_direction_control(c: Char) -> Bool {
  c is '\u{61c}' | '\u{200e}' | '\u{200f}' | '\u{202a}'..='\u{202e}' | '\u{2066}'..='\u{2069}'
}
