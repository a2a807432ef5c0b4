test "each character is refused in a name, or left out of an old one, just as Unicode's tables say" {
  set_time_limit(2m)
  refused = having(["Control", "Line_Separator", "Paragraph_Separator", "Bidi_Control"])
  directional = having(["Bidi_Control"])
  invisible = having(["White_Space", "Default_Ignorable_Code_Point"])
  for code in 0..=0x10ffff {
    c = Char.of(u32(code)) else continue
    expect is_readable("A{c}b") == not refused.has(code)
    expect is_readable("{c}") == (not refused.has(code) and not invisible.has(code))
    kept: Text = if directional.has(code) { "" } else { "{c}" }
    expect without_direction_controls("A{c}b{c}") == "A{kept}b{kept}"
  }
}

expect not is_readable("") and not is_readable(" \u{ad}\u{3000}\u{3164} ")
expect is_readable(" \u{ad}a\u{3164} ")

// The code points that have any of these properties.
fn having(properties: [Str]) -> Set<Int> {
  var codes = Set<Int>()
  for property in properties {
    ranges = unicode.property_ranges(property) else panic("no property {property}")
    for range in ranges.chunks(2) {
      for code in range[0]..=range[1] { codes.add(code) }
    }
  }

  codes
}
