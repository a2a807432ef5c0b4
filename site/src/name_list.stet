// Several people's names, side by side. src/names.stet says what each may be.
import locale

// Each name is kept apart, or those that are written from right to left would trade places. They
// read "Ann, Bo, Cy", or in a sentence "Ann, Bo, and Cy".
pub view NameList(names: List<Text>, is_in_sentence: Bool = false) {
  for i, joiner in joiners(names.size, is_in_sentence) key i {
    {joiner}
    if names.get(i) is some(name) { <bdi>{name}</bdi> }
  }
}

// What goes before each name, and after the last.
fn joiners(count: Size, is_in_sentence: Bool) -> List<Text> {
  if not is_in_sentence {
    return List.filled_by(count, i => if i == 0 { "" } else { ", " })
  }

  // `locale.list` knows the reader's commas and "and", but returns one text, in which no name could
  // be kept apart. So it's given a "*" for each name, and the pieces between those are used.
  wording = locale.list(List<Text>.filled(count, "*"))
  wording.split('*').list().map(piece => Text(piece))
}
