// People's names: what one may be, how it's shown, and which one a debate uses. The page only draws
// what it's sent, and site/src/name_list.stet puts several side by side.
import calls
import unicode
import server/rules
import server/store
import ./debate { Debate }
import ./state { database, State }

// ## What a name may be

// Every saved name is one of these. A new one has to be readable too, but that can't be part of the
// type, since an earlier release may have saved one that isn't.
pub type UserName = Text
  where not it.is_blank() and it.char_count() <= 100, "Enter a name of up to 100 characters."

// Makes a new name of any text, or refuses it. A `where` can't share its message with code, so it's
// repeated here, and names.tests checks that they agree.
pub fn new_name(typed: Str) -> UserName {
  name = UserName.of(typed) else fail calls.invalid("Enter a name of up to 100 characters.")
  check_readable(name)
  name
}

// A form shows the refusal at the field that's named, or else at its end.
pub fn check_readable(name: Str, field: Str? = none) {
  if not is_readable(name) {
    fail calls.invalid(
      "A name has to be visible, with no line break, control character or change of text direction.",
      field: field,
    )
  }
}

// Whether the name shows as something, on one line, and leaves the words round it alone.
pub fn is_readable(name: Str) -> Bool {
  chars = name.char_list()
  chars.all(c => not is_control_or_break(c) and not is_direction_control(c))
    and chars.any(c => not c.is_space() and not unicode.is_default_ignorable(c))
}

fn is_control_or_break(c: Char) -> Bool {
  c is '\u{0}'..='\u{1f}' | '\u{7f}'..='\u{9f}' | '\u{2028}' | '\u{2029}'
}

fn is_direction_control(c: Char) -> Bool {
  c is '\u{61c}' | '\u{200e}' | '\u{200f}' | '\u{202a}'..='\u{202e}' | '\u{2066}'..='\u{2069}'
}

// ## How a name is shown

// Where names are looked up: among those that people have now, or those that a debate ended with.
pub type Names = current(read store.Table<Text, UserName>) | final(Map<Text, UserName>)

// Every name that's shown comes from here.
pub fn Names.of(self, person: Str) -> Text {
  saved: UserName? = match self {
    :current(names) => names.get(person)
    :final(names) => names.get(person)
  }

  without_direction_controls(saved else return "")
}

// What someone is called now. To show them in a debate, use `names_in`.
pub fn name_of(db: State, person: Str) -> Text { Names.current(db.names).of(person) }

// An earlier release may have saved these in a name, and so in a line of the minutes.
pub fn without_direction_controls(text: Str) -> Text {
  // A debate can show thousands of names, and each control's UTF-8 begins with one of these.
  if not text.bytes.has(0xd8) and not text.bytes.has(0xe2) { return text }
  Text.from_chars(text.char_list().filter(c => not is_direction_control(c)))
}

// ## What people are called in a debate

// An open debate follows corrections, and an adjourned one keeps the names that it ended with.
pub fn names_in(db: State, id: Str, debate: Debate) -> Names {
  if not debate.is_adjourned { return :current(db.names) }
  :final(db.final_names.get(id) else panic("an adjourned debate has its own names"))
}

pub fn make_final(edit db: State, id: Str, debate: Debate) {
  db.final_names.insert(id, present_names(db, debate))
}

fn present_names(db: State, debate: Debate) -> Map<Text, UserName> {
  claim every person in debate.people() { result.get(person) == db.names.row(person) }
  claim every person, name in result { db.names.row(person) == name }

  var names = Map<Text, UserName>()
  for person in debate.people() {
    if db.names.get(person) is some(name) { names[person] = name }
  }

  names
}

// Earlier releases saved no names at adjournment. This runs before any request is served, so each
// of their debates keeps those that it was showing.
pub fn make_old_debates_final() {
  for id in database.state().debates.all_with_key(it => it.is_open, false).keys() {
    if database.state().final_names.has(id) { continue }
    database.change(rules.no_caller(), (db, _) => {
      if db.debates.get(id) is some(debate) and debate.is_adjourned {
        make_final(edit db, id, debate)
      }
    })
  }
}
