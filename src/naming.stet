// What people are called in a debate. An open one follows corrections, and an adjourned one keeps
// the names that it ended with.
import server/rules
import server/store
import ../share/names { without_direction_controls }
import ./debate { Debate }
import ./state { database, State, UserName }

pub type Names = current(read store.Table<Text, UserName>) | final(Map<Text, UserName>)

pub fn names_in(db: State, id: Str, debate: Debate) -> Names {
  if not debate.is_adjourned { return :current(db.names) }
  :final(db.final_names.get(id) else panic("an adjourned debate has its own names"))
}

pub fn Names.of(self, person: Str) -> Text {
  saved: UserName? = match self {
    :current(names) => names.get(person)
    :final(names) => names.get(person)
  }

  without_direction_controls(saved else return "")
}

pub fn make_final(edit db: State, id: Str, debate: Debate) {
  db.final_names.insert(id, present_names(db, debate))
}

fn present_names(db: State, debate: Debate) -> Map<Text, UserName> {
  claim every person in debate.people() { result.get(person) == db.names.row(person) }
  claim every person, name in result { db.names.row(person) == name }

  var names = Map<Text, UserName>()
  for person in debate.people() {
    if db.names.get(person) is some(name) { names[person] = name }
  }

  names
}

// Earlier releases saved no names at adjournment. This runs before any request is served, so each
// of their debates keeps those that it was showing.
pub fn make_old_debates_final() {
  for id in database.state().debates.all_with_key(it => it.is_open, false).keys() {
    if database.state().final_names.has(id) { continue }
    database.change(rules.no_caller(), (db, _) => {
      if db.debates.get(id) is some(debate) and debate.is_adjourned {
        make_final(edit db, id, debate)
      }
    })
  }
}
