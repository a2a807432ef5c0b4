// What the senate has decided about a motion.
import ../../share/tally { Tally }

// The top of a debate that has been decided or adjourned.
pub view DecisionBanner(decision: Tally?) {
  <div class="decision {tone(decision)}">{decision_text(decision)}</div>
}

pub view DecisionBadge(decision: Tally?) {
  <span class="badge {tone(decision)}">{decision_text(decision)}</span>
}

pub fn decision_text(decision: Tally?) -> Text {
  tally = decision else return "Not decided"
  "{if tally.outcome() is :carried { "Carried" } else { "Lost" }}, {tally.score()}"
}

fn tone(decision: Tally?) -> Literal {
  tally = decision else return "undecided"
  if tally.outcome() is :carried { "success" } else { "danger" }
}
