// Debates and their minutes are kept for good, so this limits the acts that could otherwise be
// repeated without a pause: opening a debate, joining its list and taking its chair.
import calls
import server/backend { User }
import server/rate

const repeatable_acts = rate.Rate { name: "repeatable_acts", n: 60, per: 1h }

// A transaction can't use a port, so a mutation calls this first and returns its change in `After`.
pub fn spend_allowance(user: User) {
  if not rate.spend(repeatable_acts, user.id, 1) {
    fail calls.forbidden("You've done that too many times in the last hour. Try again later.")
  }
}
