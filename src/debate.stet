// A debate as it's saved, and what can be read from one. People appear in it by their account ids.
import ../share/terms { Background, Motion, Pace }

pub data Debate {
  motion: Motion,
  background: Background,
  pace: Pace,
  chair: Text,
  opened_at: Moment,
}
