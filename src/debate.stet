// A debate as it's saved, and what can be read from one. People appear in it by their account ids.
import ../share/terms { Background, Motion, Pace }

// A senator speaks only once, so a speech is known by its speaker. Its words are saved apart.
pub data Speech { speaker: Text, at: Moment }

pub data Debate {
  motion: Motion,
  background: Background,
  pace: Pace,
  chair: Text,
  opened_at: Moment,
  // When the chamber began to wait for whoever has to act now.
  waiting_since: Moment,
  // The senator at its head has the floor.
  speaking_list: List<Text> = [],
  speeches: List<Speech> = [],
}

pub fn Debate.new(
  motion: Motion,
  background: Background,
  pace: Pace,
  chair: Str,
  now: Moment,
) -> Debate {
  Debate { motion, background, pace, chair, opened_at: now, waiting_since: now }
}

pub fn Debate.has_floor(self, senator: Str) -> Bool { @speaking_list.first() == senator }

pub fn Debate.has_spoken(self, senator: Str) -> Bool {
  @speeches.any(speech => speech.speaker == senator)
}

// When the time is up for whoever has to act now.
pub fn Debate.deadline(self) -> Moment { @waiting_since + @pace.limit }
