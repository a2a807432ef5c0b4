// The matters that interrupt a debate, as they're saved.
import ../share/terms { Ground, Reason, Verdict }

// What a senator says is wrong with a speech.
pub data Complaint { speaker: Text, ground: Ground, reason: Reason }

// A debate's points of order are numbered from 1.
pub data Point { number: Int, complaint: Complaint, raiser: Text, at: Moment }

pub data Ruling { point: Point, verdict: Verdict, reason: Reason, chair: Text, at: Moment }

pub type Matter = | point(Point)

// The point of order that the matter arose from.
pub fn Matter.origin(self) -> read Point {
  match self {
    :point(point) => point
  }
}
