// Everything that someone can do in a debate.
import ../share/terms { Ballot, Reason, Stance, Verdict }
import ./matters { Complaint }
import ./roles { Role }

pub data Actor { id: Text, role: Role }

pub fn Actor.new(id: Str, rank: Int) -> Actor { Actor { id, role: roles.with_rank(rank) } }

// An act names what it's about, so that one from an old screen can't land on something else.
// `voters` is the roll of any vote that it opens, as the end of a closure may. Each act has the
// name of its mutation in floor.stet.
pub type Act =
  | join_list
  | leave_list
  | speak
  | pass_over(speaker: Text)
  | raise_point(Complaint)
  | rule(point: Int, verdict: Verdict, reason: Reason)
  | appeal(point: Int, reason: Reason, voters: List<Text>)
  | vote(point: Int, ballot: Ballot)  // on an appeal
  | close_vote(point: Int)            // on an appeal
  | move_closure(voters: List<Text>)
  | put_question(voters: List<Text>)
  | vote_in_division(number: Int, stance: Stance, voters: List<Text>)
  | close_division(number: Int, voters: List<Text>)
  | take_chair
  | adjourn(unheard: List<Text>)

// Whether the act is part of the debate itself, which lies under the whole pile.
pub fn Act.is_on_floor(self) -> Bool {
  self is :join_list
    | :leave_list
    | :speak
    | :pass_over(_)
    | :move_closure(_)
    | :put_question(_)
    | :adjourn(_)
}
