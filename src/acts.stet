// Everything that someone can do in a debate.
import ./roles { Role }

pub data Actor { id: Text, role: Role }

pub fn Actor.new(id: Str, rank: Int) -> Actor { Actor { id, role: roles.with_rank(rank) } }

// An act names what it's about, so that one from an old screen can't land on something else.
pub type Act = join_list | leave_list | speak | pass_over(speaker: Text)
