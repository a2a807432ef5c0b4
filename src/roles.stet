// Each account has one role, which is saved as its rank (`user.role`). An export that takes `Staff`
// in place of `User` is only for admins, so a chair who isn't one can't choose who votes on their
// rulings.

import fields

pub type Role = observer | senator | chair | admin

pub Role is fields.Fields

// A saved rank can't change its meaning, so the gaps leave room for later roles.
pub table Role.rank(self) -> Int {
  :observer => 0
  :senator  => 2
  :chair    => 4
  :admin    => 6
}

pub table with_rank(rank: Int) -> Role {
  2    => :senator
  4    => :chair
  6    => :admin
  else => :observer
}

claim every role: Role { with_rank(role.rank()) == role }

pub fn Role.may_preside(self) -> Bool { self is :chair | :admin }
