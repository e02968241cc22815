// Each account has one role, which is saved as its rank (`user.role`). A role may do all that the
// ones below it may. An export that takes `Staff` in place of `User` is only for supervisors.

pub type Role = operator | inspector | supervisor

// The gaps are for roles that are added later, since a saved rank can't change its meaning.
pub table Role.rank(self) -> Int {
  :operator   => 0
  :inspector  => 2
  :supervisor => 5
}

pub fn with_rank(rank: Int) -> Role {
  Role.all.filter(role => role.rank() <= rank).max_by(role => role.rank()) else :operator
}
