// Each account has one role, which is saved as its rank (`user.role`). An export that takes `Staff`
// in place of `User` refuses anyone below a manager. Where a role applies is in `State.postings`.

pub table Role | label: Str {
  member       | "Crew member"
  leader       | "Shift leader"
  manager      | "Manager"
  admin        | "Admin"
}

// The gaps are for roles that are added later, since a saved rank can't change its meaning.
pub table Role.rank(self) -> Int {
  :member  => 0
  :leader  => 2
  :manager => 4
  :admin   => 8
}

// The claims about who may do what go by these ranks, so they rest on this order.
claim 0 == Role.member.rank() < Role.leader.rank() < Role.manager.rank() < Role.admin.rank()

pub fn with_rank(rank: Int) -> Role {
  Role.all.filter(role => role.rank() <= rank).max_by(role => role.rank()) else :member
}

pub fn Role.is_in_a_crew(self) -> Bool { self is :member | :leader }
