// Each account has one role, which is saved as its rank (`user.role`). A higher role doesn't
// include a lower one, since only riders vote, so access.stet says what each may do. Rank only
// decides who may call an export that takes `Staff`, which is the coordinator.
import server/members { Members }

// Whoever joins is a newcomer until the coordinator confirms them.
pub type Role = newcomer | rider | mechanic | coordinator

// The gap is for roles that are added later, since a saved rank can't change its meaning.
pub table Role.rank(self) -> Int {
  :newcomer    => 0
  :rider       => 1
  :mechanic    => 2
  :coordinator => 5
}

pub fn with_rank(rank: Int) -> Role {
  // The access table and the rules both go by this, so only this claim would notice a slip in it.
  claim every role: Role {
    if role.rank() == rank { result == role }
  }

  claim result.rank() == rank or result is :newcomer

  match rank {
    1 => :rider
    2 => :mechanic
    5 => :coordinator
    else => :newcomer
  }
}

// Whether this person can vote today. A backer may since have been disabled, or given another role.
pub fn is_rider(members: Members, id: Str) -> Bool {
  // The rule on backing and the code both go by this, so only this claim would notice a slip in it.
  claim any Members.get(_, asked) returned found {
    asked == id and result == (found?.role == Role.rider.rank() and found?.disabled == false)
  }

  members.get(id) is some(member) and member.role == Role.rider.rank() and not member.disabled
}
