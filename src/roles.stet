// Each account has one role, which is saved as its rank (`user.role`). A higher role doesn't
// include a lower one, since only riders vote, so access.stet says what each may do. Rank only
// decides who may call an export that takes `Staff`, which is the coordinator.
import server/members { Members }
import server/store

// Whoever joins is a newcomer until the coordinator confirms them.
pub type Role = newcomer | rider | mechanic | coordinator

// The gap is for roles that are added later, since a saved rank can't change its meaning.
pub table Role.rank(self) -> Int {
  :newcomer    => 0
  :rider       => 1
  :mechanic    => 2
  :coordinator => 5
}

pub fn with_rank(rank: Int) -> Role {
  // The access table and the rules both go by this, so only this claim would notice a slip in it.
  claim every role: Role {
    if role.rank() == rank { result == role }
  }

  claim result.rank() == rank or result is :newcomer

  match rank {
    1 => :rider
    2 => :mechanic
    5 => :coordinator
    else => :newcomer
  }
}

// Whether this person can vote today. A backer may since have been disabled, or given another role.
pub fn is_rider(members: Members, id: Str) -> Bool {
  // The rules and the code both go by this, so only this claim would notice a slip in it.
  claim result
    == (members.get(id)?.role == Role.rider.rank() and members.get(id)?.disabled == false)

  members.get(id) is some(member) and member.role == Role.rider.rank() and not member.disabled
}

pub fn is_coordinator(members: Members, id: Str) -> Bool {
  members.get(id) is some(member) and member.role == Role.coordinator.rank() and not member.disabled
}

// The ids of those who are riders today. The State keeps this copy of what the accounts say, since
// a query can't read those if it's to run as soon as something is saved.
pub type Riders = store.Table<Text, ()>

pub fn copy_riders(edit riders: Riders, members: Members) {
  claim every id: Text {
    if riders.has(id) or (old riders).has(id) { riders.has(id) == is_rider(members, id) }
  }

  claim every member in members.list().items {
    riders.has(member.id) == is_rider(members, member.id)
  }

  for id in riders.all().keys() {
    if not is_rider(members, id) { riders.remove(id) }
  }

  for member in members.list().items {
    if is_rider(members, member.id) and not riders.has(member.id) { riders.put(member.id, ()) }
  }
}
