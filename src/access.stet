// Who may see and do what. Queries and mutations get their rows from these functions, and don't
// test the caller themselves.
import calls
import server/backend { Tx, User }
import server/private_rows
import ./problem { Problem }
import ./promises { is_in_the_workshop, is_waiting_for }
import ./queue
import ./queue { Entry }
import ./roles
import ./roles { Role }
import ./state { Contact, State }

pub type Action =
  | see           // Read the problems, with their backers, remedies and verdicts.
  | vote          // Post a problem, back one, or give a verdict.
  | request       // Ask for a remedy, or answer one's own request.
  | change_chair  // Undo all of one's own backing and close one's requests at once.
  | repair        // Take up a problem, offer a remedy, or send one's own work back to the queue.
  | follow_up     // Find the riders whom a remedy is waiting for, and mark them as fitted.
  | oversee       // Manage accounts, and send anyone's stalled work back to the queue.

pub table may(role: Role, action: Action) -> Bool {
  :rider       | :see or :vote or :request or :change_chair => true
  :mechanic    | :see or :repair or :follow_up  => true
  :coordinator | :see or :follow_up or :oversee => true
  _            | _                              => false
}

// Nobody both offers remedies and votes on them, and a newcomer can do nothing at all.
claim every role: Role { not (may(role, :vote) and may(role, :repair)) }
claim every action: Action { not may(:newcomer, action) }

// A caller who has been confirmed. Only this module can make one, so an export can't skip the check
// or ask as someone else.
pub check Member { pub readonly id: Text, role: Role }

// Who is asking, in a query.
pub fn viewer(user: User, action: Action = :see) -> Member { admit(user.id, user.role, action) }

// Who is asking, in a mutation. This goes by `tx`, as the rules do.
pub fn actor(tx: Tx, action: Action = :see) -> Member { admit(tx.user_id, tx.role, action) }

// Who is asking to send work back to the queue. `check_answers_for` then says whose they may.
pub fn repairer_or_overseer(tx: Tx) -> Member {
  member = actor(tx)
  if not (member.may(:repair) or member.may(:oversee)) { fail only_for_staff() }
  member
}

fn admit(id: Str, rank: Int, action: Action) -> Member {
  role = roles.with_rank(rank)
  if role is :newcomer {
    fail calls.forbidden("The workshop's coordinator hasn't confirmed your account yet.")
      .with_code("not_confirmed")
  }

  if not may(role, action) { fail refusal(action) }
  Member { id, role }
}

fn refusal(action: Action) -> calls.CallError {
  match action {
    :vote => calls.forbidden("Only riders can post problems, back them and give verdicts.")
    :request => calls.forbidden("Only a rider can open or answer a request.")
    :change_chair => calls.forbidden("Only a rider can do that, so nothing was changed.")
    :repair => calls.forbidden("Only a mechanic can do that.")
    :oversee => calls.forbidden("Only the coordinator can do that.")
    :see | :follow_up => only_for_staff()
  }
}

fn only_for_staff() -> calls.CallError { calls.forbidden("That's only for the workshop's staff.") }

pub fn Member.may(self, action: Action) -> Bool { may(@role, action) }

// Whether a piece of work is this member's to change: it's their own, or they oversee it.
pub fn Member.answers_for(self, mechanic_id: Str) -> Bool {
  @may(:oversee) or (@may(:repair) and @id == mechanic_id)
}

pub fn Member.check_answers_for(self, mechanic_id: Str) {
  if not @answers_for(mechanic_id) { fail calls.forbidden("That's another mechanic's work.") }
}

// What the page should offer this user.
pub fn allowed(user: User) -> List<Action> {
  Action.all.filter(action => may(roles.with_rank(user.role), action))
}

// ## Problems
// Every member may read every problem.

pub fn problem(db: State, _: Member, id: Str) -> Problem {
  db.problems.get(id)
    else fail calls.not_found("There's no such problem. Its author may have deleted it.")
}

// Oldest first.
pub fn problems(db: State, _: Member) -> List<Entry> {
  claim identical(result, db.problems.entries().map(((id, problem)) => Entry { id, problem }))

  db.problems.all().to_list().map(((id, problem)) => Entry { id, problem })
}

const max_unsolved_per_author = 50

pub fn check_room_to_post(db: State, member: Member) {
  unsolved = db.problems.all()
    .to_list()
    .count(((_, it)) => it.author_id == member.id and it.stage is not :solved(_))

  if unsolved >= max_unsolved_per_author {
    fail calls.invalid(
      "You have too many unsolved problems to post another. Delete one, or wait until one is solved."
    )
  }
}

pub fn may_edit(member: Member, problem: Problem) -> Bool {
  member.may(:vote) and problem.author_id == member.id and problem.is_untouched()
}

// Returns the problem if this member may reword it or delete it.
pub fn problem_to_edit(db: State, member: Member, id: Str) -> Problem {
  saved = problem(db, member, id)
  if saved.author_id != member.id {
    fail calls.forbidden("Only its author can change a problem.")
  }

  if not may_edit(member, saved) {
    fail calls.invalid(
      "Someone else has backed this problem or worked on it, so it can't be changed."
    )
  }

  saved
}

// The id of the problem that this member could take up now.
pub fn next_to_take(db: State, member: Member) -> Text? {
  if member.may(:repair) {
    queue.next_for(problems(db, member), db.riders, member.id)
  } else {
    none
  }
}

pub fn may_offer(member: Member, problem: Problem) -> Bool {
  member.may(:repair)
    and problem.stage is :on_bench(bench)
    and member.answers_for(bench.mechanic_id)
}

// Whether they may put the problem back, or withdraw its remedy.
pub fn may_send_back(member: Member, problem: Problem) -> Bool {
  match problem.stage {
    :on_bench(bench) => member.answers_for(bench.mechanic_id)
    :on_trial(remedy) => member.answers_for(remedy.offer.mechanic_id)
    :queued | :solved(_) => false
  }
}

// ## Contact details
// Each of these returns none if that person has given none.

pub fn own_contact(db: State, user: User) -> Contact? {
  claim before private_rows.read_as(owner_id) { owner_id == user.id }

  stored = try db.contacts.get(user.id)
  stored.read(private_rows.read_as(user.id))
}

// The workshop may see a rider's while this problem's remedy is waiting for them. This looks the
// problem up itself, and doesn't take a caller's word for that.
pub fn awaited_contact(db: State, user: User, problem_id: Str, rider_id: Str) -> Contact? {
  claim before private_rows.read_as(owner_id) {
    is_in_the_workshop(user)
      and db.problems.row(problem_id) is some(saved)
      and is_waiting_for(saved, db.riders, owner_id)
  }

  if not may(roles.with_rank(user.role), :follow_up) { return none }
  if db.problems.read(problem_id, saved => saved.awaits(db.riders, rider_id)) != true {
    return none
  }

  stored = try db.contacts.get(rider_id)
  stored.read(private_rows.read_as(rider_id))
}
