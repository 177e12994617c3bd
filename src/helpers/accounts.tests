// The people in a scene, and what a coordinator does to their accounts.
import calls { Edit, ExportCall, Seen }
import server/scenarios { Reply, TestClient, anonymous, as_user, checkpoint }
import ../account
import ../decisions { AccountStamp }
import ../invitations { Invitee }
import ../people
import ../profile { Profile }
import ../reset
import ../roles { Role }
import ./inbox { mailed_code }

// ## Getting someone

// `Server.FILE.NAME(…)` makes the call that the page would. A client's `send` sends it and returns
// the result, or fails as it would on the page. `post_call` returns the whole reply.
pub fn joined(name: Str) -> TestClient {
  since = checkpoint()
  _ = post_join(name, none)
  as_user(name).with_login(post_join(name, mailed_code(name, since)))
}

pub fn post_join(name: Str, code: Text?) -> Reply {
  anonymous().post_call(Server.account.join(name, "{name}@example.com", "a-password", code))
}

// The settings in `play` add a coordinator, who is `signed_in("admin")`.
pub fn signed_in(name: Str) -> TestClient {
  signing_in = Server.account.sign_in("{name}@example.com", "a-password")
  as_user(name).with_login(anonymous().post_call(signing_in))
}

// Returns someone whom the coordinator has invited, and their account's id.
pub fn invited(name: Str, given: Role = :rider) -> (TestClient, Text) {
  (admin, since) = (signed_in("admin"), checkpoint())
  invite_as(admin, name, given)
  anonymous().send(Server.reset.set_password(mailed_code(name, since), "a-password"))
  (signed_in(name), id_of(admin, name))
}

pub fn rider(name: Str) -> TestClient { invited(name, :rider).0 }

pub fn mechanic(name: Str) -> TestClient { invited(name, :mechanic).0 }

pub fn give_contact(member: TestClient, phone: Str, town: Str) {
  saved = member.send(Server.profile.mine())
  _ = member.send(Server.profile.update(Edit.of(saved, Profile { ..saved, phone, town })))
}

// Their phone number is "079 " and their name.
pub fn rider_with_phone(name: Str) -> TestClient {
  client = rider(name)
  give_contact(client, "079 {name}", "Salt")
  client
}

// ## What a coordinator does

pub fn id_of(staff: TestClient, name: Str) -> Text {
  everyone = staff.send(Server.people.list()).people
  copy (everyone.first_where(it => it.email == "{name.lower_ascii()}@example.com")
    else panic("not listed")).id
}

pub fn account_stamp_seen_by(staff: TestClient, id: Str) -> Seen<AccountStamp> {
  everyone = staff.send(Server.people.list()).people
  person = everyone.first_where(it => it.id == id) else panic("not listed")
  Seen.of(AccountStamp { id, email: person.email, last_decision: person.last_decision })
}

// This and `withdrawal` are the calls that this coordinator's People screen would make now.
pub fn invitation(staff: TestClient, name: Str, email: Str, given: Role) -> ExportCall<()> {
  decision_count = staff.send(Server.people.list()).decision_count
  Server.people.invite(Seen.of(decision_count), name, email, given)
}

pub fn withdrawal(staff: TestClient, id: Str) -> ExportCall<()> {
  Server.people.withdraw(account_stamp_seen_by(staff, id))
}

pub fn invite_as(staff: TestClient, name: Str, given: Role) {
  staff.send(invitation(staff, name, "{name.lower_ascii()}@example.com", given))
}

pub type Decision = make(Role) | disable | enable

// The call that this coordinator's People screen would make now.
pub fn decision(staff: TestClient, id: Str, choice: Decision) -> ExportCall<List<Invitee>> {
  seen = account_stamp_seen_by(staff, id)
  match choice {
    :make(given) => Server.people.set_role(seen, given)
    :disable | :enable => Server.people.set_disabled(seen, choice is :disable)
  }
}

pub fn decide(staff: TestClient, id: Str, choice: Decision) {
  _ = staff.send(decision(staff, id, choice))
}

// Has the first coordinator change this person's account.
pub fn decide_on(name: Str, choice: Decision) {
  admin = signed_in("admin")
  decide(admin, id_of(admin, name), choice)
}
