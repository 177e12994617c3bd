// The steps that scenes are built from. Each is a call that the page would make.
import calls { Edit, ExportCall, Seen }
import server/scenarios { TestClient }
import ../backing
import ../board
import ../detail
import ../follow_up
import ../marks
import ../need { Answer }
import ../new_chair
import ../posting
import ../problem { Details, Part, Title }
import ../remedy { Verdict }
import ../repairs
import ../requests
import ../stamps { Stamp }
import ../summary { Subject, Summary }
import ../verdicts { Ballot }

// Has the first rider post a problem, and the others back it.
pub fn shared_problem(riders: [TestClient], title: Title, part: Part = :front_wheels) -> Subject {
  details = Details { part, title }
  subject = Subject { id: riders[0].send(Server.posting.post(details)), details }
  for rider in riders[1..] { back(rider, subject) }
  subject
}

fn summary_seen_by(member: TestClient, subject: Subject) -> Summary {
  member.send(Server.detail.of(subject.id)).summary
}

pub fn back(rider: TestClient, subject: Subject) {
  changes = summary_seen_by(rider, subject).my_backing_changes
  rider.send(Server.backing.back(Seen.of(subject), Seen.of(changes)))
}

pub fn stop(member: TestClient, subject: Subject) {
  changes = summary_seen_by(member, subject).my_backing_changes
  member.send(Server.backing.stop(subject.id, Seen.of(changes)))
}

pub fn take_up(mechanic: TestClient, subject: Subject) {
  take_ups = summary_seen_by(mechanic, subject).take_ups
  mechanic.send(Server.repairs.take_up(Seen.of(subject), Seen.of(take_ups)))
}

// The problem's present turn on a bench, as this member's screen shows it.
pub fn bench_seen_by(member: TestClient, subject: Subject) -> Seen<Moment> {
  held =
    member.send(Server.board.current()).on_bench.first_where(it => it.summary.subject == subject)
  Seen.of(held?.since else Moment.epoch())
}

pub fn put_back(staff: TestClient, subject: Subject) {
  staff.send(Server.repairs.put_back(subject.id, bench_seen_by(staff, subject)))
}

// Takes the problem up, and offers a remedy.
pub fn offer(mechanic: TestClient, subject: Subject, instructions: Str = "Fit sealed bearings") {
  take_up(mechanic, subject)
  mechanic.send(remedy_for(mechanic, subject, instructions))
}

pub fn remedy_for(mechanic: TestClient, subject: Subject, instructions: Str) -> ExportCall<()> {
  Server.repairs.offer(subject.id, bench_seen_by(mechanic, subject), instructions)
}

// A rider's first verdict on a remedy.
pub fn verdict_on(
  subject: Subject,
  verdict: Verdict,
  remedy: Int = 1,
  note: Str = "",
) -> ExportCall<()> {
  ballot = Ballot { problem_id: subject.id, remedy_number: remedy, given: none, given_at: none }
  Server.verdicts.give(Seen.of(ballot), verdict, note)
}

// A verdict from this rider's screen as it is now, whatever they've said before.
pub fn next_verdict(rider: TestClient, subject: Subject, verdict: Verdict) -> ExportCall<()> {
  ballot = rider.send(Server.detail.of(subject.id)).ballot else panic("they have no ballot")
  Server.verdicts.give(Seen.of(ballot), verdict, "")
}

// What this rider's request buttons would send now.
pub fn stamp_seen_by(rider: TestClient, subject: Subject) -> Seen<Stamp> {
  asking = rider.send(Server.detail.of(subject.id)).asking else panic("they can't ask")
  Seen.of(asking.stamp)
}

pub fn ask(rider: TestClient, subject: Subject) {
  rider.send(Server.requests.ask(stamp_seen_by(rider, subject)))
}

pub fn reply(rider: TestClient, subject: Subject, answer: Answer, note: Str = "") {
  rider.send(Server.requests.reply(stamp_seen_by(rider, subject), answer, note))
}

// The call that “Fitted”, or its Undo, would make from this rider's row of Follow up.
pub fn marking(
  staff: TestClient,
  subject: Subject,
  name: Str,
  is_fitted: Bool = true,
) -> ExportCall<()> {
  rows = staff.send(Server.follow_up.list())
  row = rows.first_where(it => it.problem_id == subject.id and it.rider == name)
    else panic("no such row")
  if is_fitted {
    Server.marks.make(row.rider_id, Seen.of(row.stamp))
  } else {
    Server.marks.undo(row.rider_id, Seen.of(row.stamp))
  }
}

pub fn mark(staff: TestClient, subject: Subject, name: Str) {
  staff.send(marking(staff, subject, name))
}

pub fn unmark(staff: TestClient, subject: Subject, name: Str) {
  staff.send(marking(staff, subject, name, is_fitted: false))
}

// The call that would confirm “I have a different chair now”, were this rider to press it now.
pub fn chair_change(rider: TestClient) -> ExportCall<()> {
  Server.new_chair.confirm(Seen.of(rider.send(Server.new_chair.ties()).map(it => it.tie)))
}

// Each problem in the queue, as "title: backers".
pub fn queue_seen_by(member: TestClient) -> List<Text> {
  member.send(Server.board.current()).queue.map(it => "{it.subject.details.title}: {it.backers}")
}

pub fn expect_no_changes(member: TestClient, subject: Subject, reason: Str) {
  reworded = Details { part: :front_wheels, title: "Sand jams them" }
  rewording = Server.posting.reword(subject.id, Edit.of(subject.details, reworded))
  expect member.send(rewording) fails e and e.message.contains(reason)
  expect member.send(Server.posting.delete(Seen.of(subject))) fails e and e.message.contains(reason)
  expect not member.send(Server.detail.of(subject.id)).may_edit
}

// Each request on the problem's screen, as "name: answer note".
pub fn requests_for(member: TestClient, subject: Subject) -> List<Text> {
  member.send(Server.detail.of(subject.id)).requests.map(it => {
    Text("{it.rider.name}: {it.request.answer?.name else "asked"} {it.request.note}".trim())
  })
}
