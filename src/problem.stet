// A problem that riders share, and each step of its life:
//
//     queued → on the bench → on trial → solved
//       ↑___________↓____________↓
//
// A step refuses whatever doesn't suit the problem as it stands. access.stet says who may take it.
import calls
import ./need { Answer, Mark, Need, Request }
import ./remedy { Instructions, Note, Offer, Remedy, Report }
import ./roles { Riders }

// A form shows the message that follows each `where`.
pub type Title = Text
  where not it.is_blank() and it.char_count() <= 100,
    "Say what goes wrong, in up to 100 characters."

pub type Story = Text where it.char_count() <= 2_000, "Keep this to 2,000 characters."

pub type Part = front_wheels | rear_wheels | brakes | seat | footrests | frame | other

// What a problem's author wrote, which is what the other riders back.
pub data Details { part: Part, title: Title, story: Story = "" }

pub data Bench { mechanic_id: Text, since: Moment }
pub data Solution { remedy: Remedy, at: Moment }

pub type Stage = queued | on_bench(Bench) | on_trial(Remedy) | solved(Solution)

// A remedy that didn't solve the problem.
pub data Setback { remedy: Remedy, ending: Ending, at: Moment }

pub type Ending = failed | withdrawn

pub data Problem {
  author_id: Text,
  posted_at: Moment,
  details: Details,
  backers: Set<Text>,  // Including former riders.
  stage: Stage = :queued,
  setbacks: List<Setback> = [],  // Oldest first.

  // A press to back, stop or take up carries the count that its screen showed. So one that arrives
  // late is known for that, even if what it would change has been changed and changed back.
  backing_changes: Map<Text, Int> = Map(),  // How often each person has backed it or stopped.
  take_ups: Int = 0,
}

fn one_more(count: Int) -> Int { count.checked_add(1) else count_is_full() }

pub fn count_is_full() -> never { panic("a count has passed the largest Int") }

// Posting a problem backs it.
pub fn Problem.new(author_id: Str, details: Details, now: Moment) -> Problem {
  var backers = Set<Text>()
  backers.add(author_id)
  Problem { author_id, posted_at: now, details, backers }
}

// The number of the present remedy, or else of the next. Each remedy's is higher than the last's.
pub fn Problem.remedy_number(self) -> Int { @setbacks.size + 1 }

// The remedy that's on trial, or that solved it.
pub fn Problem.present_remedy(self) -> read Remedy? {
  match @stage {
    :on_trial(remedy) => remedy
    :solved(solution) => solution.remedy
    :queued | :on_bench(_) => none
  }
}

// Whether nobody but its author has a stake in it yet.
pub fn Problem.is_untouched(self) -> Bool {
  @stage is :queued and @setbacks.is_empty() and @backers.all(id => id == @author_id)
}

// ## Backing

pub fn Problem.is_open_to_backing(self) -> Bool { @stage is :queued | :on_bench(_) }

// Those whose backing counts. A former rider's is kept, but counts only on a list that was fixed
// while they were a rider.
pub fn Problem.counted_backers(self, riders: Riders) -> Set<Text> {
  match @stage {
    :queued | :on_bench(_) => @backers.filter(id => riders.has(id))
    :on_trial(remedy) => remedy.offer.backers
    :solved(solution) => solution.remedy.offer.backers
  }
}

// The lists ask this of every problem, so it doesn't build the set.
pub fn Problem.backer_count(self, riders: Riders) -> Int {
  match @stage {
    :queued | :on_bench(_) => @backers.count(id => riders.has(id))
    :on_trial(remedy) => remedy.offer.backers.size
    :solved(solution) => solution.remedy.offer.backers.size
  }
}

// Whether they back it but aren't on its remedy's list, since they weren't a rider at the offer.
pub fn Problem.has_left_off(self, backer_id: Str) -> Bool {
  @backers.has(backer_id) and @present_remedy()?.offer.backers.has(backer_id) == false
}

pub fn Problem.backing_changes_by(self, rider_id: Str) -> Int {
  @backing_changes.get(rider_id) else 0
}

pub fn Problem.add_backer(edit self, rider_id: Str) {
  @check_open_to_backing()
  if @backers.add(rider_id) { @count_backing_change(rider_id) }
}

pub fn Problem.remove_backer(edit self, rider_id: Str) {
  @check_open_to_backing()
  if @backers.swap_remove(rider_id) { @count_backing_change(rider_id) }
}

fn Problem.count_backing_change(edit self, rider_id: Str) {
  @backing_changes[rider_id] = one_more(@backing_changes_by(rider_id))
}

fn Problem.check_open_to_backing(self) {
  if @stage is :solved(_) { fail calls.invalid("This problem has already been solved.") }
  if not @is_open_to_backing() {
    fail calls.invalid("A remedy has been offered, so the list of backers is fixed for now.")
  }
}

// ## The workshop's steps

pub fn Problem.take_up(edit self, mechanic_id: Str, riders: Riders, now: Moment) {
  if @stage is not :queued {
    fail calls.invalid("This problem has already been taken up.")
  }

  if @backer_count(riders) == 0 { fail calls.invalid("Nobody backs this problem any more.") }

  @stage = :on_bench(Bench { mechanic_id, since: now })
  @take_ups = one_more(@take_ups)
}

pub fn Problem.bench(self) -> Bench {
  :on_bench(bench) = @stage else fail calls.invalid("This problem isn't on the bench any more.")
  bench
}

pub fn Problem.put_back(edit self) {
  _ = @bench()
  @stage = :queued
}

// This is the moment at which the list of backers is fixed.
pub fn Problem.offer_remedy(edit self, instructions: Instructions, riders: Riders, now: Moment) {
  // An Offer that had its own mechanic on the list would panic, so that has to be refused first.
  claim never panics

  mechanic_id = @bench().mechanic_id
  backers = @counted_backers(riders)
  if backers.is_empty() { fail calls.invalid("Nobody backs this problem any more.") }
  if backers.has(mechanic_id) { fail calls.invalid("You can't judge your own remedy.") }
  offer = Offer { mechanic_id, instructions, at: now, backers }
  @stage = :on_trial(Remedy { offer })
}

// Callers say which remedy they mean, since their screen may still be showing an earlier one.
pub fn Problem.remedy_on_trial(self, number: Int) -> Remedy {
  if number != @remedy_number() {
    fail calls.invalid("That remedy is no longer being tried, so nothing was changed.")
  }

  match @stage {
    :on_trial(remedy) => remedy
    :solved(_) => fail calls.invalid("This problem has already been solved.")
    :queued | :on_bench(_) => fail calls.invalid("No remedy is being tried for this problem.")
  }
}

pub fn Problem.withdraw_remedy(edit self, number: Int, now: Moment) {
  @return_to_queue(Setback { remedy: @remedy_on_trial(number), ending: :withdrawn, at: now })
}

// ## Verdicts

pub fn Problem.record(edit self, number: Int, rider_id: Str, report: Report) {
  // The rules would all hold if every verdict were refused, so this says just when one is taken.
  claim succeeds
    == (old @stage is :on_trial(tried)
      and number == (old @setbacks).size + 1
      and tried.offer.backers.has(rider_id))
  claim if fails {
    identical(self, old self)
  } else {
    @latest_remedy()?.reports.get(rider_id) == report
  }

  // A remedy stays on trial only while its verdicts could still go either way.
  claim if succeeds and @stage is :on_trial(open) { open.tally().outcome() is :undecided }

  var remedy = @remedy_on_trial(number)
  if not remedy.offer.backers.has(rider_id) {
    fail calls.forbidden(
      "Only those who backed this problem when the remedy was offered can judge it."
    )
  }

  remedy.reports[rider_id] = report
  if edit remedy.needs.get(rider_id) is some(need) { need.mark = none }
  match remedy.tally().outcome() {
    :undecided => @stage = :on_trial(remedy)
    :solved => @stage = :solved(Solution { remedy, at: report.at })
    :failed => @return_to_queue(Setback { remedy, ending: :failed, at: report.at })
  }
}

pub spec fn Problem.latest_remedy(self) -> Remedy? {
  match @stage {
    :on_trial(remedy) => remedy
    :solved(solution) => solution.remedy
    :queued | :on_bench(_) => @setbacks.last()?.remedy
  }
}

fn Problem.return_to_queue(edit self, take setback: Setback) {
  setback.remedy.needs.clear()
  @setbacks.push(setback)
  @stage = :queued
}

// ## Requests and marks

// Whether they're on the list of a remedy that's on trial, and so give a verdict and don't ask.
pub fn Problem.is_judged_by(self, rider_id: Str) -> Bool {
  @stage is :on_trial(remedy) and remedy.offer.backers.has(rider_id)
}

// Their request for the present remedy, open or closed. Those that solving opens are read from the
// verdicts, which can no longer change, so a problem that an earlier release solved has them too.
pub fn Problem.request_of(self, rider_id: Str) -> Request? {
  remedy = try @present_remedy()
  if remedy.needs.get(rider_id)?.request is some(saved) { return saved }
  if not (@stage is :solved(_) and remedy.offer.backers.has(rider_id)) { return none }
  report = remedy.reports.get(rider_id) else return Request {}
  if report.verdict is not :not_reached { return none }
  Request { answer: :not_reached, note: report.note }
}

pub fn Problem.has_open_request(self, rider_id: Str) -> Bool {
  @request_of(rider_id)?.is_open() == true
}

// Everyone who is on the present remedy's list or has asked for it, including former riders.
pub fn Problem.concerned(self) -> List<Text> {
  claim every id: Text {
    result.has(id)
      == (@present_remedy() is some(it) and (it.offer.backers.has(id) or it.needs.has(id)))
  }

  remedy = @present_remedy() else return []
  list = remedy.offer.backers
  list.keys() + remedy.needs.keys().filter(id => not list.has(id))
}

// Whether they're in Follow up: they're still a rider, and either have an open request or are yet
// to say that the remedy on trial worked or failed.
pub fn Problem.awaits(self, riders: Riders, rider_id: Str) -> Bool {
  owes_verdict = @is_judged_by(rider_id)
    and @present_remedy()?.verdict_of(rider_id) is not some(:worked | :failed)
  (owes_verdict or @has_open_request(rider_id)) and riders.has(rider_id)
}

pub fn Problem.open_request(edit self, rider_id: Str) {
  if @is_judged_by(rider_id) {
    fail calls.invalid("You're on this remedy's list, so give your verdict instead.")
  }

  if @has_open_request(rider_id) { fail calls.invalid("You've already asked for this remedy.") }
  @change_need(rider_id, Request {}, none)
}

pub fn Problem.answer_request(edit self, rider_id: Str, answer: Answer, note: Note) {
  if not @has_open_request(rider_id) {
    fail calls.invalid("You have no open request for this remedy.")
  }

  @change_need(rider_id, Request { answer, note }, none)
}

pub fn Problem.mark_of(self, rider_id: Str) -> Mark? {
  @present_remedy()?.needs.get(rider_id)?.mark
}

// Makes a mark, or undoes one if `mark` is none.
pub fn Problem.set_mark(edit self, riders: Riders, rider_id: Str, mark: Mark?) {
  if not @awaits(riders, rider_id) {
    fail calls.invalid("That rider isn't in Follow up any more.")
  }

  match (@mark_of(rider_id), mark) {
    (some(_), some(_)) => fail calls.invalid("That rider is already marked as fitted.")
    (none, none) => fail calls.invalid("That rider has no mark to undo.")
    else => @change_need(rider_id, copy @present_remedy()?.needs.get(rider_id)?.request, mark)
  }
}

fn Problem.change_need(edit self, rider_id: Str, request: Request?, mark: Mark?) {
  edit remedy = match edit @stage {
    :on_trial(tried) => tried
    :solved(solution) => solution.remedy
    :queued | :on_bench(_) => fail calls.invalid("No remedy is being tried for this problem.")
  }

  remedy.needs[rider_id] = Need {
    request,
    mark,
    changes: one_more(remedy.need_of(rider_id).changes),
  }
}
