// What the server saves, and the rules that it follows. Rows are held in memory, and each change is
// synced to a log on disk before the reply is sent.
import server/members
import server/private_rows { Private }
import server/saved_state
import server/store
import ./problem { Problem }
import ./roles
import ./roles { Riders, Role }
import ./rules
import ./rules { Caller }

// A form shows the message that follows each `where`.
pub type UserName = Text
  where not it.is_blank() and it.char_count() <= 100, "Enter a name of up to 100 characters."

pub type Phone = Text where it.char_count() <= 30, "Keep the number to 30 characters."
pub type Town = Text where it.char_count() <= 100, "Keep this to 100 characters."

pub data Contact { phone: Phone = "", town: Town = "" }

pub type State {
  // By user id. Show these to others, and not email addresses.
  pub names: store.Table<Text, UserName> = store.Table(),
  pub problems: store.Table<Text, Problem> = store.Table(),           // by id
  pub contacts: store.Table<Text, Private<Contact>> = store.Table(),  // by user id
  pub riders: Riders = store.Table(),

  // When each row of Follow up was last marked, by problem and rider, until its reminder is due.
  pub reminders: store.Table<(Text, Text), Moment, store.InMemory, ReminderIndexes> = store.Table(),

  // Who last invited each account, by user id. A row stays once they've accepted, and means
  // nothing.
  pub senders: store.Table<Text, Text> = store.Table(),

  // The number of the last decision about each address, and how many there have been in all.
  pub decisions: store.Table<Text, Int> = store.Table(),
  pub decision_count: Int = 0,
}

pub data ReminderIndexes { due: store.Due }

pub ReminderIndexes is store.Indexes<(Text, Text), Moment> {
  fn add_keys(edit self, _key: (Text, Text), marked_at: Moment) { @due.add(marked_at + 7 * 24h) }
}

pub State is store.Tables

pub const database = saved_state.Database<State>.new()

// Users sign in with an email address that they've shown is theirs. Their session is in a cookie.
pub const store_options: saved_state.Options = saved_state.Options {
  members: members.Options {
    token_transport: :cookie,
    names: :confirmed_emails,
    // This lets one coordinator remove another who has left.
    top_role: Role.coordinator.rank(),
  },
}

pub State is saved_state.Stored {
  keeps_members = true
  keeps_jobs = true
  staff_role = Role.coordinator.rank()  // The lowest rank for an export that takes `Staff`.

  // Only a coordinator makes or unmakes a rider, whichever export they do it by.
  fn add_to_change(_before: State, edit after: State, edit tx: saved_state.Tx) {
    if tx.role >= Role.coordinator.rank() { roles.copy_riders(edit after.riders, tx.members) }
  }

  // This runs after every change, whichever mutation, job or sign-up made it. If a rule is broken,
  // nothing is saved. `stet prove` shows that no change breaks one that has a `proved require`.
  fn rules(before: State, after: State, edit tx: saved_state.Tx) {
    // A new table won't compile until it's listed here. Give it a rule, or write `name: _`.
    State {
      names,
      problems,
      contacts,
      riders,
      reminders: _,
      senders,
      decisions: _,
      decision_count: _,
    } = after

    only_own_name = names.all_changes(before.names, (member_id, _, _) => member_id == tx.user_id)
    kept_names = tx.keeps_rule(
      "only a coordinator can set someone else's name",
      only_own_name or tx.role >= Role.coordinator.rank(),
    )
    proved require kept_names

    kept_contacts = tx.keeps_rule(
      "only its owner sets a phone number",
      contacts.all_changes(
        before.contacts,
        (id, _, row) => id == tx.user_id and (row is none or row?.owner == id),
      ),
    )
    proved require kept_contacts

    kept_riders = tx.keeps_rule(
      "the list of riders changes only to agree with the accounts",
      riders.all_changes(
        before.riders,
        (id, _, row) => (row is not none) == roles.is_rider(tx.members, id),
      ),
    )
    proved require kept_riders

    // Only a coordinator's change can unmake another, so nobody else's has to walk this table.
    tx.guard_rule(
      "an invitation lasts only while its sender is a coordinator",
      tx.role < Role.coordinator.rank()
        or senders.all().values().all(id => roles.is_coordinator(tx.members, id)),
    )

    caller = Caller { id: tx.user_id, role: roles.with_rank(tx.role) }

    kept_posting = tx.keeps_rule(
      "a problem starts in the queue, backed only by the rider who posted it",
      problems.all_changes(before.problems, (_, was, now) => match (was, now) {
        (none, some(posted)) => rules.starts_in_the_queue(posted, caller)
        else => true
      }),
    )
    proved require kept_posting

    kept_share = tx.keeps_rule(
      "a new problem leaves its author with at most 50 that aren't solved",
      problems.all_changes(before.problems, (_, was, now) => match (was, now) {
        (none, some(posted)) => rules.is_within_their_share(posted.author_id, problems)
        else => true
      }),
    )
    proved require kept_share

    kept_wording = tx.keeps_rule(
      "only its author rewords or deletes a problem, and only while it's theirs alone",
      problems.all_changes(before.problems, (_, was, now) => {
        posted = was else return true
        now?.details == posted.details or rules.is_theirs_alone(posted, caller)
      }),
    )
    proved require kept_wording

    kept_backing = tx.keeps_rule(
      "riders give only their own backing, and nobody else takes it away",
      all_edits(before, after, (was, now) => rules.backing_is_their_own(was, now, caller)),
    )
    proved require kept_backing

    kept_work = tx.keeps_rule(
      "only a mechanic takes up a problem, and only they offer its remedy",
      all_edits(before, after, (was, now) => rules.mechanics_do_the_work(was, now, caller)),
    )
    proved require kept_work

    kept_order = tx.keeps_rule(
      "only the most backed problem in the queue is taken up",
      all_edits(
        before,
        after,
        (was, now) => rules.most_backed_goes_first(was, now, before.problems, before.riders),
      ),
    )
    proved require kept_order

    kept_tie = tx.keeps_rule(
      "of equally backed problems, the one that was posted first is taken up",
      problems.all_changes(before.problems, (id, old_row, new_row) => match (old_row, new_row) {
        (some(was), some(now)) =>
          rules.older_wins_a_tie(id, was, now, before.problems, before.riders)
        else => true
      }),
    )
    proved require kept_tie

    kept_backer = tx.keeps_rule(
      "a problem with no backers is never taken up or given a remedy",
      all_edits(before, after, (was, now) => rules.work_has_a_backer(was, now, before.riders)),
    )
    proved require kept_backer

    kept_list = tx.keeps_rule(
      "the list is fixed when the remedy is offered, as the backers who are riders",
      all_edits(before, after, (was, now) => rules.list_is_fixed(was, now, before.riders)),
    )
    proved require kept_list

    kept_verdicts = tx.keeps_rule(
      "only the riders on the list give verdicts, each their own",
      all_edits(before, after, (was, now) => rules.verdicts_are_their_own(was, now, caller)),
    )
    proved require kept_verdicts

    kept_fresh_start = tx.keeps_rule(
      "verdicts on an old remedy never count for a new one",
      all_edits(before, after, (was, now) => rules.remedy_starts_afresh(was, now)),
    )
    proved require kept_fresh_start

    kept_closing = tx.keeps_rule(
      "only a backer can close a problem",
      all_edits(before, after, (was, now) => rules.only_a_backer_solves(was, now, caller)),
    )
    proved require kept_closing

    kept_support = tx.keeps_rule(
      "a failed remedy returns to the queue with its support",
      all_edits(before, after, (was, now) => rules.setback_keeps_its_support(was, now, caller)),
    )
    proved require kept_support

    kept_history = tx.keeps_rule(
      "what has been decided stays as it was",
      all_edits(before, after, (was, now) => rules.history_stands(was, now)),
    )
    proved require kept_history

    kept_counts = tx.keeps_rule(
      "each change of backing and each take-up is counted",
      all_edits(before, after, (was, now) => rules.presses_are_counted(was, now)),
    )
    proved require kept_counts

    kept_requests = tx.keeps_rule(
      "only its rider opens, answers or closes a request",
      all_edits(before, after, (was, now) => rules.requests_are_their_own(was, now, caller)),
    )
    proved require kept_requests

    kept_marks = tx.keeps_rule(
      "only the workshop marks a rider as fitted, in its own name",
      all_edits(before, after, (was, now) => rules.marks_are_the_workshops(was, now, caller)),
    )
    proved require kept_marks

    kept_apart = tx.keeps_rule(
      "requests, answers and marks change nothing in the vote",
      all_edits(before, after, (was, now) => rules.needs_stay_out_of_the_vote(was, now, caller)),
    )
    proved require kept_apart

    kept_needs = tx.keeps_rule(
      "a remedy's requests and marks go with it, and a new one has none",
      all_edits(before, after, (was, now) => rules.needs_go_with_their_remedy(was, now)),
    )
    proved require kept_needs
  }

  // A new release also tests this on the rows that it starts with.
  fn invariants(before: State, after: State, edit checks: saved_state.Checks) {
    kept_two_thirds = checks.keeps_rule(
      "a problem is solved only when two-thirds of its backers say that the remedy worked",
      after.problems.all_new_values(
        before.problems,
        problem => rules.without_needs(problem.stage),
        stage => rules.solved_by_two_thirds(stage),
      ),
    )
    proved require kept_two_thirds

    kept_benches = checks.keeps_rule(
      "a mechanic has one problem on the bench at a time",
      after.problems.all_changes(before.problems, (id, was, new_row) => {
        now = new_row else return true
        rules.is_alone_on_its_bench(id, was, now, after.problems)
      }),
    )
    proved require kept_benches
  }
}

// Tests each problem that a change has edited, and not those that it added or deleted.
fn all_edits(before: State, after: State, rule: fn(Problem, Problem) -> Bool) -> Bool {
  after.problems.all_changes(before.problems, (_, old_row, new_row) => match (old_row, new_row) {
    (some(was), some(now)) => rule(was, now)
    else => true
  })
}
