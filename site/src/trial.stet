// A remedy, what each of its backers has said of it, and who has asked for it.
import icons { Icon }
import locale
import messages
import ../../share/tally { Tally }
import ../../src/detail { Backer, PastTrial, Requester, Trial, Voice }
import ../../src/need { Answer }
import ../../src/remedy { Verdict }
import ./said { Said, their_answer, their_verdict }
import ./wheel { Wheel }
import ./words

table Say                              | text: Literal? {
  remedy(number: Int)                  | `Remedy {number}`
  offered(name: Text, day: Text)       | `Offered by {name} on {day}`
  verdicts                             | `What the backers say`
  to_go(count: Int)                    | `{count, plural, one {# more “it worked” will solve it} other {# more “it worked” will solve it}}`
  out_of_reach                         | `It can't reach two-thirds, as too few on its list are still riders. The workshop can withdraw it and offer again.`
  threshold(needed: Int, backers: Int) | `Two-thirds is {needed} of {backers}.`
  to_fail(count: Int)                  | `{count, plural, one {# more “it failed” sends it back to the queue.} other {# more “it failed” send it back to the queue.}}`
  requests                             | `Requests`
  requests_note                        | `Requests are outside the vote, so these answers don't count in it.`
  earlier                              | `Earlier remedies`
  earlier_note                         | `These verdicts don't count for any later remedy.`
  failed(day: Text)                    | `Failed on {day}`
  withdrawn(day: Text)                 | `Withdrawn on {day}`
}

Say is translated

pub view RemedyCard(trial: Trial, children: view()) {
  <section id="remedy" class="card stack">
    <h2>{say(:remedy(trial.number))}</h2>
    <Instructions trial={trial}/>
    children()
  </section>
}

view Instructions(trial: Trial) {
  <p class="written" dir="auto">{trial.instructions}</p>
  <p class="facts">{say(:offered(trial.mechanic, words.day(trial.offered_at)))}</p>
}

pub view Verdicts(trial: Trial) {
  live tally = trial.tally

  <section id="verdicts" class="card stack">
    <h2>{say(:verdicts)}</h2>
    <div class="score">
      <Wheel tally={@tally}/>
      <div>
        if @tally.outcome() is :undecided {
          <p><strong>{outlook(@tally, trial.can_pass)}</strong></p>
        }
        <p class="muted">{say(:threshold(@tally.needed(), @tally.backers()))}</p>
        if @tally.outcome() is :undecided {
          <p class="muted">{say(:to_fail(@tally.failures_to_go()))}</p>
        }
      </div>
    </div>
    <RollCall voices={trial.voices}/>
  </section>
}

// What it would take to solve the problem.
pub fn outlook(tally: Tally, can_pass: Bool) -> Text {
  say(if can_pass { :to_go(tally.needed() - tally.worked) } else { :out_of_reach })
}

// The missing come first, since they're who everyone is waiting for.
const verdict_order: [Verdict?] = [none, :not_reached, :failed, :worked]

view RollCall(voices: List<Voice>) {
  for i, verdict in verdict_order key i {
    group = voices.filter(it => it.verdict == verdict)
    <Group said={their_verdict(verdict)} speakers={group.map(it => (it.backer, it.note))}/>
  }
}

// The open ones come first.
const answer_order: [Answer?] = [none, :not_reached, :failed, :worked, :not_needed]

pub view Requests(requests: List<Requester>) {
  if requests.is_empty() { return }
  <section id="requests" class="card stack">
    <hgroup><h2>{say(:requests)}</h2><p>{say(:requests_note)}</p></hgroup>
    for i, answer in answer_order key i {
      group = requests.filter(it => it.request.answer == answer)
      <Group said={their_answer(answer)} speakers={group.map(it => (it.rider, it.request.note))}/>
    }
  </section>
}

// The riders who said one thing, each with their note.
view Group(said: Said, speakers: List<(Backer, Text)>) {
  if speakers.is_empty() { return }
  <div class="group said-{said.name}">
    <h3><Icon name={said.icon}/>"{said.words} ({locale.number(speakers.size)})"</h3>
    <ul>
      for (rider, note) in speakers key rider.id {
        <li>
          <bdi>{words.backer_name(rider)}</bdi>
          if not note.is_blank() { <q dir="auto">{note}</q> }
        </li>
      }
    </ul>
  </div>
}

pub view EarlierRemedies(past: List<PastTrial>) {
  if past.is_empty() { return }
  <section id="earlier" class="stack">
    <hgroup><h2>{say(:earlier)}</h2><p>{say(:earlier_note)}</p></hgroup>
    for PastTrial { trial, ending, ended_at } in past key trial.number {
      <div class="card stack">
        <div class="row">
          <h3>{say(:remedy(trial.number))}</h3>
          <span class="badge" class.danger={ending is :failed}>
            {say(
              if ending is :failed {
                :failed(words.day(ended_at))
              } else {
                :withdrawn(words.day(ended_at))
              }
            )}
          </span>
        </div>
        <Instructions trial={trial}/>
        <RollCall voices={trial.voices}/>
      </div>
    }
  </section>
}
