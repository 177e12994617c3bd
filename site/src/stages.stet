// The two columns of a problem's screen, for each stage that it can be at.
import avatar { Avatar }
import messages
import ../../src/detail { Detail, Trial }
import ./backing_button { BackingButton }
import ./repair_controls { PutBackButton, RemedyForm, TakeUpButton, WithdrawButton }
import ./request_controls { YourRequest }
import ./trial { RemedyCard, Requests, Verdicts }
import ./verdict_form { YourVerdict }
import ./words

table Say                                         | text: Literal? {
  place(place: Int)                               | `{place, plural, =1 {It's first in the queue.} other {It's number # in the queue.}}`
  unbacked                                        | `Nobody backs this now, so the workshop won't take it up.`
  working(name: Text, day: Text)                  | `{name} has been working on it since {day}.`
  still_open                                      | `Riders can back it until a remedy is offered. Then the list is fixed, and only those on it say whether the remedy worked.`
  list_is_fixed                                   | `Only the riders who backed this problem when the remedy was offered can say whether it worked. If it fails, the problem returns to the queue and any rider can back it.`
  left_off                                        | `You back this problem, but you weren't a rider when the remedy was offered, so you aren't on its list.`
  solved_on(day: Text, worked: Int, backers: Int) | `Its backers voted it solved on {day}, when {worked} of {backers} said that the remedy worked.`
  come_back                                       | `Has this fault come back?`
  post_again                                      | `Post it again`
}

Say is translated

pub view Queued(problem: Detail, place: Int) {
  <section id="standing" class="card stack">
    <h2>
      {say(if problem.backers.is_empty() { :unbacked } else { :place(place) })}
    </h2>
    <p class="muted">{say(:still_open)}</p>
    <BackingButton summary={problem.summary}/>
    if problem.may_take_up { <TakeUpButton summary={problem.summary}/> }
  </section>
  <Backers problem={problem}/>
}

pub view OnBench(problem: Detail, mechanic: Text, since: Moment) {
  <div class="stack">
    <section id="standing" class="card stack">
      <h2>{say(:working(mechanic, words.day(since)))}</h2>
      if not problem.may_offer { <p class="muted">{say(:still_open)}</p> }
      <BackingButton summary={problem.summary}/>
      if problem.may_send_back {
        <PutBackButton id={problem.summary.subject.id} since={since}/>
      }
    </section>
    if problem.may_offer { <RemedyForm summary={problem.summary} since={since}/> }
  </div>
  <Backers problem={problem}/>
}

pub view OnTrial(problem: Detail, trial: Trial) {
  <div class="stack">
    <RemedyCard trial={trial}>
      if problem.may_send_back {
        <WithdrawButton id={problem.summary.subject.id} remedy_number={trial.number}/>
      }
    </RemedyCard>
    if problem.ballot is some(ballot) {
      <YourVerdict ballot={ballot} key={ballot.remedy_number}/>
    } else {
      <p class="alert">
        {say(if problem.was_left_off { :left_off } else { :list_is_fixed })}
      </p>
    }
    if problem.asking is some(asking) {
      <YourRequest title={problem.summary.subject.details.title} asking={asking}/>
    }
  </div>
  <Voices problem={problem} trial={trial}/>
}

pub view Solved(problem: Detail, trial: Trial, solved_at: Moment) {
  live details = problem.summary.subject.details

  <div class="stack">
    <p class="alert success">
      {say(:solved_on(words.day(solved_at), trial.tally.worked, trial.tally.backers()))}
    </p>
    <RemedyCard trial={trial}/>
    if problem.was_left_off { <p class="alert">{say(:left_off)}</p> }
    if problem.asking is some(asking) { <YourRequest title={@details.title} asking={asking}/> }
    if problem.may_post_again {
      <div class="row">
        {say(:come_back)}
        <a class="button" href="/post?part={@details.part.name}&title={@details.title}">
          {say(:post_again)}
        </a>
      </div>
    }
  </div>
  <Voices problem={problem} trial={trial}/>
}

view Voices(problem: Detail, trial: Trial) {
  <div id="voices" class="stack">
    <Verdicts trial={trial}/>
    <Requests requests={problem.requests}/>
  </div>
}

view Backers(problem: Detail) {
  <section id="backers" class="card stack">
    <h2>{words.backers(problem.backers.size)}</h2>
    <ul class="people">
      for backer in problem.backers {
        <li>
          <Avatar name={backer.name}/>
          <bdi>{words.backer_name(backer)}</bdi>
        </li>
      }
    </ul>
  </section>
}
