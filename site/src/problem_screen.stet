// One problem: where it stands, who backs it, and every remedy that it has had.
import avatar { Avatar }
import messages
import ../../src/detail
import ../../src/detail { Backer, Detail, Progress }
import ./backing_button { BackingButton }
import ./chair { Chair }
import ./layout { Shell }
import ./trial { EarlierRemedies, RemedyCard, Verdicts }
import ./verdict_form { YourVerdict }
import ./words

table Say                        | text: Literal? {
  posted(name: Text, day: Text)  | `Posted by {name} on {day}`
  progress                       | `Progress`
  queued                         | `In the queue`
  on_bench                       | `On the bench`
  on_trial                       | `Riders try it`
  solved                         | `Solved`
  place(place: Int)              | `{place, plural, =1 {It's first in the queue.} other {It's number # in the queue.}}`
  unbacked                       | `Nobody backs this now, so the workshop won't take it up.`
  working(name: Text, day: Text) | `{name} has been working on it since {day}.`
  still_open                     | `Riders can back it until a remedy is offered. Then the list is fixed, and only those on it say whether the remedy worked.`
  solved_on(day: Text, worked: Int, backers: Int) | `Its backers voted it solved on {day}, when {worked} of {backers} said that the remedy worked.`
  list_is_fixed                  | `Only the riders who backed this problem when the remedy was offered can say whether it worked. If it fails, the problem returns to the queue and anyone can back it again.`
}

Say is translated

view ProblemScreen(id: Text) at "/problems/{id}" in Shell {
  live problem = await Server.detail.of(id)
  live details = @problem.summary.subject.details

  <title>{@details.title}</title>
  <main class="flow">
    <div class="masthead">
      <Chair part={@details.part}/>
      <div>
        <h1><bdi>{@details.title}</bdi></h1>
        <p class="facts">
          <strong>{words.part_name(@details.part)}</strong>
          <span>{say(:posted(@problem.author, words.day(@problem.summary.posted_at)))}</span>
        </p>
      </div>
    </div>
    if not @details.story.is_blank() { <p class="written" dir="auto">{@details.story}</p> }
    <Steps progress={@problem.progress}/>
    <div class="two-columns">
      match @problem.progress {
        :queued(place) => {
          <Standing problem={@problem}>
            {say(if @problem.backers.is_empty() { :unbacked } else { :place(place) })}
          </Standing>
          <Backers backers={@problem.backers}/>
        }
        :on_bench(mechanic, since) => {
          <Standing problem={@problem}>{say(:working(mechanic, words.day(since)))}</Standing>
          <Backers backers={@problem.backers}/>
        }
        :on_trial(trial) => {
          <div class="stack">
            <RemedyCard trial={trial}/>
            if @problem.ballot is some(ballot) {
              <YourVerdict ballot={ballot} key={ballot.remedy_number}/>
            } else {
              <p class="alert">{say(:list_is_fixed)}</p>
            }
          </div>
          <Verdicts trial={trial}/>
        }
        :solved(trial, at) => {
          <div class="stack">
            <p class="alert success">
              {say(:solved_on(words.day(at), trial.tally.worked, trial.tally.backers()))}
            </p>
            <RemedyCard trial={trial}/>
          </div>
          <Verdicts trial={trial}/>
        }
      }
      <EarlierRemedies past={@problem.past}/>
    </div>
  </main>
}

view Steps(progress: Progress) {
  live reached = match progress {
    :queued(_) => 0
    :on_bench(_, _) => 1
    :on_trial(_) => 2
    :solved(_, _) => 3
  }

  <ol class="steps" aria-label={say(:progress)}>
    for i, step in [Say.queued, :on_bench, :on_trial, :solved] key i {
      <li class.reached={i <= @reached} aria-current={if i == @reached { "step" }}>
        {say(step)}
      </li>
    }
  </ol>
}

// Where a problem stands while it has no remedy.
view Standing(problem: Detail, children: view()) {
  <section id="standing" class="card stack">
    <h2>children()</h2>
    <p class="muted">{say(:still_open)}</p>
    <BackingButton summary={problem.summary}/>
  </section>
}

view Backers(backers: List<Backer>) {
  <section id="backers" class="card stack">
    <h2>{words.backers(backers.size)}</h2>
    <ul class="people">
      for backer in backers {
        <li><Avatar name={backer.name}/><bdi>{words.backer_name(backer)}</bdi></li>
      }
    </ul>
  </section>
}
