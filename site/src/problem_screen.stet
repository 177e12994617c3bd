// One problem: where it stands, who backs it, and every remedy that it has had.
import messages
import ../../src/detail
import ../../src/detail { Progress }
import ./author_controls { AuthorControls }
import ./chair { Chair }
import ./layout { Shell }
import ./stages { OnBench, OnTrial, Queued, Solved }
import ./trial { EarlierRemedies }
import ./words

table Say                       | text: Literal? {
  posted(name: Text, day: Text) | `Posted by {name} on {day}`
  progress                      | `Progress`
  queued                        | `In the queue`
  on_bench                      | `On the bench`
  on_trial                      | `Riders try it`
  solved                        | `Solved`
}

Say is translated

view ProblemScreen(id: Text) at "/problems/{id}" in Shell {
  live problem = await Server.detail.of(id)
  live details = @problem.summary.subject.details

  <title>{@details.title}</title>
  <main class="flow">
    <div class="masthead">
      <Chair part={@details.part}/>
      <div>
        <h1><bdi>{@details.title}</bdi></h1>
        <p class="facts">
          <strong>{words.part_name(@details.part)}</strong>
          <span>{say(:posted(@problem.author, words.day(@problem.summary.posted_at)))}</span>
        </p>
      </div>
    </div>
    if not @details.story.is_blank() { <p class="written" dir="auto">{@details.story}</p> }
    if @problem.may_edit { <AuthorControls subject={@problem.summary.subject}/> }
    <Steps progress={@problem.progress}/>
    <div class="two-columns">
      match @problem.progress {
        :queued(place) => <Queued problem={@problem} place={place}/>
        :on_bench(mechanic, since) => <OnBench
          problem={@problem}
          mechanic={mechanic}
          since={since}
        />
        :on_trial(trial) => <OnTrial problem={@problem} trial={trial}/>
        :solved(trial, at) => <Solved problem={@problem} trial={trial} solved_at={at}/>
      }
      <EarlierRemedies past={@problem.past}/>
    </div>
  </main>
}

view Steps(progress: Progress) {
  live reached = match progress {
    :queued(_) => 0
    :on_bench(_, _) => 1
    :on_trial(_) => 2
    :solved(_, _) => 3
  }

  <ol class="steps" aria-label={say(:progress)}>
    for i, step in [Say.queued, :on_bench, :on_trial, :solved] key i {
      <li class.reached={i <= @reached} aria-current={if i == @reached { "step" }}>
        {say(step)}
      </li>
    }
  </ol>
}
