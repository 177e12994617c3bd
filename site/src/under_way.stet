// The problems that have left the queue and aren't solved yet.
import locale
import messages
import widgets/relative_time { RelativeTime }
import ../../src/board { OnBench, OnTrial, Silent }
import ./backing_button { BackingButton }
import ./problem_row { Headline }
import ./trial
import ./wheel { Wheel }
import ./words

table Say               | text: Literal? {
  on_trial              | `Riders are trying a remedy`
  no_trials             | `No remedy is being tried right now.`
  missing(names: Text)  | `Verdict missing: {names}`
  others(count: Int)    | `{count, plural, one {# other} other {# others}}`
  unreached(count: Int) | `{count, plural, one {It hasn't reached # backer.} other {It hasn't reached # backers.}}`
  on_bench              | `On the bench`
  empty_bench           | `The mechanics haven't taken anything up.`
  taken_by(name: Text)  | `Taken up by {name}`
}

Say is translated

pub view Trials(trials: List<OnTrial>) {
  <section id="trials" class="stack">
    <h2>{say(:on_trial)}</h2>
    if trials.is_empty() { <p class="empty">{say(:no_trials)}</p> }
    <ul class="problems">
      for OnTrial { summary, tally, can_pass, missing, .. } in trials key summary.subject.id {
        <li>
          <Headline summary={summary}/>
          <div class="standing">
            <Wheel tally={tally}/>
            <div>
              <p><strong>{trial.outlook(tally, can_pass)}</strong></p>
              if not missing.is_empty() {
                <p class="muted">{say(:missing(short_list(missing)))}</p>
              }
              if tally.not_reached > 0 { <p class="muted">{say(:unreached(tally.not_reached))}</p> }
            </div>
          </div>
        </li>
      }
    </ul>
  </section>
}

// The problem's own screen has every name.
fn short_list(missing: [Silent]) -> Text {
  names = missing.map(it => if it.is_rider { it.name } else { words.former_rider(it.name) })
  if names.size <= 5 { return locale.list(names) }
  locale.list(names[..4] + [say(:others(names.size - 4))])
}

pub view Benches(benches: List<OnBench>) {
  <section id="benches" class="stack">
    <h2>{say(:on_bench)}</h2>
    if benches.is_empty() { <p class="empty">{say(:empty_bench)}</p> }
    <ul class="problems">
      for OnBench { summary, mechanic, since, .. } in benches key summary.subject.id {
        <li>
          <Headline summary={summary}>
            <p class="facts">
              <span>{say(:taken_by(mechanic))}</span><RelativeTime at={since} is_past={true}/>
            </p>
          </Headline>
          <BackingButton summary={summary}/>
        </li>
      }
    </ul>
  </section>
}
