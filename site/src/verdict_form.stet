// Where a backer gives their verdict. Choosing and sending are two presses, since a verdict can
// close a problem for everyone and a hand can slip.
import calls
import icons { Icon }
import messages
import widgets/toasts
import ../../src/remedy { Note, Verdict }
import ../../src/verdicts
import ../../src/verdicts { Ballot }
import ./steady
import ./words

table Say     | text: Literal? {
  question    | `Did it work for you?`
  worked      | `It worked`
  failed      | `It failed`
  not_reached | `It hasn't reached me yet`
  note        | `Anything to add? (optional)`
  note_hint   | `The workshop and the other riders will see your verdict and your note.`
  send        | `Send my verdict`
  cancel      | `Cancel`
  thanks      | `Thank you. Your verdict has been counted.`
  yours       | `Your verdict`
  may_change  | `You can change it until the remedy is decided.`
  change      | `Change my verdict`
}

Say is translated

pub fn answer(verdict: Verdict) -> Text {
  say(match verdict {
    :worked => :worked
    :failed => :failed
    :not_reached => :not_reached
  })
}

// Give this the remedy's number as its key, so that a choice made for one remedy is never still
// selected for the next.
pub view YourVerdict(ballot: Ballot) {
  var is_changing = false

  <section id="your-verdict" class="card stack" class.asking={ballot.given is none} tabindex="-1">
    if ballot.given is some(given) and not @is_changing {
      <h2>{say(:yours)}</h2>
      <p class="given said-{given.name}"><Icon name={words.verdict_icon(given)}/>{answer(given)}</p>
      <div class="row">
        <button on.click={@is_changing = true}>{say(:change)}</button>
        <span class="muted">{say(:may_change)}</span>
      </div>
    } else {
      <VerdictForm ballot={ballot} on.close={@is_changing = false}/>
    }
  </section>
}

view VerdictForm(ballot: Ballot, on.close) {
  live decision = calls.deciding_on(ballot)

  fn send(verdict: Verdict, note: Note) {
    // If this solves the problem, “I need this too” takes the form's place.
    await steady.rest_around(() => await Server.verdicts.give(@decision.seen, verdict, note))
  }

  <form
    key={ballot.remedy_number}
    on.submit={
      await send(form)
      toasts.show(say(:thanks), kind: :success)
      await on.close()
    }
  >
    <fieldset name="verdict">
      <legend><h2>{say(:question)}</h2></legend>
      <div class="tiles answers">
        for verdict in Verdict.all key verdict {
          <label class="said-{verdict.name}">
            <input type="radio" name="verdict" value={verdict.name} required/>
            <Icon name={words.verdict_icon(verdict)}/>
            {answer(verdict)}
          </label>
        }
      </div>
    </fieldset>
    <div>
      <label>
        {say(:note)} <textarea name="note" dir="auto" aria-describedby="note-hint"></textarea>
      </label>
      <small id="note-hint" class="muted">{say(:note_hint)}</small>
    </div>
    <div class="row">
      <button class="primary">{say(:send)}</button>
      if ballot.given is not none {
        <button type="button" on.click={on.close()}>{say(:cancel)}</button>
      }
    </div>
  </form>
}
