// Where a backer gives their verdict. Choosing and sending are two presses, since a verdict can
// close a problem for everyone and a hand can slip.
import calls
import messages
import widgets/toasts
import ../../src/remedy { Note, Verdict }
import ../../src/verdicts
import ../../src/verdicts { Ballot }
import ./said { ChoiceAndNote, Given, my_verdict }
import ./steady

table Say    | text: Literal? {
  note_hint  | `The workshop and the other riders will see your verdict and your note.`
  send       | `Send my verdict`
  cancel     | `Cancel`
  thanks     | `Thank you. Your verdict has been counted.`
  yours      | `Your verdict`
  may_change | `You can change it until the remedy is decided.`
  change     | `Change my verdict`
}

Say is translated

// Give this the remedy's number as its key, so that a choice made for one remedy is never still
// selected for the next.
pub view YourVerdict(ballot: Ballot) {
  var is_changing = false

  <section id="your-verdict" class="card stack" class.asking={ballot.given is none} tabindex="-1">
    if ballot.given is some(given) and not @is_changing {
      <h2>{say(:yours)}</h2>
      <Given said={my_verdict(given)}/>
      <div class="row">
        <button on.click={@is_changing = true}>{say(:change)}</button>
        <span class="muted">{say(:may_change)}</span>
      </div>
    } else {
      <VerdictForm ballot={ballot} on.close={@is_changing = false}/>
    }
  </section>
}

// Unlike an answer, a verdict doesn't wait for the pause. Its form closes once it's sent, and a
// change of verdict can be canceled.
view VerdictForm(ballot: Ballot, on.close) {
  live decision = calls.deciding_on(ballot)

  fn send(verdict: Verdict, note: Note) {
    // It starts the pause, since solving puts “I need this too” in the form's place.
    await steady.rest_around(() => await Server.verdicts.give(@decision.seen, verdict, note))
  }

  <form
    key={ballot.remedy_number}
    on.submit={
      await send(form)
      toasts.show(say(:thanks), kind: :success)
      await on.close()
    }
  >
    <ChoiceAndNote field="verdict" choices={Verdict.all.map(my_verdict)} hint={say(:note_hint)}>
      view heading(question) { <h2>{question}</h2> }
    </ChoiceAndNote>
    <div class="row">
      <button class="primary">{say(:send)}</button>
      if ballot.given is not none {
        <button type="button" on.click={on.close()}>{say(:cancel)}</button>
      }
    </div>
  </form>
}
