// Where a rider asks for a remedy, and answers their request. As with a verdict, choosing an answer
// and sending it are two presses.
import icons { Icon }
import messages
import widgets/toasts
import ../../src/need { Answer }
import ../../src/remedy { Note }
import ../../src/requests
import ../../src/requests { Asking }
import ../../src/stamps { Stamp }
import ./said { ChoiceAndNote, Given, my_answer }
import ./stamping
import ./steady
import ./steady { SteadyButton }

table Say                | text: Literal? {
  ask                    | `I need this too`
  ask_named(title: Text) | `I need this too: {title}`
  who_sees               | `The workshop will see your phone and your town.`
  asked                  | `Your request is open`
  yours                  | `Your request`
  while_open             | `The workshop sees your phone and your town until you close it.`
  note_hint              | `The workshop and the other riders will see your answer and your note. It isn't a vote.`
  send                   | `Send my answer`
  still_open             | `Thank you. Your request is still open.`
  closed                 | `Thank you. Your request is closed.`
}

Say is translated

pub view AskButton(title: Text, asking: Asking) {
  <div class="ask">
    if asking.open is none {
      <SteadyButton
        type="button"
        aria-label={say(:ask_named(title))}
        on.press={await Server.requests.ask(stamping.unread(asking.stamp))}
      >
        <Icon name={icons.hand}/>{say(:ask)}
      </SteadyButton>
      <small class="muted">{say(:who_sees)}</small>
    } else {
      <span class="backed"><Icon name={icons.check}/>{say(:asked)}</span>
    }
  </div>
}

pub view YourRequest(title: Text, asking: Asking) {
  <section
    id="your-request"
    class="card stack"
    class.asking={asking.open is not none}
    tabindex="-1"
  >
    if asking.open is some(request) {
      <hgroup><h2>{say(:yours)}</h2><p>{say(:while_open)}</p></hgroup>
      if request.answer is some(given) { <Given said={my_answer(given)}/> }
      <AnswerForm stamp={asking.stamp}/>
    } else {
      <AskButton title={title} asking={asking}/>
    }
  </section>
}

// Unlike a verdict, an answer is ignored during the pause, and what was typed then stays. Its form
// is there for as long as the request is open, so it's emptied once it's sent.
view AnswerForm(stamp: Stamp) {
  fn send(answer: Answer, note: Note) {
    await steady.rest_around(
      () => await Server.requests.reply(stamping.unread(stamp), answer, note)
    )
    toasts.show(say(if answer is :not_reached { :still_open } else { :closed }), kind: :success)
  }

  <form
    key={stamp.remedy_number}
    on.submit={
      if steady.is_resting() { return }
      await send(form)
      form.reset()
    }
  >
    <ChoiceAndNote field="answer" choices={Answer.all.map(my_answer)} hint={say(:note_hint)}>
      view heading(question) { <h3>{question}</h3> }
    </ChoiceAndNote>
    <div class="row"><button class="primary">{say(:send)}</button></div>
  </form>
}
