// Where a rider asks for a remedy, and answers their request. As with a verdict, choosing an answer
// and sending it are two presses.
import calls { Seen }
import icons { Icon }
import messages
import widgets/toasts
import ../../src/need { Answer }
import ../../src/remedy { Note }
import ../../src/requests
import ../../src/requests { Asking, Stamp }
import ./steady
import ./steady { SteadyButton }
import ./verdict_form
import ./words

table Say                | text: Literal? {
  ask                    | `I need this too`
  ask_named(title: Text) | `I need this too: {title}`
  who_sees               | `The workshop will see your phone and your town.`
  asked                  | `Your request is open`
  yours                  | `Your request`
  while_open             | `The workshop sees your phone and your town until you close it.`
  question               | `Did it work for you?`
  not_needed             | `I no longer need it`
  note                   | `Anything to add? (optional)`
  note_hint              | `The workshop and the other riders will see your answer and your note. It isn't a vote.`
  send                   | `Send my answer`
  still_open             | `Thank you. Your request is still open.`
  closed                 | `Thank you. Your request is closed.`
}

Say is translated

fn answer_name(answer: Answer) -> Text {
  verdict = words.as_verdict(answer) else return say(:not_needed)
  verdict_form.answer(verdict)
}

pub view AskButton(title: Text, asking: Asking) {
  <div class="ask">
    if asking.open is none {
      <SteadyButton
        type="button"
        aria-label={say(:ask_named(title))}
        on.press={
          // allow(unchecked-edit): Nobody reads the stamp, which is only for the server to compare.
          await Server.requests.ask(Seen.of(asking.stamp))
        }
      >
        <Icon name={icons.hand}/>{say(:ask)}
      </SteadyButton>
      <small class="muted">{say(:who_sees)}</small>
    } else {
      <span class="backed"><Icon name={icons.check}/>{say(:asked)}</span>
    }
  </div>
}

pub view YourRequest(title: Text, asking: Asking) {
  <section
    id="your-request"
    class="card stack"
    class.asking={asking.open is not none}
    tabindex="-1"
  >
    if asking.open is some(request) {
      <hgroup><h2>{say(:yours)}</h2><p>{say(:while_open)}</p></hgroup>
      if request.answer is some(given) {
        <p class="given said-{given.name}">
          <Icon name={words.answer_icon(given)}/>{answer_name(given)}
        </p>
      }
      <AnswerForm stamp={asking.stamp}/>
    } else {
      <AskButton title={title} asking={asking}/>
    }
  </section>
}

view AnswerForm(stamp: Stamp) {
  fn send(answer: Answer, note: Note) {
    // allow(unchecked-edit): Nobody reads the stamp, which is only for the server to compare.
    await steady.rest_around(() => await Server.requests.reply(Seen.of(stamp), answer, note))
    toasts.show(say(if answer is :not_reached { :still_open } else { :closed }), kind: :success)
  }

  <form
    key={stamp.remedy_number}
    on.submit={
      if steady.is_resting() { return }
      await send(form)
      form.reset()
    }
  >
    <fieldset name="answer">
      <legend><h3>{say(:question)}</h3></legend>
      <div class="tiles answers">
        for answer in Answer.all key answer {
          <label class="said-{answer.name}">
            <input type="radio" name="answer" value={answer.name} required/>
            <Icon name={words.answer_icon(answer)}/>
            {answer_name(answer)}
          </label>
        }
      </div>
    </fieldset>
    <div>
      <label>
        {say(:note)} <textarea name="note" dir="auto" aria-describedby="answer-hint"></textarea>
      </label>
      <small id="answer-hint" class="muted">{say(:note_hint)}</small>
    </div>
    <div class="row"><button class="primary">{say(:send)}</button></div>
  </form>
}
