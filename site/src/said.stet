// How a verdict, or an answer to a request, is worded and drawn. The two look alike, though only a
// verdict is a vote. A rider's own speaks as "I", and a list of riders speaks as "they".
import icons
import icons { Icon }
import messages
import ../../src/need { Answer }
import ../../src/remedy { Verdict }

table Say            | text: Literal? {
  worked             | `It worked`
  failed             | `It failed`
  not_reached_me     | `It hasn't reached me yet`
  not_reached_them   | `It hasn't reached them`
  not_needed_by_me   | `I no longer need it`
  not_needed_by_them | `They no longer need it`
  missing            | `Verdict missing`
  unanswered         | `No answer yet`
  question           | `Did it work for you?`
  note               | `Anything to add? (optional)`
}

Say is translated

// `name` gives it its color in style.css, and is what a form sends for it.
pub data Said { key name: Literal, icon: icons.Drawing, words: Text }

table look_of(answer: Answer) -> (icons.Drawing, Say, Say) {
  :worked      => (icons.circle_check, :worked, :worked)
  :failed      => (icons.circle_x, :failed, :failed)
  :not_reached => (icons.truck, :not_reached_me, :not_reached_them)
  :not_needed  => (icons.circle_minus, :not_needed_by_me, :not_needed_by_them)
}

table as_answer(verdict: Verdict) -> Answer {
  :worked      => :worked
  :failed      => :failed
  :not_reached => :not_reached
}

pub fn my_answer(answer: Answer) -> Said {
  (icon, as_i, _) = look_of(answer)
  Said { name: answer.name, icon, words: say(as_i) }
}

pub fn their_answer(answer: Answer?) -> Said {
  given = answer else return silence(:unanswered)
  (icon, _, as_they) = look_of(given)
  Said { name: given.name, icon, words: say(as_they) }
}

pub fn my_verdict(verdict: Verdict) -> Said { my_answer(as_answer(verdict)) }

pub fn their_verdict(verdict: Verdict?) -> Said {
  their_answer(as_answer(verdict else return silence(:missing)))
}

fn silence(words: Say) -> Said {
  Said { name: "nothing", icon: icons.circle_dashed, words: say(words) }
}

// What this rider said last.
pub view Given(said: Said) {
  <p class="given said-{said.name}"><Icon name={said.icon}/>{said.words}</p>
}

// A form's tiles, which are named `field`, and its note. `heading` draws the question.
pub view ChoiceAndNote(field: Literal, choices: List<Said>, hint: Text, heading: view(Text)) {
  <fieldset name={field}>
    <legend>heading(say(:question))</legend>
    <div class="tiles answers">
      for choice in choices {
        <label class="said-{choice.name}">
          <input type="radio" name={field} value={choice.name} required/>
          <Icon name={choice.icon}/>
          {choice.words}
        </label>
      }
    </div>
  </fieldset>
  <div>
    <label>
      {say(:note)} <textarea name="note" dir="auto" aria-describedby="{field}-hint"></textarea>
    </label>
    <small id="{field}-hint" class="muted">{hint}</small>
  </div>
}
