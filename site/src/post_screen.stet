// The form in which a rider posts a problem.
import editing { Draft }
import messages
import router
import ../../src/board
import ../../src/board { Related }
import ../../src/posting
import ../../src/problem { Details, Part, Title }
import ./backing_button { BackingButton }
import ./chair { Chair }
import ./layout { Field, Shell }
import ./problem_row { Headline }
import ./request_controls { AskButton }
import ./words

table Say       | text: Literal? {
  heading       | `Post a problem`
  part          | `Which part of the chair?`
  title         | `What keeps going wrong?`
  story         | `When does it happen, and what does it stop you doing? (optional)`
  post          | `Post it`
  lead          | `Tell us about a fault that keeps coming back. If it's been posted already, back that instead, so that your votes add up.`
  title_example | `Front wheels jam with sand`
  who_sees      | `Other riders will see it, with your name.`
  related       | `Is it one of these?`
  solved        | `Solved`
}

Say is translated

// A solved problem links here with its part and its title, for a fault that has come back.
view PostScreen(part: Part? = none, title: Text = "") at "/post" in Shell {
  var draft = Draft<Details>.blank().preset((edit new) => {
    if part is some(chosen) { new.part.set(chosen) }
    if Title.of(title) is some(given) { new.title.set(given) }
  })

  <title>{say(:heading)}</title>
  <main class="flow">
    <header><hgroup><h1>{say(:heading)}</h1><p>{say(:lead)}</p></hgroup></header>
    <form
      class="card"
      edits={edit @draft}
      key={1}
      on.submit={
        id = await Server.posting.post(form)
        form.reset()
        router.replace("/problems/{id}")
      }
    >
      <DetailsFields details={edit @draft}>
        if @draft.part.value() is some(chosen) { <AlreadyPosted part={chosen}/> }
      </DetailsFields>
      <div class="row">
        <button class="primary">{say(:post)}</button>
        <span class="muted">{say(:who_sees)}</span>
      </div>
    </form>
  </main>
}

view AlreadyPosted(part: Part) {
  live found = Server.board.about(part)

  problems = @found else return

  if problems.is_empty() { return }
  <div id="related" class="stack">
    <h2>{say(:related)}</h2>
    <ul class="problems">
      for Related { summary, is_solved, asking } in problems key summary.subject.id {
        <li>
          <Headline summary={summary}/>
          <BackingButton summary={summary}/>
          if is_solved { <span class="badge success">{say(:solved)}</span> }
          if asking is some(own) {
            <AskButton title={summary.subject.details.title} asking={own}/>
          }
        </li>
      }
    </ul>
  </div>
}

// `children` go between the part and the words.
pub view DetailsFields(edit details: Draft<Details>, children: view()) {
  <fieldset name="part">
    <legend>{say(:part)}</legend>
    <div class="tiles">
      for part in Part.all key part {
        <label>
          <input type="radio" name="part" value={part} checked={edit @details.part} required/>
          <Chair part={part}/>
          {words.part_name(part)}
        </label>
      }
    </div>
  </fieldset>
  children()
  <Field
    label={say(:title)}
    value={edit @details.title}
    placeholder={say(:title_example)}
    dir="auto"
    required
  />
  <div>
    <label>{say(:story)} <textarea value={edit @details.story} dir="auto"></textarea></label>
  </div>
}
