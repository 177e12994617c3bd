// The form in which a rider posts a problem.
import editing { Draft }
import messages
import router
import ../../src/posting
import ../../src/problem { Details, Part }
import ./chair { Chair }
import ./layout { Field, Shell }
import ./words

table Say | text: Literal? {
  heading | `Post a problem`
  part    | `Which part of the chair?`
  title   | `What keeps going wrong?`
  story   | `When does it happen, and what does it stop you doing?`
  post    | `Post it`
}

Say is translated

view PostScreen() at "/post" in Shell {
  var draft = Draft<Details>.blank()

  <title>{say(:heading)}</title>
  <main class="flow narrow">
    <h1>{say(:heading)}</h1>
    <form
      edits={edit @draft}
      key={1}
      on.submit={
        id = await Server.posting.post(form)
        form.reset()
        router.replace("/problems/{id}")
      }
    >
      <DetailsFields details={edit @draft}/>
      <footer><button class="primary">{say(:post)}</button></footer>
    </form>
  </main>
}

pub view DetailsFields(edit details: Draft<Details>) {
  <fieldset name="part">
    <legend>{say(:part)}</legend>
    <div class="tiles">
      for part in Part.all key part {
        <label>
          <input type="radio" name="part" value={part} checked={edit @details.part} required/>
          <Chair part={part}/>
          {words.part_name(part)}
        </label>
      }
    </div>
  </fieldset>
  <Field label={say(:title)} value={edit @details.title} dir="auto" required/>
  <div>
    <label>{say(:story)} <textarea value={edit @details.story} dir="auto"></textarea></label>
  </div>
}
