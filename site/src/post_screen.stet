// The form in which a rider posts a problem.
import editing { Draft }
import messages
import ../../src/account
import ../../src/posting
import ../../src/problem { Details, Part }
import ./layout { Field, Layout }
import ./words

table Say | text: Literal? {
  heading | `Post a problem`
  part    | `Which part of the chair?`
  title   | `What keeps going wrong?`
  story   | `When does it happen, and what does it stop you doing?`
  post    | `Post it`
}

Say is translated

view PostScreen() at "/" in Layout {
  live me = await Server.account.me()
  var draft = Draft<Details>.blank()

  <title>{say(:heading)}</title>
  <header>
    <h1>{say(:heading)}</h1>
    <a href="/account">{@me.name}</a>
    <button on.click={Server.sign_out("/")}>"Sign out"</button>
  </header>
  <form
    edits={edit @draft}
    key={1}
    on.submit={
      _ = await Server.posting.post(form)
      form.reset()
    }
  >
    <DetailsFields details={edit @draft}/>
    <button class="primary">{say(:post)}</button>
  </form>
}

view DetailsFields(edit details: Draft<Details>) {
  <fieldset>
    <legend>{say(:part)}</legend>
    for part in Part.all key part {
      <label>
        <input type="radio" name="part" value={part} checked={edit @details.part} required/>
        {words.part_name(part)}
      </label>
    }
  </fieldset>
  <Field label={say(:title)} value={edit @details.title} dir="auto" required/>
  <div>
    <label>{say(:story)} <textarea value={edit @details.story} dir="auto"></textarea></label>
  </div>
}
