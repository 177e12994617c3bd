// What a problem's author can do while nobody else has a stake in it.
import calls
import editing { Draft }
import icons { Icon }
import messages
import router
import widgets/dialog
import ../../src/posting
import ../../src/summary { Subject }
import ./post_screen { DetailsFields }

table Say        | text: Literal? {
  edit_problem   | `Edit`
  delete         | `Delete`
  until_backed   | `You can change it until someone else backs it.`
  confirm_delete | `Delete this problem?`
  accept_delete  | `Delete it`
  editor         | `Edit your problem`
  save           | `Save`
  cancel         | `Cancel`
}

Say is translated

pub view AuthorControls(subject: Subject) {
  live decision = calls.deciding_on(subject)
  var is_editing = false

  <div class="row">
    <button on.click={@is_editing = true}><Icon name={icons.pencil}/>{say(:edit_problem)}</button>
    <button
      on.click={
        if await dialog.confirm(
          say(:confirm_delete),
          accept: say(:accept_delete),
          is_destructive: true,
        ) {
          await Server.posting.delete(@decision.seen)
          router.replace("/")
        }
      }
    >
      <Icon name={icons.trash_2}/>{say(:delete)}
    </button>
    <span class="muted">{say(:until_backed)}</span>
  </div>
  if @is_editing {
    <Editor subject={subject} on.close={@is_editing = false}/>
  }
}

view Editor(subject: Subject, on.close) {
  var draft = Draft.of(subject.details)

  <dialog.Dialog aria-label={say(:editor)} style.width="42rem" on.close={on.close()}>
    <form
      edits={edit @draft}
      key={subject.id}
      on.submit={
        await Server.posting.reword(subject.id, form)
        await on.close()
      }
    >
      <h2>{say(:editor)}</h2>
      <DetailsFields details={edit @draft}/>
      <footer>
        <button type="button" on.click={on.close()}>{say(:cancel)}</button>
        <button class="primary">{say(:save)}</button>
      </footer>
    </form>
  </dialog.Dialog>
}
