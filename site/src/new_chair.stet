// The button for a rider who has a different chair, and what it asks them to confirm.
import calls { Seen }
import icons { Icon }
import messages
import widgets/dialog
import widgets/toasts
import ../../src/new_chair
import ../../src/new_chair { Listed }
import ./steady
import ./steady { SteadyButton }

table Say    | text: Literal? {
  heading    | `Your chair`
  lead       | `If your old chair's faults have gone with it, you can undo your backing and close your requests in one go.`
  button     | `I have a different chair now`
  question   | `Do you have a different chair?`
  backing    | `You'll stop backing:`
  requests   | `These requests will be closed as “I no longer need it”:`
  what_stays | `Your posts stay. So does your backing of any problem whose remedy is being tried, since its list of backers is fixed.`
  cancel     | `Cancel`
  accept     | `Yes, do all of this`
  done       | `That's all done. You can still post, back and ask as before.`
}

Say is translated

pub view NewChair() {
  live ties = Server.new_chair.ties()

  // This is a copy, so that nothing joins the list while they're reading it.
  var confirming: List<Listed>? = none

  action send(listed: List<Listed>) {
    skip if running

    @confirming = none

    // allow(unchecked-edit): It's the list that they were shown, which doesn't follow the query.
    seen = Seen.of(listed.map(it => it.tie))
    await steady.rest_around(() => await Server.new_chair.confirm(seen))
    toasts.show(say(:done), kind: :success)
  }

  if @ties is some(current) and not current.is_empty() {
    <div class="card stack">
      <h2>{say(:heading)}</h2>
      <p class="muted">{say(:lead)}</p>
      <div class="row">
        <SteadyButton type="button" disabled={send.running} on.press={@confirming = current}>
          <Icon name={icons.accessibility}/>{say(:button)}
        </SteadyButton>
      </div>
    </div>
  }
  if @confirming is some(listed) {
    <Confirmation listed={listed} on.accept={send(listed)} on.close={@confirming = none}/>
  }
}

// The second press of a shaking hand may land on either button or outside, and does nothing.
view Confirmation(listed: List<Listed>, on.accept, on.close) {
  <dialog.AlertDialog aria-label={say(:question)} on.close={on.close()}>
    <div class="stack">
      // With the focus here, a long list opens at its top.
      <h2 tabindex="-1" autofocus>{say(:question)}</h2>
      <Titles heading={say(:backing)} listed={listed.filter(it => it.tie is :backing(_, _))}/>
      <Titles heading={say(:requests)} listed={listed.filter(it => it.tie is :request(_))}/>
      <p class="muted">{say(:what_stays)}</p>
    </div>
    <footer>
      <SteadyButton type="button" on.press={on.close()}>{say(:cancel)}</SteadyButton>
      <SteadyButton type="button" class="primary" on.press={on.accept()}>
        {say(:accept)}
      </SteadyButton>
    </footer>
  </dialog.AlertDialog>
}

view Titles(heading: Text, listed: List<Listed>) {
  if listed.is_empty() { return }
  <div>
    <h3>{heading}</h3>
    <ul class="written">
      for i, item in listed key i { <li><bdi>{item.title}</bdi></li> }
    </ul>
  </div>
}
