// The button with which a rider backs a problem, or stops.
import calls
import icons { Icon }
import messages
import ../../src/backing
import ../../src/summary { Summary }
import ./stamping
import ./steady { SteadyButton }

table Say                 | text: Literal? {
  back                    | `I have this too`
  back_named(title: Text) | `I have this too: {title}`
  backed                  | `You back this`
  stop                    | `Undo`
  stop_named(title: Text) | `Undo your backing: {title}`
}

Say is translated

// It's one button in both states, so that it keeps the focus when it's pressed.
pub view BackingButton(summary: Summary) {
  live decision = calls.deciding_on(summary.subject)
  live title = summary.subject.details.title

  fn toggle() {
    changes = stamping.unread(summary.my_backing_changes)
    if summary.is_backed_by_me {
      await Server.backing.stop(summary.subject.id, changes)
    } else {
      await Server.backing.back(@decision.seen, changes)
    }
  }

  if not summary.may_change_backing { return }
  <div class="backing">
    if summary.is_backed_by_me {
      <span class="backed"><Icon name={icons.check}/>{say(:backed)}</span>
    }
    <SteadyButton
      type="button"
      class.link={summary.is_backed_by_me}
      aria-label={say(
        if summary.is_backed_by_me { :stop_named(@title) } else { :back_named(@title) }
      )}
      on.press={await toggle()}
    >
      if summary.is_backed_by_me { {say(:stop)} } else { <Icon name={icons.hand}/>{say(:back)} }
    </SteadyButton>
  </div>
}
