// What goes around the screens.
import avatar { Avatar }
import icons { Icon }
import locale
import messages
import router
import widgets/dialog
import widgets/toasts
import ../../src/account
import ../../src/people
import ./sign_in { SignInAgain }

table Say              | text: Literal? {
  app_name             | `Riders Say When It's Fixed`
  brand                | `Riders Say`
  problems             | `Problems`
  solved               | `Solved`
  follow_up            | `Follow up`
  people(waiting: Int) | `{waiting, plural, =0 {People} other {People (#)}}`
  your_account         | `Your account`
  sign_in_again        | `Sign in again`
}

Say is translated

// Goes around every screen.
pub view Layout(children: view()) {
  <title>{say(:app_name)}</title>
  if Server.session_ended { <SignInAgain/> }

  // An invisible screen keeps its typing and its scroll position.
  <div class.signed-out={Server.session_ended}>children()</div>
  <dialog.ConfirmDialog/>
  <toasts.ToastList/>

  // The last title wins, and the screen's may be private.
  if Server.session_ended { <title>{say(:sign_in_again)}</title> }
}

// Goes around the screens that need an account.
pub view Shell(children: view()) in Layout {
  live me = await Server.account.me()

  task live { await Server.follow_changes() }

  <div class="shell">
    <header>
      <Brand/>
      <nav>
        <a href="/" aria-current={current_if(["", "problems"])}>
          <Icon name={icons.list_ordered}/>{say(:problems)}
        </a>
        <a href="/solved" aria-current={current_if(["solved"])}>
          <Icon name={icons.circle_check}/>{say(:solved)}
        </a>
        if @me.may.has(:follow_up) {
          <a href="/follow-up" aria-current={current_if(["follow-up"])}>
            <Icon name={icons.phone}/>{say(:follow_up)}
          </a>
        }
        if @me.may.has(:oversee) { <PeopleLink/> }
      </nav>
      <div class="row">
        <OtherLanguage/>
        <a class="me" href="/account" aria-label={say(:your_account)}>
          <Avatar name={@me.name}/><bdi class="wide-only">{@me.name}</bdi>
        </a>
      </div>
    </header>
    children()
  </div>
}

view PeopleLink() {
  live newcomers = Server.people.newcomer_count()

  <a href="/people" aria-current={current_if(["people"])}>
    <Icon name={icons.users}/>{say(:people(@newcomers else 0))}
  </a>
}

fn current_if(sections: [Str]) -> Literal? {
  if sections.has(router.segments().first() else "") { "page" } else { none }
}

// The frame for someone who isn't signed in.
pub view Lobby(children: view()) {
  <div class="shell">
    <header><Brand/><div class="row end"><OtherLanguage/></div></header>
    children()
  </div>
}

view Brand() {
  <a class="brand" href="/"><Icon name={icons.accessibility}/>{say(:brand)}</a>
}

// Each language is named in itself, for someone who can't read the one that's showing.
view OtherLanguage() {
  // An invitation's code follows the #, so that has to be kept.
  live code = router.fragment()

  if locale.language() == "ar" {
    <a class="button ghost" href="?lang=en#{@code}" lang="en">"English"</a>
  } else {
    <a class="button ghost" href="?lang=ar#{@code}" lang="ar">"العربية"</a>
  }
}

// An input and its label. If what's typed is refused, Stet puts the reason after the label, inside
// the div.
pub view Field(label: Str, ...input) {<div><label>{label} <input .../></label></div>}
