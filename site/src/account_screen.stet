// A user's own account.
import editing { Draft }
import icons { Icon }
import messages
import widgets/toasts
import ../../src/account
import ../../src/profile
import ../../src/profile { Profile }
import ./layout { Field, Shell }
import ./new_chair { NewChair }
import ./words

table Say          | text: Literal? {
  heading          | `Your account`
  sign_out         | `Sign out`
  about_you        | `About you`
  name             | `Name`
  phone            | `Phone (optional)`
  town             | `Town or neighborhood (optional)`
  who_sees         | `Only the workshop sees your phone and your town. It uses them to bring you a remedy, or to ask how one went.`
  save             | `Save`
  saved            | `Your details have been saved.`
  password         | `Password`
  old_password     | `Current password`
  new_password     | `New password`
  change_password  | `Change password`
  password_changed | `Your password has been changed.`
}

Say is translated

view AccountScreen() at "/account" in Shell {
  live me = await Server.account.me()
  live profile = await Server.profile.mine()

  <title>{say(:heading)}</title>
  <main class="flow narrow">
    <header>
      <hgroup><h1>{say(:heading)}</h1><p>{words.role_name(@me.role)}</p></hgroup>
      <button on.click={Server.sign_out("/")}><Icon name={icons.log_out}/>{say(:sign_out)}</button>
    </header>
    <ProfileForm profile={@profile}/>
    if @me.may.has(:change_chair) { <NewChair/> }
    <PasswordForm/>
  </main>
}

view ProfileForm(profile: Profile) {
  var draft = Draft.of(profile)

  <form
    class="card"
    edits={edit @draft}
    key={1}
    on.submit={
      await Server.profile.update(form)
      toasts.show(say(:saved), kind: :success)
    }
  >
    <h2>{say(:about_you)}</h2>
    <Field label={say(:name)} value={edit @draft.name} dir="auto" required autocomplete="name"/>
    <Field label={say(:phone)} value={edit @draft.phone} type="tel" autocomplete="tel"/>
    <Field label={say(:town)} value={edit @draft.town} dir="auto" autocomplete="address-level2"/>
    <p class="muted">{say(:who_sees)}</p>
    <div class="row"><button class="primary">{say(:save)}</button></div>
  </form>
}

view PasswordForm() {
  <form
    class="card"
    on.submit={
      await Server.account.change_password(form)
      form.reset()
      toasts.show(say(:password_changed), kind: :success)
    }
  >
    <h2>{say(:password)}</h2>
    <Field
      label={say(:old_password)}
      name="old_password"
      type="password"
      required
      autocomplete="current-password"
    />
    <Field
      label={say(:new_password)}
      name="new_password"
      type="password"
      required
      autocomplete="new-password"
    />
    <div class="row"><button>{say(:change_password)}</button></div>
  </form>
}
