// The workshop's buttons and its form. There's none to close a problem.
import calls
import icons { Icon }
import messages
import router
import widgets/dialog
import ../../src/repairs
import ../../src/summary { Summary }
import ./stamping

table Say                  | text: Literal? {
  take_up                  | `Take it up`
  describe                 | `Describe your remedy`
  instructions             | `What is it, and how do riders get it?`
  fixes_list(backers: Int) | `{backers, plural, =0 {Nobody backs this now, so there's nobody to judge a remedy.} one {Offering it fixes the list at # backer, who decides whether it worked. You can't reword it afterward.} other {Offering it fixes the list at # backers, who decide whether it worked. You can't reword it afterward.}}`
  offer                    | `Offer this remedy`
  put_back                 | `Put it back in the queue`
  withdraw                 | `Withdraw this remedy`
  confirm_withdraw         | `Withdraw this remedy?`
  withdraw_detail          | `The problem goes back to the queue with all its backers. The verdicts so far won't count for the next remedy.`
  accept_withdraw          | `Withdraw it`
}

Say is translated

pub view TakeUpButton(summary: Summary) {
  live decision = calls.deciding_on(summary.subject)

  <div class="backing">
    <button
      class="primary"
      on.click={
        await Server.repairs.take_up(@decision.seen, stamping.unread(summary.take_ups))
        router.push("/problems/{summary.subject.id}")
      }
    >
      <Icon name={icons.wrench}/>{say(:take_up)}
    </button>
  </div>
}

pub view RemedyForm(summary: Summary, since: Moment) {
  live decision = calls.deciding_on(since)

  <form
    class="card"
    key={summary.setbacks}
    on.submit={await Server.repairs.offer(summary.subject.id, @decision.seen, form)}
  >
    <h2>{say(:describe)}</h2>
    <div>
      <label>
        {say(:instructions)} <textarea
          name="instructions"
          dir="auto"
          class="tall"
          required
        ></textarea>
      </label>
    </div>
    <p class="muted">{say(:fixes_list(summary.backers))}</p>
    <div class="row"><button class="primary">{say(:offer)}</button></div>
  </form>
}

pub view PutBackButton(id: Text, since: Moment) {
  live decision = calls.deciding_on(since)

  <div class="row">
    <button on.click={await Server.repairs.put_back(id, @decision.seen)}>
      <Icon name={icons.undo_2}/>{say(:put_back)}
    </button>
  </div>
}

pub view WithdrawButton(id: Text, remedy_number: Int) {
  action withdraw(number: Int) {
    skip if running

    is_sure = await dialog.confirm(
      say(:confirm_withdraw),
      detail: say(:withdraw_detail),
      accept: say(:accept_withdraw),
      is_destructive: true,
    )

    if is_sure { await Server.repairs.withdraw(id, number) }
  }

  <div class="row">
    <button on.click={withdraw(remedy_number)}><Icon name={icons.undo_2}/>{say(:withdraw)}</button>
  </div>
}
