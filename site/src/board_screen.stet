// The first screen, which has every problem that isn't solved.
import icons { Icon }
import locale
import messages
import ../../src/account
import ../../src/board
import ../../src/summary { Summary }
import ./backing_button { BackingButton }
import ./layout { Shell }
import ./problem_row { Headline }

table Say     | text: Literal? {
  heading     | `What should we fix next?`
  lead        | `Back the problems that you have too. The workshop takes the most backed first.`
  post        | `Post a problem`
  queue       | `The queue`
  empty_queue | `No problems are waiting.`
}

Say is translated

view BoardScreen() at "/" in Shell {
  live me = await Server.account.me()
  live board = await Server.board.current()

  <main class="flow">
    <header>
      <hgroup><h1>{say(:heading)}</h1><p>{say(:lead)}</p></hgroup>
      if @me.may.has(:vote) {
        <a class="button primary" href="/post"><Icon name={icons.plus}/>{say(:post)}</a>
      }
    </header>
    <div class="two-columns">
      <Queue queue={@board.queue}/>
    </div>
  </main>
}

view Queue(queue: List<Summary>) {
  <section id="queue" class="stack">
    <h2>{say(:queue)}</h2>
    if queue.is_empty() { <p class="empty">{say(:empty_queue)}</p> }
    <ol class="problems">
      for i, summary in queue key summary.subject.id {
        <li>
          <span class="place">{locale.number(i + 1)}</span>
          <Headline summary={summary}/>
          <BackingButton summary={summary}/>
        </li>
      }
    </ol>
  </section>
}
