// The first screen, which has every problem that isn't solved.
import icons { Icon }
import locale
import messages
import ../../src/account
import ../../src/board
import ../../src/board { Board }
import ./backing_button { BackingButton }
import ./layout { Shell }
import ./problem_row { Headline }
import ./repair_controls { TakeUpButton }
import ./under_way { Benches, Trials }
import ./your_turn { YourTurn }

table Say       | text: Literal? {
  heading       | `What should we fix next?`
  lead          | `Back the problems that you have too. The workshop takes the most backed first.`
  post          | `Post a problem`
  queue         | `The queue`
  empty_queue   | `No problems are waiting.`
  workshop_lead | `The most backed problem goes first, and only its backers can say that it's solved.`
}

Say is translated

view BoardScreen() at "/" in Shell {
  live me = await Server.account.me()
  live board = await Server.board.current()

  <main class="flow">
    <YourTurn board={@board}/>
    <header>
      <hgroup>
        <h1>{say(:heading)}</h1>
        <p>
          {say(if @me.may.has(:vote) { :lead } else { :workshop_lead })}
        </p>
      </hgroup>
      if @me.may.has(:vote) {
        <a class="button primary" href="/post"><Icon name={icons.plus}/>{say(:post)}</a>
      }
    </header>
    <div class="two-columns">
      <Queue board={@board}/>
      <div class="stack" style.gap="2rem">
        <Trials trials={@board.on_trial}/>
        <Benches benches={@board.on_bench}/>
      </div>
    </div>
  </main>
}

view Queue(board: Board) {
  <section id="queue" class="stack">
    <h2>{say(:queue)}</h2>
    if board.queue.is_empty() { <p class="empty">{say(:empty_queue)}</p> }
    <ol class="problems">
      for i, summary in board.queue key summary.subject.id {
        <li>
          <span class="place">{locale.number(i + 1)}</span>
          <Headline summary={summary}/>
          <BackingButton summary={summary}/>
          if board.next_to_take == summary.subject.id { <TakeUpButton summary={summary}/> }
        </li>
      }
    </ol>
  </section>
}
