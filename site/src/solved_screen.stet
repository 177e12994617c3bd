// The problems that riders have voted solved, with the remedies that worked.
import icons { Icon }
import messages
import ../../src/board
import ../../src/board { Fix }
import ./layout { Shell }
import ./problem_row { Headline }
import ./spelling
import ./words

table Say                                     | text: Literal? {
  heading                                     | `Solved`
  lead                                        | `Riders say that these remedies work. If you have one of these problems, ask the workshop for its remedy.`
  search                                      | `Search the solved problems`
  nothing_yet                                 | `Nothing has been solved yet. A problem comes here when two-thirds of its backers say that its remedy worked.`
  no_match                                    | `No solved problem has those words.`
  still_needed(riders: Int)                   | `{riders, plural, =0 {No rider still needs it} one {# rider still needs it} other {# riders still need it}}`
  score(worked: Int, backers: Int, day: Text) | `{worked} of {backers} said that it worked · {day}`
}

Say is translated

view SolvedScreen(edit search: Text = "") at "/solved" in Shell {
  live fixes = await Server.board.solved()
  live shown = @fixes.filter(fix => matches(fix, @search))

  <title>{say(:heading)}</title>
  <main class="flow">
    <header><hgroup><h1>{say(:heading)}</h1><p>{say(:lead)}</p></hgroup></header>
    if @fixes.is_empty() {
      <p class="empty">{say(:nothing_yet)}</p>
    } else {
      <input
        type="search"
        aria-label={say(:search)}
        placeholder={say(:search)}
        value={edit @search}
      />
      if @shown.is_empty() { <p class="empty" role="status">{say(:no_match)}</p> }
    }
    <ul class="problems">
      for fix in @shown key fix.summary.subject.id {
        <li>
          <Headline summary={fix.summary}/>
          <p class="written" dir="auto">{fix.instructions}</p>
          <p class="score success">
            <Icon name={icons.circle_check}/>
            {say(:score(fix.tally.worked, fix.tally.backers(), words.day(fix.solved_at)))}
          </p>
          <p class="still-needed" class.muted={fix.still_needed_by == 0}>
            {say(:still_needed(fix.still_needed_by))}
          </p>
        </li>
      }
    </ul>
  </main>
}

fn matches(fix: Fix, search: Str) -> Bool {
  details = fix.summary.subject.details
  text = "{details.title} {details.story} {words.part_name(details.part)} {fix.instructions}"
  search.split(' ').list().all(word => spelling.contains(text, word))
}
