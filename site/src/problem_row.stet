// A problem as every list shows it.
import messages
import ../../src/summary { Summary }
import ./chair { Chair }
import ./words

table Say              | text: Literal? {
  setbacks(count: Int) | `{count, plural, one {# earlier remedy} other {# earlier remedies}}`
}

Say is translated

// `children` go under the title.
pub view Headline(summary: Summary, children: view()) {
  live details = summary.subject.details

  <div class="headline">
    <Chair part={@details.part}/>
    <div>
      <h3><a href="/problems/{summary.subject.id}"><bdi>{@details.title}</bdi></a></h3>
      <p class="facts">
        <strong>{words.backers(summary.backers)}</strong>
        <span>{words.part_name(@details.part)}</span>
        if summary.setbacks > 0 {
          <span class="badge warning">{say(:setbacks(summary.setbacks))}</span>
        }
      </p>
      children()
    </div>
  </div>
}
