// The workshop's list of riders to call or to visit.
import messages
import extra/data_table
import extra/data_table { DataTable, FilterOption }
import widgets/relative_time { RelativeTime }
import ../../src/follow_up
import ../../src/follow_up { Awaited, Fitting, Holdup, Kind }
import ../../src/marks
import ./fitted { FittedBy }
import ./layout { Shell }
import ./phone { Phone }
import ./said { their_answer, their_verdict }
import ./spelling
import ./stamping
import ./steady { SteadyButton }

table Say                                | text: Literal? {
  heading                                | `Who are we waiting for?`
  lead                                   | `These riders still need a remedy, or haven't said whether it worked. You can call them or bring it to them, but the verdict or the answer has to be their own.`
  nobody                                 | `No remedy is waiting for anyone.`
  rider                                  | `Rider`
  problem                                | `Problem`
  kind                                   | `Kind`
  verdict                                | `Verdict`
  request                                | `Request`
  holdup                                 | `Status`
  phone                                  | `Phone`
  town                                   | `Town`
  offered                                | `Offered`
  fitting                                | `Fitting`
  not_fitted                             | `Not yet fitted`
  fitted                                 | `Fitted`
  mark_named(rider: Text, problem: Text) | `Fitted: {rider}, {problem}`
  undo                                   | `Undo`
  undo_named(rider: Text, problem: Text) | `Undo the mark: {rider}, {problem}`
}

Say is translated

fn holdup_name(holdup: Holdup) -> Text {
  match holdup {
    :missing => their_verdict(none).words
    :unanswered => their_answer(none).words
    :not_reached => their_verdict(:not_reached).words
  }
}

fn kind_name(kind: Kind) -> Text {
  say(if kind is :request { :request } else { :verdict })
}

view FollowUpScreen() at "/follow-up" in Shell {
  live awaited = await Server.follow_up.list()
  live holdups = Holdup.all.map(it => FilterOption { value: it.name, label: holdup_name(it) })
  live kinds = Kind.all.map(it => FilterOption { value: it.name, label: kind_name(it) })
  live fittings = Fitting.all.map(it => FilterOption {
    value: it.name,
    label: say(if it is :fitted { :fitted } else { :not_fitted }),
  })

  live columns = [
    data_table.column("rider", say(:rider), also_shows: ["spellings"]),
    data_table.column("kind", say(:kind), options: @kinds),
    data_table.column("holdup", say(:holdup), options: @holdups, cell_class: "wrap", also_shows: [
      "note",
    ]),
    data_table.column("problem", say(:problem), filter: true, cell_class: "wrap"),
    data_table.column("phone", say(:phone), sortable: false),
    data_table.column("town", say(:town), filter: true),
    data_table.column("offered_at", say(:offered)),
    data_table.column(
      "fitting",
      say(:fitting),
      options: @fittings,
      cell_class: "wrap",
      searchable: false,
    ),
  ]
  live rows = @awaited.map(row => Awaited {
    ..row,
    spellings: spelling.both_ways("{row.rider} {row.problem} {row.note} {row.town}"),
    fitting: if row.fitted is none { :not_fitted } else { :fitted },
  })

  live table = data_table.table(
    @rows,
    row => "{row.problem_id} {row.rider_id}",
    @columns,
    default_sort: "offered_at,rider",
  )

  <title>{say(:heading)}</title>
  <main class="flow">
    <header><hgroup><h1>{say(:heading)}</h1><p>{say(:lead)}</p></hgroup></header>
    <DataTable table={@table} label={say(:heading)} empty={say(:nobody)}>
      view cell(row, field) { <Cell row={row} field={field}/> }
    </DataTable>
  </main>
}

view Cell(row: Awaited, field: Text) {
  match field {
    "rider" => <strong><bdi>{row.rider}</bdi></strong>
    "kind" => <span class="kind">{kind_name(row.kind)}</span>
    "holdup" => <div>
      <span class="badge" class.warning={row.holdup is :not_reached}>
        {holdup_name(row.holdup)}
      </span>
      if not row.note.is_blank() { <div class="muted"><q dir="auto">{row.note}</q></div> }
    </div>
    "problem" => <a href="/problems/{row.problem_id}"><bdi>{row.problem}</bdi></a>
    "phone" => <Phone entry={row.phone}/>
    "town" => <bdi>{row.town}</bdi>
    "fitting" => <Marking row={row}/>
    else => <RelativeTime at={row.offered_at} is_past={true}/>
  }
}

// It's one button in both states, so that it keeps the focus when it's pressed.
view Marking(row: Awaited) {
  live is_fitted = row.fitted is not none

  <div class="marking">
    if row.fitted is some(fitted) {
      <FittedBy fitted={fitted}/>
    } else {
      <small class="muted">{say(:not_fitted)}</small>
    }
    <SteadyButton
      class={if @is_fitted { "link" }}
      aria-label={say(
        if @is_fitted {
          :undo_named(row.rider, row.problem)
        } else {
          :mark_named(row.rider, row.problem)
        }
      )}
      on.press={
        stamp = stamping.unread(row.stamp)
        if @is_fitted {
          await Server.marks.undo(row.rider_id, stamp)
        } else {
          await Server.marks.make(row.rider_id, stamp)
        }
      }
    >
      {say(if @is_fitted { :undo } else { :fitted })}
    </SteadyButton>
  </div>
}
