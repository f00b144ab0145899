// One event's table on the results sheet.
import fields
import extra/data_table
import ../game
import ../rules/events { Event }
import ../rules/report { Result }
import ../rules/scorecard { Attempt }
import ../rules/warm_up { Timing }
import ../words/verdicts

// A row of the table. Its cells are drawn from the result at `position`.
data Row { position: Int, name: Text }
Row is fields.Fields

fn drawn_column(field: Str, label: Str, cell_class: HtmlName) -> data_table.Column {
  data_table.column(field, label, cell_class: cell_class, has_data: false)
}

// A round's column is named by its number. A race has just the one attempt, which is its time.
fn columns_for(event: Event, allotted: Int) -> List<data_table.Column> {
  var columns: List<data_table.Column> = [
    drawn_column("place", "Place", "card-top place-cell"),
    data_table.column("name", "Athlete", sortable: false, cell_class: "card-top name-cell"),
  ]

  for round in 0..allotted {
    label = if event is :race(_) { "Time" } else { "Round {round + 1}" }
    columns.push(drawn_column("{round}", label, "mark-cell"))
  }

  if event is :field(_) { columns.push(drawn_column("best", "Best", "mark-cell")) }
  columns.push(drawn_column("verdict", "Your timing", "wrap verdict-cell"))
  columns
}

pub view EventResults(subject: Event) {
  live results = report.standings(game.meet, subject)
  live rows =
    List.filled_by(@results.size, position => Row { position, name: @results[position].name })
  live table = data_table.table(
    @rows,
    row => row.name,
    columns_for(subject, game.meet.cards[subject].allotted),
  )
  live denied = report.denied_winners(game.meet, subject)

  <section class="event" aria-label={subject.title()}>
    <header>
      <h3>{subject.title()}</h3>
      if not @denied.is_empty() {
        <p>"With perfect timing, {@denied.join(" and ")} would have won."</p>
      }
    </header>
    <data_table.Table table={@table} label="{subject.title()} results">
      view cell(row, field) {
        <Cell subject={subject} row={@results[row.position]} field={field}/>
      }
    </data_table.Table>
    for i, tied in report.settled_ties(@results) key i {
      <p class="tie">{verdicts.tie_break(subject, tied)}</p>
    }
  </section>
}

view Cell(subject: Event, row: Result, field: Str) {
  if field.to_int() is some(round) {
    <AttemptCell subject={subject} attempt={row.attempts.get(round)}/>
  } else {
    match field {
      "place" => if row.place is some(place) {
        <span class="place place-{place}">"{place}"</span>
      } else {
        "–"
      }
      "name" => {
        {row.name}
        if row.has_withdrawn { <small class="withdrew">" withdrew"</small> }
      }
      "best" => <strong>{row.best.map(best => subject.figures(best)) else "No mark"}</strong>
      else => <span class.is-made={row.fate == :made}>{verdicts.verdict(subject, row)}</span>
    }
  }
}

view AttemptCell(subject: Event, attempt: Attempt?) {
  if attempt is some(taken) {
    <span class="mark" class.at-peak={taken.timing == :peak}>
      {taken.performance().map(performance => subject.figures(performance)) else "X"}
    </span>
    if taken.timing != :peak { <small>" {tag(taken.timing)}"</small> }
    if taken.wind == :against and taken.mark is not none { <small>" gust"</small> }
  } else {
    <span class="mark">"–"</span>
  }
}

table tag(timing: Timing) -> Str {
  :early   => "early"
  :cooling => "late"
  :peak    => ""
  :cold    => "cold"
}
