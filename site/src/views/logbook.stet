// The day's flights, any of which can be watched again.
import fields
import icons { Icon }
import extra/data_table
import ../club
import ../debrief
import ../rules/estimate
import ../rules/survey { Survey }
import ../words

// The Strokes column shows the pump strokes and the fetching apart, and sorts by their total cost.
data Row {
  number: Int,
  water: Int,
  strokes: Int,
  fetching: Int,
  cost: Int,
  tilt: Int,
  timer: Int,
  peak: F64,
  expected: F64,
  landing: F64,
  outcome: Text,
}

Row is fields.Fields

fn Row.of_attempt(notebook: Survey, index: Int) -> Row {
  attempt = notebook.attempts[index]
  flown = attempt.flight
  Row {
    number: index + 1,
    water: flown.setup.water,
    strokes: flown.setup.strokes,
    fetching: attempt.fetching,
    cost: flown.setup.strokes + attempt.fetching,
    tilt: flown.setup.tilt,
    timer: flown.setup.timer_ms(),
    peak: flown.peak().height(),
    expected: estimate.at_launch(notebook, index).x,
    landing: flown.landing_x(),
    outcome: debrief.headline(attempt),
  }
}

fn Row.text(self, field: Str) -> Text {
  match field {
    "number" => "{@number}"
    "water" => "{@water} mL"
    "cost" if @fetching > 0 => "{@strokes} + {@fetching}"
    "cost" => "{@strokes}"
    "tilt" => words.tilt(@tilt)
    "timer" => words.seconds(@timer)
    "peak" => words.meters(@peak)
    "expected" => words.landing(@expected)
    "landing" => words.landing(@landing)
    else => @outcome
  }
}

pub view Logbook() {
  live columns = [
    data_table.column("number", "Flight", width: 80),
    data_table.column("water", "Water", numeric: true),
    data_table.column("cost", "Strokes", numeric: true),
    data_table.column("tilt", "Tilt", numeric: true),
    data_table.column("timer", "Timer", numeric: true),
    data_table.column("peak", "Peak", numeric: true),
    data_table.column("expected", "Expected", numeric: true),
    data_table.column("landing", "Landed", numeric: true),
    data_table.column("outcome", "Result", cell_class: "outcome"),
    data_table.actions_column("Replay", width: 110),
  ]
  live attempts = club.notebook.attempts.size
  live rows = List.filled_by(@attempts, i => Row.of_attempt(club.notebook.value, i))
  live table = data_table.table(@rows, row => "{row.number}", @columns)

  <section class="logbook panel">
    <h2>"{club.day.label}'s logbook"</h2>
    <data_table.Table
      table={@table}
      label="Flights"
      empty="Each flight is written down here once it lands."
    >
      view cell(row, field) {
        if field == "actions" { <WatchButton number={row.number}/> } else { {row.text(field)} }
      }
    </data_table.Table>
    if @table.page_count > 1 { <data_table.Footer table={@table}/> }
  </section>
}

view WatchButton(number: Int) {
  <button
    class="small"
    aria-label="Watch flight {number}"
    disabled={club.is_in_air}
    on.click={club.replay(number - 1)}
  >
    <Icon name={icons.play}/>"Watch"
  </button>
}
