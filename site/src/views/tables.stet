// The numbers behind the charts: the selected sweeps, and the robots' own log.
import fields
import extra/data_table { DataTable, Query, column }
import widgets/tabs
import ../inspector
import ../rules/causes { Finding }
import ../rules/farm { Row, day_count, row_name }
import ../rules/passes { Pass }
import ../state
import ../viewport
import ../words

const page_size = 10

table Sheet | label: Str {
  sweeps    | "Selected sweeps"
  log       | "Robot log"
}

var sheet = Sheet.sweeps

// How often the open log has been asked for its interrupted passes. It starts over each time, so
// that no search, filter or hidden column is left to hide them.
var times_asked = 0

task start_afresh {
  restart on state.seed

  @times_asked = 0
}

pub fn show_interrupted_passes() {
  @sheet = :log
  @times_asked += 1
  viewport.go_to(:tables)
}

fn choose(chosen: Sheet) {
  if chosen != @sheet { @times_asked = 0 }
  @sheet = chosen
}

pub view Tables() {
  <section id="tables" class="panel tables">
    <tabs.Tabs
      id="sheets"
      aria-label="Records"
      items={Sheet.all}
      selected={@sheet}
      on.select={choose(value)}
    >
      view label(tab) { {tab.label} }
    </tabs.Tabs>
    <tabs.Panel id="sheets">
      match @sheet {
        :sweeps => <SweepTable/>
        :log => <LogTable key="{state.seed} {@times_asked}" starts_narrowed={@times_asked > 0}/>
      }
    </tabs.Panel>
  </section>
}

data SweepLine {
  place: Row,
  row: Text,
  night: Int,
  robot: Text,
  brush_age: Int,
  dew_hours: Int,
  before: Int,
  after: Int,
  won_back: Int,
  cause: Text,
  cost: Int,
}

SweepLine is fields.Fields

fn sweep_line(finding: Finding) -> SweepLine {
  found = finding.recovery
  SweepLine {
    place: found.row,
    row: row_name(found.row),
    night: found.night,
    robot: found.robot.label,
    brush_age: found.brush_age,
    dew_hours: found.dew_hours,
    before: found.before,
    after: found.after,
    won_back: found.won_back,
    cause: finding.cause?.label else "Restored",
    cost: state.results.cost_of(finding),
  }
}

fn open_sweep(line: SweepLine) {
  inspector.pick_day(line.night + 1)
  inspector.open(line.place)
}

view SweepTable() {
  var query = Query { page_size }
  live columns = [
    column("row", "Row"),
    column("night", "Night"),
    column("robot", "Robot"),
    column("brush_age", "Brush age"),
    column("dew_hours", "Dew"),
    column("before", "Loss before"),
    column("after", "Loss after"),
    column("won_back", "Won back"),
    column("cause", "Points to"),
    column("cost", "Cost"),
  ]

  live table = data_table.table(
    state.selected.map(sweep_line),
    line => "{line.row} {line.night}",
    @columns,
    @query,
    default_sort: "won_back,-before",
    on.query: @query = value,
  )

  task turn_to_first_page {
    restart on state.selected

    @query.page = 1
  }

  <data_table.Table
    table={@table}
    label="Selected sweeps"
    empty="No sweeps are selected."
    cards={false}
  >
    view cell(line, field) {
      match field {
        "row" => <button
          class="link"
          aria-label="Open {line.row} after {words.date(line.night)}"
          on.click={open_sweep(line)}
        >
          {line.row}
        </button>
        "night" => "{words.date(line.night)}"
        "brush_age" => "{line.brush_age.with_noun("night", "nights")}"
        "dew_hours" => "{line.dew_hours} h"
        "before" => "{words.loss(line.before)}"
        "after" => "{words.loss(line.after)}"
        "won_back" => "{line.won_back}%"
        "cost" => "{words.cost_in_energy(line.cost)}"
        else => "{@table.cell_text(line, field)}"
      }
    }
  </data_table.Table>
  <data_table.Footer table={@table}/>
}

// "Not measured" has to sort as less than 0, and the table would put a none last in both
// directions.
const not_measured = -1

// The route shows only its ends, so `each_row` names them all for the search. That goes word by
// word, and would find "1 Oct" in "11 Oct", so a line has `searched_date` only if it's the very
// one.
data PassLine {
  night: Int,
  searched_date: Text,
  robot: Text,
  route: Text,
  each_row: Text,
  credited: Text,
  ending: Text,
  won_back: Int,
}

PassLine is fields.Fields

// This is none unless the whole search is one date.
fn night_named_by(query: Query) -> Int? {
  search = query.search_words().join(" ")
  List.filled_by(day_count, day => day).first_where(day => words.date(day).lower_ascii() == search)
}

fn pass_line(pass: Pass, searched_night: Int?) -> PassLine {
  finished = pass.finished_rows()
  PassLine {
    night: pass.night,
    searched_date: if searched_night == pass.night { words.date(pass.night) } else { "" },
    robot: pass.robot.label,
    route: "{row_name(pass.route[0])} → {row_name(pass.route[pass.route.size - 1])}",
    each_row: pass.route.map(row => row_name(row)).join(" "),
    credited: if finished.is_empty() { "None" } else { words.rows(finished) },
    ending: ending_of(pass),
    won_back: state.results.won_back_by(pass) else not_measured,
  }
}

fn ending_of(pass: Pass) -> Text {
  if pass.stop is some(stop) { "Interrupted: {stop.reason.label}" } else { "Completed" }
}

fn won_back_text(watt_hours: Int) -> Text {
  if watt_hours == not_measured { "Not measured" } else { words.cost_in_energy(watt_hours) }
}

fn just_interrupted(log: [Pass]) -> Query {
  var query = Query { page_size }
  for ending in Set.of(log.filter(pass => pass.stop is not none).map(ending_of)) {
    query = query.with_filter("ending", ending, true)
  }

  query
}

view LogTable(starts_narrowed: Bool) {
  var query = if starts_narrowed {
    just_interrupted(state.results.records.passes)
  } else {
    Query { page_size }
  }

  live searched_night = night_named_by(@query)
  live columns = [
    column("night", "Night", searchable: @searched_night is not none, also_shows: [
      "searched_date",
    ]),
    column("robot", "Robot", filter: true),
    column("route", "Route", also_shows: ["each_row"]),
    column("credited", "Rows credited"),
    column("ending", "Ending", filter: true),
    column("won_back", "Energy won back", searchable: false),
  ]

  live table = data_table.table(
    state.results.records.passes.map(pass => pass_line(pass, @searched_night)),
    line => "{line.robot} {line.night}",
    @columns,
    @query,
    default_sort: "night",
    on.query: @query = value,
  )

  <DataTable table={@table} label="Robot log">
    view cell(line, field) {
      match field {
        "night" => "{words.date(line.night)}"
        "ending" if line.ending != "Completed" => <span class="badge warning">{line.ending}</span>
        "won_back" => "{won_back_text(line.won_back)}"
        else => "{@table.cell_text(line, field)}"
      }
    }
  </DataTable>
}
