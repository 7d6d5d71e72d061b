// The robots' own log as a table, with a line for each pass.
import fields
import extra/data_table { DataTable, FilterOption, Query, column }
import ../rules/farm { day_count, row_name }
import ../rules/passes { Pass }
import ../state
import ../words

const page_size = 10

// Which passes the log lists when it appears.
pub type Start = every_pass | interrupted_passes

// "Not measured" has to sort as less than 0, and the table would put a none last in both
// directions.
const not_measured = -1

// `date` and `each_row` are for the search, as `night` is a number and `route` has only its ends.
data PassLine {
  night: Int,
  date: Text,
  robot: Text,
  route: Text,
  each_row: Text,
  credited: Text,
  ending: Text,
  is_interrupted: Bool,
  won_back: Int,
}

PassLine is fields.Fields

fn pass_line(pass: Pass) -> PassLine {
  finished = pass.finished_rows()
  PassLine {
    night: pass.night,
    date: words.date(pass.night),
    robot: pass.robot.label,
    route: "{row_name(pass.route[0])} → {row_name(pass.route[pass.route.size - 1])}",
    each_row: pass.route.map(row => row_name(row)).join(" "),
    credited: if finished.is_empty() { "None" } else { words.rows(finished) },
    ending: ending_of(pass),
    is_interrupted: pass.stop is not none,
    won_back: state.results.won_back_by(pass) else not_measured,
  }
}

fn ending_of(pass: Pass) -> Text {
  if pass.stop is some(stop) { "Interrupted: {stop.reason.label}" } else { "Completed" }
}

fn won_back_text(watt_hours: Int) -> Text {
  if watt_hours == not_measured { "Not measured" } else { words.whole_kilowatt_hours(watt_hours) }
}

// This is none unless the whole search is one date.
fn night_named_by(query: Query) -> Int? {
  search = query.search_words().join(" ")
  List.filled_by(day_count, day => day).first_where(day => words.date(day).lower_ascii() == search)
}

fn filter_options(values: [Text]) -> List<FilterOption> {
  Set.of(values).keys().sorted().map(value => FilterOption { value, label: value })
}

fn just_interrupted(log: [Pass]) -> Query {
  var query = Query { page_size }
  for ending in Set.of(log.filter(pass => pass.stop is not none).map(ending_of)) {
    query = query.with_filter("ending", ending, true)
  }

  query
}

pub view RobotLog(start: Start) {
  var query = match start {
    :every_pass => Query { page_size }
    :interrupted_passes => just_interrupted(state.results.records.passes)
  }

  live lines = state.results.records.passes.map(pass_line)

  // The table searches word by word, and would find "1 Oct" in "11 Oct". So for a whole date it's
  // given just that night's lines, while its filters keep the whole log's choices.
  live searched_night = night_named_by(@query)
  live candidates = @lines.filter(line => @searched_night is none or line.night == @searched_night)

  // Any other search leaves the dates alone.
  live night_fields: List<Text> = if @searched_night is none { [] } else { ["date"] }

  live columns = [
    column("night", "Night", searchable: false, also_shows: @night_fields),
    column("robot", "Robot", options: filter_options(@lines.map(line => line.robot))),
    column("route", "Route", also_shows: ["each_row"]),
    column("credited", "Rows credited"),
    column("ending", "Ending", options: filter_options(@lines.map(line => line.ending))),
    column("won_back", "Energy won back", searchable: false),
  ]

  live table = data_table.table(
    @candidates,
    line => "{line.robot} {line.night}",
    @columns,
    @query,
    default_sort: "night",
    on.query: @query = value,
  )

  <DataTable table={@table} label="Robot log">
    view cell(line, field) {
      match field {
        "night" => "{words.date(line.night)}"
        "ending" if line.is_interrupted => <span class="badge warning">{line.ending}</span>
        "won_back" => "{won_back_text(line.won_back)}"
        else => "{@table.cell_text(line, field)}"
      }
    }
  </DataTable>
}
