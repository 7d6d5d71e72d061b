// The selected sweeps as a table, with the numbers behind their dots.
import fields
import extra/data_table { Query, column }
import ../inspector
import ../rules/causes { Finding }
import ../rules/farm { Row, row_name }
import ../state
import ../words

const page_size = 10

data SweepLine {
  place: Row,
  row: Text,
  night: Int,
  robot: Text,
  brush_age: Int,
  dew_hours: Int,
  before: Int,
  after: Int,
  won_back: Int,
  cause: Text,
  cost: Int,
}

SweepLine is fields.Fields

fn sweep_line(finding: Finding) -> SweepLine {
  found = finding.recovery
  SweepLine {
    place: found.row,
    row: row_name(found.row),
    night: found.night,
    robot: found.robot.label,
    brush_age: found.brush_age,
    dew_hours: found.dew_hours,
    before: found.before,
    after: found.after,
    won_back: found.won_back,
    cause: finding.cause?.label else "Restored",
    cost: state.results.cost_of(finding),
  }
}

pub view SweepTable() {
  var query = Query { page_size }
  live columns = [
    column("row", "Row"),
    column("night", "Night"),
    column("robot", "Robot"),
    column("brush_age", "Brush age"),
    column("dew_hours", "Dew"),
    column("before", "Loss before"),
    column("after", "Loss after"),
    column("won_back", "Won back"),
    column("cause", "Points to"),
    column("cost", "Cost"),
  ]

  live table = data_table.table(
    state.selected.map(sweep_line),
    line => "{line.row} {line.night}",
    @columns,
    @query,
    default_sort: "won_back,-before",
    on.query: @query = value,
  )

  task turn_to_first_page {
    restart on state.selected

    @query.page = 1
  }

  <data_table.Table
    table={@table}
    label="Selected sweeps"
    empty="No sweeps are selected."
    cards={false}
  >
    view cell(line, field) {
      match field {
        "row" => <button
          class="link"
          aria-label="Open {line.row} after {words.date(line.night)}"
          on.click={inspector.open_sweep(line.place, line.night)}
        >
          {line.row}
        </button>
        "night" => "{words.date(line.night)}"
        "brush_age" => "{line.brush_age.with_noun("night", "nights")}"
        "dew_hours" => "{line.dew_hours} h"
        "before" => "{words.loss(line.before)}"
        "after" => "{words.loss(line.after)}"
        "won_back" => "{line.won_back}%"
        "cost" => "{words.whole_kilowatt_hours(line.cost)}"
        else => "{@table.cell_text(line, field)}"
      }
    }
  </data_table.Table>
  <data_table.Footer table={@table}/>
}
