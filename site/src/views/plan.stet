// The farm plan. Each row has a cell for every pass that was sent to it, lit if that's selected.
import ../inspector
import ../rules/farm { Row, row_name }
import ../rules/visits { Visit }
import ../state
import ./ground { Ground }
import ./tones { tone }

pub view Plan() {
  <section class="panel plan">
    <header><h2>"Where they are"</h2></header>
    <Ground>
      view strip(row) { <Strip row={row}/> }
    </Ground>
    <p class="hint">"A cell for each pass, earliest on the left. A dash didn't finish the row."</p>
  </section>
}

fn is_selected(visit: Visit) -> Bool {
  visit.finding() is some(finding) and state.chosen.has(finding)
}

view Strip(row: Row) {
  live history = state.results.visits(row)
  live selected = @history.count(is_selected)
  live credited = @history.count(visit => visit.is_credited())

  <button
    class="plain strip"
    class.quiet={@selected == 0}
    aria-label="Row {row_name(row)}"
    aria-current={if inspector.row == row { "true" }}
    on.click={inspector.open(row)}
    data-tip="{row_name(row)}: {@selected} of {@credited} sweeps selected"
  >
    <span class="name">{row_name(row)}</span>
    <span class="glass">
      for visit in @history key visit.pass.night {
        <span
          class="cell tone-{tone(visit.finding()?.cause)}"
          class.lit={is_selected(visit)}
          class.gap={not visit.is_credited()}
        ></span>
      }
    </span>
  </button>
}
