// The farm plan. Each row has a cell for every pass that was sent to it, lit if that's selected.
import ../rules/farm { Row, row_name }
import ../rules/visits { Visit }
import ../state
import ./ground { Ground }
import ./tones { tone }

pub view Plan() {
  <section class="panel plan">
    <header><h2>"Where they are"</h2></header>
    <Ground>
      view strip(row) { <Strip row={row}/> }
    </Ground>
    <p class="hint">"A cell for each pass, earliest on the left. A dash didn't finish the row."</p>
  </section>
}

fn is_selected(visit: Visit) -> Bool {
  visit.finding() is some(finding) and state.chosen.has(finding)
}

view Strip(row: Row) {
  live history = state.results.visits(row)
  live selected = @history.count(is_selected)
  live credited = @history.count(visit => visit.is_credited())

  <div
    class="strip"
    class.quiet={@selected == 0}
    data-row={row_name(row)}
    data-tip="{row_name(row)}: {@selected} of {@credited} sweeps selected"
  >
    <span class="name">{row_name(row)}</span>
    <span class="glass">
      for visit in @history key visit.pass.night {
        <span
          class="cell tone-{tone(visit.finding()?.cause)}"
          class.lit={is_selected(visit)}
          class.gap={not visit.is_credited()}
        ></span>
      }
    </span>
  </div>
}
