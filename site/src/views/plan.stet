// The farm plan. Each row has a cell for every pass that was sent to it, lit if that's selected.
import ../rules/farm { Row, row_name }
import ../rules/visits { Visit }
import ../state
import ../viewport
import ./ground { Ground, RowButton }
import ./replay { Replay }
import ./tones { tone }

table Mode  | label: Str   | title: Str {
  selection | "Selection"  | "Where they are"
  replay    | "Day by day" | "Output lost to dust"
}

var mode = Mode.selection

// A new selection would go unseen behind the replay.
task show_each_selection {
  restart on state.chosen, state.seed

  @mode = :selection
}

// The selection may be the one from before the replay, which wouldn't restart that task.
pub fn show_selection() {
  @mode = :selection
  viewport.go_to(:plan)
}

pub view Plan() {
  <section id="plan" class="panel plan">
    <header>
      <h2 tabindex="-1">{@mode.title}</h2>
      <div class="segmented" role="group" aria-label="Show on the plan">
        for choice in Mode.all {
          <button class="small" aria-pressed={@mode == choice} on.click={@mode = choice}>
            {choice.label}
          </button>
        }
      </div>
    </header>
    match @mode {
      :selection => <Selected/>
      :replay => <Replay/>
    }
  </section>
}

view Selected() {
  <Ground>
    view strip(row) { <Strip row={row}/> }
  </Ground>
  <p class="hint">"A cell per pass, earliest first. A dash is unfinished. Click a row."</p>
}

fn is_selected(visit: Visit) -> Bool {
  visit.finding() is some(finding) and state.chosen.has(finding)
}

view Strip(row: Row) {
  live history = state.results.visits(row)
  live selected = @history.count(is_selected)
  live credited = @history.count(visit => visit.is_credited())

  <RowButton
    row={row}
    tip="{row_name(row)}: {@selected} of {@credited} sweeps selected"
    is_faded={@selected == 0}
  >
    for visit in @history key visit.pass.night {
      <span
        class="cell tone-{tone(visit.finding()?.cause)}"
        class.lit={is_selected(visit)}
        class.gap={not visit.is_credited()}
      ></span>
    }
  </RowButton>
}
