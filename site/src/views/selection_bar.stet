// Says what's selected, and offers the selections that need no lasso.
import browser
import icons { Icon }
import ../rules/groups { Group }
import ../rules/selection { Selection }
import ../state
import ../viewport

pub view SelectionBar() {
  live kind = match state.chosen.scope {
    :weak => state.selected.size.with_noun("weak recovery", "weak recoveries")
    :everything => state.selected.size.with_noun("sweep", "sweeps")
    :lassoed(_) => state.selected.size.with_noun("lassoed sweep", "lassoed sweeps")
    :job(job) =>
      "{state.selected.size.with_noun("sweep", "sweeps")} for “{job.title(state.results.findings)}”"
  }

  <div class="selection-bar" on.mount={viewport.watch_bar(element)}>
    <p role="status">"Showing " <strong>{@kind}</strong></p>
    for group in state.chosen.filters key group.label() {
      <button
        class="small chip"
        aria-label="Remove filter {name(group)}"
        on.click={state.toggle(group)}
      >
        {name(group)}<Icon name={icons.x}/>
      </button>
    }
    <div class="segmented end" role="group" aria-label="Select">
      <button
        class="small"
        aria-pressed={state.chosen == Selection {}}
        on.click={state.select(:weak)}
      >
        "All weak recoveries"
      </button>
      <button
        class="small"
        aria-pressed={state.chosen == Selection { scope: :everything }}
        on.click={state.select(:everything)}
      >
        "Every sweep"
      </button>
    </div>
  </div>
}

fn name(group: Group) -> Text {
  match group.facet() {
    :robot => "Robot: {group.label()}"
    :brush => "Brush: {group.label()}"
    :dew => "Dew: {group.label()}"
    :cause => "Cause: {group.label()}"
  }
}
