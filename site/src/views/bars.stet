// A chart of how much of each group is selected. Pressing a bar filters the page by its group.
import ../rules/groups { Facet }
import ../rules/selection { Tally }
import ../state
import ./stack_bar { StackBar }

pub view BarChart(facet: Facet, title: Str) {
  live tallies = state.chosen.tallies(facet, state.results.findings)

  <section class="panel chart-{facet.name}">
    <header>
      <h2>{title}</h2>
      <p class="hint">"Sweeps selected"</p>
    </header>
    <div class="bars" class.filtered={state.chosen.filters.any(group => group.facet() == facet)}>
      for tally in @tallies key tally.group.label() { <Bar tally={tally}/> }
    </div>
  </section>
}

// A bar is a share and not a count, or the busiest robot would always look the worst.
view Bar(tally: Tally) {
  live is_on = state.chosen.filters.has(tally.group)

  <button
    class="plain bar"
    aria-pressed={@is_on}
    disabled={tally.total == 0 and not @is_on}
    on.click={state.toggle(tally.group)}
  >
    <span class="name">{tally.group.label()}</span>
    " "
    <StackBar findings={tally.selected} total={tally.total}/>
    <span class="count"><strong>"{tally.selected.size}"</strong>" of {tally.total}"</span>
  </button>
}
