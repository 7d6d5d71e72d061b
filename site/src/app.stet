// A dashboard that finds dust in a solar farm's power readings, and shows which sweeps removed it.
import ./views/bars { BarChart }
import ./views/clues { Clues }
import ./views/crew { Crew }
import ./views/gesture
import ./views/history { History }
import ./views/hours { Hours }
import ./views/masthead { Masthead }
import ./views/plan { Plan }
import ./views/scatter { Scatter }
import ./views/selection_bar { SelectionBar }
import ./views/tables { Tables }
import ./views/tips { Tips }
import ./views/verdicts { Verdicts }

view Page() {
  // `on.keydown.escape` isn't run while Shift is held, as it is to add a loop.
  <div class="page" on.keydown={if event.key == "Escape" { gesture.cancel() }}>
    <Masthead/>
    <main>
      <SelectionBar/>
      <div class="board">
        <Scatter/>
        <Plan/>
        <Clues/>
        <div class="bar-charts">
          <BarChart facet={:robot} title="Robots"/>
          <BarChart facet={:brush} title="Brush age"/>
          <BarChart facet={:dew} title="Dew"/>
        </div>
      </div>
      <Crew/>
      <div id="history" class="close-up">
        <History/>
        <Hours/>
      </div>
      <Verdicts/>
      <Tables/>
    </main>
    <Tips/>
  </div>
}
