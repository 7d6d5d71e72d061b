// A dashboard that finds dust in a solar farm's power readings, and shows which sweeps removed it.
import widgets/tooltips
import ./views/masthead { Masthead }
import ./views/scatter { Scatter }

view Page() {
  <div class="page">
    <Masthead/>
    <main>
      <Scatter/>
    </main>
    <tooltips.Tooltips delay={120ms}/>
  </div>
}
