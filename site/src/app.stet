// A dashboard that finds dust in a solar farm's power readings, and shows which sweeps removed it.
import ./views/masthead { Masthead }

view Page() {
  <div class="page">
    <Masthead/>
  </div>
}
