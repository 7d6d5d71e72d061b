// The tabs that choose between the two tables.
import widgets/tabs
import ../state
import ../viewport
import ./robot_log { RobotLog }
import ./sweep_table { SweepTable }

table Sheet | label: Str {
  sweeps    | "Selected sweeps"
  log       | "Robot log"
}

var sheet = Sheet.sweeps

// How often the open log has been asked for its interrupted passes. It starts over each time, so
// that no search, filter or hidden column is left to hide them.
var times_asked = 0

task start_afresh {
  restart on state.seed

  @times_asked = 0
}

pub fn show_interrupted_passes() {
  @sheet = :log
  @times_asked += 1
  viewport.go_to(:tables)
}

fn choose(chosen: Sheet) {
  if chosen != @sheet { @times_asked = 0 }
  @sheet = chosen
}

pub view Tables() {
  <section id="tables" class="panel tables">
    <tabs.Tabs
      id="sheets"
      aria-label="Records"
      items={Sheet.all}
      selected={@sheet}
      on.select={choose(value)}
    >
      view label(tab) { {tab.label} }
    </tabs.Tabs>
    <tabs.Panel id="sheets">
      match @sheet {
        :sweeps => <SweepTable/>
        :log => <RobotLog key="{state.seed} {@times_asked}" starts_narrowed={@times_asked > 0}/>
      }
    </tabs.Panel>
  </section>
}
