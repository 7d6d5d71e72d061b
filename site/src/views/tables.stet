// The tabs that choose between the two tables.
import widgets/tabs
import ../state
import ../viewport
import ./robot_log { RobotLog, Start }
import ./sweep_table { SweepTable }

table Sheet | label: Str {
  sweeps    | "Selected sweeps"
  log       | "Robot log"
}

var sheet = Sheet.sweeps

var log_start = Start.every_pass

// The log's key. A new one starts it over, with no search, filter or hidden column left to hide a
// pass.
var log_restarts = 0

task start_afresh {
  restart on state.seed

  restart_log(:every_pass)
}

pub fn show_interrupted_passes() {
  @sheet = :log
  restart_log(:interrupted_passes)
  viewport.go_to(:tables)
}

fn choose(chosen: Sheet) {
  if chosen != @sheet { restart_log(:every_pass) }
  @sheet = chosen
}

fn restart_log(start: Start) {
  @log_start = start
  @log_restarts += 1
}

pub view Tables() {
  <section id="tables" class="panel tables">
    <tabs.Tabs
      id="sheets"
      aria-label="Records"
      items={Sheet.all}
      selected={@sheet}
      on.select={choose(value)}
    >
      view label(tab) { {tab.label} }
    </tabs.Tabs>
    <tabs.Panel id="sheets">
      match @sheet {
        :sweeps => <SweepTable/>
        :log => <RobotLog key={@log_restarts} start={@log_start}/>
      }
    </tabs.Panel>
  </section>
}
