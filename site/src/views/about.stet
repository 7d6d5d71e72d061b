// Explains how the figures are worked out, and gives away what the season was hiding.
import widgets/dialog
import ../invent/faults { far_block, far_robot }
import ../rules/blame { least_rows, margin }
import ../rules/dust { least_free_hours }
import ../rules/farm { block_name, panels_per_row }
import ../rules/recovery { least_dust, weak_below, wet_hours }
import ../rules/storms { least_rise }
import ../state
import ../words

pub view About(on.close) {
  <dialog.Dialog class="about" aria-label="How it's measured" on.close={on.close()}>
    <h2 tabindex="-1" autofocus>"How it's measured"</h2>
    <p>
      "One reference panel is washed every morning. A clean row would make {panels_per_row} times as much as it does, "
      "so whatever a row falls short by is its " <strong>"loss"</strong> " to dust."
    </p>
    <p>
      "A sweep's "
      <strong>"recovery"</strong>
      " is the share of the day before's loss that's gone on the day after. "
      "Going from 4% to 1% wins back 75%, and getting no cleaner wins back 0%. Under {weak_below}% is weak. "
      "A row that had lost under {words.loss(least_dust)} is too clean to judge."
    </p>
    <Rules/>
    <Costs/>
    <Gains/>
    <Answers/>
    <footer><button type="button" class="primary" on.click={on.close()}>"Close"</button></footer>
  </dialog.Dialog>
}

view Rules() {
  <dl>
    <dt>"Limited hours are never dust."</dt>
    <dd>
      "When the grid caps output, or a block is off for repairs, those hours are left out. "
      "A day needs {least_free_hours} other hours to be measured at all."
    </dd>
    <dt>"An interrupted pass credits only the rows it finished."</dt>
    <dd>"The row that the robot stopped on may be cleaner, but it doesn't count as swept."</dd>
    <dt>"A robot is blamed only when others did better on the same rows."</dt>
    <dd>
      "They have to be {margin} points ahead on at least {least_rows} rows, and on average over all the rows that they shared. "
      "Nights with {wet_hours} or more hours of dew are held against nobody."
    </dd>
    <dt>"A dust storm is held against nobody."</dt>
    <dd>
      "Take the rows that no brush was on that night, even partway, and that were measured on both days beside it. "
      "If their losses rose by {(F64(least_rise) / 100.0).to_fixed(2)} points or more on average, it's a storm night. "
      "Its sweeps are still credited and measured, but count for or against no robot, and make no row a stubborn patch. "
      "This season's storm nights are "
      <strong>{words.dates(state.results.storm_nights)}</strong> "."
    </dd>
  </dl>
}

view Costs() {
  <h3>"What a fault costs"</h3>
  <p>
    "Each row's energy lost to dust on each day is split by the last night before that day when a pass was sent to the row. The "
    <strong>"dust left"</strong>
    " is the row's loss on the day after that night, as shown, times this day's clean output in unlimited hours, rounded down to a watt-hour. "
    "It's capped at this day's lost energy, and is nothing if the day after wasn't measured."
  </p>
  <ul>
    <li>
      "If that night's recovery on the row was weak, the dust left adds to that sweep's "
      <strong>"cost"</strong> "."
    </li>
    <li>
      "If no pass finished the row that night, it's the cost of interrupted passes, even on a stubborn patch."
    </li>
    <li>"Everything else is ordinary dust."</li>
  </ul>
  <p>
    "A cost is what was lost, not a promised saving: a sweep at {weak_below}% or more costs nothing. "
    "Each figure is rounded on its own, so the lines may not quite add up to the total."
  </p>
}

view Gains() {
  <h3>"What a pass won back"</h3>
  <p>
    "The robot log's "
    <strong>"energy won back"</strong>
    " is what a pass gained on the next day. "
    "For each row that it finished, take the loss on the day before, less the loss on the day after, both as shown. "
    "Multiply that by the row's clean output in unlimited hours on the day after, and round down to a watt-hour."
  </p>
  <ul>
    <li>
      "A row whose loss rose gains nothing. "
      "One that had lost under {words.loss(least_dust)} still counts, and so do wet nights and storm nights."
    </li>
    <li>
      "A row is left out if either day wasn't measured, or if another robot was on it that night, even partway."
    </li>
    <li>
      "The rows are added up, and then rounded to whole kWh, halves up. "
      "With no row to add, the log says “Not measured”."
    </li>
  </ul>
}

view Answers() {
  live hidden = state.invented.hidden

  <details>
    <summary>"What was really wrong in season {state.seed}?"</summary>
    <p>
      "The page invents these faults, and then hides them. Its charts see only the readings and the log."
    </p>
    <ul class="answers">
      <li>
        if @hidden.worn_robot is some(robot) {
          "{robot.label}'s brush was never changed."
        } else {
          "Every brush was changed on time."
        }
      </li>
      <li>"Dust had set hard on {words.rows(@hidden.crusted_rows)}."</li>
      <li>
        "{@hidden.unlucky_robot.label} was sound, but was first in line for block {block_name(@hidden.crusted_block)}."
      </li>
      <li>
        "Block {block_name(far_block)} cleaned badly, and only {far_robot.label} could reach it."
      </li>
    </ul>
  </details>
}
