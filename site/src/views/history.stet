// One row through the season: its decline between sweeps, and its recovery after each.
import icons { Icon }
import ../inspector
import ../rules/decline { Stretch }
import ../rules/farm { Row, day_count, row_count, row_name }
import ../rules/recovery
import ../rules/visits { Visit }
import ../state
import ../words
import ./plot { Axis, Plot, Tick }
import ./tones { tone }

live losses = state.results.losses[inspector.row]
live stretches = state.results.stretches(inspector.row)
live x_axis = plot.season_axis()
live y_axis = output_axis(@losses.filter_map(loss => loss).max() else 0)

// The axis is in hundredths of a percent lost, and is labeled with the output that's left. There's
// room above 100% for the robots' marks.
fn output_axis(worst: Int) -> Axis {
  step = if worst > 1000 { 500 } else if worst > 500 { 200 } else { 100 }
  steps = max(3, worst.ceil_div(step))
  ticks =
    List.filled_by(steps + 1, i => Tick { value: F64(i * step), label: "{100 - i * step / 100}%" })
  Axis { low: F64(steps * step) * 1.06, high: F64(steps * step) * -0.2, ticks }
}

fn noon(day: Int) -> F64 { @x_axis.across(F64(day) + 0.5) }

fn level(loss: Int) -> F64 { @y_axis.down(F64(loss)) }

pub view History() {
  <section class="panel history">
    <header>
      <hgroup>
        <h2 tabindex="-1">"Row {row_name(inspector.row)}, against the clean reference panel"</h2>
        <Summary/>
      </hgroup>
      <RowPicker/>
    </header>
    <Plot
      x={@x_axis}
      y={@y_axis}
      id="row-output"
      role="slider"
      tabindex="0"
      aria-label="Day in the row's history"
      aria-valuemin="0"
      aria-valuemax={day_count - 1}
      aria-valuenow={inspector.day}
      aria-valuetext={words.date(inspector.day)}
      on.keydown.left.prevent={inspector.pick_day(inspector.day - 1)}
      on.keydown.right.prevent={inspector.pick_day(inspector.day + 1)}
      on.click={inspector.pick_day(
        (event.x / event.width * F64(day_count)).floor().to_int_clamped()
      )}
    >
      for day in 0..day_count { <DayBand day={day}/> }
      for night in state.results.storm_nights { <StormBand night={night}/> }
      for stretch in @stretches key stretch.first_day { <Decline stretch={stretch}/> }
      for visit in state.results.visits(inspector.row) key visit.pass.night {
        <Mark visit={visit}/>
      }
      for day, measured in @losses key day {
        loss = measured else continue
        <circle class="day" cx="{noon(day)}%" cy="{level(loss)}%" r="2.4"/>
      }
    </Plot>
    <ul class="key">
      <li><i class="key-line"></i>"Decline between sweeps"</li>
      <li><i class="key-dot tone-restored"></i>"Sweep, with its robot's initial"</li>
      <li><i class="key-ring"></i>"Not measured, or × not finished"</li>
      <li><i class="key-limited"></i>"Day with limited hours"</li>
      <li><i class="key-storm tone-storm"></i>"Storm night"</li>
    </ul>
  </section>
}

view Summary() {
  live recoveries =
    state.results.visits(inspector.row).filter_map(visit => visit.finding()?.recovery)

  <p class="summary">
    if decline.daily_decline(@stretches) is some(rate) {
      "Loses " <strong>"{(rate / 100.0).to_fixed(2)}% a day"</strong> " between sweeps. "
    }
    if recovery.average(@recoveries) is some(share) {
      "A sweep wins back " <strong>"{share}%"</strong> " of the loss, on average."
    }
  </p>
}

view RowPicker() {
  fn step(by: Int) {
    inspector.pick_row((inspector.row + by).floor_mod(row_count))
  }

  <div class="picker">
    <button class="icon small" aria-label="Previous row" on.click={step(-1)}>
      <Icon name={icons.chevron_left}/>
    </button>
    <select aria-label="Row to show" value={inspector.row} on.change={inspector.pick_row(value)}>
      for row in farm.all_rows() { <option value="{row}">{row_name(row)}</option> }
    </select>
    <button class="icon small" aria-label="Next row" on.click={step(1)}>
      <Icon name={icons.chevron_right}/>
    </button>
  </div>
}

view DayBand(day: Int) {
  live is_limited = state.results.records.readings[inspector.row][day].any(hour => hour.is_limited)
  live (left, width) = (@x_axis.across(F64(day)), @x_axis.across(1.0))

  if day == inspector.day {
    <rect class="picked" x="{@left}%" width="{@width}%" height="100%"/>
  }
  if @is_limited {
    <rect class="limited" x="{@left}%" y="97%" width="{@width}%" height="3%"/>
  }
}

// The band spans the two days' dots, since the storm's dust fell between them.
view StormBand(night: Int) {
  <rect class="storm tone-storm" x="{noon(night)}%" width="{@x_axis.across(1.0)}%" height="100%"/>
}

view Decline(stretch: Stretch) {
  <line
    class="decline"
    x1="{noon(stretch.first_day)}%"
    y1="{level(stretch.first_loss)}%"
    x2="{noon(stretch.last_day)}%"
    y2="{level(stretch.last_loss)}%"
  />
}

view Mark(visit: Visit) {
  live x = @x_axis.across(F64(visit.pass.night + 1))

  <g
    class="mark tone-{tone(visit.finding()?.cause)}"
    class.hollow={visit.finding() is none}
    data-tip={describe(visit)}
  >
    <line class="stem" x1="{@x}%" x2="{@x}%" y1="7%" y2="100%"/>
    if visit.finding() is some(finding) {
      <line
        class="rise"
        x1="{noon(visit.pass.night)}%"
        y1="{level(finding.recovery.before)}%"
        x2="{noon(visit.pass.night + 1)}%"
        y2="{level(finding.recovery.after)}%"
      />
    }
    <circle cx="{@x}%" cy="7%" r="9"/>
    <text x="{@x}%" y="7%">
      if visit.is_credited() { {visit.pass.robot.label.first_bytes(1)} } else { "×" }
    </text>
  </g>
}

fn describe(visit: Visit) -> Text {
  what = match visit.outcome {
    :measured(finding) => "won back {finding.recovery.won_back}%"
    :unmeasured => "finished the row, but the readings can't show what it won back"
    :abandoned => "stopped partway along, and gets no credit"
    :unreached => "stopped before this row, and gets no credit"
  }

  "{words.date(visit.pass.night)}: {visit.pass.robot.label} {what}"
}
