// The farm plan on one day: the dust that was measured, and the robots' work the night before.
import icons { Icon }
import ../inspector
import ../rules/farm { Row, day_count, row_name }
import ../rules/passes { Pass }
import ../state
import ../words
import ./ground { Ground, RowButton }

const last_day = day_count - 1
const day_length = 1s

// A robot crosses a row in this many milliseconds, so a whole block fits in a day.
const crossing_ms = 130

// A row that has lost this much is drawn as dusty as it can be.
const dustiest = 800.0

live last_night = state.results.records.passes.filter(pass => pass.night + 1 == inspector.day)

pub view Replay() {
  var is_playing = false

  task play {
    run while @is_playing

    while inspector.day < last_day {
      await sleep(day_length)
      inspector.pick_day(inspector.day + 1)
    }

    @is_playing = false
  }

  fn play_or_pause() {
    if not @is_playing and inspector.day == last_day { inspector.pick_day(0) }
    @is_playing = not @is_playing
  }

  <Ground>
    view strip(row) { <DustyRow row={row}/> }
  </Ground>
  <div class="controls">
    <button
      class="icon small primary"
      aria-label={if @is_playing { "Pause" } else { "Play" }}
      on.click={play_or_pause()}
    >
      <Icon name={if @is_playing { icons.pause } else { icons.play }}/>
    </button>
    <input
      type="range"
      aria-label="Day"
      aria-valuetext={words.date(inspector.day)}
      min="0"
      max={last_day}
      value={inspector.day}
      on.input={inspector.pick_day(value)}
    />
    <strong class="date">{words.date(inspector.day)}</strong>
  </div>
  <p class="hint night-log">{night_log()}</p>
}

fn night_log() -> Text {
  if @last_night.is_empty() { return "No robots were out the night before." }
  dew = state.results.records.dew_hours[inspector.day - 1]
  weather = if dew == 0 { "no dew" } else { "{dew.with_noun("hour", "hours")} of dew" }
  "The night before, with {weather}: {@last_night.map(deed).join("; ")}."
}

fn deed(pass: Pass) -> Text {
  abandoned = pass.abandoned_row() else return "{pass.robot.label} swept {words.rows(pass.route)}"
  finished = pass.finished_rows()
  credit = if finished.is_empty() { "finished nothing" } else { "swept {words.rows(finished)}" }
  "{pass.robot.label} {credit} and stopped on {row_name(abandoned)}"
}

view DustyRow(row: Row) {
  live loss = state.results.losses[row][inspector.day]
  live figure = @loss.map(words.loss) else "limited"
  live visitor = @last_night.first_where(pass => pass.touched(row))
  live turn = @visitor?.route.find(row) else 0

  <RowButton
    row={row}
    tip="{row_name(row)}: {if @loss is none { "too limited to measure" } else { "{@figure} lost to dust" }}"
  >
    <span class="shine"></span>
    <span
      class="dust"
      style.opacity={min(1.0, F64(@loss else 0) / dustiest).round_to(2)}
      style.transition-delay="{@turn * crossing_ms}ms"
    ></span>
    <span class="figure">{@figure}</span>
    if @visitor is some(pass) {
      <span
        key={inspector.day}
        class="sweeper"
        class.returning={@turn % 2 == 1}
        class.stalled={pass.abandoned_row() == row}
        style.animation-delay="{@turn * crossing_ms}ms"
        style.animation-duration="{crossing_ms}ms"
      ></span>
    }
  </RowButton>
}
