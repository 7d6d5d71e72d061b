// One row on one day, hour by hour. It shows which hours were counted, and which were set aside.
import icons { Icon }
import ../inspector
import ../rules/dust { Reading }
import ../rules/farm { day_count, first_hour, hour_count, row_name }
import ../state
import ../words
import ./plot { Axis, Plot, Tick }

live readings = state.results.records.readings[inspector.row][inspector.day]

const x_axis = Axis {
  low: 0.0,
  high: F64(hour_count),
  ticks: [1, 6, 11].map(index => Tick { value: F64(index), label: clock(index) }),
}

// The scale is the same on every day, so that a dust storm looks as dark as it was.
const y_axis = Axis {
  low: 0.0,
  high: 205_000.0,
  ticks: [0, 50, 100, 150, 200].map(kwh => Tick { value: F64(kwh * 1000), label: "{kwh}" }),
}

fn clock(index: Int) -> Text { "{(first_hour + index).zero_pad(2)}:00" }

pub view Hours() {
  <section class="panel hours">
    <header>
      <h2>"{row_name(inspector.row)} on {words.date(inspector.day)}, in kWh"</h2>
      <div class="picker">
        <button
          class="icon small"
          aria-label="Previous day"
          disabled={inspector.day == 0}
          on.click={inspector.pick_day(inspector.day - 1)}
        >
          <Icon name={icons.chevron_left}/>
        </button>
        <button
          class="icon small"
          aria-label="Next day"
          disabled={inspector.day == day_count - 1}
          on.click={inspector.pick_day(inspector.day + 1)}
        >
          <Icon name={icons.chevron_right}/>
        </button>
      </div>
    </header>
    <p class="reckoning">{reckoning(@readings)}</p>
    <Plot
      x={x_axis}
      y={y_axis}
      id="hourly"
      role="group"
      aria-label="The row's output in each hour"
      on.keydown={plot.step_through_marks("hourly", event)}
    >
      <pattern
        id="hatching"
        width="5"
        height="5"
        patternUnits="userSpaceOnUse"
        patternTransform="rotate(45)"
      >
        <rect class="hatch" width="2" height="5"/>
      </pattern>
      for index, reading in @readings key index { <Hour index={index} reading={reading}/> }
    </Plot>
    <ul class="key">
      <li><i class="key-made"></i>"Made"</li>
      <li><i class="key-dust"></i>"Lost to dust"</li>
      <li><i class="key-limited"></i>"Limited, so not counted"</li>
    </ul>
  </section>
}

fn reckoning(day: [Reading]) -> Text {
  measured = dust.measure(day)
  limited = (day.size - measured.free_hours).with_noun("limited hour", "limited hours")
  loss = measured.loss() else return "With {limited}, there's too little left to measure dust."
  counted = "Dust took {words.loss(loss)} over {measured.free_hours} hours."
  if measured.free_hours == day.size { return "{counted} No hours were limited." }
  "{counted} The {words.kilowatt_hours_to_a_tenth(dust.set_aside(day))} missing from {limited} isn't counted."
}

// The bar behind is what a clean row would have made, so what shows of it is what went missing.
view Hour(index: Int, reading: Reading) {
  live (left, width) = (x_axis.across(F64(index) + 0.08), x_axis.across(0.84))
  live (clean, made) = (F64(reading.clean_output()), F64(reading.output))
  live note = if reading.is_limited { ", while limited" } else { "" }
  live tip = "{clock(index)}: made {words.kilowatt_hours_to_a_tenth(reading.output)} of {words.kilowatt_hours_to_a_tenth(reading.clean_output())}{@note}"

  <g
    class="hour"
    class.limited={reading.is_limited}
    role="img"
    tabindex={if index == 0 { 0 } else { -1 }}
    aria-label={@tip}
    data-tip={@tip}
  >
    <rect
      class="clean"
      x="{@left}%"
      y="{y_axis.down(@clean)}%"
      width="{@width}%"
      height="{y_axis.across(@clean)}%"
    />
    <rect
      class="made"
      x="{@left}%"
      y="{y_axis.down(@made)}%"
      width="{@width}%"
      height="{y_axis.across(@made)}%"
    />
  </g>
}
