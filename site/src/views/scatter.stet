// Every measured sweep as a dot, as high as the share of the dust that it removed.
import ../rules/causes { Finding }
import ../rules/farm { row_name, rows_per_block }
import ../rules/recovery { Recovery, weak_below }
import ../state
import ../words
import ./plot { Axis, Plot, percent_ticks }

table Layout | label: Str | caption: Str {
  dust       | "By dust"  | "Output lost to dust on the day before the sweep"
  night      | "By night" | "Night of the sweep"
}

var layout = Layout.dust

live x_axis = match @layout {
  :dust => dust_axis(state.results.findings)
  :night => plot.season_axis()
}

// There's room above and below, so that a loop can get round the outermost dots.
const y_axis = Axis { low: -7.0, high: 105.0, ticks: percent_ticks([0, 25, 50, 75, 100]) }

fn dust_axis(findings: [Finding]) -> Axis {
  dustiest = findings.map(finding => finding.recovery.before).max() else 0
  high = max(6.0, F64(dustiest) / 100.0 * 1.2)
  ticks = percent_ticks([1, 2, 5, 10, 20].filter(percent => F64(percent) < high))
  Axis { low: 0.7, high, ticks, is_logarithmic: true }
}

fn position(found: Recovery) -> (F64, F64) {
  // The rows of one pass are spread across their night, or they'd hide each other.
  spread = (F64(found.row % rows_per_block) + 0.5) / F64(rows_per_block) - 0.5
  value = match @layout {
    :dust => F64(found.before) / 100.0
    :night => F64(found.night + 1) + spread
  }

  (@x_axis.across(value), y_axis.down(F64(found.won_back)))
}

pub view Scatter() {
  live weak_line = y_axis.down(F64(weak_below))

  <section class="panel scatter">
    <header>
      <h2>"Share of the loss that each sweep won back"</h2>
      <div class="segmented" role="group" aria-label="Lay out the dots">
        for choice in Layout.all {
          <button class="small" aria-pressed={@layout == choice} on.click={@layout = choice}>
            {choice.label}
          </button>
        }
      </div>
    </header>
    <Plot x={@x_axis} y={y_axis} id="sweeps" role="img" aria-label="Every measured sweep">
      <rect class="weak-zone" y="{@weak_line}%" width="100%" height="{100.0 - @weak_line}%"/>
      <text class="zone-name" x="8" y="{@weak_line}%" dy="16">"Weak: under {weak_below}%"</text>
      for finding in state.results.findings key finding.recovery.id() { <Dot finding={finding}/> }
    </Plot>
    <p class="caption">{@layout.caption}</p>
  </section>
}

view Dot(finding: Finding) {
  live place = position(finding.recovery)

  <circle
    class="dot tone-{finding.cause?.name else "restored"}"
    cx="{@place.0}%"
    cy="{@place.1}%"
    r="3.6"
    data-tip={describe(finding.recovery)}
  />
}

fn describe(found: Recovery) -> Text {
  "{row_name(found.row)}, {words.date(found.night)}: {found.robot.label} won back {found.won_back}%"
    + " (loss {words.loss(found.before)} → {words.loss(found.after)})"
}
