// The panel with the sweeps' dots, where a loop is drawn to select them.
import icons { Icon }
import ../rules/recovery { weak_below }
import ../state
import ./dots { Dot, Layout }
import ./gesture { LoopPlot }

pub view Scatter() {
  live weak_line = dots.y_axis.down(F64(weak_below))

  <section class="panel scatter">
    <header>
      <h2>"What sweeps won back"</h2>
      <div class="segmented" role="group" aria-label="Lay out the dots">
        for choice in Layout.all {
          <button
            class="small"
            aria-pressed={dots.layout == choice}
            on.click={dots.lay_out(choice)}
          >
            {choice.label}
          </button>
        }
      </div>
    </header>
    <p class="hint">
      <Icon name={icons.lasso}/>
      <span>
        <strong>"Draw a loop around some dots."</strong>
        <span class="wide-only">" Shift adds another."</span>
      </span>
    </p>
    <LoopPlot>
      view backdrop() {
        <rect class="weak-zone" y="{@weak_line}%" width="100%" height="{100.0 - @weak_line}%"/>
        <text class="zone-name" x="8" y="{@weak_line}%" dy="16">"Weak"</text>
      }
      for finding in state.results.findings key finding.recovery.id() {
        <Dot finding={finding} is_lit={gesture.preview.has(finding)}/>
      }
    </LoopPlot>
    <p class="caption">{dots.layout.caption}</p>
  </section>
}
