// Each robot beside the other robots, on the rows that they shared.
import ../rules/blame { Assessment, Comparison, Verdict, least_rows, margin }
import ../rules/farm { row_name }
import ../state
import ./plot { Axis, Plot, percent_ticks }

const axis = Axis { low: 0.0, high: 104.0, ticks: percent_ticks([0, 50, 100]) }

table badge(verdict: Verdict) -> Literal {
  :blamed   => "danger"
  :cleared  => "success"
  :untested => "hue-4"
}

pub view Verdicts() {
  <section class="panel verdicts">
    <header>
      <hgroup>
        <h2>"Is it the robot, or the rows that it was given?"</h2>
        <p class="hint">
          "Each dot is a row: what this robot won back there (up), against what the others did (across). "
          "In the shaded corner they did {margin} or more points better. This uses every dry night with no storm, whatever is selected."
        </p>
      </hgroup>
    </header>
    <div class="robots">
      for assessment in state.results.assessments key assessment.robot.name {
        <Card assessment={assessment}/>
      }
    </div>
  </section>
}

view Card(assessment: Assessment) {
  live (edge, top) = (axis.across(F64(margin)), axis.down(axis.high - F64(margin)))
  live id: HtmlName = "shared-by-{assessment.robot.name}"

  <article class="robot robot-{assessment.robot.name}" class.blamed={assessment.verdict == :blamed}>
    <header>
      <h3>{assessment.robot.label}</h3>
      <span class="badge {badge(assessment.verdict)}">{assessment.verdict.label}</span>
    </header>
    <Plot
      x={axis}
      y={axis}
      id={@id}
      role="group"
      aria-label="{assessment.robot.label} against the others"
      on.keydown={plot.step_through_marks(@id, event)}
    >
      <svg viewBox="0 0 100 100" preserveAspectRatio="none">
        <polygon class="corner" points="{@edge},100 100,100 100,{@top}"/>
      </svg>
      <line class="even" y1="100%" x2="100%"/>
      for at, comparison in assessment.shared key comparison.row {
        <RowDot comparison={comparison} is_first={at == 0}/>
      }
    </Plot>
    <p class="grounds">{grounds(assessment)}</p>
  </article>
}

view RowDot(comparison: Comparison, is_first: Bool) {
  live tip =
    "{row_name(comparison.row)}: won back {comparison.own}%, and the others {comparison.others}%"

  <circle
    class="shared-row"
    class.outdone={comparison.is_outdone()}
    cx="{axis.across(F64(comparison.others))}%"
    cy="{axis.down(F64(comparison.own))}%"
    r="3.2"
    role="img"
    tabindex={if is_first { 0 } else { -1 }}
    aria-label={@tip}
    data-tip={@tip}
  />
}

fn grounds(assessment: Assessment) -> Text {
  (own, others) = assessment.averages()
    else return "No other robot has swept its rows, so there's nothing to compare it with."
  shared = assessment.shared.size.with_noun("shared row", "shared rows")
  if assessment.verdict == :untested {
    return "It has only {shared}, and a verdict takes {least_rows}."
  }

  "Won back {own.to_fixed(0)}% where the others won {others.to_fixed(0)}%. "
    + "Outdone on {assessment.outdone_rows().size} of {shared}."
}
