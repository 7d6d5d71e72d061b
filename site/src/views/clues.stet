// What the selected sweeps point to, and what to do about it. It's also the key to the colors.
import ../rules/causes { Cause, Finding }
import ../rules/costs { Costs }
import ../rules/farm { Robot, brush_life }
import ../rules/passes { Pass }
import ../rules/recovery { Recovery, weak_below, wet_hours }
import ../state
import ../words
import ./stack_bar { StackBar }
import ./tones { tone }

data Clue { cause: Cause, recoveries: List<Recovery>, cost: Int }

// As in the charts, the other causes stay in view while one of them filters the page.
live candidates = state.chosen.ignoring(:cause).among(state.results.findings)
live restored = @candidates.count(finding => finding.cause is none)

live clues = clues_among(@candidates, state.results.costs)

// The dearest cause comes first, and in a tie the one with more weak recoveries.
fn clues_among(findings: [Finding], charged: Costs) -> List<Clue> {
  Cause.all
    .map(cause => {
      counted = findings.filter(it => it.cause == cause)
      cost = counted.sum(it => costs.charged_to(:sweep(it), charged))
      Clue { cause, recoveries: counted.map(it => it.recovery), cost }
    })
    .filter(clue => not clue.recoveries.is_empty())
    .sorted_by(clue => (-clue.cost, -clue.recoveries.size))
}

pub view Clues() {
  <section class="panel clues">
    <header><h2>"What they point to"</h2></header>
    if state.selected.is_empty() {
      <p class="nothing">"No sweeps are selected. Draw a wider loop, or remove a filter."</p>
    } else {
      <StackBar
        findings={@candidates}
        total={@candidates.size}
        order={@clues.map(clue => clue.cause)}
      />
    }
    <div class="clue-list">
      for clue in @clues key clue.cause.name { <ClueButton clue={clue}/> }
      if @restored > 0 {
        <div class="clue tone-restored">
          <strong>"Restored"</strong>
          <span class="count">"{@restored}"</span>
          <span class="advice">"These won back at least {weak_below}% of the loss."</span>
        </div>
      }
    </div>
  </section>
}

view ClueButton(clue: Clue) {
  <button
    class="plain clue tone-{tone(clue.cause)}"
    aria-pressed={state.chosen.filters.has(:cause(clue.cause))}
    on.click={state.toggle(:cause(clue.cause))}
  >
    <strong>{clue.cause.label}</strong>
    <span class="count">"{clue.recoveries.size}"</span>
    <span class="cost">
      "{words.whole_kilowatt_hours(clue.cost)} · {words.cost_in_riyals(clue.cost, state.price)}"
    </span>
    <span class="advice">{advice(clue.cause, clue.recoveries, state.results.records.passes)}</span>
  </button>
}

fn advice(cause: Cause, recoveries: [Recovery], log: [Pass]) -> Text {
  robots = Robot.all.filter(robot => recoveries.any(found => found.robot == robot))
  names = words.series(robots.map(robot => robot.label))
  rows = words.rows(recoveries.map(found => found.row))
  nights = Set.of(recoveries.map(found => found.night)).keys().sorted()
  match cause {
    :worn_brush => "Others did better on the same rows than {worn_brushes(robots, log)}."
    :robot => "Others did better on the same rows than {names}, though the brush wasn't due. Check the robot."
    :stubborn => "No robot gets {rows} clean, even on dry nights with no storm. Wash by hand."
    :dew => "On {nights.size.with_noun("night", "nights")}, {wet_hours} or more hours of dew turned the dust to mud. Wait for dry glass."
    :storm => "On {words.dates(nights)}, new dust hid their work."
    :lone_robot => "{lone_robots(robots, recoveries)}. Is it the robot or the rows? Send another."
    :unexplained => "These were on dry nights with no storm, and no robot or row stands out."
  }
}

// A brush's age comes from the whole log, since its last nights may not be among those selected.
fn worn_brushes(robots: [Robot], log: [Pass]) -> Text {
  brushes = robots.map(robot => {
    age = passes.oldest_brush(robot, log) else panic("a robot that swept is in the log")
    "{robot.label}, whose brush reached {age} nights"
  })

  remedy = if robots.size == 1 { "Change it: it's" } else { "Change them: they're" }
  "{brushes.join(", and than ")}. {remedy} made for {brush_life}"
}

// Each robot is named with its own rows, or it would seem that they had shared them.
fn lone_robots(robots: [Robot], recoveries: [Recovery]) -> Text {
  var sentence = ""
  for at, robot in robots {
    rows = words.rows(recoveries.filter(found => found.robot == robot).map(found => found.row))
    sentence += if at == 0 {
      "Wet and storm nights aside, only {robot.label} has been measured on {rows}"
    } else {
      ", and only {robot.label} on {rows}"
    }
  }

  sentence
}
