// The page's title, and the season's totals.
import icons { Icon }
import ../rules/farm { day_count, row_count }
import ../rules/passes
import ../state
import ../words
import ./about { About }

pub view Masthead() {
  var is_explaining = false

  <header class="masthead">
    <Skyline/>
    <div class="heading">
      <hgroup>
        <h1>"Dust and Cleaning Robots"</h1>
        <p>
          "{row_count} rows at an invented Saudi solar farm, {words.date(0)} to {words.date(day_count - 1)}. "
          "Which sweeps brought the power back?"
        </p>
      </hgroup>
      <nav aria-label="About the season">
        <button on.click={@is_explaining = true}>
          <Icon name={icons.ruler}/>"How it's measured"
        </button>
        <a class="button" href={state.next_season}>
          <Icon name={icons.dices}/>"Invent another season"
        </a>
      </nav>
    </div>
    <Totals/>
  </header>
  if @is_explaining { <About on.close={@is_explaining = false}/> }
}

view Totals() {
  live energy = state.results.energy
  live log = state.results.records.passes
  live findings = state.results.findings
  live planned = @log.sum(pass => pass.route.size)
  live interrupted = @log.count(pass => pass.stop is not none)

  <dl class="totals">
    <Total label="Lost to dust" figure={words.megawatt_hours(@energy.lost)}>
      "{words.loss(@energy.lost * 10_000 / max(1, @energy.clean_output))} of clean output"
    </Total>
    <Total label="Limited, so not dust" figure={words.megawatt_hours(@energy.set_aside)}>
      "in {@energy.limited_hours.with_commas()} row-hours"
    </Total>
    <Total label="Sweeps credited" figure="{passes.credited_sweeps(@log).size}">
      "of {@planned}; {@interrupted.with_noun("pass", "passes")} cut short"
    </Total>
    <Total label="Weak recoveries" figure="{@findings.count(it => it.recovery.is_weak())}">
      "of {@findings.size} measured"
    </Total>
  </dl>
}

view Total(label: Str, figure: Str, children: view()) {
  <div>
    <dt>{label}</dt>
    <dd><strong>{figure}</strong>" "<span>children()</span></dd>
  </div>
}

// Stars and dunes. The stars are scattered by multiplying, so they're the same at each visit.
view Skyline() {
  <svg class="skyline" aria-hidden="true">
    for star in 1..70 {
      <circle
        cx="{star * star * 37 % 997 / 10}%"
        cy="{star * 53 % 67}%"
        r={if star % 7 == 0 { 1.3 } else { 0.7 }}
      />
    }
    <svg viewBox="0 0 100 100" preserveAspectRatio="none">
      <path class="far-dunes" d="M0 62 Q14 50 30 60 T62 56 T100 48 V100 H0Z"/>
      <path class="near-dunes" d="M0 56 Q20 70 44 62 T100 64 V100 H0Z"/>
    </svg>
  </svg>
}
