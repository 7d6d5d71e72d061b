// What to fix first: the whole season's jobs, and beneath them the dust that's nobody's job.
import browser
import icons { Icon }
import ../rules/jobs { Job, Line }
import ../spreadsheet
import ../state
import ../words
import ./plan
import ./price_field { PriceField }
import ./tables
import ./tones { job_tone }

live dearest = state.results.lines.filter(line => line.item is :job(_)).map(line => line.cost).max()

pub view Crew() {
  <section class="panel crew">
    <header>
      <hgroup>
        <h2>"Jobs for the crew"</h2>
        <p class="hint">
          "What each fault cost over the whole season, whatever is selected. Press a job to see it."
        </p>
      </hgroup>
      <div class="controls">
        <PriceField/>
        <button on.click={download()}><Icon name={icons.download}/>"Download jobs"</button>
      </div>
    </header>
    <div class="lines">
      for line in state.results.lines key line.title {
        if line.item is :job(job) {
          <JobBar job={job} line={line}/>
        } else {
          <div class="line nobodys"><Figures title={line.title} cost={line.cost}/></div>
        }
      }
      <div class="line total"><Figures title="Total" cost={state.results.energy.lost}/></div>
    </div>
  </section>
}

fn download() {
  sheet = spreadsheet.jobs_csv(state.results.lines, state.price)
  Files.download(File([sheet], "jobs-season-{state.seed}.csv", type: "text/csv"))
}

view JobBar(job: Job, line: Line) {
  live share = F64(line.cost) / F64(@dearest else line.cost)

  <button
    class="plain line job tone-{job_tone(job)}"
    aria-pressed={if job != :finish_passes { state.chosen.scope == :job(job) }}
    on.click={show(job)}
  >
    <Figures title={line.title} cost={line.cost}/>
    <span class="track"><span style.width="{(100.0 * @share).round_to(2)}%"></span></span>
  </button>
}

// Interrupted passes aren't sweeps, so there's nothing of theirs to select.
fn show(job: Job) {
  if job == :finish_passes {
    tables.show_interrupted_passes()
  } else {
    state.select(:job(job))
    plan.show_selection()
  }
}

view Figures(title: Str, cost: Int) {
  <span class="name">{title}</span>
  " "
  <span class="energy">{words.whole_kilowatt_hours(cost)}</span>
  " "
  <span class="riyals">{words.cost_in_riyals(cost, state.price)}</span>
}
