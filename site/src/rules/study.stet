// Runs all the rules over a season, once, and keeps their answers for the page to draw.
import ./blame { Assessment }
import ./causes { Finding }
import ./costs { Costs }
import ./decline { Stretch }
import ./farm { Robot, Row }
import ./gains
import ./jobs { Line }
import ./passes { Pass }
import ./recovery { Recovery }
import ./season { Energy, Losses, Season }
import ./storms
import ./visits { Visit }

part proofs/study

pub type Study {
  pub readonly records: Season,
  pub readonly losses: List<Losses>,
  pub readonly energy: Energy,
  pub readonly storm_nights: List<Int>,
  pub readonly findings: List<Finding>,
  pub readonly assessments: List<Assessment>,
  pub readonly costs: Costs,
  pub readonly lines: List<Line>,
}
  // The rules are claimed again here, of the very values that the page draws. They're on the type,
  // so that any later way of making or changing a Study has to keep them too.
  claim season.are_losses_of(@losses, @records)
  claim season.is_energy_of(@energy, @records)
  claim storms.are_storm_nights_of(@storm_nights, @records, @losses)
  claim recovery.are_recoveries_of(recoveries_in(@findings), @records, @losses)
  claim every found in recoveries_in(@findings) {
    passes.is_logged(found.robot, found.night, found.row, @records.passes)
  }
  claim every found in recoveries_in(@findings) {
    found.is_in_storm == @storm_nights.has(found.night)
  }
  claim every finding in @findings { causes.is_explained(finding, recoveries_in(@findings)) }
  claim @assessments.map(assessment => assessment.robot) == Robot.all
  claim every assessment in @assessments { blame.is_just(assessment, recoveries_in(@findings)) }
  claim costs.are_costs_of(@costs, @records, @losses, @findings)
  claim costs.are_sound(@costs, @findings)
  claim @costs.values().sum() == @energy.lost
  claim jobs.are_lines_of(@lines, @costs)
  claim @lines.sum(line => line.cost) == @energy.lost
  claim every later in 1..@lines.size { jobs.may_follow(@lines[later - 1], @lines[later]) }

spec fn recoveries_in(findings: [Finding]) -> [Recovery] {
  findings.map(finding => finding.recovery)
}

pub fn Study.new(take records: Season) -> Study {
  claim result.records == old records

  losses = records.daily_losses()
  storm_nights = storms.find(records, losses)
  recoveries = recovery.measure_all(records, losses, storm_nights)
  energy = records.energy()
  findings = causes.explain(recoveries)
  assessments = Robot.all.map(robot => blame.assess(robot, recoveries))
  charged = costs.split(records, losses, findings)
  lines = jobs.lines(charged, findings)
  Study { records, losses, energy, storm_nights, findings, assessments, costs: charged, lines }
}

// In watt-hours.
pub fn Study.cost_of(self, finding: Finding) -> Int {
  claim result == (@costs.get(:sweep(finding)) else 0) and result >= 0
  claim if finding.recovery.won_back >= 50 { result == 0 }

  costs.charged_to(:sweep(finding), @costs)
}

// In watt-hours. This is none if the pass has no row to add.
pub fn Study.won_back_by(self, pass: Pass) -> Int? {
  claim gains.is_gain_of(result, pass, @records, @losses)

  // No pass wins back less than nothing, or more than the rows that it finished could have made.
  claim if result is some(gain) {
    0
      <= gain
      <= passes.finished_by(pass).sum(row => gains.possible_after(row, pass.night, @records))
  }

  gains.of_pass(pass, @records, @losses)
}

pub fn Study.stretches(self, row: Row) -> List<Stretch> {
  claim every stretch in result { decline.is_from(stretch, @losses[row]) }

  // No brush, even one that stopped partway, is mistaken for a slower decline.
  claim every stretch in result {
    every pass in @records.passes {
      not (passes.was_on(pass, row) and stretch.first_day <= pass.night < stretch.last_day)
    }
  }

  // Any two measured days with no brush between them are on one line.
  claim every last in 0..@losses[row].size {
    every first in 0..last {
      if @losses[row][first] is not none
          and @losses[row][last] is not none
          and every pass in @records.passes {
            not (passes.was_on(pass, row) and first <= pass.night < last)
          } {
        any stretch in result { stretch.first_day <= first and last <= stretch.last_day }
      }
    }
  }

  decline.stretches(@losses[row], decline.brushed_nights(@records.passes, row))
}

pub fn Study.visits(self, row: Row) -> List<Visit> {
  claim visits.are_visits_to(row, result, @records.passes, @findings)

  // No robot is shown with what another won back.
  claim every visit in result {
    if visit.outcome is :measured(finding) { finding.recovery.robot == visit.pass.robot }
  }

  found = visits.to_row(row, @records.passes, @findings)
  prove every visit in found {
    if visit.outcome is :measured(finding) { finding.recovery.robot == visit.pass.robot }
  } by {
    if visit.outcome is :measured(finding) {
      recovery.was_alone(finding.recovery, visit.pass, @records)
    }
  }

  found
}
