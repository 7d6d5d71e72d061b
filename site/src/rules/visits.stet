// What came of each pass that had a row on its route.
import ./causes { Finding }
import ./farm { Row }
import ./passes { Pass }

// A finished row is `unmeasured` if the readings can't say what its sweep won back.
pub type Outcome = measured(Finding) | unmeasured | abandoned | unreached

pub data Visit { pass: Pass, outcome: Outcome }

pub fn Visit.is_credited(self) -> Bool { @outcome is :measured(_) | :unmeasured }

pub fn Visit.finding(self) -> Finding? {
  if @outcome is :measured(finding) { finding } else { none }
}

pub fn to_row(row: Row, log: [Pass], findings: [Finding]) -> List<Visit> {
  claim are_visits_to(row, result, log, findings)

  // This is SPEC.md's rule, said of the `is_credited` that the views call and no other claim names.
  claim every visit in result { visit.is_credited() == visit.pass.finished_rows().has(row) }

  here = findings.filter(finding => finding.recovery.row == row)
  log
    .filter(pass => pass.route.has(row))
    .map(pass => Visit { pass, outcome: outcome(pass, row, here) })
}

fn outcome(pass: Pass, row: Row, findings: [Finding]) -> Outcome {
  if not pass.finished_rows().has(row) {
    return if pass.abandoned_row() == row { :abandoned } else { :unreached }
  }

  finding = findings.first_where(it => it.recovery.night == pass.night) else return :unmeasured
  :measured(finding)
}

// Whether there's a visit for each pass that was sent to the row, and each says what came of it.
pub spec fn are_visits_to(row: Row, visits: [Visit], log: [Pass], findings: [Finding]) -> Bool {
  visits.map(visit => visit.pass) == log.filter(pass => pass.route.has(row))
    and every visit in visits { is_true_of(row, visit, findings) }
}

pub spec fn is_true_of(row: Row, visit: Visit, findings: [Finding]) -> Bool {
  is_finished = passes.finished_by(visit.pass).has(row)
  night = visit.pass.night
  match visit.outcome {
    :measured(finding) => is_finished
      and findings.has(finding)
      and finding.recovery.row == row
      and finding.recovery.night == night
    :unmeasured => is_finished
      and every it in findings { it.recovery.row != row or it.recovery.night != night }
    :abandoned => not is_finished and passes.was_on(visit.pass, row)
    :unreached => not passes.was_on(visit.pass, row)
  }
}
