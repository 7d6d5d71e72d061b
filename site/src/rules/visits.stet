// What came of each pass that had a row on its route.
import ./causes { Finding }
import ./farm { Row }
import ./passes { Pass }

// A finished row is `unmeasured` if the readings can't say what its sweep won back.
pub type Outcome = measured(Finding) | unmeasured | abandoned | unreached

pub data Visit { pass: Pass, outcome: Outcome }

pub fn Visit.is_credited(self) -> Bool { @outcome is :measured(_) | :unmeasured }

pub fn Visit.finding(self) -> Finding? {
  if @outcome is :measured(finding) { finding } else { none }
}

pub fn to_row(row: Row, log: [Pass], findings: [Finding]) -> List<Visit> {
  claim every visit in result { visit.is_credited() == visit.pass.finished_rows().has(row) }

  here = findings.filter(finding => finding.recovery.row == row)
  log
    .filter(pass => pass.route.has(row))
    .map(pass => Visit { pass, outcome: outcome(pass, row, here) })
}

fn outcome(pass: Pass, row: Row, findings: [Finding]) -> Outcome {
  if not pass.finished_rows().has(row) {
    return if pass.abandoned_row() == row { :abandoned } else { :unreached }
  }

  finding = findings.first_where(it => it.recovery.night == pass.night) else return :unmeasured
  :measured(finding)
}
