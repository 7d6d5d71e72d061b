import ../invent/faults { far_robot }
import ../invent/world

test "the rules find the faults that were hidden, and no others" {
  invented = world.invent(each(1..=60))
  study = Study(invented.records)
  hidden = invented.hidden

  for assessment in study.assessments {
    expect (assessment.verdict == :blamed) == (hidden.worn_robot == assessment.robot)
    expect (assessment.verdict == :untested) == (assessment.robot == far_robot)
  }

  stubborn = study.findings.filter(finding => finding.cause == :stubborn)
  expect Set.of(stubborn.map(finding => finding.recovery.row)).keys().sorted()
    == hidden.crusted_rows
}
