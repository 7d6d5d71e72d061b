import ../invent/faults { far_robot }
import ../invent/world

test "the rules find the faults that were hidden, and no others" {
  invented = world.invent(each(1..=60))
  study = Study(invented.records)
  hidden = invented.hidden

  for assessment in study.assessments {
    expect (assessment.verdict == :blamed) == (hidden.worn_robot == assessment.robot)
    expect (assessment.verdict == :untested) == (assessment.robot == far_robot)
  }

  stubborn = study.findings.filter(finding => finding.cause == :stubborn)
  expect Set.of(stubborn.map(finding => finding.recovery.row)).keys().sorted()
    == hidden.crusted_rows
}

test "a patch that only the unlucky robot was measured on isn't blamed on anything" {
  invented = world.invent(64)
  study = Study(invented.records)
  on_patch = study.findings.filter(it => 6 <= it.recovery.row <= 9 and not it.recovery.is_wet())
  expect invented.hidden.crusted_rows.has(6) and not on_patch.is_empty()
  expect on_patch.all(finding => finding.cause == :lone_robot)
  expect study.assessments[Int(invented.hidden.unlucky_robot)].verdict == :cleared
}
