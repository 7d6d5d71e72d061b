import ../invent/faults { far_robot }
import ../invent/world
import ./dust { Reading }

test "the rules find the faults that were hidden, and no others" {
  invented = world.invent(each(1..=60))
  study = Study(invented.records)
  hidden = invented.hidden
  expect study.storm_nights == invented.storm_nights and study.storm_nights.size == 2

  for assessment in study.assessments {
    expect (assessment.verdict == :blamed) == (hidden.worn_robot == assessment.robot)
    expect (assessment.verdict == :untested) == (assessment.robot == far_robot)
  }

  stubborn = study.findings.filter(finding => finding.cause == :stubborn)
  expect Set.of(stubborn.map(finding => finding.recovery.row)).keys().sorted()
    == hidden.crusted_rows
}

test "a patch that only the unlucky robot was measured on isn't blamed on anything" {
  invented = world.invent(64)
  study = Study(invented.records)
  on_patch = study.findings.filter(it => 6 <= it.recovery.row <= 9 and not it.recovery.is_wet())
  expect invented.hidden.crusted_rows.has(6) and not on_patch.is_empty()
  expect on_patch.all(finding => finding.cause == :lone_robot)
  expect study.assessments[Int(invented.hidden.unlucky_robot)].verdict == :cleared
}

test "whatever the meters read in limited hours, the study finds the same dust and faults" {
  records = world.invent(each(1, 2)).records
  output: u32 = each(0, 4_000_000)
  readings = records.readings.map(days => days.map(day => day.map(hour => {
    if hour.is_limited { Reading { reference: 600, output, is_limited: true } } else { hour }
  })))

  (real, garbled) = (Study(records), Study(Season { ..records, readings }))
  expect garbled.energy.set_aside != real.energy.set_aside
  expect Energy { ..garbled.energy, set_aside: real.energy.set_aside } == real.energy
  expect garbled.losses == real.losses and garbled.storm_nights == real.storm_nights
  expect garbled.findings == real.findings and garbled.assessments == real.assessments
  expect garbled.costs == real.costs and garbled.lines == real.lines
}
