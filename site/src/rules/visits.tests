import ../testing/made_up { stopped_after, swept }

test "each row of an interrupted pass has its own outcome" {
  log = [stopped_after(2, [0, 1, 2, 3])]
  finding = Finding { recovery: swept(:rigel, 0, 90), cause: none }
  outcomes = [0, 1, 2, 3, 4].flat_map(row => to_row(Row(row), log, [finding]).map(it => it.outcome))
  expect outcomes == [:measured(finding), :unmeasured, :abandoned, :unreached]
}
