import ./passes { Stop }
import ./recovery { swept }

test "each row of an interrupted pass has its own outcome" {
  stop = Stop { rows_finished: 2, reason: :wind }
  log = [Pass { robot: :vega, night: 0, brush_age: 0, route: [0, 1, 2, 3], stop }]
  finding = Finding { recovery: swept(:vega, 0, 90), cause: none }
  outcomes = [0, 1, 2, 3, 4].flat_map(row => to_row(Row(row), log, [finding]).map(it => it.outcome))
  expect outcomes == [:measured(finding), :unmeasured, :abandoned, :unreached]
}
