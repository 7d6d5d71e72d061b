import ../testing/made_up { stopped_after }

fn spans(losses: [Loss?], brushed: [Int]) -> List<(Int, Int)> {
  stretches(losses, brushed).map(stretch => (stretch.first_day, stretch.last_day))
}

test "the decline is measured between sweeps, and weighted by days" {
  losses: List<Loss?> = [100, 150, 200, 250, 20, 110]
  expect spans(losses, [3]) == [(0, 3), (4, 5)]
  expect daily_decline(stretches(losses, [3])) == 60.0
}

test "days with no measurement are passed over" {
  expect spans([none, 150, none, 250, none, 30, none], [4]) == [(1, 3)]
  expect daily_decline(stretches([none, 150, none, 250], [])) == 50.0
  expect daily_decline(stretches([100, 20], [0])) is none
}

test "an abandoned row's stretch ends that night, but an unreached row's goes on" {
  log = [stopped_after(1, [0, 1, 2], night: 7)]
  expect [brushed_nights(log, 0), brushed_nights(log, 1), brushed_nights(log, 2)] == [[7], [7], []]
}

test "a stretch never spans a sweep, and takes in every other pair of measured days" (
  days: List<(Loss?, Bool)>,
) {
  losses = days.map(day => day.0)
  brushed = List.filled_by(days.size, i => i).filter(night => days[night].1)
  found = spans(losses, brushed)
  for last in 0..days.size {
    for first in 0..last {
      if losses[first] is none or losses[last] is none { continue }
      is_unbroken = not brushed.any(night => first <= night < last)
      expect found.any(span => span.0 <= first and last <= span.1) == is_unbroken
    }
  }
}
