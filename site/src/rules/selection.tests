import ../testing/made_up { swept }
import ./recovery { Recovery }

fn sample() -> List<Finding> {
  [
    Finding { recovery: Recovery { ..swept(:mizar, 0, 10), brush_age: 50 }, cause: :worn_brush },
    Finding { recovery: swept(:mizar, 1, 90), cause: none },
    Finding { recovery: Recovery { ..swept(:vega, 2, 20), dew_hours: 5 }, cause: :dew },
    Finding { recovery: swept(:vega, 3, 80), cause: none },
    Finding { recovery: swept(:vega, 4, 85), cause: none },
  ]
}

fn bars(selection: Selection, facet: Facet) -> List<(Int, Int)> {
  selection.tallies(facet, sample()).map(tally => (tally.selected.size, tally.total))
}

test "a filter narrows the other charts, and leaves its own alone" {
  mizar = Selection { filters: [:robot(:mizar)] }
  expect bars(mizar, :robot) == [(0, 0), (0, 0), (1, 2), (0, 0), (0, 0), (1, 3)]
  expect bars(mizar, :brush) == [(0, 1), (0, 0), (0, 0), (1, 1), (0, 0)]
  expect bars(mizar, :dew) == [(1, 2), (0, 0), (0, 0), (0, 0)]
}

test "a cause narrows what's selected, but not what it's out of" {
  expect bars(Selection { filters: [:cause(:dew)] }, :dew) == [(0, 4), (0, 0), (0, 0), (1, 1)]
}

test "a facet has one filter at a time, and choosing it again removes it" {
  var selection = Selection {}
  for group in [Group.robot(:mizar), Group.dew(:dry), Group.robot(:vega)] {
    selection.toggle(group)
  }

  expect selection.filters == [:dew(:dry), :robot(:vega)]
  selection.toggle(:robot(:vega))
  expect selection.filters == [:dew(:dry)]
}

test "a chart's bars have each sweep just once" (findings: List<Finding>) {
  tallies = Selection {}.tallies(each(Facet.robot, Facet.brush, Facet.dew), findings)
  expect tallies.sum(tally => tally.total) == findings.size
  expect tallies.sum(tally => tally.selected.size) == findings.count(it => it.recovery.is_weak())
}
