// What limited hours must never do to a cost.
part of costs

// The same passes, losses and findings give the same costs, whatever the limited hours read.
pub proof fn limited_hours_cost_nothing(
  account: Account,
  one: Season,
  other: Season,
  losses: [Losses],
  findings: [Finding],
) {
  require season.differ_only_while_limited(one, other)
  claim due_for_rows(one.readings.size, account, one, losses, findings)
    == due_for_rows(other.readings.size, account, other, losses, findings)

  prove every row in 0..one.readings.size {
    due_for_days(days_of(row, one), row, account, one, losses, findings)
      == due_for_days(days_of(row, other), row, account, other, losses, findings)
  } by {
    sum_same(
      range_list(0, days_of(row, one)),
      day => due_on(row, day, account, one, losses, findings),
      day => due_on(row, day, account, other, losses, findings),
    )
  }
}
