// What limited hours must never do to what a pass won back.
part of gains

// The same passes and losses give the same gain, whatever the limited hours read.
pub proof fn limited_hours_gain_nothing(pass: Pass, one: Season, other: Season, losses: [Losses]) {
  require season.differ_only_while_limited(one, other)
  claim every gain: Int? {
    is_gain_of(gain, pass, one, losses) == is_gain_of(gain, pass, other, losses)
  }

  prove every row: Row {
    possible_after(row, pass.night, one) == possible_after(row, pass.night, other)
  }
}
