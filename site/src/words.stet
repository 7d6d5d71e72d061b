// Turns the rules' numbers into what the page says.

const days_in_september = 30

// The season starts on 1 September, and is over before November.
pub fn date(day: Int) -> Text {
  if day < days_in_september { "{day + 1} Sep" } else { "{day + 1 - days_in_september} Oct" }
}

// A loss is kept in hundredths of a percent.
pub fn loss(hundredths: Int) -> Text { "{hundredths / 100}.{(hundredths % 100).zero_pad(2)}%" }

pub fn megawatt_hours(watt_hours: Int) -> Text {
  "{(F64(watt_hours) / 1_000_000.0).to_fixed(1)} MWh"
}

expect [date(0), date(29), date(30), date(59)] == ["1 Sep", "30 Sep", "1 Oct", "30 Oct"]
expect [loss(0), loss(205), loss(1250)] == ["0.00%", "2.05%", "12.50%"]
expect megawatt_hours(12_460_000) == "12.5 MWh"
