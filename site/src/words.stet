// Turns the rules' numbers into what the page says.
import ./rules/farm { Row, block_of, row_name }
import ./rules/prices { Price }

const days_in_september = 30

// The season starts on 1 September, and is over before November.
pub fn date(day: Int) -> Text {
  if day < days_in_september { "{day + 1} Sep" } else { "{day + 1 - days_in_september} Oct" }
}

pub fn dates(days: [Int]) -> Text { series(days.map(day => date(day))) }

// A loss is kept in hundredths of a percent.
pub fn loss(hundredths: Int) -> Text { "{hundredths / 100}.{(hundredths % 100).zero_pad(2)}%" }

pub fn kilowatt_hours_to_a_tenth(watt_hours: Int) -> Text {
  "{(F64(watt_hours) / 1000.0).to_fixed(1)} kWh"
}

pub fn megawatt_hours(watt_hours: Int) -> Text {
  "{(F64(watt_hours) / 1_000_000.0).to_fixed(1)} MWh"
}

pub fn whole_kilowatt_hours(watt_hours: Int) -> Text {
  "{prices.whole_kilowatt_hours(watt_hours).with_commas()} kWh"
}

pub fn cost_in_riyals(watt_hours: Int, price: Price) -> Text {
  "{prices.riyals(watt_hours, price).with_commas()} SAR"
}

// Joins names as "a, b and c".
pub fn series(names: [Text]) -> Text {
  if names.size < 2 { return names.join("") }
  "{names[..names.size - 1].join(", ")} and {names[names.size - 1]}"
}

// Names each row once, in order, with neighbors in a block as a range such as "B2–B5".
pub fn rows(some_rows: [Row]) -> Text {
  var runs = List<(Row, Row)>()
  for row in some_rows.sorted() {
    if edit runs.last() is some(run) and row <= run.1 + 1 and block_of(row) == block_of(run.1) {
      run.1 = row
    } else {
      runs.push((row, row))
    }
  }

  series(runs.map(((first, last)) => {
    if first == last { row_name(first) } else { "{row_name(first)}–{row_name(last)}" }
  }))
}

expect rows([9, 4, 5, 6, 4, 7, 47]) == "A5–A6, B1–B2, B4 and H6"
expect rows([3, 3]) == "A4" and rows([]) == ""
expect [date(0), date(29), date(30), date(59)] == ["1 Sep", "30 Sep", "1 Oct", "30 Oct"]
expect [loss(0), loss(205), loss(1250)] == ["0.00%", "2.05%", "12.50%"]
expect megawatt_hours(12_460_000) == "12.5 MWh"
