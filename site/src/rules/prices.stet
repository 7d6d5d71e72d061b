// Turns watt-hours into the whole kilowatt-hours and riyals that the page shows.

pub const highest_price = 2000

// In riyals for a megawatt-hour.
pub type Price = Int where 1 <= it <= highest_price

pub const usual_price: Price = 90

// The page writes a thousand as 1,000, so that's read too. Any other comma may be a decimal mark.
pub fn read_price(text: Str) -> Price? {
  entry = text.trim()
  price = try Price.of(try entry.replace(",", "").to_int())
  if entry.has(',') and entry != price.with_commas() { none } else { price }
}

// Both are to the nearest whole one, and a half goes up.
pub fn whole_kilowatt_hours(watt_hours: Int) -> Int {
  require watt_hours >= 0
  claim -500 <= watt_hours - 1000 * result < 500

  (watt_hours + 500) / 1000
}

pub fn riyals(watt_hours: Int, price: Price) -> Int {
  require watt_hours >= 0
  claim -500_000 <= watt_hours * price - 1_000_000 * result < 500_000

  (watt_hours * price + 500_000) / 1_000_000
}

expect [0, 499, 500, 2500].map(whole_kilowatt_hours) == [0, 0, 1, 3]
expect [riyals(49_999, 90), riyals(50_000, 90)] == [4, 5]

// This is 0 kWh, but the riyals don't come from that.
expect riyals(400, 2000) == 1

test "every price reads back, with or without its comma" {
  for price in 1..=2000 {
    expect read_price("{price}") == price and read_price(" {price.with_commas()} ") == price
  }
}

test "nothing else is a price" {
  entry = each(
    "",
    " ",
    "0",
    "-5",
    "2001",
    "2,001",
    "7.5",
    "7,5",
    "12,",
    "1 2",
    "1e2",
    "abc",
    "9".repeat(30),
  )
  expect read_price(entry) is none
}
