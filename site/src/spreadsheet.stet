// Writes the file that "Download jobs" saves.
import csv
import ./rules/jobs { Line }
import ./rules/prices { Price }

// The lines that are nobody's job are left out.
pub fn jobs_csv(all: [Line], price: Price) -> Text {
  var sheet = csv.Writer.for_people(',')
  sheet.write_row(["job", "kwh", "sar"])
  for line in all {
    if line.item is not :job(_) { continue }
    sheet.write_row([
      line.title,
      "{prices.whole_kilowatt_hours(line.cost)}",
      "{prices.riyals(line.cost, price)}",
    ])
  }

  // Without the byte-order mark, Excel garbles the dashes.
  "\u{feff}{sheet.take_text()}"
}
