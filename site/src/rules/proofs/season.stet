// What limited hours must never do to the season's loss.
part of season

// If every row keeps up whenever it's allowed to, no amount of limiting puts dust in the headline.
pub proof fn a_clean_farm_loses_nothing(records: Season, energy: Energy) {
  require is_energy_of(energy, records)
  require every days in records.readings {
    every day in days {
      every hour in day { hour.is_limited or hour.output >= 360 * Int(hour.reference) }
    }
  }

  claim energy.lost == 0
}
