// Which blocks an ESTIMATE covers, and how it cuts time into periods.
import ./values { Name, PeriodSeconds }

// If no zone is named, all of them are covered.
pub data Coverage { from: Moment, until: Moment, seconds: PeriodSeconds, zones: Set<Name> }

// Periods are numbered from 0, which begins at `from`.
pub type Period = Int

pub fn Coverage.has_zone(self, zone: Name) -> Bool { @zones.is_empty() or @zones.has(zone) }

// The period of the zone's block that starts then, or none if that block isn't covered.
pub fn Coverage.period_of(self, zone: Name, start: Moment) -> Period? {
  claim (result is not none)
    == (@from <= start < @until and (@zones.is_empty() or @zones.has(zone)))
  claim if result is some(period) {
    0 <= start.micros() - (@from.micros() + period * 1_000_000 * @seconds) < 1_000_000 * @seconds
  }

  if not (@from <= start < @until and @has_zone(zone)) { return none }
  (start.micros() - @from.micros()) / (1_000_000 * @seconds)
}

pub fn Coverage.start_of(self, period: Period) -> Moment {
  @from + Duration.from_seconds(period * @seconds)
}
