// Helpers that the tests of several modules share.
import time { Date }
import ./logbook
import ./yard { Permit }

pub fn january(day: time.Day) -> Date { Date { year: 2027, month: 1, day } }

// Why a log is refused, or "accepted". The permit has no say in that.
pub fn complaint(log: Str) -> Text {
  _ = logbook.replay(log, Permit { max_waste_kg: 1000, max_days: 10 }) catch e { return "{e}" }
  "accepted"
}
