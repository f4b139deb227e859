// The library, as another project sees it. A type's public methods come with it, and the main ones
// are in src/yard.stet and src/yard/.

pub module

import time { Date }
import ./src/breaches
import ./src/events
import ./src/logbook
import ./src/movements
import ./src/period
import ./src/piles
import ./src/quality
import ./src/stock
import ./src/yard

pub type Yard = yard.Yard
pub type Permit = yard.Permit
pub type Days = yard.Days
pub type Event = events.Event
pub type Refusal = events.Refusal

pub type Piles = piles.Piles
pub type Pile = piles.Pile
pub type Holding = piles.Holding
pub type Quality = quality.Quality
pub type Status = quality.Status
pub type Verdict = quality.Verdict
pub type Stock = stock.Stock
pub type Batch = stock.Batch
pub type Lot = stock.Lot
pub type Kg = stock.Kg
pub type Weight = stock.Weight

pub type Period = period.Period
pub type Peak = period.Peak
pub type Movements = movements.Movements
pub type Split = movements.Split
pub type Breach = breaches.Breach
pub type BreachKind = breaches.BreachKind
pub type Occasion = breaches.Occasion

pub type BadLine = logbook.BadLine
pub type Problem = logbook.Problem
pub type Keyword = logbook.Keyword

// Returns the yard as it stood after the log's last entry.
pub fn replay(log: Str, permit: Permit) -> Yard fails BadLine {
  claim if succeeds {
    result.permit == permit and logbook.has_replayed(result, log)
  }

  logbook.replay(log, permit)
}

// Returns the yard as it stood at the end of `day`. Later entries are checked too.
pub fn replay_until(log: Str, permit: Permit, day: Date) -> Yard fails BadLine {
  claim if succeeds { result.permit == permit and result.today == day }
  claim if succeeds { logbook.has_replayed_until(result, log, day) }

  logbook.replay_until(log, permit, day)
}

// Accounts for the days from `first_day` to `last_day`. Later entries are checked too.
pub fn replay_period(log: Str, permit: Permit, first_day: Date, last_day: Date) -> Period
    fails BadLine {
  require first_day <= last_day
  claim if succeeds {
    result.permit == permit and result.first_day == first_day and result.last_day == last_day
  }

  claim if succeeds {
    logbook.has_replayed_until(result.closing_books(), log, last_day)
  }

  logbook.replay_period(log, permit, first_day, last_day)
}
