// The account of a yard over some days: what came and went, and when the permit was broken.
import time { Date }
import ./gauge { Gauge }
import ./movements { Movements }
import ./yard { Event, Permit, Refusal }

// It runs from the start of its first day to the end of its last.
pub data Period { first_day: Date, last_day: Date, permit: Permit, movements: Movements }

// A period that's being worked out. Give it all of a log's entries, even those outside the period.
pub type Account { first_day: Date, last_day: Date, meter: Gauge, movements: Movements }

pub fn Account.new(permit: Permit, first_day: Date, last_day: Date) -> Account {
  require first_day <= last_day

  meter = Gauge.new(permit)
  Account { first_day, last_day, movements: Movements.starting_at(meter.held()), meter }
}

pub fn Account.record(edit self, date: Date, event: Event) fails Refusal {
  @meter.advance_to(date)
  @meter.record(event)
  if date < @first_day {
    @movements = Movements.starting_at(@meter.held())
  } else if date <= @last_day {
    @movements.count(event, @meter.held())
  }
}

pub fn Account.close(take self) -> Period {
  Period {
    first_day: @first_day,
    last_day: @last_day,
    permit: @meter.books.permit,
    movements: @movements,
  }
}
