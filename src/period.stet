// The account of a yard over some days: what came and went, and when the permit was broken.
import time { Date }
import ./breaches { Breach, Breaches, Occasion }
import ./gauge { Gauge }
import ./movements { Movements }
import ./yard { Event, Permit, Refusal }

// It runs from the start of its first day to the end of its last.
pub data Period {
  first_day: Date,
  last_day: Date,
  permit: Permit,
  most_waste: Peak,
  movements: Movements,
  breaches: List<Breach>,  // In order of their first days, with :over_limit first on a tie.
}

// The most waste that was held at any moment, and the earliest day to reach it.
pub data Peak { kg: Int, day: Date }

// What the period's moments have shown so far.
type Findings { most_waste: Peak, over_limit: Breaches, overdue: Breaches }

fn Findings.new(first_day: Date) -> Findings {
  Findings {
    most_waste: Peak { kg: 0, day: first_day },
    over_limit: Breaches.new(:over_limit),
    overdue: Breaches.new(:overdue),
  }
}

fn Findings.judge(edit self, meter: Gauge, occasion: Occasion) {
  day = meter.books.today
  waste_kg = meter.waste_kg()
  if waste_kg > @most_waste.kg { @most_waste = Peak { kg: waste_kg, day } }
  @over_limit.note(day, occasion, max(waste_kg - meter.books.permit.max_waste_kg, 0))
  @overdue.note(day, occasion, meter.overdue_kg())
}

// A period that's being worked out. Give it all of a log's entries, even those outside the period.
pub type Account {
  first_day: Date,
  last_day: Date,
  next_day: Int,  // The number of the first day whose start hasn't been judged.
  meter: Gauge,
  movements: Movements,
  findings: Findings,
}

pub fn Account.new(permit: Permit, first_day: Date, last_day: Date) -> Account {
  require first_day <= last_day

  meter = Gauge.new(permit)
  Account {
    first_day,
    last_day,
    next_day: first_day.day_number(),
    movements: Movements.starting_at(meter.held()),
    findings: Findings.new(first_day),
    meter,
  }
}

pub fn Account.record(edit self, line: Int, date: Date, event: Event) fails Refusal {
  @start_days_until(min(date, @last_day))
  @meter.advance_to(date)
  @meter.record(event)
  if date < @first_day {
    @movements = Movements.starting_at(@meter.held())
  } else if date <= @last_day {
    @movements.count(event, @meter.held())
    @findings.judge(@meter, :line(line))
  }
}

pub fn Account.close(take self) -> Period {
  @start_days_until(@last_day)
  Period {
    first_day: @first_day,
    last_day: @last_day,
    permit: @meter.books.permit,
    most_waste: @findings.most_waste,
    movements: @movements,
    breaches: (@findings.over_limit.rows + @findings.overdue.rows).sorted_by(row => row.from),
  }
}

// Judges the start of each day that's still to come, up to and including `day`.
fn Account.start_days_until(edit self, day: Date) {
  while @next_day <= day.day_number() {
    @meter.advance_to(Date.from_day_number(@next_day)) catch _ {
      panic("a day starts before any of its entries, or any later one")
    }

    @findings.judge(@meter, :start_of_day)
    @next_day += 1
  }
}
