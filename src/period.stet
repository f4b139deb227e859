// The account of a yard over some days: what came and went, and when the permit was broken.
import time { Date }
import ./breaches { Breach, BreachKind, Breaches, Occasion, YardAt }
import ./events { Event, Refusal }
import ./gauge { Gauge }
import ./movements { Movements, Split }
import ./yard { Permit, Yard }

// It runs from the start of its first day to the end of its last.
pub type Period {
  pub readonly first_day: Date,
  pub readonly last_day: Date,
  pub readonly permit: Permit,
  pub readonly most_waste: Peak,
  pub readonly movements: Movements,
  pub readonly breaches: List<Breach>,  // By their first days, with :over_limit first on a tie.
  judged: Judged,
}
  // The yard was judged at the start of every day, and after every entry.
  claim leaves_no_moment_out(@judged.moments, @permit, @first_day)
  claim @closing_books().today == @last_day

  claim lists_the_days_in_breach(@breaches, @judged.moments)
  claim every row in @breaches {
    row.is_borne_out_by(@judged.moments) and row.understates_none_of(@judged.moments)
  }
  claim are_in_order(@breaches)
  claim is_peak(@most_waste, @judged.moments, @first_day)
  claim spans(@movements, @judged.moments[0].books, @closing_books())

// Only claims read this, and it isn't stored.
type Judged { moments: ProofOnly<List<YardAt>> }

// Periods are compared by their figures.
Judged is Equal {
  fn equals(self, _other: Judged) -> Bool { true }
}

pub Period is Equal

// The most waste that was held at any moment, and the earliest day to reach it.
pub data Peak { kg: Int, day: Date }

// What the period's moments have shown so far.
type Findings { most_waste: Peak, over_limit: Breaches, overdue: Breaches }
  claim @over_limit.kind == :over_limit and @overdue.kind == :overdue
  claim identical(@over_limit.moments, @overdue.moments)

fn Findings.new(first_day: Date) -> Findings {
  Findings {
    most_waste: Peak { kg: 0, day: first_day },
    over_limit: Breaches.new(:over_limit),
    overdue: Breaches.new(:overdue),
  }
}

fn Findings.judge(edit self, gauge: Gauge, occasion: Occasion) {
  spec moment = YardAt { books: gauge.books, occasion }
  proved require every earlier in @moments() { earlier.books.today <= gauge.books.today }
  claim identical(@moments(), (old self).moments() + [moment])
  claim every first_day: Date {
    if is_peak(old @most_waste, (old self).moments(), first_day)
        and first_day <= gauge.books.today {
      is_peak(@most_waste, @moments(), first_day)
    }
  }

  day = gauge.books.today
  waste_kg = gauge.waste_kg()
  if waste_kg > @most_waste.kg { @most_waste = Peak { kg: waste_kg, day } }
  @over_limit.note(
    day,
    occasion,
    max(waste_kg - gauge.books.permit.max_waste_kg, 0),
    proof_only(moment),
  )
  @overdue.note(day, occasion, gauge.overdue_kg(), proof_only(moment))
}

fn Findings.rows(self) -> List<Breach> {
  claim lists_the_days_in_breach(result, @moments())
  claim every row in result {
    row.is_borne_out_by(@moments()) and row.understates_none_of(@moments())
  }

  claim are_in_order(result)

  // The sort is stable, so :over_limit stays first on a tie.
  rows = (@over_limit.rows + @overdue.rows).sorted_by(row => row.from)
  prove every later in 0..rows.size {
    every earlier in 0..later {
      rows[earlier].from <= rows[later].from
        and (is_ahead_before_sorting(rows[earlier], rows[later])
          or (rows[earlier].from < rows[later].from
            and is_ahead_before_sorting(rows[later], rows[earlier])))
    }
  }

  prove every row in @over_limit.rows { rows.has(row) }
  rows
}

// A period that's being worked out. Give it all of a log's entries, even those outside the period.
pub type Account {
  pub readonly first_day: Date,
  pub readonly last_day: Date,
  next_day: Int,  // The number of the first day whose start hasn't been judged.
  gauge: Gauge,
  movements: Movements,
  findings: Findings,
}
  claim @first_day <= @last_day and @next_day <= @last_day.day_number() + 1
  claim is_peak(@findings.most_waste, @moments(), @first_day)
  claim every moment in @moments() { moment.books.today.day_number() < @next_day }
  claim @books_so_far().permit == @gauge.books.permit
  claim spans(
    @movements,
    if @moments().size == 0 { @gauge.books } else { @moments()[0].books },
    @books_so_far(),
  )

  // Before the period.
  claim if @moments().size == 0 {
    @next_day == @first_day.day_number()
      and every (date, _) in @gauge.books.recorded() { date < @first_day }
  }

  // From its start on.
  claim if @moments().size > 0 {
    leaves_no_moment_out(@moments(), @gauge.books.permit, @first_day)
      and @next_day == @books_so_far().today.day_number() + 1
      and @first_day <= @books_so_far().today
      and if @gauge.books.today <= @last_day {
        identical(@books_so_far(), @gauge.books)
      } else {
        @books_so_far().today == @last_day
      }
  }

pub fn Account.new(permit: Permit, first_day: Date, last_day: Date) -> Account {
  require first_day <= last_day
  claim result.first_day == first_day and result.last_day == last_day
  claim result.books_so_far().permit == permit and result.books_so_far().recorded().size == 0

  gauge = Gauge.new(permit)
  Account {
    first_day,
    last_day,
    next_day: first_day.day_number(),
    movements: Movements.starting_at(gauge.held()),
    findings: Findings.new(first_day),
    gauge,
  }
}

pub fn Account.record(edit self, line: Int, date: Date, event: Event) fails Refusal {
  spec was = (old self).books_so_far()
  claim @first_day == old @first_day and @last_day == old @last_day
  claim @books_so_far().permit == was.permit
  claim if succeeds {
    @books_so_far().recorded()
      == if date <= @last_day { was.recorded() + [(date, event)] } else { was.recorded() }
  }

  @start_days_until(min(date, @last_day))
  @gauge.advance_to(date)
  @gauge.record(event)
  if date < @first_day {
    @movements = Movements.starting_at(@gauge.held())
  } else if date <= @last_day {
    @movements.count(event, @gauge.held())
    @findings.judge(@gauge, :line(line))
  }
}

pub fn Account.close(take self) -> Period {
  spec was = (old self).books_so_far()
  claim result.first_day == old @first_day and result.last_day == old @last_day
  claim result.permit == was.permit and result.closing_books().recorded() == was.recorded()

  @start_days_until(@last_day)
  Period {
    first_day: @first_day,
    last_day: @last_day,
    permit: @gauge.books.permit,
    most_waste: @findings.most_waste,
    movements: @movements,
    breaches: @findings.rows(),
    judged: Judged { moments: @findings.overdue.moments },
  }
}

// Judges the start of each day that's still to come, up to and including `day`.
fn Account.start_days_until(edit self, day: Date) {
  spec was = (old self).books_so_far()
  proved require day <= @last_day
  claim @first_day == old @first_day and @last_day == old @last_day
  claim @next_day == max(old @next_day, day.day_number() + 1)
  claim @books_so_far().permit == was.permit and @books_so_far().recorded() == was.recorded()

  while @next_day <= day.day_number() { @start_next_day() }
}

fn Account.start_next_day(edit self) {
  spec was = (old self).books_so_far()
  proved require @next_day <= @last_day.day_number()
  claim @first_day == old @first_day and @last_day == old @last_day
  claim @next_day == old @next_day + 1
  claim @books_so_far().permit == was.permit and @books_so_far().recorded() == was.recorded()

  @gauge.advance_to(Date.from_day_number(@next_day)) catch _ {
    panic("a day starts before any of its entries, or any later one")
  }

  @findings.judge(@gauge, :start_of_day)
  @next_day += 1
}

// The claims above are in terms of these.

spec fn Findings.moments(self) -> [YardAt] { @overdue.moments }

spec fn Account.moments(self) -> [YardAt] { @findings.moments() }

// The yard, without any entry from after the period.
pub spec fn Account.books_so_far(self) -> Yard { @moments().last()?.books else @gauge.books }

pub spec fn Period.closing_books(self) -> Yard { @judged.moments[@judged.moments.size - 1].books }

// The first moment is before any entry of the first day. Each other is one day or one entry later.
spec fn leaves_no_moment_out(moments: [YardAt], permit: Permit, first_day: Date) -> Bool {
  first = moments.first() else return false
  first.occasion == :start_of_day
    and first.books.today == first_day
    and first.books.permit == permit
    and (every (date, _) in first.books.recorded() { date < first_day })
    and every at in 1..moments.size { comes_next(moments[at - 1].books, moments[at]) }
}

spec fn comes_next(was: Yard, now: YardAt) -> Bool {
  today = now.books.today
  match now.occasion {
    :start_of_day =>
      today.day_number() == was.today.day_number() + 1 and identical(now.books, was.on(today))
    :line(_) => now.books.recorded().last() is some((_, event)) and now.books.follows(was, event)
  }
}

// A day is listed under a kind of breach just when the permit was broken that way at some moment.
spec fn lists_the_days_in_breach(rows: [Breach], moments: [YardAt]) -> Bool {
  every kind: BreachKind {
    every day: Date {
      (any row in rows { row.kind == kind and row.covers(day) })
        == any moment in moments { moment.books.today == day and moment.kg_in_breach(kind) > 0 }
    }
  }
}

// Two rows of one kind have a day between them, or they'd be one row.
spec fn are_in_order(rows: [Breach]) -> Bool {
  every later in 0..rows.size {
    every earlier in 0..later {
      spec a = rows[earlier]
      spec b = rows[later]
      if a.kind == b.kind {
        a.to.day_number() + 1 < b.from.day_number()
      } else {
        a.from < b.from or (a.from == b.from and a.kind == :over_limit)
      }
    }
  }
}

// The rows that are over the limit are gathered first, and those of each kind are in order.
spec fn is_ahead_before_sorting(a: Breach, b: Breach) -> Bool {
  if a.kind == b.kind { a.to.day_number() + 1 < b.from.day_number() } else { a.kind == :over_limit }
}

spec fn is_peak(peak: Peak, moments: [YardAt], first_day: Date) -> Bool {
  (every moment in moments {
    moment.books.waste_kg() < peak.kg
      or (moment.books.waste_kg() == peak.kg and moment.books.today >= peak.day)
  })
    and (peak == Peak { kg: 0, day: first_day } or any moment in moments {
      moment.books.waste_kg() == peak.kg and moment.books.today == peak.day
    })
}

// Whether the movements go from one yard's weights to the other's.
spec fn spans(moved: Movements, start: Yard, end: Yard) -> Bool {
  is_held(moved.opening, start) and is_held(moved.closing, end)
}

spec fn is_held(held: Split, books: Yard) -> Bool {
  held.waste_kg == books.waste_kg() and held.product_kg == books.product_kg()
}
