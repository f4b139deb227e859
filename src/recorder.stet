// What a log is replayed into: a Ledger for the yard on one day, or an Account for a period.
import time { Date }
import ./events { Event, Refusal }
import ./period { Account }
import ./yard { Permit, Yard, earliest_date }

// What a recorder was asked for. With no last day, it answers for the whole log.
pub spec data Scope { permit: Permit, first_day: Date, last_day: Date? }

// A recorder checks every entry, and leaves those after its last day out of its answer.
pub trait Recorder {
  spec scope(self) -> Scope
  spec books(self) -> Yard  // The yard that its answer is about.

  enter(edit self, line: Int, date: Date, event: Event) fails Refusal {
    spec was = (old self).books().recorded()
    spec is_later = (old self).scope().last_day is some(day) and date > day
    claim @scope() == (old self).scope()
    claim if succeeds {
      @books().recorded() == if is_later { was } else { was + [(date, event)] }
    }
  }
}

pub Account is Recorder {
  spec fn scope(self) -> Scope {
    Scope { permit: @books_so_far().permit, first_day: @first_day, last_day: @last_day }
  }

  spec fn books(self) -> Yard { @books_so_far() }

  fn enter(edit self, line: Int, date: Date, event: Event) { @record(line, date, event) }
}

// Keeps the books up to a last day. Later entries still have to be checked, so the running books
// go on past it, and from then on the answer is in the snapshot.
pub type Ledger { last_day: Date?, running: Yard, snapshot: Yard? = none }
  claim if @snapshot is not none { @last_day is some(day) and @running.today > day }
  claim if @last_day is some(day) { @answer().today <= day }
  claim @answer().permit == @running.permit
  claim every (date, _) in @answer().recorded() { date <= @answer().today }

spec fn Ledger.answer(self) -> Yard { @snapshot else @running }

pub fn Ledger.new(permit: Permit, last_day: Date?) -> Ledger {
  Ledger { last_day, running: Yard.new(permit) }
}

// Returns the yard as it stood after its last entry on or before the last day.
pub fn Ledger.close(take self) -> Yard { take @snapshot else take @running }

// The same, with ages counted to a day that's no earlier than that entry.
pub fn Ledger.close_on(take self, day: Date) -> Yard {
  var books = @close()
  books.advance_to(day) catch _ { panic("these books have no entry after the day") }
  books
}

pub Ledger is Recorder {
  spec fn scope(self) -> Scope {
    Scope { permit: @running.permit, first_day: earliest_date, last_day: @last_day }
  }

  spec fn books(self) -> Yard { @answer() }

  fn enter(edit self, _line: Int, date: Date, event: Event) {
    if @snapshot is none and @last_day is some(day) and date > day {
      @snapshot = @running
      @running.advance_to(date)  // The last day is over, even if this entry is refused.
    }

    @running.record(date, event)
  }
}
