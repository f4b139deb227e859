// Joins the moments at which a permit was broken into runs of days.
import time { Date }
import ./stock { Kg, Weight }
import ./yard { Yard }

pub type BreachKind = over_limit | overdue

// When in a day the yard was judged: at its start, or after the entry on a line of the log.
pub type Occasion = start_of_day | line(Int)

// Consecutive days on which the permit was broken in one way, at some moment of each.
pub data Breach { kind: BreachKind, from: Date, to: Date, worst_kg: Weight, began: Occasion }

// The breaches of one kind, in order.
pub type Breaches {
  pub readonly kind: BreachKind,
  pub readonly rows: List<Breach> = [],
  pub readonly moments: ProofOnly<List<YardAt>> = proof_only([]),
}
  claim every row in @rows { row.kind == @kind and row.is_borne_out_by(@moments) }
  claim every row in @rows { row.understates_none_of(@moments) }
  claim every moment in @moments {
    if moment.kg_in_breach(@kind) > 0 {
      any row in @rows { row.covers(moment.books.today) }
    }
  }
  claim every later in 0..@rows.size {
    every earlier in 0..later {
      @rows[earlier].to.day_number() + 1 < @rows[later].from.day_number()
    }
  }

pub fn Breaches.new(kind: BreachKind) -> Breaches { Breaches { kind } }

// Takes in the next moment, at which `kg` was in breach. That's 0 if the permit was kept.
pub fn Breaches.note(edit self, day: Date, occasion: Occasion, kg: Kg, moment: ProofOnly<YardAt>) {
  proved require day == moment.books.today
    and occasion == moment.occasion
    and kg == moment.kg_in_breach(@kind)
  proved require every earlier in @moments { earlier.books.today <= day }
  claim identical(@moments, old @moments + [moment]) and @kind == old @kind

  @moments = proof_only(@moments + [moment])
  if kg == 0 { return }

  if edit @rows.last() is some(row) and time.days_between(row.to, day) <= 1 {
    row.to = day
    row.worst_kg = max(row.worst_kg, kg)
  } else {
    @rows.push(Breach { kind: @kind, from: day, to: day, worst_kg: kg, began: occasion })
  }
}

// The yard at one of the moments when it's judged. Only claims use this.
pub spec data YardAt { books: Yard, occasion: Occasion }

pub spec fn YardAt.kg_in_breach(self, kind: BreachKind) -> Int {
  match kind {
    :over_limit => max(@books.waste_kg() - @books.permit.max_waste_kg, 0)
    :overdue => @books.overdue_kg()
  }
}

pub spec fn Breach.covers(self, day: Date) -> Bool { @from <= day <= @to }

internal spec fn Breach.is_borne_out_by(self, moments: [YardAt]) -> Bool {
  @from <= @to
    and (every day: Date {
      if @covers(day) {
        any moment in moments { moment.books.today == day and moment.kg_in_breach(@kind) > 0 }
      }
    })
    and (any moment in moments {
      @covers(moment.books.today) and moment.kg_in_breach(@kind) == @worst_kg
    })
    and moments.first_where(
      moment => moment.books.today == @from and moment.kg_in_breach(@kind) > 0
    )?.occasion == @began
}

internal spec fn Breach.understates_none_of(self, moments: [YardAt]) -> Bool {
  every moment in moments {
    if @covers(moment.books.today) { moment.kg_in_breach(@kind) <= @worst_kg }
  }
}
