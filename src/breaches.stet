// Joins the moments at which a permit was broken into runs of days.
import time { Date }
import ./stock { Kg, Weight }

pub type BreachKind = over_limit | overdue

// When in a day the yard was judged: at its start, or after the entry on a line of the log.
pub type Occasion = start_of_day | line(Int)

// Consecutive days on which the permit was broken in one way, at some moment of each.
pub data Breach { kind: BreachKind, from: Date, to: Date, worst_kg: Weight, began: Occasion }

// The breaches of one kind, in order.
pub type Breaches { pub readonly kind: BreachKind, pub readonly rows: List<Breach> = [] }

pub fn Breaches.new(kind: BreachKind) -> Breaches { Breaches { kind } }

// Takes in the next moment, at which `kg` was in breach. That's 0 if the permit was kept.
pub fn Breaches.note(edit self, day: Date, occasion: Occasion, kg: Kg) {
  if kg == 0 { return }

  if edit @rows.last() is some(row) and time.days_between(row.to, day) <= 1 {
    row.to = day
    row.worst_kg = max(row.worst_kg, kg)
  } else {
    @rows.push(Breach { kind: @kind, from: day, to: day, worst_kg: kg, began: occasion })
  }
}
