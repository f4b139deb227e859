// A yard with running totals of its waste, and of how much of that is overdue. A period reads them
// after every entry, when adding up each batch or even each pile would take too long.
import sorted { SortedMap }
import time { Date }
import ./movements { Split }
import ./piles { Piles }
import ./stock { Kg }
import ./yard { Event, Permit, Refusal, Yard }

pub type Gauge { pub readonly books: Yard, shares: Shares = Shares {} }

pub fn Gauge.new(permit: Permit) -> Gauge { Gauge { books: Yard.new(permit) } }

pub fn Gauge.waste_kg(self) -> Int { @shares.waste_kg }

pub fn Gauge.held(self) -> Split {
  on_site = @books.delivered_kg - @books.sold_kg - @books.disposed_kg
  Split { waste_kg: @waste_kg(), product_kg: on_site - @waste_kg() }
}

pub fn Gauge.overdue_kg(self) -> Int { @shares.overdue_kg }

pub fn Gauge.advance_to(edit self, date: Date) fails Refusal {
  @books.advance_to(date)
  @shares.age(@books.piles, cutoff_of(@books))
}

// Records an event on the day that the books have reached.
pub fn Gauge.record(edit self, event: Event) fails Refusal {
  changes = @changes(event)
  @books.record(@books.today, event)
  cutoff = cutoff_of(@books)
  for change in changes {
    @shares.update(@books.piles, change.pile, change.old_kg, cutoff)
  }
}

// Material is old if it arrived before this day. If it's also waste, it's overdue.
fn cutoff_of(books: Yard) -> Date {
  books.today.plus_days(-books.permit.max_days) else Date { year: 0, month: 1, day: 1 }
}

// A pile that an event may change, and the weight of old material that it would then hold.
data Change { pile: Text, old_kg: Int }

fn Gauge.changes(self, event: Event) -> List<Change> {
  match event {
    :load(_, pile, _) => [@change(pile, 0)]
    :crush(source, target, kg) | :move(source, target, kg) => {
      if source == target { return [@change(source, 0)] }
      moved = @old_kg_drawn(source, kg)
      [@change(source, -moved), @change(target, moved)]
    }
    :sell(pile, kg) | :dispose(pile, kg) => [@change(pile, -@old_kg_drawn(pile, kg))]
    :dispose_ticket(pile, kg, ticket) => {
      is_old = @books.arrival_of(ticket) is some(arrived) and arrived < cutoff_of(@books)
      [@change(pile, if is_old { -kg } else { 0 })]
    }
    :lab_result(sample, _) => {
      var reached = List<Change>()
      for name, pile in @books.piles.by_name {
        if pile.quality.touched_by.has(sample) { reached.push(@change(name, 0)) }
      }

      reached
    }
    :sample(_, _) | :declare(_) => []
  }
}

fn Gauge.change(self, pile: Str, old_kg_gained: Int) -> Change {
  Change { pile, old_kg: @shares.old_kg_in(pile) + old_kg_gained }
}

// The oldest batches leave first.
fn Gauge.old_kg_drawn(self, pile: Str, kg: Int) -> Int { min(kg, @shares.old_kg_in(pile)) }

// What one pile adds to the totals.
data Share {
  waste_kg: Kg,
  overdue_kg: Kg,
  old_kg: Kg,           // This counts product too, which is overdue at once if it becomes waste.
  next_arrival: Date?,  // That of its oldest batch that isn't old yet.
}

type Shares {
  by_name: Map<Text, Share> = Map(),
  waste_kg: Kg = 0,
  overdue_kg: Kg = 0,

  // The piles in order of `next_arrival`. An entry that's out of date is skipped when it comes up.
  queue: SortedMap<(Date, Text), ()> = SortedMap.new(),
}

fn Shares.old_kg_in(self, name: Str) -> Int { @by_name.get(name)?.old_kg else 0 }

// Takes a pile's weight and status from the yard, given how much of it is old.
fn Shares.update(edit self, piles: Piles, name: Str, old_kg: Int, cutoff: Date) {
  if @by_name.swap_remove(name) is some(was) {
    @waste_kg -= was.waste_kg
    @overdue_kg -= was.overdue_kg
  }

  pile = piles.by_name.get(name) else return
  is_waste = pile.quality.status != :product
  share = Share {
    waste_kg: if is_waste { pile.stock.kg } else { 0 },
    overdue_kg: if is_waste { old_kg } else { 0 },
    old_kg,
    next_arrival: pile.stock.next_arrival(cutoff),
  }

  @by_name[name] = share
  @waste_kg += share.waste_kg
  @overdue_kg += share.overdue_kg
  if share.next_arrival is some(arrived) { _ = @queue.put((arrived, name), ()) }
}

// Counts the batches that have become old, now that the cutoff is later.
fn Shares.age(edit self, piles: Piles, cutoff: Date) {
  while @queue.first() is some(first) and first.key.0 < cutoff {
    due = @queue.pop_first() else panic("the queue has a first entry")
    (arrived, name) = due.key
    if @by_name.get(name)?.next_arrival != arrived { continue }

    gained = piles.by_name[name].stock.kg_between(arrived, cutoff)
    @update(piles, name, @old_kg_in(name) + gained, cutoff)
  }
}
