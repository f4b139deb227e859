// A yard with running totals of its waste, and of how much of that is overdue. A period reads them
// after every entry, when adding up each batch or even each pile would take too long.
import sorted { SortedMap }
import time { Date }
import ./events { Event, Refusal, kg_drawn, kg_tipped }
import ./movements { Split, can_follow }
import ./piles { Pile, Piles }
import ./stock { Kg }
import ./yard { Permit, Yard, earliest_date }

pub type Gauge { pub readonly books: Yard, shares: Shares = Shares {} }
  claim every name: Text {
    @shares.is_right_about(@books.piles, name, dated_cutoff(@books))
  }
  claim @shares.has_none_due(dated_cutoff(@books))

pub fn Gauge.new(permit: Permit) -> Gauge { Gauge { books: Yard.new(permit) } }

pub fn Gauge.waste_kg(self) -> Int {
  claim result == @books.waste_kg()

  proof @shares.add_up_to(@books.piles, dated_cutoff(@books))
  @shares.waste_kg
}

pub fn Gauge.held(self) -> Split {
  claim result.waste_kg == @books.waste_kg() and result.product_kg == @books.product_kg()

  on_site = @books.delivered_kg - @books.sold_kg - @books.disposed_kg
  Split { waste_kg: @waste_kg(), product_kg: on_site - @waste_kg() }
}

pub fn Gauge.overdue_kg(self) -> Int {
  claim result == @books.overdue_kg()

  proof @shares.add_up_to(@books.piles, dated_cutoff(@books))
  @shares.overdue_kg
}

pub fn Gauge.advance_to(edit self, date: Date) fails Refusal {
  claim succeeds == (date >= old @books.today)
  claim identical(@books, if succeeds { (old @books).on(date) } else { old @books })

  @books.advance_to(date)
  @shares.age(@books.piles, cutoff_of(@books))
}

// Records an event on the day that the books have reached.
pub fn Gauge.record(edit self, event: Event) fails Refusal {
  claim if fails { identical(@books, old @books) }
  claim if succeeds { @books.follows(old @books, event) }
  claim if succeeds { can_follow((old self).held(), event, @held()) } by { cases event }

  changes = @changes(event)
  @books.record(@books.today, event)
  cutoff = cutoff_of(@books)
  prove cutoff.day_number() == dated_cutoff(old @books)
  prove every change in changes {
    change.old_kg == @books.piles.kg_before(change.pile, cutoff.day_number())
  } by {
    cases event
  }

  prove every name: Text {
    changes.any(change => change.pile == name)
      or @shares.is_right_about(@books.piles, name, cutoff.day_number())
  } by {
    cases event
  }

  prove if event is :sell(_, _) | :sample(_, _) | :declare(_) {
    every change in changes {
      @shares.waste_kg_in(change.pile) == 0 and @books.piles.waste_kg_in(change.pile) == 0
    }
  }

  for at, change in changes {
    invariant @shares.has_none_due(cutoff.day_number())
    invariant if event is :sell(_, _) | :sample(_, _) | :declare(_) {
      @shares.waste_kg == old @shares.waste_kg
        and every later in changes { @shares.waste_kg_in(later.pile) == 0 }
    }

    invariant every name: Text {
      changes[at..].any(later => later.pile == name)
        or @shares.is_right_about(@books.piles, name, cutoff.day_number())
    }

    @shares.update(@books.piles, change.pile, change.old_kg, cutoff)
  }
}

// Material is old if it arrived before this day. If it's also waste, it's overdue.
fn cutoff_of(books: Yard) -> Date {
  claim result.day_number() == dated_cutoff(books)

  books.today.plus_days(-books.permit.max_days) else earliest_date
}

// A pile that an event may change, and the weight of old material that it would then hold.
data Change { pile: Text, old_kg: Int }

fn Gauge.changes(self, event: Event) -> List<Change> {
  claim every change in result {
    change.old_kg
      == @books.piles.kg_before(change.pile, dated_cutoff(@books))
        + @books.kg_gained_before(@books.today, event, change.pile, dated_cutoff(@books))
  }

  claim every name: Text {
    may_change(@books.piles, event, name) == result.any(change => change.pile == name)
  }

  match event {
    :load(_, pile, _) | :load_crushed(_, pile, _) => [@change(pile, 0)]
    :crush(source, target, kg) | :move(source, target, kg) => {
      if source == target { return [@change(source, 0)] }
      moved = @old_kg_drawn(source, kg)
      [@change(source, -moved), @change(target, moved)]
    }
    :sell(pile, kg) | :dispose(pile, kg) => [@change(pile, -@old_kg_drawn(pile, kg))]
    :dispose_ticket(pile, kg, ticket) => {
      is_old = @books.arrival_of(ticket) is some(arrived) and arrived < cutoff_of(@books)
      [@change(pile, if is_old { -kg } else { 0 })]
    }
    :lab_result(sample, _) => {
      var reached = List<Change>()
      for name, pile in @books.piles.by_name {
        if pile.quality.touched_by.has(sample) { reached.push(@change(name, 0)) }
      }

      reached
    }
    :sample(_, _) | :declare(_) => []
  }
}

fn Gauge.change(self, pile: Str, old_kg_gained: Int) -> Change {
  claim result.pile == pile
    and result.old_kg == @books.piles.kg_before(pile, dated_cutoff(@books)) + old_kg_gained

  Change { pile, old_kg: @shares.old_kg_in(pile) + old_kg_gained }
}

// The oldest batches leave first.
fn Gauge.old_kg_drawn(self, pile: Str, kg: Int) -> Int {
  claim result == min(kg, @books.piles.kg_before(pile, dated_cutoff(@books)))

  min(kg, @shares.old_kg_in(pile))
}

// What one pile adds to the totals.
data Share {
  waste_kg: Kg,
  overdue_kg: Kg,
  old_kg: Kg,           // This counts product too, which is overdue at once if it becomes waste.
  next_arrival: Date?,  // That of its oldest batch that isn't old yet.
}

type Shares {
  by_name: Map<Text, Share> = Map(),
  waste_kg: Kg = 0,
  overdue_kg: Kg = 0,

  // The piles in order of `next_arrival`. An entry that's out of date is skipped when it comes up.
  queue: SortedMap<(Date, Text), ()> = SortedMap.new(),
}
  claim @waste_kg == @by_name.values().sum(share => share.waste_kg)
  claim @overdue_kg == @by_name.values().sum(share => share.overdue_kg)
  claim @queue.is_valid()
  claim every name, share in @by_name {
    if share.next_arrival is some(arrived) { @queue.has((arrived, name)) }
  }

fn Shares.old_kg_in(self, name: Str) -> Int { @by_name.get(name)?.old_kg else 0 }

// Takes a pile's weight and status from the yard, given how much of it is old.
fn Shares.update(edit self, piles: Piles, name: Str, old_kg: Int, cutoff: Date) {
  proved require old_kg == piles.kg_before(name, cutoff.day_number())
  claim @is_right_about(piles, name, cutoff.day_number())
  claim @waste_kg_in(name) == piles.waste_kg_in(name)
  claim @waste_kg == old @waste_kg - (old self).waste_kg_in(name) + @waste_kg_in(name)
  claim if @by_name.get(name)?.next_arrival is some(next) { next >= cutoff }
  claim every other: Text {
    other == name or @by_name.get(other) == (old @by_name).get(other)
  }

  if @by_name.swap_remove(name) is some(was) {
    @waste_kg -= was.waste_kg
    @overdue_kg -= was.overdue_kg
  }

  pile = piles.by_name.get(name) else return
  is_waste = pile.quality.status != :product
  share = Share {
    waste_kg: if is_waste { pile.stock.kg } else { 0 },
    overdue_kg: if is_waste { old_kg } else { 0 },
    old_kg,
    next_arrival: pile.stock.next_arrival(cutoff),
  }

  @by_name[name] = share
  @waste_kg += share.waste_kg
  @overdue_kg += share.overdue_kg
  if share.next_arrival is some(arrived) { _ = @queue.put((arrived, name), ()) }
}

// Counts the batches that have become old, now that the cutoff is later.
fn Shares.age(edit self, piles: Piles, cutoff: Date) {
  proved require every name: Text { @is_right_about(piles, name, cutoff.day_number()) }
  claim every name: Text { @is_right_about(piles, name, cutoff.day_number()) }
  claim @has_none_due(cutoff.day_number())

  while @queue.first() is some(first) and first.key.0 < cutoff {
    invariant every name: Text { @is_right_about(piles, name, cutoff.day_number()) }

    (arrived, name) = copy first.key
    if @by_name.get(name)?.next_arrival == arrived {
      gained = piles.by_name[name].stock.kg_between(arrived, cutoff)
      @update(piles, name, @old_kg_in(name) + gained, cutoff)
    }

    _ = @queue.remove((arrived, name))
  }
}

// The claims above are in terms of these.

// The yard's cutoff day, kept within the calendar so that `cutoff_of` can give it as a Date. That
// makes nothing older, since nothing arrived before the earliest date.
spec fn dated_cutoff(books: Yard) -> Int { max(books.cutoff_day(), earliest_date.day_number()) }

spec fn may_change(piles: Piles, event: Event, name: Text) -> Bool {
  if event is :lab_result(sample, _) { return piles.is_touched(name, sample) }
  kg_tipped(event, name) > 0 or kg_drawn(event, name) > 0
}

spec fn Shares.waste_kg_in(self, name: Str) -> Int { @by_name.get(name)?.waste_kg else 0 }

// Whether a pile's share holds from `cutoff` until its next batch becomes old.
spec fn Shares.is_right_about(self, piles: Piles, name: Str, cutoff: Int) -> Bool {
  share = @by_name.get(name) else return not piles.by_name.has(name)
  is_waste = not piles.is_product(name)
  piles.by_name.has(name)
    and share.waste_kg == piles.waste_kg_in(name)
    and share.overdue_kg == (if is_waste { share.old_kg } else { 0 })
    and match share.next_arrival {
      some(next) => every day: Int {
        if min(cutoff, next.day_number()) <= day <= next.day_number() {
          piles.kg_before(name, day) == share.old_kg
        }
      }
      none => every day: Int {
        if day >= cutoff { piles.kg_before(name, day) == share.old_kg }
      }
    }
}

spec fn Shares.has_none_due(self, cutoff: Int) -> Bool {
  every name: Text {
    if @by_name.get(name)?.next_arrival is some(next) { next.day_number() >= cutoff }
  }
}

proof fn Shares.add_up_to(self, piles: Piles, cutoff: Int) {
  require every name: Text { @is_right_about(piles, name, cutoff) }
  require @has_none_due(cutoff)
  claim @waste_kg == piles.total_waste_kg()
  claim @overdue_kg == piles.waste_kg_before(cutoff)

  sums_agree(@by_name.entry_list(), piles.by_name.entry_list(), cutoff)
}

proof fn sums_agree(shares: [MapEntry<Text, Share>], piles: [MapEntry<Text, Pile>], cutoff: Int) {
  require every j in 0..shares.size {
    every i in 0..j { shares[i].key != shares[j].key }
  }

  require every j in 0..piles.size {
    every i in 0..j { piles[i].key != piles[j].key }
  }

  require every share in shares {
    any pile in piles { pile.key == share.key }
  }

  require every pile in piles {
    any share in shares {
      pile.key == share.key
        and share.value.waste_kg == pile.value.waste_kg()
        and share.value.overdue_kg == pile.value.waste_kg_before(cutoff)
    }
  }

  claim shares.sum(share => share.value.waste_kg) == piles.sum(pile => pile.value.waste_kg())
  claim shares.sum(share => share.value.overdue_kg)
    == piles.sum(pile => pile.value.waste_kg_before(cutoff))
  decreases piles.size

  if piles.size > 0 {
    if shares.find_where(share => share.key == piles[0].key) is some(at) {
      sums_agree(shares.without(at), piles[1..], cutoff)
    }
  }
}
