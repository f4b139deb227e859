// The rules that `Yard.record` claims to keep, in the same order. Most compare the yard as it `was`
// before an event with the yard `now`.
part of yard

// The brief's three rules.

// Yard's own claim says that these three and the piles always balance.
spec fn totals_follow(was: Yard, event: Event, now: Yard) -> Bool {
  delivered = as_load(event)?.kg else 0
  sold = if event is :sell(_, kg) { kg } else { 0 }
  disposed = if event is :dispose(_, kg) | :dispose_ticket(_, kg, _) { kg } else { 0 }
  now.delivered_kg == was.delivered_kg + delivered
    and now.sold_kg == was.sold_kg + sold
    and now.disposed_kg == was.disposed_kg + disposed
}

// Each pile gains or loses just what the event says.
spec fn pile_weights_follow(was: Piles, event: Event, now: Piles) -> Bool {
  every name: Text {
    now.kg_in(name) == was.kg_in(name) + kg_tipped(event, name) - kg_drawn(event, name)
  }
}

// A batch includes its date. Only a load adds to a batch, which is dated that day, and only what
// leaves the yard takes from one.
spec fn no_clock_restarts(was: Piles, date: Date, event: Event, now: Piles) -> Bool {
  every batch: Batch {
    spec gain = now.kg_of(batch) - was.kg_of(batch)
    if as_load(event) is some(load) {
      gain == 0 or (gain == load.kg and batch.ticket == load.ticket and batch.arrived == date)
    } else if event is :sell(_, _) | :dispose(_, _) | :dispose_ticket(_, _, _) {
      gain <= 0
    } else {
      gain == 0
    }
  }
}

// Says exactly which piles are product after an event. Only a pass makes product of waste.
spec fn product_has_passed(was: Piles, event: Event, now: Piles) -> Bool {
  every name: Text {
    now.is_product(name) == match event {
      :move(source, target, _) if target == name =>
        was.is_product(source) and (was.is_product(name) or was.kg_in(name) == 0)
      _ if kg_tipped(event, name) > 0 => false  // It took a load, or the crusher's output.
      :lab_result(sample, :passed) => was.is_product(name) or was.is_covered(name, sample)
      :lab_result(sample, :failed) => was.is_product(name) and not was.is_touched(name, sample)
      else => was.is_product(name) and now.kg_in(name) > 0
    }
  }
}

// Which events are taken.

// The permit has no say here, so the books never hide a load that broke it.
spec fn could_happen(was: Yard, event: Event) -> Bool {
  match event {
    :load(ticket, pile, kg) | :load_crushed(ticket, pile, kg) => was.may_tip_on(pile)
      and not was.tickets.has(ticket)
      and was.delivered_kg + kg <= Int.max_value()
    :crush(source, target, kg) | :move(source, target, kg) =>
      kg <= was.piles.kg_in(source) and was.may_tip_on(target)
    :sample(sample, pile) => can_be_sampled(was.piles, pile) and not was.samples.has(sample)
    :lab_result(sample, _) => was.samples.get(sample) == :at_lab
    :sell(pile, kg) => was.piles.is_product(pile) and kg <= was.piles.kg_in(pile)
    :dispose(pile, kg) => kg <= was.piles.kg_in(pile)
    :dispose_ticket(pile, kg, ticket) => any batch: Batch {
      batch.ticket == ticket and kg <= was.piles.kg_at(pile, batch)
    }
    :declare(_) => true
  }
}

spec fn can_be_sampled(piles: Piles, name: Text) -> Bool {
  piles.by_name.get(name) is some(pile) and pile.quality.status != :rubble
}

// A pile stays declared. No ticket or sample is forgotten, so its name can't be used again.
spec fn names_are_kept(was: Yard, event: Event, now: Yard) -> Bool {
  every name: Text {
    now.declared.has(name) == (was.declared.has(name) or event == :declare(name))
      and now.tickets.has(name) == (was.tickets.has(name) or as_load(event)?.ticket == name)
      and match event {
        :sample(sample, _) if sample == name => now.samples.get(name) == :at_lab
        :lab_result(sample, _) if sample == name => now.samples.get(name) == :reported
        else => now.samples.get(name) == was.samples.get(name)
      }
  }
}

// Once piles are declared, no other name gains anything.
spec fn only_declared_piles_gain(was: Yard, now: Piles) -> Bool {
  was.declared.size == 0 or every name: Text {
    was.declared.has(name) or now.kg_in(name) <= was.piles.kg_in(name)
  }
}

// Where each batch goes.

// A batch only leaves the pile that's drawn from, and only joins the one that's tipped on. So old
// waste can't slip off the overdue list by changing places with a batch in another pile.
spec fn batches_stay_put(was: Piles, event: Event, now: Piles) -> Bool {
  every name: Text {
    every batch: Batch {
      spec gain = now.kg_at(name, batch) - was.kg_at(name, batch)
      (gain >= 0 or kg_drawn(event, name) > kg_tipped(event, name))
        and (gain <= 0 or kg_tipped(event, name) > kg_drawn(event, name))
    }
  }
}

spec fn right_batches_leave(was: Piles, event: Event, now: Piles) -> Bool {
  match event {
    :crush(source, _, _) | :move(source, _, _) | :sell(source, _) | :dispose(source, _) =>
      oldest_left_first(was, source, now)
    :dispose_ticket(source, _, ticket) => only_ticket_left(was, source, ticket, now)
    else => true
  }
}

// Nothing leaves a pile while an older batch stays behind.
spec fn oldest_left_first(was: Piles, name: Text, now: Piles) -> Bool {
  every gone: Batch {
    every kept: Batch {
      if now.kg_at(name, gone) < was.kg_at(name, gone) and now.kg_at(name, kept) > 0 {
        gone.arrived <= kept.arrived
      }
    }
  }
}

// No other batch's weight, age or place has changed, and nor has the same batch in another pile.
spec fn only_ticket_left(was: Piles, source: Text, ticket: Text, now: Piles) -> Bool {
  every name: Text {
    every batch: Batch {
      (name == source and batch.ticket == ticket)
        or now.kg_at(name, batch) == was.kg_at(name, batch)
    }
  }
}

// The weight in each pile that's older than any given day is known without looking at batches. A
// Gauge relies on that.
spec fn ages_follow(was: Yard, date: Date, event: Event, now: Piles) -> Bool {
  every name: Text {
    every day: Int {
      now.kg_before(name, day)
        == was.piles.kg_before(name, day) + was.kg_gained_before(date, event, name, day)
    }
  }
}

// What an event adds to the part of a pile that arrived before a day.
pub spec fn Yard.kg_gained_before(self, date: Date, event: Event, name: Text, day: Int) -> Int {
  match event {
    _ if as_load(event) is not none and date.day_number() < day => kg_tipped(event, name)
    :crush(source, target, kg) | :move(source, target, kg) => {
      moved = min(kg, @piles.kg_before(source, day))
      (if target == name { moved } else { 0 }) - (if source == name { moved } else { 0 })
    }
    :sell(source, kg) | :dispose(source, kg) if source == name =>
      -min(kg, @piles.kg_before(source, day))
    :dispose_ticket(source, kg, ticket) if source == name => {
      is_older = @arrival_of(ticket) is some(arrived) and arrived.day_number() < day
      if is_older { -kg } else { 0 }
    }
    else => 0
  }
}

// What's known about each pile.

// A pile has the status of its worst part, so rubble stays rubble until all of it is crushed.
spec fn status_is_worst_part(was: Piles, event: Event, now: Piles) -> Bool {
  every name: Text {
    spec left = if was.kg_in(name) > kg_drawn(event, name) {
      was.grade_of(name)
    } else {
      bare_ground()
    }

    now.grade_of(name) == match event {
      :load(_, target, _) if target == name => grade(:rubble)
      :load_crushed(_, target, _) | :crush(_, target, _) if target == name =>
        min(left, grade(:untested))
      :move(source, target, _) if target == name => min(left, was.grade_of(source))
      :lab_result(sample, verdict) => was.grade_after_result(name, sample, verdict)
      else => left
    }
  }
}

// A sample never covers a pile that holds anything which wasn't there when it was taken. Otherwise
// it does, until its result comes or another sample fails the pile.
spec fn cover_is_complete(was: Piles, event: Event, now: Piles) -> Bool {
  every name: Text {
    every sample: Text {
      now.is_covered(name, sample) == match event {
        :sample(taken, pile) if taken == sample and pile == name => true
        :move(source, target, _) if target == name =>
          was.is_covered(source, sample) and (was.is_covered(name, sample) or was.kg_in(name) == 0)
        _ if kg_tipped(event, name) > 0 => false  // It took a load, or the crusher's output.
        :lab_result(reported, _) if reported == sample => false
        :lab_result(reported, :failed) if was.is_touched(name, reported) => false
        else => was.is_covered(name, sample) and now.kg_in(name) > 0
      }
    }
  }
}

// Until its result comes, a sample is tied to just the piles that its material has reached.
spec fn samples_follow_material(was: Piles, event: Event, now: Piles) -> Bool {
  every name: Text {
    every sample: Text {
      now.is_touched(name, sample) == match event {
        :sample(taken, pile) if taken == sample and pile == name => true
        :lab_result(reported, _) if reported == sample => false
        :crush(source, target, _) | :move(source, target, _) if target == name =>
          was.is_touched(source, sample) or was.is_touched(name, sample)
        else => was.is_touched(name, sample) and now.kg_in(name) > 0
      }
    }
  }
}

// A crushed load never stops a pile from being sampled, and a pile that it starts can be.
spec fn crushed_load_blocks_no_sample(was: Piles, event: Event, now: Piles) -> Bool {
  :load_crushed(_, pile, _) = event else return true
  every name: Text {
    can_be_sampled(now, name)
      == (can_be_sampled(was, name) or (name == pile and was.kg_in(name) == 0))
  }
}

// What counts toward the permit. The gate's rule is in gate.stet.

// No shuffling can hide waste from the permit. It has to pass a test or be sent away.
spec fn no_waste_is_hidden(was: Piles, event: Event, now: Piles) -> Bool {
  event is :lab_result(_, :passed) | :dispose(_, _) | :dispose_ticket(_, _, _)
    or every batch: Batch { now.waste_kg_of(batch) >= was.waste_kg_of(batch) }
}

// All of a crushed load counts as waste, in a batch whose clock starts that day.
spec fn crushed_load_is_waste(was: Yard, date: Date, event: Event, now: Yard) -> Bool {
  :load_crushed(ticket, _, kg) = event else return true
  batch = Batch { arrived: date, number: was.tickets.size, ticket }
  now.waste_kg() >= was.waste_kg() + kg and now.piles.waste_kg_of(batch) >= kg
}
