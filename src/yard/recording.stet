// How each event changes the books.
part of yard

// Records one event, or fails with the reason why it can't be taken. A load that broke the permit
// is recorded like any other, since the books have to show what's on the ground.
pub fn Yard.record(edit self, date: Date, event: Event) fails Refusal {
  claim if fails { identical(self, old self) }

  claim if succeeds {
    old @today <= date and @today == date and @permit == old @permit
  }

  claim if succeeds { @recorded() == (old self).recorded() + [(date, event)] }

  // What's in a pile can always be sent away, or crushed or moved to where tipping is allowed.
  claim if event is :dispose(source, kg) {
    succeeds == (date >= old @today and kg <= (old @piles).kg_in(source))
  }

  claim if event is :crush(source, target, kg) | :move(source, target, kg) {
    succeeds
      == (date >= old @today and kg <= (old @piles).kg_in(source) and (old self).may_tip_on(target))
  }

  // A ticket's material can be sent away from a pile, up to the weight of it that lies there.
  claim if event is :dispose_ticket(pile, kg, ticket) {
    spec is_there = any batch: Batch {
      batch.ticket == ticket and kg <= (old @piles).kg_at(pile, batch)
    }

    succeeds == (date >= old @today and is_there)
  }

  // That never changes another batch's weight, age or place, or the same batch in another pile.
  claim if event is :dispose_ticket(pile, _, ticket) {
    every name: Text {
      every batch: Batch {
        (name == pile and batch.ticket == ticket)
          or @piles.kg_at(name, batch) == (old @piles).kg_at(name, batch)
      }
    }
  }

  // A load is recorded even if it breaks the permit, so the books never hide one.
  claim if event is :load(ticket, pile, kg) | :load_crushed(ticket, pile, kg) {
    succeeds
      == (date >= old @today
        and (old self).may_tip_on(pile)
        and not (old @tickets).has(ticket)
        and old @delivered_kg + kg <= Int.max_value())
  }

  // Any pile that has all been crushed can be sampled, and each sample gets one result.
  claim if event is :sample(sample, pile) {
    succeeds
      == (date >= old @today
        and can_be_sampled(old @piles, pile)
        and not (old @samples).has(sample))
  }

  claim if event is :lab_result(sample, _) {
    succeeds == (date >= old @today and (old @samples).get(sample) == :at_lab)
  }

  // A pile can always be declared, even again, and it stays declared.
  claim if event is :declare(_) { succeeds == (date >= old @today) }
  claim if succeeds {
    every name: Text {
      @declared.has(name)
        == ((old @declared).has(name) or (event is :declare(pile) and pile == name))
    }
  }

  // Once piles are declared, no other name gains anything.
  claim if (old @declared).size > 0 {
    every name: Text {
      (old @declared).has(name) or @piles.kg_in(name) <= (old @piles).kg_in(name)
    }
  }

  // No ticket or sample is forgotten, so its name can't be used again.
  claim if succeeds {
    every ticket: Text {
      @tickets.has(ticket)
        == ((old @tickets).has(ticket)
          or (event is :load(used, _, _) | :load_crushed(used, _, _) and used == ticket))
    }
  }

  claim if succeeds {
    every sample: Text {
      match event {
        :sample(taken, _) if taken == sample => @samples.get(sample) == :at_lab
        :lab_result(reported, _) if reported == sample => @samples.get(sample) == :reported
        else => @samples.get(sample) == (old @samples).get(sample)
      }
    }
  }

  claim @delivered_kg
    == old @delivered_kg
      + if succeeds and event is :load(_, _, kg) | :load_crushed(_, _, kg) { kg } else { 0 }
  claim @disposed_kg
    == old @disposed_kg
      + if succeeds and event is :dispose(_, kg) | :dispose_ticket(_, kg, _) { kg } else { 0 }

  // Each pile gains or loses just what the event says.
  claim if succeeds {
    every name: Text {
      @piles.kg_in(name)
        == (old @piles).kg_in(name) + kg_tipped(event, name) - kg_drawn(event, name)
    }
  } by {
    cases event
  }

  // A batch includes its date, so no clock restarts. Only a load adds to a batch, which is dated
  // that day, and only what leaves the yard takes from one.
  claim if succeeds {
    every batch: Batch {
      spec gain = @piles.kg_of(batch) - (old @piles).kg_of(batch)
      match event {
        :load(ticket, _, kg) | :load_crushed(ticket, _, kg) =>
          gain == 0 or (gain == kg and batch.ticket == ticket and batch.arrived == date)
        :sell(_, _) | :dispose(_, _) | :dispose_ticket(_, _, _) => gain <= 0
        else => gain == 0
      }
    }
  } by {
    cases event
  }

  // Old waste can't slip off the overdue list by changing places with a batch in another pile.
  claim if succeeds { batches_stay_put(old @piles, event, @piles) } by { cases event }

  // Unless a ticket is named, nothing leaves a pile while an older batch stays behind.
  claim if succeeds
      and event is :crush(source, _, _)
        | :move(source, _, _)
        | :sell(source, _)
        | :dispose(source, _) {
    oldest_left_first(old @piles, source, @piles)
  } by {
    cases event
  }

  // So the weight in each pile that's older than any given day is known without looking at batches.
  claim if succeeds {
    every name: Text {
      every day: Int {
        @piles.kg_before(name, day)
          == (old @piles).kg_before(name, day) + (old self).kg_gained_before(date, event, name, day)
      }
    }
  } by {
    cases event
  }

  // Product can be sold, and nothing else can.
  claim if event is :sell(pile, kg) {
    succeeds
      == (date >= old @today and (old @piles).is_product(pile) and kg <= (old @piles).kg_in(pile))
  }

  claim @sold_kg == old @sold_kg + if succeeds and event is :sell(_, kg) { kg } else { 0 }

  claim if succeeds { product_has_passed(old @piles, event, @piles) } by { cases event }
  claim if succeeds { cover_is_complete(old @piles, event, @piles) } by { cases event }
  claim if succeeds { status_is_worst_part(old @piles, event, @piles) } by { cases event }
  claim if succeeds { samples_follow_material(old @piles, event, @piles) } by { cases event }

  // No shuffling can hide waste from the permit. It has to pass a test or be sent away.
  claim if succeeds
      and event is not :lab_result(_, :passed) | :dispose(_, _) | :dispose_ticket(_, _, _) {
    every batch: Batch { @piles.waste_kg_of(batch) >= (old @piles).waste_kg_of(batch) }
  }

  claim if succeeds and event is :load(_, pile, kg) | :load_crushed(_, pile, kg) {
    gate_is_borne_out((old self).on(date), kg, pile, @piles)
  }

  // A crushed load never stops a pile from being sampled, and a pile that it starts can be.
  claim if succeeds and event is :load_crushed(_, pile, _) {
    every name: Text {
      can_be_sampled(@piles, name)
        == (can_be_sampled(old @piles, name) or (name == pile and (old @piles).kg_in(name) == 0))
    }
  }

  // All of it counts as waste, in a batch whose clock starts that day.
  claim if succeeds and event is :load_crushed(ticket, _, kg) {
    spec batch = Batch { arrived: date, number: (old @tickets).size, ticket }
    @waste_kg() >= (old self).waste_kg() + kg and @piles.waste_kg_of(batch) >= kg
  }

  if date < @today { fail :out_of_order(@today) }
  tipped_on = event.target()
  if tipped_on is some(pile) and not @may_tip_on(pile) { fail :not_declared(pile) }

  match event {
    :load(ticket, pile, kg) => @receive(date, ticket, pile, kg, Quality.of_rubble())
    :load_crushed(ticket, pile, kg) => @receive(date, ticket, pile, kg, Quality.of_untested())
    :crush(source, target, kg) => {
      @check_holds(source, kg)
      var output = @piles.draw(source, kg)
      output.quality.crush()
      @piles.tip(target, output)
    }
    :move(source, target, kg) => {
      @check_holds(source, kg)
      moved = @piles.draw(source, kg)
      @piles.tip(target, moved)
    }
    :sample(sample, pile) => @take_sample(sample, pile)
    :lab_result(sample, verdict) => @apply_result(sample, verdict)
    :sell(pile, kg) => {
      @check_holds(pile, kg)
      if not @piles.is_product(pile) { fail :still_waste(pile) }
      _ = @piles.draw(pile, kg)
      @sold_kg += kg
    }
    :dispose(pile, kg) => {
      @check_holds(pile, kg)
      _ = @piles.draw(pile, kg)
      @disposed_kg += kg
    }
    :dispose_ticket(pile, kg, ticket) => {
      arrival = @tickets.get(ticket) else fail :not_enough_of_ticket(pile, ticket, 0)
      batch = Batch { arrived: arrival.date, number: arrival.number, ticket }
      held = @piles.kg_held(pile, batch)
      if held < kg { fail :not_enough_of_ticket(pile, ticket, held) }
      @piles.remove(pile, batch, kg)
      @disposed_kg += kg
    }
    :declare(pile) => {
      @declared.add(pile)
      @named.add(pile)
    }
  }

  if tipped_on is some(pile) { @named.add(pile) }
  @today = date
  @history.events = proof_only(@history.events + [(date, event)])
}

fn Yard.receive(edit self, date: Date, ticket: Str, pile: Str, kg: Weight, take known: Quality)
    fails Refusal {
  claim every name: Text {
    every batch: Batch { @piles.kg_at(name, batch) >= (old @piles).kg_at(name, batch) }
  }

  claim if succeeds {
    every day: Int {
      @piles.kg_before(pile, day)
        == (old @piles).kg_before(pile, day) + if date.day_number() < day { kg } else { 0 }
    }
  }

  claim if succeeds {
    every sample: Text {
      if @piles.is_covered(pile, sample) { (old known).covered_by.has(sample) }
    }
  }

  claim if succeeds and old known.status != :product {
    gate_is_borne_out((old self).on(date), kg, pile, @piles)
  }

  claim every name: Text {
    name == pile or identical(@piles.by_name.get(name), (old @piles.by_name).get(name))
  }

  if @tickets.has(ticket) { fail :ticket_reused(ticket) }

  // Every other weight is a part of this one, so none of them can overflow.
  @delivered_kg = @delivered_kg.checked_add(kg) else fail :total_too_large

  number = @tickets.size
  var load = Stock.empty()
  load.add(Batch { arrived: date, number, ticket }, kg)
  spec added = Pile { stock: load, quality: known }
  @piles.tip(pile, Pile { stock: load, quality: known })
  prove if added.quality.status != :product {
    gate_is_borne_out((old self).on(date), kg, pile, @piles)
  } by {
    gate_foresees((old self).on(date), pile, added.stock, @piles)
  }

  @tickets[ticket] = Arrival { date, number }
}

fn Yard.take_sample(edit self, sample: Str, name: Str) fails Refusal {
  if @samples.has(sample) { fail :sample_reused(sample) }
  pile = @piles.by_name.get(name) else fail :no_such_pile(name)
  if pile.quality.status == :rubble { fail :not_crushed(name) }

  @piles.take_sample(name, sample)
  @samples[sample] = :at_lab
}

fn Yard.apply_result(edit self, sample: Str, verdict: Verdict) fails Refusal {
  state = @samples.get(sample) else fail :no_such_sample(sample)
  if state == :reported { fail :result_repeated(sample) }

  @piles.apply_result(sample, verdict)
  @samples[sample] = :reported
}

fn Yard.check_holds(self, pile: Str, kg: Weight) fails Refusal {
  held = @piles.kg_in(pile)
  if held == 0 { fail :no_such_pile(pile) }
  if held < kg { fail :not_enough(pile, held) }
}
