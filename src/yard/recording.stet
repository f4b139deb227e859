// How each event changes the books.
part of yard

// Records one event, or fails with the reason why it can't be taken. A load that broke the permit
// is recorded like any other, since the books have to show what's on the ground.
pub fn Yard.record(edit self, date: Date, event: Event) fails Refusal {
  spec was = old self

  // Weight is conserved to the kilogram through every move.
  claim if succeeds { totals_follow(was, event, self) }
  claim if succeeds { pile_weights_follow(was.piles, event, @piles) } by { cases event }

  // Moving or crushing waste never restarts its storage clock.
  claim if succeeds { no_clock_restarts(was.piles, date, event, @piles) } by { cases event }

  // Adding untested material to a passed pile blocks sales from it until it passes again.
  claim if succeeds { product_has_passed(was.piles, event, @piles) } by { cases event }
  claim if succeeds and event is :sell(pile, _) { was.piles.is_product(pile) }

  // An event is taken just when it could have happened, and otherwise changes nothing.
  claim succeeds == (date >= was.today and could_happen(was, event))
  claim if fails { identical(self, was) }
  claim if succeeds {
    @follows(was.on(date), event) and names_are_kept(was, event, self)
  }

  claim only_declared_piles_gain(was, @piles)

  // Where each batch goes.
  claim if succeeds { batches_stay_put(was.piles, event, @piles) } by { cases event }
  claim if succeeds { right_batches_leave(was.piles, event, @piles) } by { cases event }
  claim if succeeds { ages_follow(was, date, event, @piles) } by { cases event }

  // What's known about each pile.
  claim if succeeds { status_is_worst_part(was.piles, event, @piles) } by { cases event }
  claim if succeeds { cover_is_complete(was.piles, event, @piles) } by { cases event }
  claim if succeeds { samples_follow_material(was.piles, event, @piles) } by { cases event }
  claim if succeeds { crushed_load_blocks_no_sample(was.piles, event, @piles) }

  // What counts toward the permit.
  claim if succeeds { no_waste_is_hidden(was.piles, event, @piles) }
  claim if succeeds { crushed_load_is_waste(was, date, event, self) }
  claim if succeeds and as_load(event) is some(load) {
    gate_is_borne_out(was.on(date), load.kg, load.pile, @piles)
  }

  if date < @today { fail :out_of_order(@today) }
  tipped_on = event.target()
  if tipped_on is some(pile) and not @may_tip_on(pile) { fail :not_declared(pile) }

  match event {
    :load(ticket, pile, kg) => @receive(date, ticket, pile, kg, Quality.of_rubble())
    :load_crushed(ticket, pile, kg) => @receive(date, ticket, pile, kg, Quality.of_untested())
    :crush(source, target, kg) => {
      @check_holds(source, kg)
      var output = @piles.draw(source, kg)
      output.quality.crush()
      @piles.tip(target, output)
    }
    :move(source, target, kg) => {
      @check_holds(source, kg)
      moved = @piles.draw(source, kg)
      @piles.tip(target, moved)
    }
    :sample(sample, pile) => @take_sample(sample, pile)
    :lab_result(sample, verdict) => @apply_result(sample, verdict)
    :sell(pile, kg) => {
      @check_holds(pile, kg)
      if not @piles.is_product(pile) { fail :still_waste(pile) }
      _ = @piles.draw(pile, kg)
      @sold_kg += kg
    }
    :dispose(pile, kg) => {
      @check_holds(pile, kg)
      _ = @piles.draw(pile, kg)
      @disposed_kg += kg
    }
    :dispose_ticket(pile, kg, ticket) => {
      arrival = @tickets.get(ticket) else fail :not_enough_of_ticket(pile, ticket, 0)
      batch = Batch { arrived: arrival.date, number: arrival.number, ticket }
      held = @piles.kg_held(pile, batch)
      if held < kg { fail :not_enough_of_ticket(pile, ticket, held) }
      @piles.remove(pile, batch, kg)
      @disposed_kg += kg
    }
    :declare(pile) => {
      @declared.add(pile)
      @named.add(pile)
    }
  }

  if tipped_on is some(pile) { @named.add(pile) }
  @today = date
  @history.events = proof_only(@history.events + [(date, event)])
}

fn Yard.receive(edit self, date: Date, ticket: Str, pile: Str, kg: Weight, take known: Quality)
    fails Refusal {
  claim every name: Text {
    every batch: Batch { @piles.kg_at(name, batch) >= (old @piles).kg_at(name, batch) }
  }

  claim if succeeds {
    every day: Int {
      @piles.kg_before(pile, day)
        == (old @piles).kg_before(pile, day) + if date.day_number() < day { kg } else { 0 }
    }
  }

  claim if succeeds {
    every sample: Text {
      if @piles.is_covered(pile, sample) { (old known).covered_by.has(sample) }
    }
  }

  claim if succeeds and old known.status != :product {
    gate_is_borne_out((old self).on(date), kg, pile, @piles)
  }

  claim every name: Text {
    name == pile or identical(@piles.by_name.get(name), (old @piles.by_name).get(name))
  }

  if @tickets.has(ticket) { fail :ticket_reused(ticket) }

  // Every other weight is a part of this one, so none of them can overflow.
  @delivered_kg = @delivered_kg.checked_add(kg) else fail :total_too_large

  number = @tickets.size
  var load = Stock.empty()
  load.add(Batch { arrived: date, number, ticket }, kg)
  spec added = Pile { stock: load, quality: known }
  @piles.tip(pile, Pile { stock: load, quality: known })
  prove if added.quality.status != :product {
    gate_is_borne_out((old self).on(date), kg, pile, @piles)
  } by {
    gate_foresees((old self).on(date), pile, added.stock, @piles)
  }

  @tickets[ticket] = Arrival { date, number }
}

fn Yard.take_sample(edit self, sample: Str, name: Str) fails Refusal {
  if @samples.has(sample) { fail :sample_reused(sample) }
  pile = @piles.by_name.get(name) else fail :no_such_pile(name)
  if pile.quality.status == :rubble { fail :not_crushed(name) }

  @piles.take_sample(name, sample)
  @samples[sample] = :at_lab
}

fn Yard.apply_result(edit self, sample: Str, verdict: Verdict) fails Refusal {
  state = @samples.get(sample) else fail :no_such_sample(sample)
  if state == :reported { fail :result_repeated(sample) }

  @piles.apply_result(sample, verdict)
  @samples[sample] = :reported
}

fn Yard.check_holds(self, pile: Str, kg: Weight) fails Refusal {
  held = @piles.kg_in(pile)
  if held == 0 { fail :no_such_pile(pile) }
  if held < kg { fail :not_enough(pile, held) }
}
