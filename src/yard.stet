// A yard's books. Record what happened, in order, and then ask about the result.
import time { Date }
import ./events { Event, Refusal, kg_drawn, kg_tipped, names_pile }
import ./piles { Holding, Pile, Piles, bare_ground, is_in_order }
import ./quality { Quality, Verdict, grade }
import ./stock { Batch, Kg, Stock, Weight }

pub type Days = Int where it >= 0

// How much waste the yard may hold at once, and for how long after it arrived.
pub data Permit { max_waste_kg: Kg, max_days: Days }

type SampleState = at_lab | reported

// With its ticket, this identifies a batch.
data Arrival { date: Date, number: Size }

// Every event that a yard has recorded, in order. Only claims read it, and it isn't stored.
type History { events: ProofOnly<List<(Date, Event)>> = proof_only([]) }

// Yards are compared by their state, however they came by it.
History is Equal {
  fn equals(self, _other: History) -> Bool { true }
}

pub type Yard {
  pub readonly permit: Permit,
  pub readonly today: Date = Date { year: 0, month: 1, day: 1 },
  pub readonly piles: Piles,
  pub readonly delivered_kg: Kg = 0,
  pub readonly sold_kg: Kg = 0,
  pub readonly disposed_kg: Kg = 0,
  history: History = History {},
  tickets: Map<Text, Arrival> = Map(),
  samples: Map<Text, SampleState> = Map(),
  declared: Set<Text> = Set(),
  named: Set<Text> = Set(),  // Every pile that has been declared or tipped on, even if it's empty.
}
  // No kilogram appears or vanishes.
  claim @delivered_kg == @piles.total_kg() + @sold_kg + @disposed_kg

  // A ticket finds its batch, wherever that has gone.
  claim every name: Text {
    every batch: Batch {
      if @piles.kg_at(name, batch) > 0 {
        @tickets.get(batch.ticket) == Arrival { date: batch.arrived, number: batch.number }
      }
    }
  }

  claim are_the_piles_named(@named, @history.events)

pub spec fn Yard.recorded(self) -> [(Date, Event)] { @history.events }

pub fn Yard.new(permit: Permit) -> Yard { Yard { permit, piles: Piles.empty() } }

// Records one event, or fails with the reason why it can't be taken. A load that broke the permit
// is recorded like any other, since the books have to show what's on the ground.
pub fn Yard.record(edit self, date: Date, event: Event) fails Refusal {
  claim if fails { identical(self, old self) }

  claim if succeeds {
    old @today <= date and @today == date and @permit == old @permit
  }

  claim if succeeds { @recorded() == (old self).recorded() + [(date, event)] }

  // What's in a pile can always be sent away, or crushed or moved to where tipping is allowed.
  claim if event is :dispose(source, kg) {
    succeeds == (date >= old @today and kg <= (old @piles).kg_in(source))
  }

  claim if event is :crush(source, target, kg) | :move(source, target, kg) {
    succeeds
      == (date >= old @today and kg <= (old @piles).kg_in(source) and (old self).may_tip_on(target))
  }

  // A ticket's material can be sent away from a pile, up to the weight of it that lies there.
  claim if event is :dispose_ticket(pile, kg, ticket) {
    spec is_there = any batch: Batch {
      batch.ticket == ticket and kg <= (old @piles).kg_at(pile, batch)
    }

    succeeds == (date >= old @today and is_there)
  }

  // That never changes another batch's weight, age or place, or the same batch in another pile.
  claim if event is :dispose_ticket(pile, _, ticket) {
    every name: Text {
      every batch: Batch {
        (name == pile and batch.ticket == ticket)
          or @piles.kg_at(name, batch) == (old @piles).kg_at(name, batch)
      }
    }
  }

  // A load is recorded even if it breaks the permit, so the books never hide one.
  claim if event is :load(ticket, pile, kg) | :load_crushed(ticket, pile, kg) {
    succeeds
      == (date >= old @today
        and (old self).may_tip_on(pile)
        and not (old @tickets).has(ticket)
        and old @delivered_kg + kg <= Int.max_value())
  }

  // Any pile that has all been crushed can be sampled, and each sample gets one result.
  claim if event is :sample(sample, pile) {
    succeeds
      == (date >= old @today
        and can_be_sampled(old @piles, pile)
        and not (old @samples).has(sample))
  }

  claim if event is :lab_result(sample, _) {
    succeeds == (date >= old @today and (old @samples).get(sample) == :at_lab)
  }

  // A pile can always be declared, even again, and it stays declared.
  claim if event is :declare(_) { succeeds == (date >= old @today) }
  claim if succeeds {
    every name: Text {
      @declared.has(name)
        == ((old @declared).has(name) or (event is :declare(pile) and pile == name))
    }
  }

  // Once piles are declared, no other name gains anything.
  claim if (old @declared).size > 0 {
    every name: Text {
      (old @declared).has(name) or @piles.kg_in(name) <= (old @piles).kg_in(name)
    }
  }

  // No ticket or sample is forgotten, so its name can't be used again.
  claim if succeeds {
    every ticket: Text {
      @tickets.has(ticket)
        == ((old @tickets).has(ticket)
          or (event is :load(used, _, _) | :load_crushed(used, _, _) and used == ticket))
    }
  }

  claim if succeeds {
    every sample: Text {
      match event {
        :sample(taken, _) if taken == sample => @samples.get(sample) == :at_lab
        :lab_result(reported, _) if reported == sample => @samples.get(sample) == :reported
        else => @samples.get(sample) == (old @samples).get(sample)
      }
    }
  }

  claim @delivered_kg
    == old @delivered_kg
      + if succeeds and event is :load(_, _, kg) | :load_crushed(_, _, kg) { kg } else { 0 }
  claim @disposed_kg
    == old @disposed_kg
      + if succeeds and event is :dispose(_, kg) | :dispose_ticket(_, kg, _) { kg } else { 0 }

  // Each pile gains or loses just what the event says.
  claim if succeeds {
    every name: Text {
      @piles.kg_in(name)
        == (old @piles).kg_in(name) + kg_tipped(event, name) - kg_drawn(event, name)
    }
  } by {
    cases event
  }

  // A batch includes its date, so no clock restarts. Only a load adds to a batch, which is dated
  // that day, and only what leaves the yard takes from one.
  claim if succeeds {
    every batch: Batch {
      spec gain = @piles.kg_of(batch) - (old @piles).kg_of(batch)
      match event {
        :load(ticket, _, kg) | :load_crushed(ticket, _, kg) =>
          gain == 0 or (gain == kg and batch.ticket == ticket and batch.arrived == date)
        :sell(_, _) | :dispose(_, _) | :dispose_ticket(_, _, _) => gain <= 0
        else => gain == 0
      }
    }
  } by {
    cases event
  }

  // Old waste can't slip off the overdue list by changing places with a batch in another pile.
  claim if succeeds { batches_stay_put(old @piles, event, @piles) } by { cases event }

  // Unless a ticket is named, nothing leaves a pile while an older batch stays behind.
  claim if succeeds
      and event is :crush(source, _, _)
        | :move(source, _, _)
        | :sell(source, _)
        | :dispose(source, _) {
    oldest_left_first(old @piles, source, @piles)
  } by {
    cases event
  }

  // So the weight in each pile that's older than any given day is known without looking at batches.
  claim if succeeds {
    every name: Text {
      every day: Int {
        @piles.kg_before(name, day)
          == (old @piles).kg_before(name, day) + (old self).kg_gained_before(date, event, name, day)
      }
    }
  } by {
    cases event
  }

  // Product can be sold, and nothing else can.
  claim if event is :sell(pile, kg) {
    succeeds
      == (date >= old @today and (old @piles).is_product(pile) and kg <= (old @piles).kg_in(pile))
  }

  claim @sold_kg == old @sold_kg + if succeeds and event is :sell(_, kg) { kg } else { 0 }

  claim if succeeds { product_has_passed(old @piles, event, @piles) } by { cases event }
  claim if succeeds { cover_is_complete(old @piles, event, @piles) } by { cases event }
  claim if succeeds { status_is_worst_part(old @piles, event, @piles) } by { cases event }
  claim if succeeds { samples_follow_material(old @piles, event, @piles) } by { cases event }

  // No shuffling can hide waste from the permit. It has to pass a test or be sent away.
  claim if succeeds
      and event is not :lab_result(_, :passed) | :dispose(_, _) | :dispose_ticket(_, _, _) {
    every batch: Batch { @piles.waste_kg_of(batch) >= (old @piles).waste_kg_of(batch) }
  }

  claim if succeeds and event is :load(_, pile, kg) | :load_crushed(_, pile, kg) {
    gate_is_borne_out((old self).on(date), kg, pile, @piles)
  }

  // A crushed load never stops a pile from being sampled, and a pile that it starts can be.
  claim if succeeds and event is :load_crushed(_, pile, _) {
    every name: Text {
      can_be_sampled(@piles, name)
        == (can_be_sampled(old @piles, name) or (name == pile and (old @piles).kg_in(name) == 0))
    }
  }

  // All of it counts as waste, in a batch whose clock starts that day.
  claim if succeeds and event is :load_crushed(ticket, _, kg) {
    spec batch = Batch { arrived: date, number: (old @tickets).size, ticket }
    @waste_kg() >= (old self).waste_kg() + kg and @piles.waste_kg_of(batch) >= kg
  }

  if date < @today { fail :out_of_order(@today) }
  tipped_on = event.target()
  if tipped_on is some(pile) and not @may_tip_on(pile) { fail :not_declared(pile) }

  match event {
    :load(ticket, pile, kg) => @receive(date, ticket, pile, kg, Quality.of_rubble())
    :load_crushed(ticket, pile, kg) => @receive(date, ticket, pile, kg, Quality.of_untested())
    :crush(source, target, kg) => {
      @check_holds(source, kg)
      var output = @piles.draw(source, kg)
      output.quality.crush()
      @piles.tip(target, output)
    }
    :move(source, target, kg) => {
      @check_holds(source, kg)
      moved = @piles.draw(source, kg)
      @piles.tip(target, moved)
    }
    :sample(sample, pile) => @take_sample(sample, pile)
    :lab_result(sample, verdict) => @apply_result(sample, verdict)
    :sell(pile, kg) => {
      @check_holds(pile, kg)
      if not @piles.is_product(pile) { fail :still_waste(pile) }
      _ = @piles.draw(pile, kg)
      @sold_kg += kg
    }
    :dispose(pile, kg) => {
      @check_holds(pile, kg)
      _ = @piles.draw(pile, kg)
      @disposed_kg += kg
    }
    :dispose_ticket(pile, kg, ticket) => {
      arrival = @tickets.get(ticket) else fail :not_enough_of_ticket(pile, ticket, 0)
      batch = Batch { arrived: arrival.date, number: arrival.number, ticket }
      held = @piles.kg_held(pile, batch)
      if held < kg { fail :not_enough_of_ticket(pile, ticket, held) }
      @piles.remove(pile, batch, kg)
      @disposed_kg += kg
    }
    :declare(pile) => {
      @declared.add(pile)
      @named.add(pile)
    }
  }

  if tipped_on is some(pile) { @named.add(pile) }
  @today = date
  @history.events = proof_only(@history.events + [(date, event)])
}

// Lets time pass, so that ages are worked out for that day.
pub fn Yard.advance_to(edit self, date: Date) fails Refusal {
  claim succeeds == (date >= old @today)
  claim identical(self, if succeeds { Yard { ..old self, today: date } } else { old self })

  if date < @today { fail :out_of_order(@today) }
  @today = date
}

pub fn Yard.days_held(self, batch: Batch) -> Int { time.days_between(batch.arrived, @today) }

internal fn Yard.arrival_of(self, ticket: Str) -> Date? { @tickets.get(ticket)?.date }

// Lists the waste that has been held for longer than the permit allows, oldest first.
pub fn Yard.overdue(self) -> List<Holding> {
  claim every batch: Batch {
    spec last_day = batch.arrived.day_number() + @permit.max_days
    result.sum(held => if held.batch == batch { held.kg } else { 0 })
      == if @today.day_number() > last_day { @piles.waste_kg_of(batch) } else { 0 }
  }

  // Each entry sends the reader to the pile where that waste is.
  claim every name: Text {
    every batch: Batch {
      spec is_late = @today.day_number() > batch.arrived.day_number() + @permit.max_days
      piles.kg_listed(result, name, batch)
        == if is_late and not @piles.is_product(name) { @piles.kg_at(name, batch) } else { 0 }
    }
  }

  claim result.sum(held => held.kg) == @overdue_kg()
  claim result.is_empty() == (@overdue_kg() == 0)

  @piles.holdings()
    .filter(held => held.status != :product and @days_held(held.batch) > @permit.max_days)
}

// Names the piles that may be sold from, in order.
pub fn Yard.for_sale(self) -> List<Text> {
  claim every name: Text { result.has(name) == @piles.is_product(name) }
  claim is_in_order(result)

  @piles.names().filter(name => @piles.is_product(name))
}

// Names the piles that are ready for a sample and have none at the lab that could pass them.
pub fn Yard.needs_sampling(self) -> List<Text> {
  claim every name: Text {
    result.has(name)
      == (@piles.by_name.get(name) is some(pile)
        and pile.quality.status == :untested
        and pile.quality.covered_by.size == 0)
  }

  claim is_in_order(result)

  @piles.names().filter(name => @piles.by_name[name].quality.needs_sampling())
}

// Whether a load, a crush or a move may name this pile as its target. `gate_room` and `may_accept`
// go by the permit alone, so ask this too.
pub fn Yard.may_tip_on(self, pile: Str) -> Bool {
  claim if @declared.has(pile) { result } else { result == (@declared.size == 0) }

  @declared.is_empty() or @declared.has(pile)
}

// Whether a pile of this name has ever been declared or tipped on. The gate takes any other name
// for bare ground, so ask this about one that a person typed.
pub fn Yard.knows_pile(self, pile: Str) -> Bool {
  claim result == names_pile(@recorded(), pile)

  @named.has(pile)
}

// Returns the heaviest load that may come in. Name the pile that it will be tipped on, since a load
// turns a pile of product back into waste, and there's no room if any of that would be overdue.
// With none, it goes on waste or on bare ground.
pub fn Yard.gate_room(self, pile: Str? = none) -> Int {
  claim result == @room_for(pile)

  if pile is some(name) and @has_old_product(name) { return 0 }
  spoiled_kg = if pile is some(name) and @piles.is_product(name) { @piles.kg_in(name) } else { 0 }
  max(@permit.max_waste_kg - @piles.waste_kg() - spoiled_kg, 0)
}

pub fn Yard.may_accept(self, kg: Weight, pile: Str? = none) -> Bool {
  claim result == (kg <= @room_for(pile))
  claim if pile is none { result == (@piles.waste_kg() + kg <= @permit.max_waste_kg) }

  kg <= @gate_room(pile)
}

// The weight of product in a pile that's older than the permit allows waste to be. A load on that
// pile would make it overdue at once.
internal fn Yard.old_product_kg(self, name: Str) -> Int {
  claim result == @old_product_in(name)

  if not @piles.is_product(name) { return 0 }
  @piles.by_name[name].stock.lots()
    .sum(lot => if @days_held(lot.batch) > @permit.max_days { lot.kg } else { 0 })
}

// This looks only at the oldest batch, so the gate is quick however many the pile has.
fn Yard.has_old_product(self, name: Str) -> Bool {
  claim result == (@old_product_in(name) > 0)

  @piles.is_product(name)
    and @piles.by_name[name].stock.first_arrival() is some(arrived)
    and time.days_between(arrived, @today) > @permit.max_days
}

// The same yard on another day.
pub spec fn Yard.on(self, date: Date) -> Yard { Yard { ..self, today: date } }

// Whether this is what `was` became by recording one more event on the same day.
pub spec fn Yard.follows(self, was: Yard, event: Event) -> Bool {
  @today == was.today
    and @permit == was.permit
    and @recorded() == was.recorded() + [(@today, event)]
}

pub spec fn Yard.waste_kg(self) -> Int {
  @piles.by_name.values()
    .sum(pile => if pile.quality.status == :product { 0 } else { pile.stock.kg })
}

pub spec fn Yard.product_kg(self) -> Int {
  @piles.by_name.values()
    .sum(pile => if pile.quality.status == :product { pile.stock.kg } else { 0 })
}

// All the waste that arrived more than the permit's number of days ago.
pub spec fn Yard.overdue_kg(self) -> Int {
  @piles.waste_kg_before(@today.day_number() - @permit.max_days)
}

// The product in one pile that arrived more than the permit's number of days ago.
pub spec fn Yard.old_product_in(self, name: Str) -> Int {
  if not @piles.is_product(name) { return 0 }
  @piles.kg_before(name, @today.day_number() - @permit.max_days)
}

// What the permit leaves, once the waste and all of the pile that takes the load are counted. A
// pile with old product in it has no room.
pub spec fn Yard.room_for(self, pile: Str?) -> Int {
  if pile is some(name) and @old_product_in(name) > 0 { return 0 }
  counted_kg = @piles.by_name.entry_list()
    .sum(entry => if entry.value.quality.status != :product or pile == entry.key {
      entry.value.stock.kg
    } else {
      0
    })

  max(@permit.max_waste_kg - counted_kg, 0)
}

// The gate allows just those loads that leave the yard within its weight limit and make no waste
// overdue. What a load does make overdue is the old product that it's tipped on.
spec fn gate_is_borne_out(was: Yard, kg: Int, pile: Str, now: Piles) -> Bool {
  opaque

  is_within_limit = now.total_waste_kg() <= was.permit.max_waste_kg
  made_overdue =
    now.waste_kg_before(was.today.day_number() - was.permit.max_days) - was.overdue_kg()
  (kg <= was.room_for(pile)) == (is_within_limit and made_overdue == 0)
    and made_overdue == was.old_product_in(pile)
}

spec fn are_the_piles_named(names: Set<Text>, recorded: [(Date, Event)]) -> Bool {
  opaque

  every name: Text { names.has(name) == names_pile(recorded, name) }
}

spec fn can_be_sampled(piles: Piles, name: Text) -> Bool {
  piles.by_name.get(name) is some(pile) and pile.quality.status != :rubble
}

// A batch only leaves the pile that's drawn from, and only joins the one that's tipped on.
spec fn batches_stay_put(was: Piles, event: Event, now: Piles) -> Bool {
  every name: Text {
    every batch: Batch {
      spec gain = now.kg_at(name, batch) - was.kg_at(name, batch)
      (gain >= 0 or kg_drawn(event, name) > kg_tipped(event, name))
        and (gain <= 0 or kg_tipped(event, name) > kg_drawn(event, name))
    }
  }
}

spec fn oldest_left_first(was: Piles, name: Text, now: Piles) -> Bool {
  every gone: Batch {
    every kept: Batch {
      if now.kg_at(name, gone) < was.kg_at(name, gone) and now.kg_at(name, kept) > 0 {
        gone.arrived <= kept.arrived
      }
    }
  }
}

// What an event adds to the part of a pile that arrived before a day.
pub spec fn Yard.kg_gained_before(self, date: Date, event: Event, name: Text, day: Int) -> Int {
  match event {
    :load(_, target, kg) | :load_crushed(_, target, kg)
      if target == name and date.day_number() < day => kg
    :crush(source, target, kg) | :move(source, target, kg) => {
      moved = min(kg, @piles.kg_before(source, day))
      (if target == name { moved } else { 0 }) - (if source == name { moved } else { 0 })
    }
    :sell(source, kg) | :dispose(source, kg) if source == name =>
      -min(kg, @piles.kg_before(source, day))
    :dispose_ticket(source, kg, ticket) if source == name => if @arrival_of(ticket) is some(arrived)
        and arrived.day_number() < day {
      -kg
    } else {
      0
    }
    else => 0
  }
}

// Says exactly which piles are product after an event. Only a pass makes product of waste.
spec fn product_has_passed(was: Piles, event: Event, now: Piles) -> Bool {
  every name: Text {
    now.is_product(name) == match event {
      :load(_, target, _) | :load_crushed(_, target, _) | :crush(_, target, _) if target == name =>
        false
      :move(source, target, _) if target == name =>
        was.is_product(source) and (was.is_product(name) or was.kg_in(name) == 0)
      :lab_result(sample, :passed) => was.is_product(name) or was.is_covered(name, sample)
      :lab_result(sample, :failed) => was.is_product(name) and not was.is_touched(name, sample)
      else => was.is_product(name) and now.kg_in(name) > 0
    }
  }
}

// A sample never covers a pile that holds anything which wasn't there when it was taken. Otherwise
// it does, until its result comes or another sample fails the pile.
spec fn cover_is_complete(was: Piles, event: Event, now: Piles) -> Bool {
  every name: Text {
    every sample: Text {
      now.is_covered(name, sample) == match event {
        :sample(taken, pile) if taken == sample and pile == name => true
        :load(_, target, _) | :load_crushed(_, target, _) | :crush(_, target, _)
          if target == name => false
        :move(source, target, _) if target == name =>
          was.is_covered(source, sample) and (was.is_covered(name, sample) or was.kg_in(name) == 0)
        :lab_result(reported, _) if reported == sample => false
        :lab_result(reported, :failed) if was.is_touched(name, reported) => false
        else => was.is_covered(name, sample) and now.kg_in(name) > 0
      }
    }
  }
}

// A pile has the status of its worst part, so rubble stays rubble until all of it is crushed.
spec fn status_is_worst_part(was: Piles, event: Event, now: Piles) -> Bool {
  every name: Text {
    spec left = if was.kg_in(name) > kg_drawn(event, name) {
      was.grade_of(name)
    } else {
      bare_ground()
    }

    now.grade_of(name) == match event {
      :load(_, target, _) if target == name => grade(:rubble)
      :load_crushed(_, target, _) | :crush(_, target, _) if target == name =>
        min(left, grade(:untested))
      :move(source, target, _) if target == name => min(left, was.grade_of(source))
      :lab_result(sample, verdict) => was.grade_after_result(name, sample, verdict)
      else => left
    }
  }
}

// Until its result comes, a sample is tied to just the piles that its material has reached.
spec fn samples_follow_material(was: Piles, event: Event, now: Piles) -> Bool {
  every name: Text {
    every sample: Text {
      now.is_touched(name, sample) == match event {
        :sample(taken, pile) if taken == sample and pile == name => true
        :lab_result(reported, _) if reported == sample => false
        :crush(source, target, _) | :move(source, target, _) if target == name =>
          was.is_touched(source, sample) or was.is_touched(name, sample)
        else => was.is_touched(name, sample) and now.kg_in(name) > 0
      }
    }
  }
}

fn Yard.receive(edit self, date: Date, ticket: Str, pile: Str, kg: Weight, take known: Quality)
    fails Refusal {
  claim every name: Text {
    every batch: Batch { @piles.kg_at(name, batch) >= (old @piles).kg_at(name, batch) }
  }

  claim if succeeds {
    every day: Int {
      @piles.kg_before(pile, day)
        == (old @piles).kg_before(pile, day) + if date.day_number() < day { kg } else { 0 }
    }
  }

  claim if succeeds {
    every sample: Text {
      if @piles.is_covered(pile, sample) { (old known).covered_by.has(sample) }
    }
  }

  claim if succeeds and old known.status != :product {
    gate_is_borne_out((old self).on(date), kg, pile, @piles)
  }

  claim every name: Text {
    name == pile or identical(@piles.by_name.get(name), (old @piles.by_name).get(name))
  }

  if @tickets.has(ticket) { fail :ticket_reused(ticket) }

  // Every other weight is a part of this one, so none of them can overflow.
  @delivered_kg = @delivered_kg.checked_add(kg) else fail :total_too_large

  number = @tickets.size
  var load = Stock.empty()
  load.add(Batch { arrived: date, number, ticket }, kg)
  spec added = Pile { stock: load, quality: known }
  @piles.tip(pile, Pile { stock: load, quality: known })
  prove if added.quality.status != :product {
    gate_is_borne_out((old self).on(date), kg, pile, @piles)
  } by {
    gate_foresees((old self).on(date), pile, added.stock, @piles)
  }

  @tickets[ticket] = Arrival { date, number }
}

proof fn gate_foresees(was: Yard, pile: Str, load: Stock, now: Piles) {
  spec cutoff = was.today.day_number() - was.permit.max_days

  require now.has_gained_waste(was.piles, pile, load)
  require load.kg > 0 and load.kg_before(cutoff) == 0

  claim gate_is_borne_out(was, load.kg, pile, now)

  spec spoiled_kg = if was.piles.is_product(pile) { was.piles.kg_in(pile) } else { 0 }
  prove if was.old_product_in(pile) == 0 {
    was.room_for(pile) == max(was.permit.max_waste_kg - was.piles.total_waste_kg() - spoiled_kg, 0)
  }

  prove now.waste_kg_before(cutoff) == was.overdue_kg() + was.old_product_in(pile)
}

fn Yard.take_sample(edit self, sample: Str, name: Str) fails Refusal {
  if @samples.has(sample) { fail :sample_reused(sample) }
  pile = @piles.by_name.get(name) else fail :no_such_pile(name)
  if pile.quality.status == :rubble { fail :not_crushed(name) }

  @piles.take_sample(name, sample)
  @samples[sample] = :at_lab
}

fn Yard.apply_result(edit self, sample: Str, verdict: Verdict) fails Refusal {
  state = @samples.get(sample) else fail :no_such_sample(sample)
  if state == :reported { fail :result_repeated(sample) }

  @piles.apply_result(sample, verdict)
  @samples[sample] = :reported
}

fn Yard.check_holds(self, pile: Str, kg: Weight) fails Refusal {
  held = @piles.kg_in(pile)
  if held == 0 { fail :no_such_pile(pile) }
  if held < kg { fail :not_enough(pile, held) }
}
