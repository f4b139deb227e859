// A yard's books. Record what happened, in order, and then ask about the result.
import time { Date }
import ./events { Event, Refusal, as_load, kg_drawn, kg_tipped, names_pile }
import ./piles { Holding, Pile, Piles, bare_ground, is_in_order }
import ./quality { Quality, Verdict, grade }
import ./stock { Batch, Kg, Stock, Weight }

part yard/gate, yard/recording, yard/rules

// No Date is earlier, so a new yard can take an event of any date.
pub const earliest_date = Date { year: 0, month: 1, day: 1 }

pub type Days = Int where it >= 0

// How much waste the yard may hold at once, and for how long after it arrived.
pub data Permit { max_waste_kg: Kg, max_days: Days }

type SampleState = at_lab | reported

// With its ticket, this identifies a batch.
data Arrival { date: Date, number: Size }

// Every event that a yard has recorded, in order. Only claims read it, and it isn't stored.
type History { events: ProofOnly<List<(Date, Event)>> = proof_only([]) }

// Yards are compared by their state, however they came by it.
History is Equal {
  fn equals(self, _other: History) -> Bool { true }
}

pub type Yard {
  pub readonly permit: Permit,
  pub readonly today: Date = earliest_date,
  pub readonly piles: Piles,
  pub readonly delivered_kg: Kg = 0,
  pub readonly sold_kg: Kg = 0,
  pub readonly disposed_kg: Kg = 0,
  history: History = History {},
  tickets: Map<Text, Arrival> = Map(),
  samples: Map<Text, SampleState> = Map(),
  declared: Set<Text> = Set(),
  named: Set<Text> = Set(),  // Every pile that has been declared or tipped on, even if it's empty.
}
  // No kilogram appears or vanishes.
  claim @delivered_kg == @piles.total_kg() + @sold_kg + @disposed_kg

  // A ticket finds its batch, wherever that has gone.
  claim every name: Text {
    every batch: Batch {
      if @piles.kg_at(name, batch) > 0 {
        @tickets.get(batch.ticket) == Arrival { date: batch.arrived, number: batch.number }
      }
    }
  }

  claim are_the_piles_named(@named, @history.events)

pub fn Yard.new(permit: Permit) -> Yard { Yard { permit, piles: Piles.empty() } }

// Lets time pass, so that ages are worked out for that day.
pub fn Yard.advance_to(edit self, date: Date) fails Refusal {
  claim succeeds == (date >= old @today)
  claim identical(self, if succeeds { Yard { ..old self, today: date } } else { old self })

  if date < @today { fail :out_of_order(@today) }
  @today = date
}

pub fn Yard.days_held(self, batch: Batch) -> Int { time.days_between(batch.arrived, @today) }

internal fn Yard.arrival_of(self, ticket: Str) -> Date? { @tickets.get(ticket)?.date }

// Lists the waste that has been held for longer than the permit allows, oldest first.
pub fn Yard.overdue(self) -> List<Holding> {
  claim every batch: Batch {
    result.sum(held => if held.batch == batch { held.kg } else { 0 })
      == batch.kg_if_before(@cutoff_day(), @piles.waste_kg_of(batch))
  }

  // Each entry sends the reader to the pile where that waste is.
  claim every name: Text {
    every batch: Batch {
      spec waste_kg = if @piles.is_product(name) { 0 } else { @piles.kg_at(name, batch) }
      piles.kg_listed(result, name, batch) == batch.kg_if_before(@cutoff_day(), waste_kg)
    }
  }

  claim result.sum(held => held.kg) == @overdue_kg()
  claim result.is_empty() == (@overdue_kg() == 0)

  @piles.holdings()
    .filter(held => held.status != :product and @days_held(held.batch) > @permit.max_days)
}

// Names the piles that may be sold from, in order.
pub fn Yard.for_sale(self) -> List<Text> {
  claim every name: Text { result.has(name) == @piles.is_product(name) }
  claim is_in_order(result)

  @piles.names().filter(name => @piles.is_product(name))
}

// Names the piles that are ready for a sample and have none at the lab that could pass them.
pub fn Yard.needs_sampling(self) -> List<Text> {
  claim every name: Text {
    result.has(name)
      == (@piles.by_name.get(name) is some(pile)
        and pile.quality.status == :untested
        and pile.quality.covered_by.size == 0)
  }

  claim is_in_order(result)

  @piles.names().filter(name => @piles.by_name[name].quality.needs_sampling())
}

// Whether a load, a crush or a move may name this pile as its target. `gate_room` and `may_accept`
// go by the permit alone, so ask this too.
pub fn Yard.may_tip_on(self, pile: Str) -> Bool {
  claim if @declared.has(pile) { result } else { result == (@declared.size == 0) }

  @declared.is_empty() or @declared.has(pile)
}

// Whether a pile of this name has ever been declared or tipped on. The gate takes any other name
// for bare ground, so ask this about one that a person typed.
pub fn Yard.knows_pile(self, pile: Str) -> Bool {
  claim result == names_pile(@recorded(), pile)

  @named.has(pile)
}

// Claims about a yard are in terms of these.

pub spec fn Yard.recorded(self) -> [(Date, Event)] { @history.events }

// The same yard on another day.
pub spec fn Yard.on(self, date: Date) -> Yard { Yard { ..self, today: date } }

// Whether this is what `was` became by recording one more event on the same day.
pub spec fn Yard.follows(self, was: Yard, event: Event) -> Bool {
  @today == was.today
    and @permit == was.permit
    and @recorded() == was.recorded() + [(@today, event)]
}

pub spec fn Yard.waste_kg(self) -> Int { @piles.total_waste_kg() }

pub spec fn Yard.product_kg(self) -> Int {
  @piles.by_name.values()
    .sum(pile => if pile.quality.status == :product { pile.stock.kg } else { 0 })
}

// Material that arrived before this day is older than the permit allows waste to be. It's a day
// number, since a long permit puts it before any date.
internal spec fn Yard.cutoff_day(self) -> Int { @today.day_number() - @permit.max_days }

pub spec fn Yard.overdue_kg(self) -> Int { @piles.waste_kg_before(@cutoff_day()) }

spec fn are_the_piles_named(names: Set<Text>, recorded: [(Date, Event)]) -> Bool {
  every name: Text { names.has(name) == names_pile(recorded, name) }
}
