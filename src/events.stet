// What can happen in a yard, and the reasons why its books may refuse it.
import time { Date }
import ./quality { Verdict }
import ./stock { Weight }

pub type Event =
  | load(ticket: Text, pile: Text, kg: Weight)
  | load_crushed(ticket: Text, pile: Text, kg: Weight)  // It needs no crushing, but is untested.
  | crush(source: Text, target: Text, kg: Weight)
  | move(source: Text, target: Text, kg: Weight)
  | sample(sample: Text, pile: Text)
  | lab_result(sample: Text, verdict: Verdict)
  | sell(pile: Text, kg: Weight)
  | dispose(pile: Text, kg: Weight)  // It leaves the yard without being sold as product.
  | dispose_ticket(pile: Text, kg: Weight, ticket: Text)  // That load leaves, and not the oldest.
  | declare(pile: Text)  // From the first of these on, only a declared pile can be tipped on.

// The pile that the event tips material on.
internal fn Event.target(self) -> Str? {
  claim every name: Text { (result == name) == (kg_tipped(self, name) > 0) }

  match self {
    :load(_, pile, _) | :load_crushed(_, pile, _) | :crush(_, pile, _) | :move(_, pile, _) => pile
    else => none
  }
}

pub type Refusal =
  | out_of_order(latest: Date)
  | ticket_reused(ticket: Text)
  | total_too_large
  | not_declared(pile: Text)
  | no_such_pile(pile: Text)
  | not_enough(pile: Text, held: Int)
  | not_enough_of_ticket(pile: Text, ticket: Text, held: Int)
  | not_crushed(pile: Text)
  | sample_reused(sample: Text)
  | no_such_sample(sample: Text)
  | result_repeated(sample: Text)
  | still_waste(pile: Text)

Refusal is Shown {
  fn text(self) -> Text {
    match self {
      :out_of_order(latest) => "the log has already reached {latest}"
      :ticket_reused(ticket) => "ticket {ticket} has already been used"
      :total_too_large => "the total delivered is too large to count"
      :not_declared(pile) => "pile {pile} hasn't been declared"
      :no_such_pile(pile) => "there's nothing in pile {pile}"
      :not_enough(pile, held) => "pile {pile} holds only {held.with_commas()} kg"
      :not_enough_of_ticket(pile, ticket, held) =>
        "pile {pile} holds {held.with_commas()} kg of ticket {ticket}"
      :not_crushed(pile) => "pile {pile} has uncrushed rubble in it, so it can't be sampled"
      :sample_reused(sample) => "sample {sample} has already been taken"
      :no_such_sample(sample) => "sample {sample} was never taken"
      :result_repeated(sample) => "sample {sample} already has a result"
      :still_waste(pile) => "pile {pile} counts as waste, so it can't be sold"
    }
  }
}

// Claims about events are in terms of these.

// A load through the gate, whether or not it came crushed.
pub data Load { ticket: Text, pile: Text, kg: Weight }

pub spec fn as_load(event: Event) -> Load? {
  :load(ticket, pile, kg) | :load_crushed(ticket, pile, kg) = event else return none
  Load { ticket, pile, kg }
}

pub spec fn kg_tipped(event: Event, name: Text) -> Int {
  match event {
    :load(_, target, kg) | :load_crushed(_, target, kg) if target == name => kg
    :crush(_, target, kg) | :move(_, target, kg) if target == name => kg
    else => 0
  }
}

pub spec fn kg_drawn(event: Event, name: Text) -> Int {
  match event {
    :crush(source, _, kg) | :move(source, _, kg) if source == name => kg
    :sell(source, kg) | :dispose(source, kg) if source == name => kg
    :dispose_ticket(source, kg, _) if source == name => kg
    else => 0
  }
}

// Whether any of these events declared the pile, or tipped something on it.
pub spec fn names_pile(events: [(Date, Event)], name: Text) -> Bool {
  any (_, event) in events { event == :declare(name) or kg_tipped(event, name) > 0 }
}
