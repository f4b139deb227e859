// A yard's books. Record what happened, in order, and then ask about the result.
import time { Date }
import ./piles { Pile, Piles }
import ./quality { Quality }
import ./stock { Batch, Kg, Stock, Weight }

pub type Event =
  | load(ticket: Text, pile: Text, kg: Weight)
  | crush(source: Text, target: Text, kg: Weight)
  | move(source: Text, target: Text, kg: Weight)
  | dispose(pile: Text, kg: Weight)  // It leaves the yard without being sold as product.

pub type Refusal =
  | out_of_order(latest: Date)
  | ticket_reused(ticket: Text)
  | total_too_large
  | no_such_pile(pile: Text)
  | not_enough(pile: Text, held: Int)

Refusal is Shown {
  fn text(self) -> Text {
    match self {
      :out_of_order(latest) => "the log has already reached {latest}"
      :ticket_reused(ticket) => "ticket {ticket} has already been used"
      :total_too_large => "the total delivered is too large to count"
      :no_such_pile(pile) => "there's nothing in pile {pile}"
      :not_enough(pile, held) => "pile {pile} holds only {held.with_commas()} kg"
    }
  }
}

pub type Yard {
  pub readonly today: Date = Date { year: 0, month: 1, day: 1 },
  pub readonly piles: Piles,
  pub readonly delivered_kg: Kg = 0,
  pub readonly disposed_kg: Kg = 0,
  tickets: Set<Text> = Set(),
}
  // No kilogram appears or vanishes.
  claim @delivered_kg == @piles.total_kg() + @disposed_kg

pub fn Yard.new() -> Yard { Yard { piles: Piles.empty() } }

// Records one event, or fails with the reason why it can't have happened.
pub fn Yard.record(edit self, date: Date, event: Event) fails Refusal {
  claim if fails { identical(self, old self) }

  // Each pile gains or loses just what the event says.
  claim if succeeds {
    every name: Text {
      @piles.kg_in(name)
        == (old @piles).kg_in(name) + kg_tipped(event, name) - kg_drawn(event, name)
    }
  }

  // A batch includes its date, so no clock restarts. Only a load adds to a batch, which is dated
  // that day, and only what leaves the yard takes from one.
  claim if succeeds {
    every batch: Batch {
      spec gain = @piles.kg_of(batch) - (old @piles).kg_of(batch)
      match event {
        :load(ticket, _, kg) =>
          gain == 0 or (gain == kg and batch.ticket == ticket and batch.arrived == date)
        :dispose(_, _) => gain <= 0
        else => gain == 0
      }
    }
  }

  if date < @today { fail :out_of_order(@today) }

  match event {
    :load(ticket, pile, kg) => @receive(date, ticket, pile, kg)
    :crush(source, target, kg) => {
      @check_holds(source, kg)
      var output = @piles.draw(source, kg)
      output.quality.crush()
      @piles.tip(target, output)
    }
    :move(source, target, kg) => {
      @check_holds(source, kg)
      moved = @piles.draw(source, kg)
      @piles.tip(target, moved)
    }
    :dispose(pile, kg) => {
      @check_holds(pile, kg)
      _ = @piles.draw(pile, kg)
      @disposed_kg += kg
    }
  }

  @today = date
}

spec fn kg_tipped(event: Event, name: Text) -> Int {
  match event {
    :load(_, target, kg) | :crush(_, target, kg) | :move(_, target, kg) if target == name => kg
    else => 0
  }
}

spec fn kg_drawn(event: Event, name: Text) -> Int {
  match event {
    :crush(source, _, kg) | :move(source, _, kg) | :dispose(source, kg) if source == name => kg
    else => 0
  }
}

fn Yard.receive(edit self, date: Date, ticket: Str, pile: Str, kg: Weight) fails Refusal {
  if @tickets.has(ticket) { fail :ticket_reused(ticket) }

  // Every other weight is a part of this one, so none of them can overflow.
  @delivered_kg = @delivered_kg.checked_add(kg) else fail :total_too_large

  var load = Stock.empty()
  load.add(Batch { arrived: date, number: @tickets.size, ticket }, kg)
  @piles.tip(pile, Pile { stock: load, quality: Quality.of_rubble() })
  @tickets.add(ticket)
}

fn Yard.check_holds(self, pile: Str, kg: Weight) fails Refusal {
  held = @piles.kg_in(pile)
  if held == 0 { fail :no_such_pile(pile) }
  if held < kg { fail :not_enough(pile, held) }
}
