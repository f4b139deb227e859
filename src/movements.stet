// How a yard's waste and product went from one pair of weights to another.
import ./events { Event }

// A weight, by what it counts as.
pub data Split { waste_kg: Int, product_kg: Int }

pub type Movements {
  pub readonly opening: Split,
  pub readonly delivered_kg: Int = 0,

  // The same material counts each time that it changes, so these two can outgrow an Int.
  pub readonly passed_kg: i128 = 0,
  pub readonly back_to_waste_kg: i128 = 0,

  pub readonly sold_kg: Int = 0,
  pub readonly disposed: Split = Split { waste_kg: 0, product_kg: 0 },
  pub readonly closing: Split,
}
  // Each column adds up from start to end.
  claim @closing.waste_kg
    == @opening.waste_kg + @delivered_kg - @passed_kg + @back_to_waste_kg - @disposed.waste_kg
  claim @closing.product_kg
    == @opening.product_kg + @passed_kg - @back_to_waste_kg - @sold_kg - @disposed.product_kg

internal fn Movements.starting_at(held: Split) -> Movements {
  Movements { opening: held, closing: held }
}

// Counts an event that left the yard holding `held`.
internal fn Movements.count(edit self, event: Event, held: Split) {
  proved require can_follow(@closing, event, held)
  claim @opening == old @opening and @closing == held

  product_lost = @closing.product_kg - held.product_kg
  match event {
    :load(_, _, kg) | :load_crushed(_, _, kg) => {
      @delivered_kg += kg
      @back_to_waste_kg += product_lost
    }
    :crush(_, _, _) | :move(_, _, _) | :lab_result(_, :failed) => @back_to_waste_kg += product_lost
    :lab_result(_, :passed) => @passed_kg -= product_lost
    :sell(_, kg) => @sold_kg += kg
    :dispose(_, kg) | :dispose_ticket(_, kg, _) => {
      @disposed.product_kg += product_lost
      @disposed.waste_kg += kg - product_lost
    }
    :sample(_, _) | :declare(_) => {}
  }

  @closing = held
}

// The yard gains or loses just what the event says, and some events leave its waste alone.
pub spec fn can_follow(was: Split, event: Event, now: Split) -> Bool {
  waste_gain = now.waste_kg - was.waste_kg
  gain = waste_gain + now.product_kg - was.product_kg
  match event {
    :load(_, _, kg) | :load_crushed(_, _, kg) => gain == kg
    :crush(_, _, _) | :move(_, _, _) | :lab_result(_, _) => gain == 0
    :sell(_, kg) => gain == -kg and waste_gain == 0
    :dispose(_, kg) | :dispose_ticket(_, kg, _) => gain == -kg
    :sample(_, _) | :declare(_) => gain == 0 and waste_gain == 0
  }
}
