// Whether a load may come in.
part of yard

// Returns the heaviest load that may come in. Name the pile that it will be tipped on, since a load
// turns a pile of product back into waste, and there's no room if any of that would be overdue.
// With none, it goes on waste or on bare ground.
pub fn Yard.gate_room(self, pile: Str? = none) -> Int {
  claim result == @room_for(pile)

  if pile is some(name) and @has_old_product(name) { return 0 }
  spoiled_kg = if pile is some(name) and @piles.is_product(name) { @piles.kg_in(name) } else { 0 }
  max(@permit.max_waste_kg - @piles.waste_kg() - spoiled_kg, 0)
}

pub fn Yard.may_accept(self, kg: Weight, pile: Str? = none) -> Bool {
  claim result == (kg <= @room_for(pile))
  claim if pile is none { result == (@piles.waste_kg() + kg <= @permit.max_waste_kg) }

  kg <= @gate_room(pile)
}

// The weight of product in a pile that's older than the permit allows waste to be. A load on that
// pile would make it overdue at once.
internal fn Yard.compute_old_product_in(self, name: Str) -> Int {
  claim result == @old_product_in(name)

  if not @piles.is_product(name) { return 0 }
  @piles.by_name[name].stock.lots()
    .sum(lot => if @days_held(lot.batch) > @permit.max_days { lot.kg } else { 0 })
}

// This looks only at the oldest batch, so the gate is quick however many the pile has.
fn Yard.has_old_product(self, name: Str) -> Bool {
  claim result == (@old_product_in(name) > 0)

  @piles.is_product(name)
    and @piles.by_name[name].stock.first_arrival() is some(arrived)
    and time.days_between(arrived, @today) > @permit.max_days
}

// The claims about the gate are in terms of these.

// The product in one pile that arrived more than the permit's number of days ago.
pub spec fn Yard.old_product_in(self, name: Str) -> Int {
  if not @piles.is_product(name) { return 0 }
  @piles.kg_before(name, @cutoff_day())
}

// What the permit leaves, once the waste and all of the pile that takes the load are counted. A
// pile with old product in it has no room.
pub spec fn Yard.room_for(self, pile: Str?) -> Int {
  if pile is some(name) and @old_product_in(name) > 0 { return 0 }
  counted_kg = @piles.by_name.entry_list()
    .sum(entry => if entry.value.quality.status != :product or pile == entry.key {
      entry.value.stock.kg
    } else {
      0
    })

  max(@permit.max_waste_kg - counted_kg, 0)
}

// The gate allows just those loads that leave the yard within its weight limit and make no waste
// overdue. What a load does make overdue is the old product that it's tipped on.
spec fn gate_is_borne_out(was: Yard, kg: Int, pile: Str, now: Piles) -> Bool {
  is_within_limit = now.total_waste_kg() <= was.permit.max_waste_kg
  made_overdue = now.waste_kg_before(was.cutoff_day()) - was.overdue_kg()
  (kg <= was.room_for(pile)) == (is_within_limit and made_overdue == 0)
    and made_overdue == was.old_product_in(pile)
}

proof fn gate_foresees(was: Yard, pile: Str, load: Stock, now: Piles) {
  spec cutoff = was.cutoff_day()

  require now.has_gained_waste(was.piles, pile, load)
  require load.kg > 0 and load.kg_before(cutoff) == 0

  claim gate_is_borne_out(was, load.kg, pile, now)

  spec spoiled_kg = if was.piles.is_product(pile) { was.piles.kg_in(pile) } else { 0 }
  prove if was.old_product_in(pile) == 0 {
    was.room_for(pile) == max(was.permit.max_waste_kg - was.piles.total_waste_kg() - spoiled_kg, 0)
  }

  prove now.waste_kg_before(cutoff) == was.overdue_kg() + was.old_product_in(pile)
}
