// The piles in a yard, by name. A pile exists for as long as there's something in it.
import ./quality { Quality, Status, Verdict, grade }
import ./stock { Batch, Stock, Weight }

pub data Pile { stock: Stock, quality: Quality }

// The part of a batch that lies in one pile, and its status there.
pub data Holding { batch: Batch, pile: Text, status: Status, kg: Weight }

internal spec fn Pile.waste_kg(self) -> Int {
  if @quality.status == :product { 0 } else { @stock.kg }
}

pub spec fn Pile.waste_kg_of(self, batch: Batch) -> Int {
  if @quality.status == :product { 0 } else { @stock.kg_of(batch) }
}

pub spec fn Pile.waste_kg_before(self, day: Int) -> Int {
  if @quality.status == :product { 0 } else { @stock.kg_before(day) }
}

pub type Piles { pub readonly by_name: Map<Text, Pile> }
  claim every _, pile in @by_name { pile.stock.kg > 0 }

pub spec fn Piles.total_kg(self) -> Int { @by_name.values().sum(pile => pile.stock.kg) }

pub spec fn Piles.total_waste_kg(self) -> Int { @by_name.values().sum(pile => pile.waste_kg()) }

pub spec fn Piles.kg_of(self, batch: Batch) -> Int {
  @by_name.values().sum(pile => pile.stock.kg_of(batch))
}

pub spec fn Piles.waste_kg_of(self, batch: Batch) -> Int {
  @by_name.values().sum(pile => pile.waste_kg_of(batch))
}

pub spec fn Piles.waste_kg_before(self, day: Int) -> Int {
  @by_name.values().sum(pile => pile.waste_kg_before(day))
}

pub fn Piles.empty() -> Piles { Piles { by_name: Map() } }

pub fn Piles.names(self) -> List<Text> {
  claim is_permutation(result, @by_name.keys()) and is_in_order(result)

  @by_name.keys().sorted()
}

// The order is strict, so no name comes twice.
pub spec fn is_in_order(names: [Text]) -> Bool {
  every later in 0..names.size {
    every earlier in 0..later { names[earlier] < names[later] }
  }
}

pub fn Piles.kg_in(self, name: Str) -> Int { @by_name.get(name)?.stock.kg else 0 }

pub fn Piles.kg_held(self, name: Str, batch: Batch) -> Int {
  claim result == @kg_at(name, batch)

  if @by_name.get(name) is some(pile) { pile.stock.kg_held(batch) } else { 0 }
}

pub fn Piles.is_product(self, name: Str) -> Bool { @by_name.get(name)?.quality.status == :product }

pub fn Piles.waste_kg(self) -> Int {
  claim result == @total_waste_kg()

  var total = 0
  for _, pile in @by_name {
    if pile.quality.status != :product { total += pile.stock.kg }
  }

  total
}

// Lists where every batch is, oldest first and then by pile.
pub fn Piles.holdings(self) -> List<Holding> {
  claim every held in result { @by_name.get(held.pile)?.quality.status == held.status }
  claim every name: Text {
    every batch: Batch { kg_listed(result, name, batch) == @kg_at(name, batch) }
  }

  claim every batch: Batch { waste_listed(result, batch) == @waste_kg_of(batch) }
  claim every day: Int { waste_listed_before(result, day) == @waste_kg_before(day) }

  var holdings = List<Holding>()
  for name, pile in @by_name {
    invariant every other: Text {
      every batch: Batch {
        kg_listed(holdings, other, batch) == if _rest.has(other) { 0 } else { @kg_at(other, batch) }
      }
    }

    holdings.append(pile.holdings(name))
  }

  holdings.sort_by(held => (held.batch.number, held.pile[..]))
  holdings
}

fn Pile.holdings(self, name: Str) -> List<Holding> {
  claim every held in result { held.pile == name and held.status == @quality.status }
  claim every other: Text {
    every batch: Batch {
      kg_listed(result, other, batch) == if other == name { @stock.kg_of(batch) } else { 0 }
    }
  }

  claim every batch: Batch { waste_listed(result, batch) == @waste_kg_of(batch) }
  claim every day: Int { waste_listed_before(result, day) == @waste_kg_before(day) }

  @stock.lots()
    .map(lot => Holding { batch: lot.batch, pile: name, status: @quality.status, kg: lot.kg })
}

// How much of a batch lies in one pile.
pub spec fn Piles.kg_at(self, name: Str, batch: Batch) -> Int {
  if @by_name.get(name) is some(pile) { pile.stock.kg_of(batch) } else { 0 }
}

pub spec fn Piles.waste_kg_in(self, name: Str) -> Int {
  if @is_product(name) { 0 } else { @kg_in(name) }
}

// How much of one pile arrived before a day, whether it's waste or not.
pub spec fn Piles.kg_before(self, name: Str, day: Int) -> Int {
  if @by_name.get(name) is some(pile) { pile.stock.kg_before(day) } else { 0 }
}

pub spec fn kg_listed(holdings: [Holding], name: Str, batch: Batch) -> Int {
  holdings.sum(held => if held.pile == name and held.batch == batch { held.kg } else { 0 })
}

pub spec fn waste_listed(holdings: [Holding], batch: Batch) -> Int {
  holdings.sum(held => if held.batch == batch and held.status != :product { held.kg } else { 0 })
}

pub spec fn waste_listed_before(holdings: [Holding], day: Int) -> Int {
  holdings.sum(held => if held.batch.arrived.day_number() < day and held.status != :product {
    held.kg
  } else {
    0
  })
}

// Bare ground ranks above any pile, since it takes nothing from what's tipped on it.
pub spec fn bare_ground() -> Int { grade(:product) + 1 }

pub spec fn Piles.grade_of(self, name: Str) -> Int {
  if @by_name.get(name) is some(pile) { grade(pile.quality.status) } else { bare_ground() }
}

// Whether everything in the pile was there to be sampled.
pub spec fn Piles.is_covered(self, name: Str, sample: Str) -> Bool {
  @by_name.get(name) is some(pile) and pile.quality.covered_by.has(sample)
}

// Whether anything in the pile was there to be sampled.
pub spec fn Piles.is_touched(self, name: Str, sample: Str) -> Bool {
  @by_name.get(name) is some(pile) and pile.quality.touched_by.has(sample)
}

pub spec fn Piles.grade_after_result(self, name: Str, sample: Str, verdict: Verdict) -> Int {
  match verdict {
    :passed if @is_covered(name, sample) => grade(:product)
    :failed if @is_touched(name, sample) => min(@grade_of(name), grade(:failed))
    else => @grade_of(name)
  }
}

// Whether the waste is what it was, plus `added` and any product that lay in the pile that took it.
pub spec fn Piles.has_gained_waste(self, was: Piles, name: Str, added: Stock) -> Bool {
  is_spoiled = was.is_product(name)
  @total_waste_kg()
      == was.total_waste_kg() + added.kg + (if is_spoiled { was.kg_in(name) } else { 0 })
    and every day: Int {
      @waste_kg_before(day)
        == was.waste_kg_before(day)
          + added.kg_before(day)
          + if is_spoiled { was.kg_before(name, day) } else { 0 }
    }
}

// Takes `kg` out of a pile. What's known about the pile goes with it.
pub fn Piles.draw(edit self, name: Str, kg: Weight) -> Pile {
  require kg <= @kg_in(name)
  claim result.stock.kg == kg
  claim @total_kg() == (old self).total_kg() - kg
  claim @kg_in(name) == (old self).kg_in(name) - kg
  claim every batch: Batch {
    @kg_of(batch) + result.stock.kg_of(batch) == (old self).kg_of(batch)
  }

  claim every other: Text {
    other == name or identical(@by_name.get(other), (old @by_name).get(other))
  }

  claim every batch: Batch {
    @waste_kg_of(batch) + result.waste_kg_of(batch) == (old self).waste_kg_of(batch)
  }

  claim (old @by_name).get(name) is some(whole) and identical(result.quality, whole.quality)
  claim if @by_name.get(name) is some(left) { identical(left.quality, result.quality) }

  claim every batch: Batch {
    @kg_at(name, batch) + result.stock.kg_of(batch) == (old self).kg_at(name, batch)
  }

  claim if @by_name.get(name) is some(left) { result.stock.is_no_newer_than(left.stock) }
  claim every day: Int {
    result.stock.kg_before(day) == min(kg, (old self).kg_before(name, day))
      and @kg_before(name, day) + result.stock.kg_before(day) == (old self).kg_before(name, day)
  }

  var pile = @by_name.swap_remove(name) else panic("a pile that has weight exists")
  if kg == pile.stock.kg { return pile }

  drawn = Pile { stock: pile.stock.draw(kg), quality: pile.quality }
  @by_name[name] = pile
  drawn
}

// Takes `kg` of one batch out of a pile. What's known about the rest stays as it was.
pub fn Piles.remove(edit self, name: Str, batch: Batch, kg: Weight) {
  proved require kg <= @kg_at(name, batch)
  claim @total_kg() == (old self).total_kg() - kg
  claim @kg_in(name) == (old self).kg_in(name) - kg
  claim every other: Batch { @kg_of(other) <= (old self).kg_of(other) }
  claim every other: Batch {
    @kg_at(name, other) == (old self).kg_at(name, other) - if other == batch { kg } else { 0 }
  }

  claim every other: Text {
    other == name or identical(@by_name.get(other), (old @by_name).get(other))
  }

  claim if @by_name.get(name) is some(left) {
    (old @by_name).get(name) is some(whole) and identical(left.quality, whole.quality)
  }

  claim every day: Int {
    @kg_before(name, day) == (old self).kg_before(name, day) - batch.kg_if_before(day, kg)
  }

  var pile = @by_name.swap_remove(name) else panic("a pile that has weight exists")
  pile.stock.remove(batch, kg)
  if pile.stock.kg > 0 { @by_name[name] = pile }
}

// Tips material on a pile, or starts a pile with it.
pub fn Piles.tip(edit self, name: Str, take added: Pile) {
  require added.stock.kg > 0
  claim @total_kg() == (old self).total_kg() + old added.stock.kg
  claim @kg_in(name) == (old self).kg_in(name) + old added.stock.kg
  claim every batch: Batch {
    @kg_of(batch) == (old self).kg_of(batch) + (old added).stock.kg_of(batch)
  }

  claim every other: Text {
    other == name or identical(@by_name.get(other), (old @by_name).get(other))
  }

  claim every batch: Batch {
    @waste_kg_of(batch) >= (old self).waste_kg_of(batch) + (old added).waste_kg_of(batch)
  }

  claim every batch: Batch {
    @kg_at(name, batch) == (old self).kg_at(name, batch) + (old added).stock.kg_of(batch)
  }

  claim every day: Int {
    @kg_before(name, day) == (old self).kg_before(name, day) + (old added).stock.kg_before(day)
  }

  claim if old added.quality.status != :product {
    @has_gained_waste(old self, name, old added.stock)
  }

  claim @grade_of(name) == min((old self).grade_of(name), grade(old added.quality.status))

  spec is_new = (old self).kg_in(name) == 0
  claim @is_product(name)
    == (old added.quality.status == :product and (is_new or (old self).is_product(name)))
  claim every sample: Text {
    @is_covered(name, sample)
      == ((old added).quality.covered_by.has(sample)
        and (is_new or (old self).is_covered(name, sample)))
  }

  claim every sample: Text {
    @is_touched(name, sample)
      == ((old added).quality.touched_by.has(sample) or (old self).is_touched(name, sample))
  }

  if edit @by_name.get(name) is some(pile) {
    pile.quality.mix(added.quality)
    pile.stock.absorb(added.stock)
  } else {
    @by_name[name] = added
  }
}

pub fn Piles.take_sample(edit self, name: Str, sample: Str) {
  require @by_name.get(name) is some(sampled) and sampled.quality.status != :rubble

  edit pile = @by_name.get(name) else panic("the pile was required to exist")
  pile.quality.take_sample(sample)
}

// The sampled material may be in any pile by now.
pub fn Piles.apply_result(edit self, sample: Str, verdict: Verdict) {
  claim every name: Text { @kg_in(name) == (old self).kg_in(name) }
  claim every batch: Batch { @kg_of(batch) == (old self).kg_of(batch) }
  claim every name: Text {
    every batch: Batch { @kg_at(name, batch) == (old self).kg_at(name, batch) }
  }

  claim every name: Text {
    every day: Int { @kg_before(name, day) == (old self).kg_before(name, day) }
  }

  claim every name: Text {
    @grade_of(name) == (old self).grade_after_result(name, sample, verdict)
  }

  claim every name: Text {
    @is_product(name) == match verdict {
      :passed => (old self).is_product(name) or (old self).is_covered(name, sample)
      :failed => (old self).is_product(name) and not (old self).is_touched(name, sample)
    }
  }

  claim every name: Text {
    spec has_failed = verdict == :failed and (old self).is_touched(name, sample)
    every other: Text {
      @is_covered(name, other)
        == (other != sample and not has_failed and (old self).is_covered(name, other))
    }
  }

  claim every name: Text {
    every other: Text {
      @is_touched(name, other) == (other != sample and (old self).is_touched(name, other))
    }
  }

  claim if verdict == :failed {
    every batch: Batch { @waste_kg_of(batch) >= (old self).waste_kg_of(batch) }
  }

  for _, edit pile in @by_name { pile.quality.apply_result(sample, verdict) }
}
