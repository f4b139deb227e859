// What a pile is made of: how much of each batch it holds, oldest first.
import sorted { SortedMap }
import time { Date }

pub type Kg = Int where it >= 0

// The weight of something that's there, such as a load.
pub type Weight = Int where it >= 1

// One load that came through the gate. Its storage clock runs from `arrived`, wherever it goes.
// Batches are ordered by these fields, so `number` keeps a day's loads in the order they came.
pub data Batch { arrived: Date, number: Size, ticket: Text }

pub Batch is Ordered

// The part of a batch that lies in one pile.
pub data Lot { batch: Batch, kg: Weight }

pub type Stock { weights: SortedMap<Batch, Weight>, pub readonly kg: Kg }
  claim @weights.is_valid()
  claim @kg == @weights.entries().sum(entry => entry.value)

pub spec fn Stock.kg_of(self, batch: Batch) -> Int {
  claim result >= 0

  @weights.entries().sum(entry => if entry.key == batch { entry.value } else { 0 })
}

// The weight that arrived before a day, which is given by its day number.
pub spec fn Stock.kg_before(self, day: Int) -> Int {
  @weights.entries()
    .sum(entry => if entry.key.arrived.day_number() < day { entry.value } else { 0 })
}

pub spec fn Stock.oldest(self) -> Batch? { @weights.entries().first()?.key }

pub spec fn Stock.is_no_newer_than(self, other: Stock) -> Bool {
  every mine: Batch {
    every theirs: Batch {
      if @kg_of(mine) > 0 and other.kg_of(theirs) > 0 { mine <= theirs }
    }
  }
}

pub fn Stock.empty() -> Stock {
  claim result.kg == 0
  claim every batch: Batch { result.kg_of(batch) == 0 }

  Stock { weights: SortedMap.new(), kg: 0 }
}

pub fn Stock.kg_held(self, batch: Batch) -> Int {
  claim result == @kg_of(batch)

  @weights.get(batch) else 0
}

// The weight that arrived on or after `start`, and before `end`.
internal fn Stock.kg_between(self, start: Date, end: Date) -> Int {
  var total = 0
  for entry in @weights.iter().at_least(ahead_of(start)).less_than(ahead_of(end)) {
    total += entry.value
  }

  total
}

// The first day, from `start` on, on which any of it arrived.
internal fn Stock.next_arrival(self, start: Date) -> Date? {
  var later = @weights.iter().at_least(ahead_of(start))
  later.next()?.key.arrived
}

// No batch of that day comes before this one.
fn ahead_of(day: Date) -> Batch { Batch { arrived: day, number: 0, ticket: "" } }

pub fn Stock.add(edit self, take batch: Batch, kg: Weight) {
  claim @kg == old @kg + kg
  claim every other: Batch {
    @kg_of(other) == (old self).kg_of(other) + if other == old batch { kg } else { 0 }
  }

  held: Int = @weights.get(batch) else 0
  _ = @weights.put(batch, held + kg)
  @kg += kg
}

// Takes out `kg` of one batch, however new it is.
pub fn Stock.remove(edit self, batch: Batch, kg: Weight) {
  proved require kg <= @kg_of(batch)
  claim @kg == old @kg - kg
  claim every other: Batch {
    @kg_of(other) == (old self).kg_of(other) - if other == batch { kg } else { 0 }
  }

  held = @weights.remove(batch) else panic("a batch that has weight is there")
  @kg -= held
  if held > kg { @add(batch, held - kg) }
}

// Takes out `kg`, oldest batches first.
pub fn Stock.draw(edit self, kg: Weight) -> Stock {
  require kg <= @kg
  claim result.kg == kg and @kg == old @kg - kg
  claim every batch: Batch {
    @kg_of(batch) + result.kg_of(batch) == (old self).kg_of(batch)
  }

  claim result.is_no_newer_than(self)

  var drawn = Stock.empty()
  while drawn.kg < kg {
    lot = @pop_oldest()
    wanted = kg - drawn.kg
    if lot.kg > wanted { @add(lot.batch, lot.kg - wanted) }
    drawn.add(lot.batch, min(lot.kg, wanted))
  }

  drawn
}

pub fn Stock.absorb(edit self, take other: Stock) {
  claim @kg == old @kg + old other.kg
  claim every batch: Batch {
    @kg_of(batch) == (old self).kg_of(batch) + (old other).kg_of(batch)
  }

  while other.kg > 0 {
    lot = other.pop_oldest()
    @add(lot.batch, lot.kg)
  }
}

fn Stock.pop_oldest(edit self) -> Lot {
  require @kg > 0
  claim @kg == old @kg - result.kg
  claim every batch: Batch {
    @kg_of(batch) == (old self).kg_of(batch) - if batch == result.batch { result.kg } else { 0 }
  }

  claim every batch: Batch {
    if (old self).kg_of(batch) > 0 { result.batch <= batch }
  }

  oldest = @weights.pop_first() else panic("stock that has weight has a batch")
  @kg -= oldest.value
  Lot { batch: oldest.key, kg: oldest.value }
}

// Lists the batches, oldest first.
pub fn Stock.lots(self) -> List<Lot> {
  claim result.first()?.batch == @oldest()
  claim every i in 0..result.size {
    every j in 0..i { result[j].batch < result[i].batch }
  }

  claim every batch: Batch {
    result.sum(lot => if lot.batch == batch { lot.kg } else { 0 }) == @kg_of(batch)
  }

  claim every day: Int {
    result.sum(lot => if lot.batch.arrived.day_number() < day { lot.kg } else { 0 })
      == @kg_before(day)
  }

  proof @weights.is_ascending_when_valid()
  var lots = List<Lot>()
  for entry in @weights.iter() { lots.push(Lot { batch: entry.key, kg: entry.value }) }
  prove lots.size == @weights.entries().size
  prove every i in 0..lots.size { lots[i].batch == @weights.entries()[i].key }
  lots
}
