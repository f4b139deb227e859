// What a pile is made of: how much of each batch it holds, oldest first.
import sorted { SortedMap }
import time { Date }

pub type Kg = Int where it >= 0

// The weight of something that's there, such as a load.
pub type Weight = Int where it >= 1

// One load that came through the gate. Its storage clock runs from `arrived`, wherever it goes.
// Batches are ordered by these fields, so `number` keeps a day's loads in the order they came.
pub data Batch { arrived: Date, number: Size, ticket: Text }

pub Batch is Ordered

pub spec fn Batch.kg_if_before(self, day: Int, kg: Int) -> Int {
  if @arrived.day_number() < day { kg } else { 0 }
}

// The part of a batch that lies in one pile.
pub data Lot { batch: Batch, kg: Weight }

pub type Stock { weights: SortedMap<Batch, Weight>, pub readonly kg: Kg }
  claim @weights.is_valid()
  claim @kg == @weights.entries().sum(entry => entry.value)

pub spec fn Stock.kg_of(self, batch: Batch) -> Int {
  claim result >= 0

  @weights.entries().sum(entry => if entry.key == batch { entry.value } else { 0 })
}

// The weight that arrived before a day, which is given by its day number.
pub spec fn Stock.kg_before(self, day: Int) -> Int {
  claim 0 <= result <= @kg

  @weights.entries()
    .sum(entry => if entry.key.arrived.day_number() < day { entry.value } else { 0 })
}

pub spec fn Stock.oldest(self) -> Batch? { @weights.entries().first()?.key }

pub spec fn Stock.is_no_newer_than(self, other: Stock) -> Bool {
  every mine: Batch {
    every theirs: Batch {
      if @kg_of(mine) > 0 and other.kg_of(theirs) > 0 { mine <= theirs }
    }
  }
}

pub fn Stock.empty() -> Stock {
  claim result.kg == 0
  claim every batch: Batch { result.kg_of(batch) == 0 }
  claim every day: Int { result.kg_before(day) == 0 }

  Stock { weights: SortedMap.new(), kg: 0 }
}

pub fn Stock.kg_held(self, batch: Batch) -> Int {
  claim result == @kg_of(batch)

  @weights.get(batch) else 0
}

// The weight that arrived on or after `start`, and before `end`.
internal fn Stock.kg_between(self, start: Date, end: Date) -> Int {
  proved require start <= end
  claim result == @kg_before(end.day_number()) - @kg_before(start.day_number())

  later = @weights.iter().at_least(ahead_of(start))
  between = later.less_than(ahead_of(end))

  spec all = @weights.entries()
  spec first = all.size - later.entries().size
  spec stop = first + between.entries().size
  proof @weights.is_ascending_when_valid()
  prove 0 <= first <= stop <= all.size
  prove identical(later.entries(), all[first..])
  prove identical(between.entries(), all[first..stop])
  prove every i in 0..all.size { (i < stop) == (all[i].key.arrived < end) }
  proof @weighs_first_batches(first, start)
  proof @weighs_first_batches(stop, end)

  var total = 0
  for entry in between { total += entry.value }
  prove total == between.entries().sum(entry => entry.value)
  total
}

proof fn Stock.weighs_first_batches(self, count: Int, day: Date) {
  spec all = @weights.entries()

  require 0 <= count <= all.size
  require every i in 0..all.size { (i < count) == (all[i].key.arrived < day) }

  claim @kg_before(day.day_number()) == all[..count].sum(entry => entry.value)
}

// The day on which its oldest batch arrived.
internal fn Stock.first_arrival(self) -> Date? {
  claim every day: Int {
    (@kg_before(day) > 0) == (result is some(first) and first.day_number() < day)
  }

  @weights.first()?.key.arrived
}

// The first day, from `start` on, on which any of it arrived.
internal fn Stock.next_arrival(self, start: Date) -> Date? {
  claim if result is some(next) { next >= start }
  claim every day: Int {
    if day >= start.day_number()
        and (result is none or result is some(next) and day <= next.day_number()) {
      @kg_before(day) == @kg_before(start.day_number())
    }
  }

  var later = @weights.iter().at_least(ahead_of(start))
  later.next()?.key.arrived
}

// No batch of that day comes before this one.
fn ahead_of(day: Date) -> Batch { Batch { arrived: day, number: 0, ticket: "" } }

pub fn Stock.add(edit self, take batch: Batch, kg: Weight) {
  claim @kg == old @kg + kg
  claim every other: Batch {
    @kg_of(other) == (old self).kg_of(other) + if other == old batch { kg } else { 0 }
  }

  claim every day: Int {
    @kg_before(day) == (old self).kg_before(day) + (old batch).kg_if_before(day, kg)
  }

  held: Int = @weights.get(batch) else 0
  _ = @weights.put(batch, held + kg)
  @kg += kg
}

// Takes out `kg` of one batch, however new it is.
pub fn Stock.remove(edit self, batch: Batch, kg: Weight) {
  proved require kg <= @kg_of(batch)
  claim @kg == old @kg - kg
  claim every other: Batch {
    @kg_of(other) == (old self).kg_of(other) - if other == batch { kg } else { 0 }
  }

  claim every day: Int {
    @kg_before(day) == (old self).kg_before(day) - batch.kg_if_before(day, kg)
  }

  held = @weights.remove(batch) else panic("a batch that has weight is there")
  @kg -= held
  if held > kg { @add(batch, held - kg) }
}

// Takes out `kg`, oldest batches first.
pub fn Stock.draw(edit self, kg: Weight) -> Stock {
  require kg <= @kg
  claim result.kg == kg and @kg == old @kg - kg
  claim every batch: Batch {
    @kg_of(batch) + result.kg_of(batch) == (old self).kg_of(batch)
  }

  claim result.is_no_newer_than(self)
  claim every day: Int {
    result.kg_before(day) == min(kg, (old self).kg_before(day))
      and @kg_before(day) + result.kg_before(day) == (old self).kg_before(day)
  }

  var drawn = Stock.empty()
  while drawn.kg < kg {
    lot = @pop_oldest()
    wanted = kg - drawn.kg
    if lot.kg > wanted { @add(lot.batch, lot.kg - wanted) }
    drawn.add(lot.batch, min(lot.kg, wanted))
  }

  drawn
}

pub fn Stock.absorb(edit self, take other: Stock) {
  claim @kg == old @kg + old other.kg
  claim every batch: Batch {
    @kg_of(batch) == (old self).kg_of(batch) + (old other).kg_of(batch)
  }

  claim every day: Int {
    @kg_before(day) == (old self).kg_before(day) + (old other).kg_before(day)
  }

  while other.kg > 0 {
    invariant every day: Int {
      @kg_before(day) + other.kg_before(day)
        == (old self).kg_before(day) + (old other).kg_before(day)
    }

    lot = other.pop_oldest()
    @add(lot.batch, lot.kg)
  }
}

fn Stock.pop_oldest(edit self) -> Lot {
  require @kg > 0
  claim @kg == old @kg - result.kg
  claim every batch: Batch {
    @kg_of(batch) == (old self).kg_of(batch) - if batch == result.batch { result.kg } else { 0 }
  }

  claim every batch: Batch {
    if (old self).kg_of(batch) > 0 { result.batch <= batch }
  }

  claim every day: Int {
    @kg_before(day) == (old self).kg_before(day) - result.batch.kg_if_before(day, result.kg)
  }

  claim every day: Int {
    if result.batch.arrived.day_number() >= day { (old self).kg_before(day) == 0 }
  }

  oldest = @weights.pop_first() else panic("stock that has weight has a batch")
  @kg -= oldest.value
  Lot { batch: oldest.key, kg: oldest.value }
}

// Lists the batches, oldest first.
pub fn Stock.lots(self) -> List<Lot> {
  claim result.first()?.batch == @oldest()
  claim every i in 0..result.size {
    every j in 0..i { result[j].batch < result[i].batch }
  }

  claim every batch: Batch {
    result.sum(lot => if lot.batch == batch { lot.kg } else { 0 }) == @kg_of(batch)
  }

  claim every day: Int {
    result.sum(lot => if lot.batch.arrived.day_number() < day { lot.kg } else { 0 })
      == @kg_before(day)
  }

  proof @weights.is_ascending_when_valid()
  var lots = List<Lot>()
  for entry in @weights.iter() { lots.push(Lot { batch: entry.key, kg: entry.value }) }
  prove lots.size == @weights.entries().size
  prove every i in 0..lots.size { lots[i].batch == @weights.entries()[i].key }
  lots
}
