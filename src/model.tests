// Compares the yard with a slow model that follows every kilogram by itself.
import random
import time { Date }
import ./quality { Verdict }
import ./yard { Event, Permit, Yard }

const max_waste_kg = 12
const max_days = 3
const pile_names: [Str; 3] = ["a", "b", "c"]

data Kilo {
  load: Int,
  arrived: Int,
  pile: Text,
  is_crushed: Bool = false,
  has_passed: Bool = false,
  has_failed: Bool = false,
  can_pass_by: List<Text> = [],
  can_fail_by: List<Text> = [],
}

// `kilos` is in order of arrival.
type Model { kilos: List<Kilo> = [], day: Int = 0, loads: Int = 0, at_lab: List<Text> = [] }

fn Model.kilos_in(self, pile: Str) -> List<Kilo> { @kilos.filter(kilo => kilo.pile == pile) }

// Returns whether the event can happen.
fn Model.apply(edit self, event: Event) -> Bool {
  match event {
    :load(_, pile, kg) => {
      @loads += 1
      @kilos.grow_by(kg, Kilo { load: @loads, arrived: @day, pile })
    }
    :crush(source, target, kg) => {
      if not @shift(source, "crusher", kg) { return false }
      for edit kilo in @kilos {
        if kilo.pile != "crusher" { continue }
        kilo = Kilo {
          ..kilo,
          pile: target,
          is_crushed: true,
          has_passed: false,
          has_failed: false,
          can_pass_by: [],
        }
      }
    }
    :move(source, target, kg) => if not @shift(source, target, kg) { return false }
    :sample(sample, pile) => {
      if not @kilos_in(pile).any(kilo => kilo.is_crushed) { return false }
      @at_lab.push(sample)
      for edit kilo in @kilos {
        if kilo.pile != pile { continue }
        kilo.can_pass_by.push(sample)
        kilo.can_fail_by.push(sample)
      }
    }
    :lab_result(sample, verdict) => {
      if not @at_lab.has(sample) { return false }
      @at_lab.retain(other => other != sample)
      for edit kilo in @kilos {
        if verdict == :passed and kilo.can_pass_by.has(sample) {
          kilo = Kilo { ..kilo, has_passed: true, has_failed: false }
        } else if verdict == :failed and kilo.can_fail_by.has(sample) {
          kilo = Kilo { ..kilo, has_passed: false, has_failed: true, can_pass_by: [] }
        }
      }
    }
    :sell(pile, kg) => if @status(pile) != "product" or not @shift(pile, "gone", kg) {
      return false
    }
    :dispose(pile, kg) => if not @shift(pile, "gone", kg) { return false }
  }

  @kilos.retain(kilo => kilo.pile != "gone")
  @stir()
  true
}

fn Model.shift(edit self, source: Str, target: Str, kg: Int) -> Bool {
  if @kilos_in(source).size < kg { return false }
  var left = kg
  for edit kilo in @kilos {
    if left == 0 or kilo.pile != source { continue }
    kilo.pile = target
    left -= 1
  }

  true
}

// Each kilogram is only as good as the worst that it lies with.
fn Model.stir(edit self) {
  for name in pile_names {
    pile = @kilos_in(name)
    for edit kilo in @kilos {
      if kilo.pile != name { continue }
      kilo.is_crushed = pile.all(other => other.is_crushed)
      kilo.has_passed = pile.all(other => other.has_passed)
      kilo.has_failed = pile.any(other => other.has_failed)
      kilo.can_pass_by = @at_lab.filter(sample => pile.all(other => other.can_pass_by.has(sample)))
      kilo.can_fail_by = @at_lab.filter(sample => pile.any(other => other.can_fail_by.has(sample)))
    }
  }
}

fn Model.status(self, pile: Str) -> Text {
  kilo = @kilos.first_where(each => each.pile == pile) else return "empty"
  if not kilo.is_crushed { return "rubble" }
  if kilo.has_passed { "product" } else if kilo.has_failed { "failed" } else { "untested" }
}

fn Model.expect_matches(self, books: Yard) {
  kilos = @kilos.sorted_by(kilo => (kilo.load, kilo.pile[..]))
  expect kilos.map(kilo => "T{kilo.load} {kilo.pile} {@status(kilo.pile)} {@day - kilo.arrived}")
    == books.piles.holdings().flat_map(
      held => List.filled(
        held.kg,
        "{held.batch.ticket} {held.pile} {held.status.name} {books.days_held(held.batch)}",
      )
    )

  waste = kilos.filter(kilo => not kilo.has_passed)
  expect books.gate_room() == max(max_waste_kg - waste.size, 0)
  expect books.gate_room("a")
    == max(max_waste_kg - kilos.count(kilo => kilo.pile == "a" or not kilo.has_passed), 0)
  expect books.overdue().sum(held => held.kg) == waste.count(kilo => @day - kilo.arrived > max_days)
  expect books.for_sale()
    == pile_names.filter(name => @status(name) == "product").map(name => "{name}")
  expect books.needs_sampling()
    == pile_names
      .filter(name => @status(name) == "untested" and @kilos_in(name)[0].can_pass_by.is_empty())
      .map(name => "{name}")
}

// Favors whole piles and recent samples, so that piles often empty and pass.
fn Model.random_event(self, edit rng: random.Rng, step: Int) -> Event {
  source = pile_names[rng.below(3)]
  target = pile_names[rng.below(3)]
  kg = if rng.below(2) == 0 { max(@kilos_in(source).size, 1) } else { 1 + rng.below(4) }
  match rng.below(12) {
    0 => :load("T{@loads + 1}", target, 1 + rng.below(8))
    1 | 2 => :crush(source, target, kg)
    3 | 4 => :move(source, target, kg)
    5..=7 => :sample("S{step}", source)
    8 | 9 => :lab_result(
      rng.choice(@at_lab.last_items(3)) else "S0",
      if rng.below(4) == 0 { Verdict.failed } else { Verdict.passed },
    )
    10 => :sell(source, kg)
    else => :dispose(source, min(kg, 2))
  }
}

test "the yard agrees with the model after every event" {
  var rng = random.new(each(0..100))
  var books = Yard.new(Permit { max_waste_kg, max_days }), model = Model {}
  for step in 0..150 {
    if rng.below(5) == 0 { model.day += 1 }
    date = Date { year: 2028, month: 2, day: 20 }.plus_days(model.day) else panic("it's in 2028")
    event = model.random_event(edit rng, step)

    var was_recorded = true
    books.record(date, event) catch _ { was_recorded = false }
    expect was_recorded == model.apply(event)
    books.advance_to(date)
    model.expect_matches(books)
  }
}
