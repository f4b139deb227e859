// These tests import the library by its name, so they see only what another project would.
import rubble { BadLine, Breach, Peak, Permit, Split, Yard }
import time { Date }

const permit = Permit { max_waste_kg: 50_000, max_days: 90 }
const day = Date { year: 2027, month: 1, day: 4 }

test "another project can record events and ask about the yard" {
  var books = Yard.new(permit)
  books.record(day, :load("T1", "intake", 18_400))
  books.record(day, :crush("intake", "type1", 12_000))
  expect books.needs_sampling() == ["type1"]
  expect books.record(day, :sell("type1", 1)) fails :still_waste("type1")

  books.record(day, :sample("S1", "type1"))
  books.record(day, :lab_result("S1", :passed))
  expect books.for_sale() == ["type1"]
  expect (books.gate_room(), books.gate_room("type1")) == (43_600, 31_600)

  books.advance_to(Date { year: 2027, month: 4, day: 5 })
  expect books.overdue().map(held => "{held.pile} {held.kg} {books.days_held(held.batch)}")
    == ["intake 6400 91"]
  expect books.piles.holdings().map(held => held.status) == [:rubble, :product]
}

test "another project can declare piles, and send a load back" {
  var books = Yard.new(permit)
  expect books.may_tip_on("Intake") and not books.knows_pile("intake")
  books.record(day, :declare("intake"))
  expect books.knows_pile("intake")
  expect books.may_tip_on("intake") and not books.may_tip_on("Intake")
  expect books.record(day, :load("T1", "Intake", 600)) fails :not_declared("Intake")

  books.record(day, :load("T1", "intake", 600))
  books.record(day, :load("T2", "intake", 400))
  books.record(day, :dispose_ticket("intake", 400, "T2"))
  expect books.piles.holdings().map(held => "{held.batch.ticket} {held.kg}") == ["T1 600"]
}

test "another project can record a load that arrives crushed" {
  var books = Yard.new(permit)
  books.record(day, :load_crushed("T7", "type1", 18_400))
  expect books.needs_sampling() == ["type1"]

  replayed = rubble.replay("2027-01-04 load T7 type1 18400 crushed", permit)
  expect replayed.piles.holdings() == books.piles.holdings()
  expect (replayed.today, replayed.delivered_kg) == (day, 18_400)
}

test "another project is told that old product has no room, and can still record a load on it" {
  var books = Yard.new(permit)
  books.record(day, :load_crushed("T1", "type1", 18_400))
  books.record(day, :sample("S1", "type1"))
  books.record(day, :lab_result("S1", :passed))
  books.advance_to(Date { year: 2027, month: 4, day: 4 })
  expect books.gate_room("type1") == 31_600

  books.advance_to(Date { year: 2027, month: 4, day: 5 })
  expect (books.gate_room(), books.gate_room("type1")) == (50_000, 0)
  expect not books.may_accept(1, "type1")

  books.record(books.today, :load("T2", "type1", 1))
  expect books.overdue().map(held => held.kg) == [18_400]
}

test "another project can replay a log, and is told of a bad line" {
  log = "2027-01-04 load T1 a 600\n2027-01-06 load T2 a 300\n"
  expect rubble.replay(log, permit).delivered_kg == 900
  expect rubble.replay_until(log, permit, day).delivered_kg == 600
  expect rubble.replay("{log}2027-01-07 sell a 1", permit) fails BadLine {
    number: 3,
    problem: :refused(:still_waste("a")),
  }
}

test "another project can replay empty text" {
  log = each("", " \n")
  expect rubble.replay(log, permit).gate_room() == 50_000
  expect rubble.replay_until(log, permit, day).gate_room() == 50_000
  expect rubble.replay_period(log, permit, day, day).breaches == []
}

test "another project can account for a period" {
  log = "2027-01-03 load T1 a 50000\n2027-01-04 load T2 a 300\n2027-01-04 dispose a 500\n"
  span = rubble.replay_period(log, permit, day, day.with_day(31))
  expect span.most_waste == Peak { kg: 50_300, day }
  expect span.breaches
    == [Breach { kind: :over_limit, from: day, to: day, worst_kg: 300, began: :line(2) }]

  moved = span.movements
  expect moved.opening == Split { waste_kg: 50_000, product_kg: 0 }
  expect (moved.delivered_kg, moved.disposed.waste_kg) == (300, 500)
  expect moved.closing == Split { waste_kg: 49_800, product_kg: 0 }
  expect moved == rubble.replay_period(log, permit, day, day).movements
}
