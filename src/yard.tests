fn january(day: time.Day) -> Date { Date { year: 2027, month: 1, day } }

// Describes a pile as its status, and then each batch's ticket, day of arrival and weight.
fn Yard.describe(self, name: Str) -> Text {
  pile = @piles.by_name.get(name) else return "nothing"
  lots = pile.stock.lots().map(lot => "{lot.batch.ticket}@{lot.batch.arrived.day}={lot.kg}")
  "{pile.quality.status.name} {lots.join(" ")}"
}

fn yard_with_rubble() -> Yard {
  var yard = Yard.new()
  yard.record(january(4), :load("T1", "intake", 600))
  yard.record(january(5), :load("T2", "intake", 400))
  yard
}

test "crushed and moved material keeps its date of arrival" {
  var yard = yard_with_rubble()
  yard.record(january(10), :crush("intake", "fines", 700))
  yard.record(january(20), :move("fines", "bay", 650))
  expect yard.describe("intake") == "rubble T2@5=300"
  expect yard.describe("fines") == "untested T2@5=50"
  expect yard.describe("bay") == "untested T1@4=600 T2@5=50"
}

test "a pile that's crushed where it lies is rubble until all of it goes through in one run" {
  var yard = yard_with_rubble()
  yard.record(january(6), :crush("intake", "intake", 999))
  expect yard.describe("intake") == "rubble T1@4=600 T2@5=400"
  yard.record(january(6), :crush("intake", "intake", 1000))
  expect yard.describe("intake") == "untested T1@4=600 T2@5=400"
}

test "a pile that has been emptied starts afresh" {
  var yard = yard_with_rubble()
  yard.record(january(6), :crush("intake", "fines", 100))
  yard.record(january(6), :dispose("intake", 900))
  expect yard.describe("intake") == "nothing"
  yard.record(january(6), :move("fines", "intake", 100))
  expect yard.describe("intake") == "untested T1@4=100"
  expect (yard.delivered_kg, yard.disposed_kg) == (1000, 900)
}

test "what can't have happened is refused" {
  var yard = yard_with_rubble()
  expect yard.record(january(4), :dispose("intake", 1)) fails :out_of_order(_)
  expect yard.record(january(6), :load("T1", "bay", 1)) fails :ticket_reused("T1")
  expect yard.record(january(6), :load("T3", "bay", Int.max_value())) fails :total_too_large
  expect yard.record(january(6), :move("bay", "intake", 1)) fails :no_such_pile("bay")
  expect yard.record(january(6), :crush("intake", "bay", 1001)) fails :not_enough("intake", 1000)
  expect yard == yard_with_rubble()
}
