import ./helpers { january }

// Describes a pile as its status, and then each batch's ticket, day of arrival and weight.
fn Yard.describe(self, name: Str) -> Text {
  pile = @piles.by_name.get(name) else return "nothing"
  lots = pile.stock.lots().map(lot => "{lot.batch.ticket}@{lot.batch.arrived.day}={lot.kg}")
  "{pile.quality.status.name} {lots.join(" ")}"
}

fn yard_with_rubble() -> Yard {
  var yard = Yard.new(Permit { max_waste_kg: 1500, max_days: 10 })
  yard.record(january(4), :load("T1", "intake", 600))
  yard.record(january(5), :load("T2", "intake", 400))
  yard
}

test "crushed and moved material keeps its date of arrival" {
  var yard = yard_with_rubble()
  yard.record(january(10), :crush("intake", "fines", 700))
  yard.record(january(20), :move("fines", "bay", 650))
  expect yard.describe("intake") == "rubble T2@5=300"
  expect yard.describe("fines") == "untested T2@5=50"
  expect yard.describe("bay") == "untested T1@4=600 T2@5=50"
}

test "a pile that's crushed where it lies is rubble until all of it goes through in one run" {
  var yard = yard_with_rubble()
  yard.record(january(6), :crush("intake", "intake", 999))
  expect yard.describe("intake") == "rubble T1@4=600 T2@5=400"
  yard.record(january(6), :crush("intake", "intake", 1000))
  expect yard.describe("intake") == "untested T1@4=600 T2@5=400"
}

test "a pile that has been emptied starts afresh" {
  var yard = yard_with_rubble()
  yard.record(january(6), :crush("intake", "fines", 100))
  yard.record(january(6), :dispose("intake", 900))
  expect yard.describe("intake") == "nothing"
  yard.record(january(6), :move("fines", "intake", 100))
  expect yard.describe("intake") == "untested T1@4=100"
  expect (yard.delivered_kg, yard.disposed_kg) == (1000, 900)
}

test "what can't have happened is refused" {
  var yard = yard_with_rubble()
  expect yard.record(january(4), :dispose("intake", 1)) fails :out_of_order(_)
  expect yard.record(january(6), :load("T1", "bay", 1)) fails :ticket_reused("T1")
  expect yard.record(january(6), :load("T3", "bay", Int.max_value())) fails :total_too_large
  expect yard.record(january(6), :move("bay", "intake", 1)) fails :no_such_pile("bay")
  expect yard.record(january(6), :crush("intake", "bay", 1001)) fails :not_enough("intake", 1000)
  expect yard == yard_with_rubble()
}

// Has 400 kg of rubble in intake, and 600 kg of product in type1.
fn yard_with_product() -> Yard {
  var yard = yard_with_rubble()
  yard.record(january(6), :crush("intake", "type1", 600))
  yard.record(january(6), :sample("S1", "type1"))
  yard.record(january(7), :lab_result("S1", :passed))
  yard
}

test "adding untested material to a passed pile blocks sales until it passes again" {
  var yard = yard_with_product()
  yard.record(january(8), :sell("type1", 100))
  yard.record(january(8), :crush("intake", "type1", 1))
  expect yard.record(january(8), :sell("type1", 100)) fails :still_waste("type1")
  yard.record(january(8), :sample("S2", "type1"))
  expect yard.record(january(8), :sell("type1", 100)) fails :still_waste("type1")
  yard.record(january(9), :lab_result("S2", :passed))
  yard.record(january(9), :sell("type1", 100))
  expect yard.describe("type1") == "product T1@4=400 T2@5=1"
  expect yard.sold_kg == 200
}

test "a crushed load starts an untested pile, and leaves a pile of waste with the status it had" {
  var yard = yard_with_rubble()
  yard.record(january(6), :crush("intake", "fines", 100))
  yard.record(january(6), :crush("intake", "type1", 200))
  yard.record(january(6), :sample("S1", "fines"))
  yard.record(january(7), :lab_result("S1", :failed))

  (pile, expected) = each(
    ("bay", "untested T3@8=50"),
    ("type1", "untested T1@4=200 T3@8=50"),
    ("fines", "failed T1@4=100 T3@8=50"),
    ("intake", "rubble T1@4=300 T2@5=400 T3@8=50"),
  )

  yard.record(january(8), :load_crushed("T3", pile, 50))
  expect yard.describe(pile) == expected
  if pile == "intake" {
    expect yard.record(january(8), :sample("S2", pile)) fails :not_crushed("intake")
  } else {
    expect yard.record(january(8), :sample("S2", pile)) succeeds
  }
}

test "a crushed load takes a passed pile off sale until it passes again, with no crushing" {
  var yard = yard_with_product()
  yard.record(january(8), :load_crushed("T3", "type1", 1))
  expect yard.record(january(8), :sell("type1", 1)) fails :still_waste("type1")
  expect yard.needs_sampling() == ["type1"]
  yard.record(january(8), :sample("S2", "type1"))
  yard.record(january(9), :lab_result("S2", :passed))
  expect yard.describe("type1") == "product T1@4=600 T3@8=1"
}

test "a sample from before a crushed load can fail its pile, but can't pass it" {
  var yard = yard_with_rubble()
  yard.record(january(6), :crush("intake", "type1", 600))
  yard.record(january(6), :sample("S1", "type1"))
  yard.record(january(7), :load_crushed("T3", "type1", 1))
  expect yard.needs_sampling() == ["type1"]

  (verdict, status) = each((Verdict.passed, "untested"), (Verdict.failed, "failed"))
  yard.record(january(8), :lab_result("S1", verdict))
  expect yard.describe("type1") == "{status} T1@4=600 T3@7=1"
}

test "taking a bad load off a passed pile doesn't restore the pass, or lose its sample" {
  var yard = yard_with_product()
  yard.record(january(8), :sample("S2", "type1"))
  yard.record(january(8), :move("intake", "type1", 100))
  yard.record(january(8), :dispose_ticket("type1", 100, "T2"))
  expect yard.describe("type1") == "rubble T1@4=600"
  expect yard.describe("intake") == "rubble T2@5=300"

  yard.record(january(8), :crush("type1", "type1", 600))
  yard.record(january(9), :lab_result("S2", :failed))
  expect yard.describe("type1") == "failed T1@4=600"
}

test "a pass follows the sampled material, but not into a pile that has anything else" {
  var yard = yard_with_rubble()
  yard.record(january(6), :crush("intake", "a", 600))
  yard.record(january(6), :crush("intake", "mixed", 400))
  yard.record(january(6), :sample("S1", "a"))
  yard.record(january(7), :move("a", "b", 100))
  yard.record(january(7), :move("a", "mixed", 100))
  yard.record(january(8), :lab_result("S1", :passed))
  expect ["a", "b", "mixed"].filter(name => yard.piles.is_product(name)) == ["a", "b"]
}

test "a fail reaches product that was moved while the sample was at the lab" {
  var yard = yard_with_product()
  yard.record(january(8), :move("type1", "before", 100))
  yard.record(january(8), :sample("S2", "type1"))
  yard.record(january(8), :move("type1", "after", 500))
  yard.record(january(9), :lab_result("S2", :failed))
  expect yard.describe("before") == "product T1@4=100"
  expect yard.describe("after") == "failed T1@4=500"
}

test "a result doesn't apply to a new pile in the same place" {
  var yard = yard_with_product()
  yard.record(january(8), :sample("S2", "type1"))
  yard.record(january(8), :sell("type1", 600))
  yard.record(january(8), :crush("intake", "type1", 400))
  yard.record(january(9), :lab_result("S2", each(Verdict.all)))
  expect yard.describe("type1") == "untested T2@5=400"
}

test "a sample is taken once, of crushed material, and has one result" {
  var yard = yard_with_product()
  expect yard.record(january(8), :sample("S2", "intake")) fails :not_crushed("intake")
  expect yard.record(january(8), :sample("S2", "bay")) fails :no_such_pile("bay")
  expect yard.record(january(8), :sample("S1", "type1")) fails :sample_reused("S1")
  expect yard.record(january(8), :lab_result("S2", :passed)) fails :no_such_sample("S2")
  expect yard.record(january(8), :lab_result("S1", :failed)) fails :result_repeated("S1")
}

test "the gate takes loads up to the limit, to the kilogram" {
  yard = yard_with_rubble()
  expect yard.gate_room() == 500
  expect yard.may_accept(500) and not yard.may_accept(501)
}

test "crushing makes no room at the gate, and passing does" {
  var yard = yard_with_rubble()
  yard.record(january(6), :crush("intake", "type1", 600))
  yard.record(january(6), :sample("S1", "type1"))
  expect yard.gate_room() == 500
  yard.record(january(7), :lab_result("S1", :passed))
  expect yard.gate_room() == 1100
}

test "a load that's tipped on product needs room for that product too" {
  yard = yard_with_product()
  expect yard.gate_room("intake") == 1100
  expect yard.gate_room("bare ground") == 1100
  expect yard.gate_room("type1") == 500
}

test "a load that broke the permit is still counted, and closes the gate" {
  var yard = yard_with_rubble()
  yard.record(january(6), :load("T3", "intake", 800))
  expect yard.piles.waste_kg() == 1800
  expect yard.gate_room() == 0
}

fn Yard.overdue_summary(self) -> List<Text> {
  @overdue().map(held => "{held.batch.ticket} {held.pile} {held.kg}")
}

test "waste is overdue the day after its limit, however recently it was crushed or moved" {
  var yard = yard_with_rubble()
  yard.record(january(14), :crush("intake", "fines", 700))
  yard.record(january(14), :move("fines", "bay", 100))
  expect yard.overdue() == []
  yard.advance_to(january(15))
  expect yard.overdue_summary() == ["T1 bay 100", "T1 fines 500"]
  expect yard.advance_to(january(14)) fails :out_of_order(_)
}

test "product is never overdue, but is timed from its delivery if it becomes waste again" {
  var yard = yard_with_product()
  yard.advance_to(Date { year: 9999, month: 12, day: 31 })
  expect yard.overdue_summary() == ["T2 intake 400"]
  yard.record(yard.today, :load("T3", "type1", 1))
  expect yard.overdue_summary() == ["T1 type1 600", "T2 intake 400"]
}

test "a crushed load counts toward both limits, and is timed from its own arrival" {
  var yard = yard_with_product()
  yard.record(january(8), :load_crushed("T3", "type1", 50))
  expect yard.gate_room() == 450
  yard.advance_to(january(18))
  expect yard.overdue_summary() == ["T1 type1 600", "T2 intake 400"]
  yard.advance_to(january(19))
  expect yard.overdue_summary() == ["T1 type1 600", "T2 intake 400", "T3 type1 50"]
}
