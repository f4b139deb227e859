fn date(text: Str) -> Date { Date.parse(text) else panic("it's a date") }

test "waste goes overdue a day's loads at a time, wherever they've been moved" {
  var gauge = Gauge.new(Permit { max_waste_kg: 0, max_days: 10 })
  gauge.advance_to(date("2027-01-04"))
  gauge.record(:load("T1", "intake", 600))
  gauge.advance_to(date("2027-01-06"))
  gauge.record(:load("T2", "intake", 300))
  gauge.record(:crush("intake", "type1", 200))

  for (day, overdue_kg) in [(14, 0), (15, 600), (16, 600), (17, 900)] {
    gauge.advance_to(date("2027-01-{day}"))
    expect (gauge.waste_kg(), gauge.overdue_kg()) == (900, overdue_kg)
  }
}

test "the shortest and longest permits work at both ends of the calendar" {
  (max_days, overdue_kg) = each((0, 3), (3_652_423, 1), (3_652_424, 0), (Int.max_value(), 0))
  var gauge = Gauge.new(Permit { max_waste_kg: 0, max_days })
  gauge.record(:load("T1", "a", 1))
  gauge.advance_to(date("0000-01-02"))
  gauge.record(:load("T2", "a", 2))
  gauge.advance_to(date("9999-12-31"))
  gauge.record(:load("T3", "a", 4))
  expect (gauge.waste_kg(), gauge.overdue_kg()) == (7, overdue_kg)
}

test "a move of more than a pile could hold is refused" {
  var gauge = Gauge.new(Permit { max_waste_kg: 0, max_days: 0 })
  gauge.record(:load("T1", "a", Int.max_value() - 1))
  gauge.record(:load("T2", "b", 1))
  gauge.advance_to(date("2027-01-04"))
  expect gauge.record(:move("b", "a", Int.max_value())) fails :not_enough("b", 1)
  expect gauge.record(:dispose_ticket("c", Int.max_value(), "T1")) fails :not_enough_of_ticket(
    _,
    _,
    0,
  )
  expect gauge.overdue_kg() == Int.max_value()
}
