import ./helpers { january }
import ./logbook
import ./movements { Split }

const permit = Permit { max_waste_kg: 1000, max_days: 10 }

// Leaves 400 kg of waste in intake, and 300 kg and 200 kg of product in type1 and bay2.
const first_week = """
  2027-01-04 load T1 intake 900
  2027-01-04 crush intake type1 500
  2027-01-04 sample S1 type1
  2027-01-05 result S1 pass
  2027-01-05 sample S2 type1
  2027-01-05 move type1 bay2 200
  """

fn movements_of(entry: Str) -> Movements {
  log = "{first_week}\n2027-01-11 {entry}"
  logbook.replay_period(log, permit, january(11), january(11)).movements
}

test "product counts as back to waste however it's spoiled" {
  (entry, kg) = each(
    ("result S2 fail", 500),
    ("crush type1 fines 10", 10),
    ("crush type1 type1 10", 300),
    ("crush type1 bay2 10", 210),
    ("move type1 intake 10", 10),
    ("move intake bay2 10", 200),
    ("load T2 bay2 10", 200),
    ("load T2 bay2 10 crushed", 200),
    ("move type1 bay2 10", 0),
    ("move type1 type1 10", 0),
    ("crush intake fines 10", 0),
    ("result S2 pass", 0),
  )

  moved = movements_of(entry)
  expect moved.opening == Split { waste_kg: 400, product_kg: 500 }
  expect moved.back_to_waste_kg == kg and moved.passed_kg == 0
  expect moved.closing.product_kg == 500 - kg
}

test "a disposal counts under what its pile was, even if it empties the pile" {
  ticket = each("", "T1")
  expect movements_of("dispose intake 400 {ticket}").disposed
    == Split { waste_kg: 400, product_kg: 0 }
  expect movements_of("dispose bay2 200 {ticket}").disposed
    == Split { waste_kg: 0, product_kg: 200 }
}

test "a period refuses a bad line before, within or after it, as a report does" {
  bad_line = each("2027-01-11 sell intake 1", "2027-01-04 pile a", "2027-01-11 lode T2 a 1")
  log = "{first_week}\n\n{bad_line}"
  day = january(each(1, 5, 11, 20))
  _ = logbook.replay_until(log, permit, day) catch refused {
    _ = logbook.replay_period(log, permit, day, day) catch also_refused {
      expect also_refused == refused
      return
    }
  }

  panic("the log was accepted")
}

fn rows_of(log: Str, first_day: Date, last_day: Date) -> List<Text> {
  logbook.replay_period(log, permit, first_day, last_day).breaches.map(row => {
    began = if row.began is :line(number) { "line {number}" } else { "start of day" }
    "{row.kind.name} {row.from} {row.to} {row.worst_kg} {began}"
  })
}

test "over limit comes first on a tie, even if the waste was overdue earlier in the day" {
  log = "2027-01-04 load T1 a 1000\n2027-01-15 load T2 a 1\n2027-01-15 dispose a 1001"
  expect rows_of(log, january(1), january(31)) == [
    "over_limit 2027-01-15 2027-01-15 1 line 2",
    "overdue 2027-01-15 2027-01-15 1000 start of day",
  ]
}

test "a row is cut to the period, and so is its worst" {
  log = "2027-01-04 load T1 a 1900\n2027-01-05 dispose a 800\n2027-01-08 load T2 a 5000"
  expect rows_of(log, january(6), january(7))
    == ["over_limit 2027-01-06 2027-01-07 100 start of day"]
}

test "a period can take in the calendar's first day, or its last" {
  log = "0000-01-01 load T1 a 1001\n0000-01-02 dispose a 1001\n9999-12-20 load T2 a 7"
  dawn = Date { year: 0, month: 1, day: 1 }
  dusk = Date { year: 9999, month: 12, day: 31 }
  expect rows_of(log, dawn, dawn) == ["over_limit 0000-01-01 0000-01-01 1 line 1"]
  expect rows_of(log, dusk.with_day(1), dusk) == ["overdue 9999-12-31 9999-12-31 7 start of day"]
}
