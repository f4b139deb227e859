import ./helpers { january }
import ./logbook
import ./stock { Kg }
import ./yard { Permit }

// Has 700 kg of waste, and 200 kg of product in type1. T1 is overdue from the 15th, and T2 from the
// 17th.
const log = """
  2027-01-04 load T1 intake 600
  2027-01-06 load T2 intake 300
  2027-01-06 crush intake type1 200
  2027-01-06 sample S1 type1
  2027-01-07 result S1 pass
  """

fn yard_on(day: time.Day, max_waste_kg: Kg, later_entries: Str = "") -> Yard {
  permit = Permit { max_waste_kg, max_days: 10 }
  logbook.replay_until("{log}\n{later_entries}", permit, january(day))
}

test "the room on a pile of product leaves that product out, whether the answer is yes or no" {
  (load, verdict) = each((1, "Yes"), (100, "Yes"), (101, "No"), (300, "No"))
  expect gate(yard_on(14, 1000), load, "type1")
    == "{verdict}: there's room for 100 kg on type1, where a load would turn 200 kg of product"
      + " back into waste\n"
}

test "the gate warns of all the overdue waste, whatever its room and whichever pile is named" {
  (day, overdue_kg) = each((15, 400), (16, 400), (17, 700))
  books = yard_on(day, each(0, 699, 700, 701, 1000))
  pile: Str? = each(none, "intake", "type1", "new")
  expect gate(books, 1, pile).lines()[1..]
    == ["OVERDUE: {overdue_kg} kg of waste has been held for more than 10 days"]
}

test "a yard is over its limit from the first kilogram past it" {
  (limit, held, room) = each(
    (701, "700 kg of 701 kg", "1 kg"),
    (700, "700 kg of 700 kg", "0 kg"),
    (699, "700 kg of 699 kg, OVER THE LIMIT by 1 kg", "0 kg"),
    (0, "700 kg of 0 kg, OVER THE LIMIT by 700 kg", "0 kg"),
  )

  expect summary(yard_on(14, limit)).lines()[1..3]
    == ["Waste held:      {held}", "Gate can accept: {room}"]
}

test "the report lists overdue waste, whether the yard is under, at or over its weight limit" {
  limit = each(701, 700, 699)
  expect not summary(yard_on(14, limit)).contains("OVERDUE")
  expect summary(yard_on(15, limit)).lines()[10..13] == [
    "OVERDUE: 400 kg of waste has been held for more than 10 days",
    "Batch  Arrived         Age  Weight  Pile    Status",
    "T1     2027-01-04  11 days  400 kg  intake  waste, not crushed",
  ]
}

test "a pile of any status says when it has a sample at the lab, in both tables" {
  (status, entries) = each(
    ("product", ""),
    ("waste, failed", "2027-01-08 sample S2 type1\n2027-01-08 result S2 fail"),
    ("waste, untested", "2027-01-08 crush type1 type1 200"),
  )

  (sampling, note) = each(("", ""), ("2027-01-09 sample S3 type1", ", sample at the lab"))
  books = yard_on(9, 1000, "{entries}\n{sampling}")
  expect summary(books).lines()[8] == "type1   200 kg  5 days  {status}{note}"
  expect batches(books).lines()[2] == "T1     2027-01-04  5 days  200 kg  type1   {status}{note}"
}

test "a pile of any status says when a sample can only fail it, in every table" {
  (status, entry) = each(
    ("product", "move spare type1 50"),
    ("waste, failed", "result S3 fail"),
    ("waste, untested", "crush type1 type1 150"),
    ("waste, not crushed", "move intake type1 1"),
  )

  entries = """
    2027-01-08 move type1 spare 50
    2027-01-08 sample S2 type1
    2027-01-08 sample S3 type1
    2027-01-09 {entry}
    """

  books = yard_on(15, 1000, entries)
  rows = (summary(books) + batches(books)).lines().filter(line => line.contains("type1  "))
  expect rows.size == if status == "product" { 2 } else { 3 }  // Product is never overdue.
  expect rows.all(row => row.ends_with("  {status}, sample at the lab can only fail it"))
}

test "a sample that could pass a pile is shown ahead of one that can't, until its result comes" {
  entries = """
    2027-01-08 sample S2 type1
    2027-01-08 crush intake type1 100
    2027-01-09 sample S3 type1
    2027-01-10 result S3 pass
    2027-01-11 result S2 pass
    """

  (day, status) = each(
    (8, "waste, untested, sample at the lab can only fail it"),
    (9, "waste, untested, sample at the lab"),
    (10, "product, sample at the lab can only fail it"),
    (11, "product"),
  )

  expect summary(yard_on(day, 1000, entries)).lines()[8].ends_with(" days  {status}")
}

test "a period can pass more than an Int can hold, and still adds up" {
  heaviest = Int.max_value()
  var entries = "2027-01-04 load T1 a {heaviest}\n"
  for round in 0..7 {
    entries.add("2027-01-04 crush a a 1\n2027-01-04 crush a a {heaviest}\n")
    entries.add("2027-01-04 sample S{round} a\n2027-01-04 result S{round} pass\n")
  }

  day = january(4)
  span = logbook.replay_period(entries, Permit { max_waste_kg: 0, max_days: 0 }, day, day)
  expect period_summary(span).lines()[5..8] == [
    "Delivered       +9,223,372,036,854,775,807 kg                            0 kg",
    "Passed         -64,563,604,257,983,430,649 kg  +64,563,604,257,983,430,649 kg",
    "Back to waste  +55,340,232,221,128,654,842 kg  -55,340,232,221,128,654,842 kg",
  ]
}

test wide_number {
  9_223_372_036_854_775_807      => "9,223,372,036,854,775,807"
  9_223_372_036_854_775_808      => "9,223,372,036,854,775,808"
  10_000_000_000_000_000_020_003 => "10,000,000,000,000,000,020,003"
}
