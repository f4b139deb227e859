// Tests of `rubble report` and `rubble batches`.
import server/scenarios
import ../main { answer, ask, example, refusal }

test "the example's report" with scenarios {
  expect ask("report yard.log --on 2027-01-09") == answer("""
    Yard on 2027-01-09
    Waste held:      59,050 kg of 60,000 kg
    Gate can accept: 950 kg
    May be sold:     bay2 (8,000 kg)
    Needs sampling:  type1

    Pile       Weight    Oldest  Status
    bay2     8,000 kg  100 days  product
    fines   14,000 kg   99 days  waste, untested, sample at the lab
    intake  30,050 kg   54 days  waste, not crushed
    type1   15,000 kg   99 days  waste, untested

    OVERDUE: 19,000 kg of waste has been held for more than 90 days
    Batch  Arrived         Age     Weight  Pile   Status
    T102   2026-10-02  99 days   4,000 kg  fines  waste, untested, sample at the lab
    T102   2026-10-02  99 days  15,000 kg  type1  waste, untested

    Delivered 79,700 kg = on site 67,050 kg + sold 12,000 kg + disposed of 650 kg
    """)
}

test "the example's batches, on an earlier day" with scenarios {
  expect ask("batches yard.log --on 2026-12-01") == answer("""
    Batch  Arrived         Age     Weight  Pile    Status
    T101   2026-10-01  61 days   6,400 kg  bay2    product
    T102   2026-10-02  60 days   1,600 kg  bay2    product
    T102   2026-10-02  60 days   9,650 kg  intake  waste, not crushed
    T102   2026-10-02  60 days  10,000 kg  type1   product
    T103   2026-11-16  15 days  19,900 kg  intake  waste, not crushed
    """)
}

test "an empty yard's report is for today, in the local time zone" with scenarios {
  (time_zone, day) = each(("UTC", "2027-01-08"), ("JST-9", "2027-01-09"))
  expect ask("report -", "# A new yard", time_zone: time_zone) == answer("""
    Yard on {day}
    Waste held:      0 kg of 60,000 kg
    Gate can accept: 60,000 kg
    May be sold:     nothing
    Needs sampling:  nothing

    Delivered 0 kg = on site 0 kg + sold 0 kg + disposed of 0 kg
    """)
}

// Samples and results.

test "a fail that puts the yard over its limit is reported" with scenarios {
  log = concat([example, "2027-01-06 sample S3 bay2\n2027-01-07 result S3 fail\n"])
  lines = ask("report -", log).stdout.lines().map(line => "{line}")
  expect lines[1] == "Waste held:      67,050 kg of 60,000 kg, OVER THE LIMIT by 7,050 kg"
  expect lines[2] == "Gate can accept: 0 kg"
  expect lines[3] == "May be sold:     nothing"
  expect lines[7] == "bay2     8,000 kg  99 days  waste, failed"
}

test "a fail reaches only what was sampled, and a second sample doesn't undo it" with scenarios {
  log = """
    2026-09-01 load T1 type1 20000 crushed
    2026-09-01 sample S1 type1
    2026-09-04 result S1 pass
    2026-12-01 move type1 bay2 3000
    2026-12-02 sample S2 type1
    2026-12-02 sample S3 type1
    2026-12-03 move type1 bay3 5000
    2026-12-07 result S2 fail
    2026-12-08 result S3 pass
    """

  expect ask("report - --on 2026-12-08", log) == answer("""
    Yard on 2026-12-08
    Waste held:      17,000 kg of 60,000 kg
    Gate can accept: 43,000 kg
    May be sold:     bay2 (3,000 kg)
    Needs sampling:  nothing

    Pile      Weight   Oldest  Status
    bay2    3,000 kg  98 days  product
    bay3    5,000 kg  98 days  waste, failed
    type1  12,000 kg  98 days  waste, failed

    OVERDUE: 17,000 kg of waste has been held for more than 90 days
    Batch  Arrived         Age     Weight  Pile   Status
    T1     2026-09-01  98 days   5,000 kg  bay3   waste, failed
    T1     2026-09-01  98 days  12,000 kg  type1  waste, failed

    Delivered 20,000 kg = on site 20,000 kg + sold 0 kg + disposed of 0 kg
    """)
}

test "the report still shows a sample after product is added to its pile" with scenarios {
  log = """
    2027-01-04 load T1 intake 20000
    2027-01-04 crush intake type1 20000
    2027-01-04 sample S1 type1
    2027-01-05 result S1 pass
    2027-01-05 move type1 bay2 8000
    2027-01-06 sample S2 type1
    2027-01-06 move bay2 type1 1000
    """

  expect ask("report - --on 2027-01-06", log) == answer("""
    Yard on 2027-01-06
    Waste held:      0 kg of 60,000 kg
    Gate can accept: 60,000 kg
    May be sold:     bay2 (7,000 kg), type1 (13,000 kg)
    Needs sampling:  nothing

    Pile      Weight  Oldest  Status
    bay2    7,000 kg  2 days  product
    type1  13,000 kg  2 days  product, sample at the lab can only fail it

    Delivered 20,000 kg = on site 20,000 kg + sold 0 kg + disposed of 0 kg
    """)
}

test "each batch says what a sample could do to its pile, after disposals too" with scenarios {
  log = """
    2027-01-04 load T1 intake 20000
    2027-01-04 crush intake type1 20000
    2027-01-04 sample S1 type1
    2027-01-05 result S1 pass
    2027-01-06 sample S2 type1
    2027-01-06 move type1 bay2 5000
    2027-01-06 move type1 bay3 3000
    2027-01-07 load T2 type1 9000
    2027-01-07 dispose type1 9000 T2
    2027-01-08 load T3 intake 7000
    2027-01-08 crush intake bay3 4000
    2027-01-08 dispose bay3 500 T3
    2027-01-08 dispose bay3 1000
    """

  expect ask("batches - --on 2027-01-08", log) == answer("""
    Batch  Arrived        Age     Weight  Pile    Status
    T1     2027-01-04  4 days   5,000 kg  bay2    product, sample at the lab
    T1     2027-01-04  4 days   2,000 kg  bay3    waste, untested, sample at the lab can only fail it
    T1     2027-01-04  4 days  12,000 kg  type1   waste, not crushed, sample at the lab can only fail it
    T3     2027-01-08  0 days   3,500 kg  bay3    waste, untested, sample at the lab can only fail it
    T3     2027-01-08  0 days   3,000 kg  intake  waste, not crushed
    """)
}

// Crushed loads.

test "a crushed load on bare ground needs a sample" with scenarios {
  log = "2027-01-04 load T7 type1 18400 crushed"

  expect ask("report - --on 2027-01-05", log) == answer("""
    Yard on 2027-01-05
    Waste held:      18,400 kg of 60,000 kg
    Gate can accept: 41,600 kg
    May be sold:     nothing
    Needs sampling:  type1

    Pile      Weight  Oldest  Status
    type1  18,400 kg   1 day  waste, untested

    Delivered 18,400 kg = on site 18,400 kg + sold 0 kg + disposed of 0 kg
    """)
}

test "a crushed load is sampled and sold with the pile that it joins" with scenarios {
  log = """
    2027-01-04 load T1 intake 20000
    2027-01-05 crush intake type1 12000
    2027-01-06 load T2 type1 9000 crushed
    2027-01-06 sample S1 type1
    2027-01-08 result S1 pass
    2027-01-11 sell type1 15000
    """

  expect ask("batches - --on 2027-01-11", log) == answer("""
    Batch  Arrived        Age    Weight  Pile    Status
    T1     2027-01-04  7 days  8,000 kg  intake  waste, not crushed
    T2     2027-01-06  5 days  6,000 kg  type1   product
    """)
}

test "a crushed load leaves each pile of waste with the status it had" with scenarios {
  log = """
    2027-01-04 load T1 intake 30000
    2027-01-05 crush intake fines 8000
    2027-01-05 crush intake type1 10000
    2027-01-05 sample S1 fines
    2027-01-07 result S1 fail
    2027-01-08 load T2 intake 1000 crushed
    2027-01-08 load T3 fines 2000 crushed
    2027-01-08 load T4 type1 3000 crushed
    2027-01-11 dispose type1 500 T4
    """

  expect ask("report - --on 2027-01-11", log) == answer("""
    Yard on 2027-01-11
    Waste held:      35,500 kg of 60,000 kg
    Gate can accept: 24,500 kg
    May be sold:     nothing
    Needs sampling:  type1

    Pile       Weight  Oldest  Status
    fines   10,000 kg  7 days  waste, failed
    intake  13,000 kg  7 days  waste, not crushed
    type1   12,500 kg  7 days  waste, untested

    Delivered 36,000 kg = on site 35,500 kg + sold 0 kg + disposed of 500 kg
    """)
}

// Disposals that name a ticket.

test "sending a bad load back doesn't hide the overdue waste under it" with scenarios {
  log = """
    2026-10-01 load T1 intake 18000
    2027-01-04 load T2 intake 18000
    2027-01-04 dispose intake 18000 T2
    """

  expect ask("report - --on 2027-01-04", log) == answer("""
    Yard on 2027-01-04
    Waste held:      18,000 kg of 60,000 kg
    Gate can accept: 42,000 kg
    May be sold:     nothing
    Needs sampling:  nothing

    Pile       Weight   Oldest  Status
    intake  18,000 kg  95 days  waste, not crushed

    OVERDUE: 18,000 kg of waste has been held for more than 90 days
    Batch  Arrived         Age     Weight  Pile    Status
    T1     2026-10-01  95 days  18,000 kg  intake  waste, not crushed

    Delivered 36,000 kg = on site 18,000 kg + sold 0 kg + disposed of 18,000 kg
    """)
}

test "a disposal can't take more of a ticket than lies in that pile" with scenarios {
  log = """
    2027-01-04 load T1 intake 10000
    2027-01-05 load T2 intake 18000
    2027-01-06 load T3 intake 9000
    2027-01-06 move intake bay2 22000
    2027-01-07 dispose intake 6001 T2
    """

  expect ask("report - --on 2027-01-07", log)
    == refusal("line 5: pile intake holds 6,000 kg of ticket T2")
}

// Declared piles.

test "a slip in a declared pile's name doesn't leave that pile on sale" with scenarios {
  log = """
    2027-01-04 pile intake
    2027-01-04 pile type1
    2027-01-04 load T1 intake 20000
    2027-01-04 crush intake type1 12000
    2027-01-04 sample S1 type1
    2027-01-05 result S1 pass
    2027-01-06 crush intake Type1 8000
    2027-01-06 sell type1 5000
    """

  expect ask("report - --on 2027-01-06", log) == refusal("line 7: pile Type1 hasn't been declared")
}

test "a crushed load can't be tipped on a pile that wasn't declared" with scenarios {
  log = """
    2027-01-04 pile type1
    2027-01-04 load T1 type1 18400 crushed
    2027-01-05 load T2 Type1 9000 crushed
    """

  expect ask("report - --on 2027-01-05", log) == refusal("line 3: pile Type1 hasn't been declared")
}

test "a declaration outlasts its pile, and an older pile can still be drawn from" with scenarios {
  log = """
    2027-01-04 load T1 old 20000
    2027-01-05 pile type1
    2027-01-05 pile spare
    2027-01-05 pile spare
    2027-01-05 crush old type1 6000
    2027-01-05 dispose type1 6000 T1
    2027-01-06 crush old type1 9000
    2027-01-06 sample S1 type1
    2027-01-07 crush old type1 1000
    """

  expect ask("report - --on 2027-01-07", log) == answer("""
    Yard on 2027-01-07
    Waste held:      14,000 kg of 60,000 kg
    Gate can accept: 46,000 kg
    May be sold:     nothing
    Needs sampling:  type1

    Pile      Weight  Oldest  Status
    old     4,000 kg  3 days  waste, not crushed
    type1  10,000 kg  3 days  waste, untested, sample at the lab can only fail it

    Delivered 20,000 kg = on site 14,000 kg + sold 0 kg + disposed of 6,000 kg
    """)
}
