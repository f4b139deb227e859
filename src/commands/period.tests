// Tests of `rubble period`.
import server/scenarios
import ../main { answer, ask, refusal }

// Movements and breaches.

test "a period before the first entry is empty" with scenarios {
  log = "2027-01-04 load T1 intake 18000"

  expect ask("period - 2027-01-03 --on 2027-01-03", log) == answer("""
    Yard from 2027-01-03 to 2027-01-03
    Most waste held: 0 kg of 60,000 kg, on 2027-01-03

    Movement       Waste  Product
    At the start    0 kg     0 kg
    Delivered       0 kg     0 kg
    Passed          0 kg     0 kg
    Back to waste   0 kg     0 kg
    Sold            0 kg     0 kg
    Disposed of     0 kg     0 kg
    At the end      0 kg     0 kg

    No breach of the permit
    """)
}

test "a period counts material each time that it changes" with scenarios {
  log = """
    2027-01-04 load T1 intake 40000
    2027-01-04 crush intake a 40000
    2027-01-04 sample S1 a
    2027-01-05 result S1 pass
    2027-01-06 move a b 5000
    2027-01-06 move a c 6000
    2027-01-06 move a d 7000
    2027-01-07 crush a fines 1000
    2027-01-07 move a fines 2000
    2027-01-08 load T2 b 400
    2027-01-08 dispose b 400 T2
    2027-01-11 sample S2 c
    2027-01-11 move c d 500
    2027-01-12 result S2 fail
    2027-01-13 sample S3 a
    2027-01-13 sample S4 c
    2027-01-14 result S3 pass
    2027-01-14 result S4 pass
    2027-01-15 dispose a 30
    2027-01-15 crush c c 100
    """

  expect ask("period - 2027-01-04 --on 2027-01-15", log) == answer("""
    Yard from 2027-01-04 to 2027-01-15
    Most waste held: 40,000 kg of 60,000 kg, on 2027-01-04

    Movement            Waste     Product
    At the start         0 kg        0 kg
    Delivered      +40,400 kg        0 kg
    Passed         -45,500 kg  +45,500 kg
    Back to waste  +26,500 kg  -26,500 kg
    Sold                 0 kg        0 kg
    Disposed of       -400 kg      -30 kg
    At the end      21,000 kg   18,970 kg

    No breach of the permit
    """)
}

test "a period counts crushed loads as delivered, and toward both limits" with scenarios {
  log = """
    2026-10-01 load T1 type1 18000 crushed
    2026-12-30 load T2 type1 45000 crushed
    2026-12-30 sample S1 type1
    2027-01-04 result S1 pass
    2027-01-05 sell type1 20000
    """

  expect ask("period - 2026-12-01 --on 2027-01-05", log) == answer("""
    Yard from 2026-12-01 to 2027-01-05
    Most waste held: 63,000 kg of 60,000 kg, on 2026-12-30

    Movement            Waste     Product
    At the start    18,000 kg        0 kg
    Delivered      +45,000 kg        0 kg
    Passed         -63,000 kg  +63,000 kg
    Back to waste        0 kg        0 kg
    Sold                 0 kg  -20,000 kg
    Disposed of          0 kg        0 kg
    At the end           0 kg   43,000 kg

    Breach      From        To              Worst  Began
    over limit  2026-12-30  2027-01-04   3,000 kg  line 2
    overdue     2026-12-31  2027-01-04  18,000 kg  start of day
    """)
}

test "a period shows a morning over the limit that a pass put right" with scenarios {
  log = """
    2025-12-14 load T1 intake 30000
    2025-12-15 crush intake type1 10000
    2025-12-15 sample S1 type1
    2025-12-18 result S1 pass
    2026-01-04 load T2 intake 20000
    2026-01-05 crush intake bay2 25000
    2026-01-05 sample S2 bay2
    2026-01-08 load T3 intake 23000
    2026-01-08 result S2 pass
    2026-01-11 sell type1 8000
    2026-01-12 dispose intake 650
    2026-02-01 sell bay2 5000
    """

  expect ask("period - 2026-01-01 --on 2026-01-31", log) == answer("""
    Yard from 2026-01-01 to 2026-01-31
    Most waste held: 63,000 kg of 60,000 kg, on 2026-01-08

    Movement            Waste     Product
    At the start    20,000 kg   10,000 kg
    Delivered      +43,000 kg        0 kg
    Passed         -25,000 kg  +25,000 kg
    Back to waste        0 kg        0 kg
    Sold                 0 kg   -8,000 kg
    Disposed of       -650 kg        0 kg
    At the end      37,350 kg   27,000 kg

    Breach      From        To             Worst  Began
    over limit  2026-01-08  2026-01-08  3,000 kg  line 8
    """)
}

test "a period joins consecutive days over the limit, and cuts them to its own" with scenarios {
  log = """
    2025-12-28 load T1 intake 70000
    2026-01-02 dispose intake 10000
    2026-01-04 load T2 intake 500
    2026-01-04 dispose intake 500 T2
    2026-01-05 load T3 intake 10000
    2026-01-05 dispose intake 10000 T3
    2026-01-10 load T4 intake 1
    2026-01-11 load T5 intake 20000
    """

  expect ask("period - 2026-01-01 --on 2026-01-10", log) == answer("""
    Yard from 2026-01-01 to 2026-01-10
    Most waste held: 70,000 kg of 60,000 kg, on 2026-01-01

    Movement            Waste  Product
    At the start    70,000 kg     0 kg
    Delivered      +10,501 kg     0 kg
    Passed               0 kg     0 kg
    Back to waste        0 kg     0 kg
    Sold                 0 kg     0 kg
    Disposed of    -20,500 kg     0 kg
    At the end      60,001 kg     0 kg

    Breach      From        To              Worst  Began
    over limit  2026-01-01  2026-01-02  10,000 kg  start of day
    over limit  2026-01-04  2026-01-05  10,000 kg  line 3
    over limit  2026-01-10  2026-01-10       1 kg  line 7
    """)
}

test "a period shows waste going overdue on days with no entries" with scenarios {
  log = """
    2026-10-01 load T1 intake 18000
    2026-10-05 load T2 intake 12000
    2026-12-01 load T3 intake 9000
    """

  expect ask("period - 2026-12-01 --on 2027-01-31", log) == answer("""
    Yard from 2026-12-01 to 2027-01-31
    Most waste held: 39,000 kg of 60,000 kg, on 2026-12-01

    Movement           Waste  Product
    At the start   30,000 kg     0 kg
    Delivered      +9,000 kg     0 kg
    Passed              0 kg     0 kg
    Back to waste       0 kg     0 kg
    Sold                0 kg     0 kg
    Disposed of         0 kg     0 kg
    At the end     39,000 kg     0 kg

    Breach   From        To              Worst  Began
    overdue  2026-12-31  2027-01-31  30,000 kg  start of day
    """)
}

test "waste that passes on its 91st day has broken the permit, and so has old product that's spoiled"
    with scenarios {
  log = """
    2026-10-01 load T1 intake 18000
    2026-12-20 crush intake type1 18000
    2026-12-20 sample S1 type1
    2026-12-31 result S1 pass
    2027-01-04 sell type1 3000

    # Topping up the passed pile
    2027-01-05 load T2 intake 50000
    2027-01-06 crush intake type1 20000
    2027-01-06 sample S2 type1
    2027-01-11 result S2 pass
    """

  expect ask("period - 2026-12-01 --on 2027-01-31", log) == answer("""
    Yard from 2026-12-01 to 2027-01-31
    Most waste held: 65,000 kg of 60,000 kg, on 2027-01-06

    Movement            Waste     Product
    At the start    18,000 kg        0 kg
    Delivered      +50,000 kg        0 kg
    Passed         -53,000 kg  +53,000 kg
    Back to waste  +15,000 kg  -15,000 kg
    Sold                 0 kg   -3,000 kg
    Disposed of          0 kg        0 kg
    At the end      30,000 kg   35,000 kg

    Breach      From        To              Worst  Began
    overdue     2026-12-31  2026-12-31  18,000 kg  start of day
    over limit  2027-01-06  2027-01-11   5,000 kg  line 9
    overdue     2027-01-06  2027-01-11  15,000 kg  line 9
    """)
}

test "nothing is overdue in a period under the longest permit" with scenarios {
  log = "0001-01-01 load T1 a 5000\n2026-12-30 load T2 a 600\n2026-12-30 dispose a 600\n"
  permit = "--max-kg 5000 --max-days {Int.max_value()}"

  expect ask("period - 2026-12-01 --on 2026-12-31", log, limits: permit) == answer("""
    Yard from 2026-12-01 to 2026-12-31
    Most waste held: 5,600 kg of 5,000 kg, on 2026-12-30

    Movement          Waste  Product
    At the start   5,000 kg     0 kg
    Delivered       +600 kg     0 kg
    Passed             0 kg     0 kg
    Back to waste      0 kg     0 kg
    Sold               0 kg     0 kg
    Disposed of     -600 kg     0 kg
    At the end     5,000 kg     0 kg

    Breach      From        To           Worst  Began
    over limit  2026-12-30  2026-12-30  600 kg  line 2
    """)
}

// Its days, and what it refuses.

test "a period runs to the end of today, in the local time zone" with scenarios {
  (time_zone, day) = each(("UTC", "2027-01-08"), ("JST-9", "2027-01-09"))
  reply = ask("period yard.log 2027-01-01", time_zone: time_zone)
  expect reply.stdout.starts_with("Yard from 2027-01-01 to {day}\n")
  expect reply == ask("period yard.log 2027-01-01 --on {day}", time_zone: time_zone)
}

test "a FROM that isn't a date, or is after the last day, is quoted" with scenarios {
  log = "2027-01-04 load T1 intake 18000"
  expect ask("period - 2027-01-06 --on 2027-01-05", log)
    == refusal(`FROM: "2027-01-06" is after the last day, 2027-01-05`)
  expect ask("period - 2027-01-09", "a bad log")
    == refusal(`FROM: "2027-01-09" is after the last day, 2027-01-08`)
  for from in ["2027-02-30", "2027-1-4", "last week", "-1", ""] {
    expect ask("period - '{from}'", log)
      == refusal("FROM: \"{from}\" isn't a date such as 2027-01-31")
  }
}

test "a period refuses the same logs as a report" with scenarios {
  (log, on) = each(
    ("2027-01-04 load T1 intake 18000\n2027-02-01 sell intake 5000\n", "--on 2027-01-31"),
    ("2027-01-04 load T1 intake 18000\n2027-01-03 load T2 intake 1\n", ""),
    ("2027-01-09 load T1 intake 18000\n", ""),
  )

  reply = ask("period - 2027-01-01 {on}", log)
  expect reply.exit_code == 2 and reply.stdout == ""
  expect reply.stderr.contains("line 2") or reply.stderr.contains("today is 2027-01-08")
  expect reply == ask("report - {on}", log)
}
