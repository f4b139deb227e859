// These tests run the real main on a simulated machine.
import server/scenarios { CommandResult, move_clock, run_command, start_command }

pub const example: [u8] = embed "../example/yard.log"
const usual_limits = "--max-kg 60000 --max-days 90"

// The machine has the example as yard.log, and its clock starts at 23:00 UTC on 8 January 2027.
fn with_tool(time_zone: Str = "UTC", scene: fn()) {
  scenarios.run(
    main,
    autostart: false,
    settings: ["TZ={time_zone}"],
    files: [("yard.log", example)],
    () => {
      move_clock(Date { year: 2027, month: 1, day: 8 }.start_of_day() + 23h - Clock.now())
      scene()
    },
  )
}

// Runs one command, with `log` as its standard input.
pub fn ask(
  question: Str,
  log: [u8] = [],
  limits: Str = usual_limits,
  time_zone: Str = "UTC",
) -> CommandResult {
  var reply = CommandResult {}
  with_tool(time_zone, () => { reply = run_command("{question} {limits}", input: log) })
  reply
}

pub fn answer(lines: Str, exit_code: Int = 0) -> CommandResult {
  CommandResult { exit_code, stdout: "{lines}\n" }
}

pub fn refusal(message: Str) -> CommandResult {
  CommandResult { exit_code: 2, stderr: "rubble: {message}\n" }
}

fn never_tipped_on(pile: Str, day: Str) -> CommandResult {
  refusal(
    "nothing had been tipped on pile {pile} by the end of {day}. Leave PILE out for bare ground"
  )
}

test "the example's report" with scenarios {
  expect ask("report yard.log --on 2027-01-09") == answer("""
    Yard on 2027-01-09
    Waste held:      59,050 kg of 60,000 kg
    Gate can accept: 950 kg
    May be sold:     bay2 (8,000 kg)
    Needs sampling:  type1

    Pile       Weight    Oldest  Status
    bay2     8,000 kg  100 days  product
    fines   14,000 kg   99 days  waste, untested, sample at the lab
    intake  30,050 kg   54 days  waste, not crushed
    type1   15,000 kg   99 days  waste, untested

    OVERDUE: 19,000 kg of waste has been held for more than 90 days
    Batch  Arrived         Age     Weight  Pile   Status
    T102   2026-10-02  99 days   4,000 kg  fines  waste, untested, sample at the lab
    T102   2026-10-02  99 days  15,000 kg  type1  waste, untested

    Delivered 79,700 kg = on site 67,050 kg + sold 12,000 kg + disposed of 650 kg
    """)
}

test "an empty yard's report is for today, in the local time zone" with scenarios {
  (time_zone, day) = each(("UTC", "2027-01-08"), ("JST-9", "2027-01-09"))
  expect ask("report -", "# A new yard", time_zone: time_zone) == answer("""
    Yard on {day}
    Waste held:      0 kg of 60,000 kg
    Gate can accept: 60,000 kg
    May be sold:     nothing
    Needs sampling:  nothing

    Delivered 0 kg = on site 0 kg + sold 0 kg + disposed of 0 kg
    """)
}

test "a fail that puts the yard over its limit is reported" with scenarios {
  log = concat([example, "2027-01-06 sample S3 bay2\n2027-01-07 result S3 fail\n"])
  lines = ask("report -", log).stdout.lines().map(line => "{line}")
  expect lines[1] == "Waste held:      67,050 kg of 60,000 kg, OVER THE LIMIT by 7,050 kg"
  expect lines[2] == "Gate can accept: 0 kg"
  expect lines[3] == "May be sold:     nothing"
  expect lines[7] == "bay2     8,000 kg  99 days  waste, failed"
}

test "the example's batches, on an earlier day" with scenarios {
  expect ask("batches yard.log --on 2026-12-01") == answer("""
    Batch  Arrived         Age     Weight  Pile    Status
    T101   2026-10-01  61 days   6,400 kg  bay2    product
    T102   2026-10-02  60 days   1,600 kg  bay2    product
    T102   2026-10-02  60 days   9,650 kg  intake  waste, not crushed
    T102   2026-10-02  60 days  10,000 kg  type1   product
    T103   2026-11-16  15 days  19,900 kg  intake  waste, not crushed
    """)
}

test "the gate says yes or no, and warns of overdue waste" with scenarios {
  (load, exit_code, verdict) = each(
    ("950", 0, "Yes: there's room for 950 kg on a pile of waste or on bare ground"),
    ("951", 1, "No: there's room for 950 kg on a pile of waste or on bare ground"),
    ("950 intake", 0, "Yes: there's room for 950 kg on intake"),
    (
      "1 bay2",
      1,
      "No: there's room for 0 kg on bay2, where a load would turn 8,000 kg of product back into"
        + " waste, and make 8,000 kg of it overdue",
    ),
  )

  warning = "OVERDUE: 19,000 kg of waste has been held for more than 90 days"
  expect ask("gate yard.log {load}") == answer("{verdict}\n{warning}", exit_code)
}

test "input that can't be used gets a reason and no answer" with scenarios {
  expect ask("report x") == refusal("\"x\": no such file or folder")
  expect ask("report -", [0xff]) == refusal("the log isn't UTF-8")
  expect ask("report -", concat([example, "2027-01-06 sell type1 1"]))
    == refusal("line 16: pile type1 counts as waste, so it can't be sold")
  expect ask("report -", "2027-01-09 load T1 a 1")
    == refusal("today is 2027-01-08, but the log has already reached 2027-01-09")
  expect ask("report yard.log", limits: "--max-kg -1 --max-days 1")
    == refusal("--max-kg must be at least 0 (see --help)")
  expect ask("gate yard.log 950 Bay2") == never_tipped_on("Bay2", "2027-01-08")
  expect ask("gate yard.log 951 'a\nYes'")
    == refusal("PILE: can't have a control character in it (see --help)")
}

test "--on leaves out the next day's result, and still checks the entries after it" with scenarios {
  lines = ask("report yard.log --on 2026-11-19").stdout.lines().map(line => "{line}")
  expect lines[1] == "Waste held:      59,550 kg of 60,000 kg"
  expect lines[3] == "May be sold:     nothing"

  log = concat([example, "2027-01-06 sell type1 1"])
  expect ask("gate - 1 --on 2026-11-19", log)
    == refusal("line 16: pile type1 counts as waste, so it can't be sold")
}

test "the gate's exit code allows for the product that a load would spoil" with scenarios {
  (load, exit_code, verdict) = each((950, 0, "Yes"), (951, 1, "No"))
  expect ask("gate yard.log {load} type1 --on 2026-12-20") == answer(
    "{verdict}: there's room for 950 kg on type1, where a load would turn 10,000 kg of product back"
      + " into waste",
    exit_code,
  )
}

test "a stray space doesn't make the gate take a pile of product for a new pile" with scenarios {
  pile = each("type1 ", " type1")
  expect ask("gate yard.log 9000 '{pile}' --on 2026-12-20")
    == refusal("PILE: has to be one visible word that doesn't begin with # (see --help)")
}

type NamePiece = product | waste | letter | accent | space | tab | no_break_space | hash
type NamePieces = List<NamePiece> where it.size <= 3

table spelling(piece: NamePiece) -> Str {
  :product        => "bay2"
  :waste          => "intake"
  :letter         => "x"
  :accent         => "ü"
  :space          => " "
  :tab            => "\t"
  :no_break_space => "\u{a0}"
  :hash           => "#"
}

fn name_of(pieces: NamePieces) -> Text { pieces.map(piece => spelling(piece)).join("") }

fn is_in_example(pile: Str) -> Bool { pile == "bay2" or pile == "intake" }

// The example, after a pile of this name has come and gone.
fn example_with_emptied(pile: Str) -> List<u8> {
  concat([example, "2027-01-08 load T8 {pile} 1\n2027-01-08 dispose {pile} 1\n"])
}

fn report_after_load(log: [u8], pile: Str) -> CommandResult {
  ask("report -", concat([log, "2027-01-08 load T9 {pile} 900"]))
}

fn can_be_logged(pile: Str) -> Bool {
  pile.words().list() == [pile] and report_after_load(example, pile).exit_code == 0
}

test "the gate refuses a name that the log couldn't have" (pieces: NamePieces) with scenarios {
  pile = name_of(pieces)
  if can_be_logged(pile) { return }
  expect ask("gate yard.log 900 '{pile}'").exit_code == 2
}

test "the gate refuses a name that the log hasn't used yet" (pieces: NamePieces) with scenarios {
  pile = name_of(pieces)
  if is_in_example(pile) or not can_be_logged(pile) { return }
  expect ask("gate yard.log 900 '{pile}'") == never_tipped_on(pile, "2027-01-08")
}

test "the gate's answer comes true when the load is logged" (pieces: NamePieces) with scenarios {
  pile = name_of(pieces)
  if not can_be_logged(pile) { return }
  log = if is_in_example(pile) { copy example } else { example_with_emptied(pile) }
  is_over = report_after_load(log, pile).stdout.contains("OVER THE LIMIT")
  expect ask("gate - 900 '{pile}'", log).exit_code == if is_over { 1 } else { 0 }
}

test "sending a bad load back doesn't hide the overdue waste under it" with scenarios {
  log = """
    2026-10-01 load T1 intake 18000
    2027-01-04 load T2 intake 18000
    2027-01-04 dispose intake 18000 T2
    """

  expect ask("report - --on 2027-01-04", log) == answer("""
    Yard on 2027-01-04
    Waste held:      18,000 kg of 60,000 kg
    Gate can accept: 42,000 kg
    May be sold:     nothing
    Needs sampling:  nothing

    Pile       Weight   Oldest  Status
    intake  18,000 kg  95 days  waste, not crushed

    OVERDUE: 18,000 kg of waste has been held for more than 90 days
    Batch  Arrived         Age     Weight  Pile    Status
    T1     2026-10-01  95 days  18,000 kg  intake  waste, not crushed

    Delivered 36,000 kg = on site 18,000 kg + sold 0 kg + disposed of 18,000 kg
    """)
}

test "a disposal can't take more of a ticket than lies in that pile" with scenarios {
  log = """
    2027-01-04 load T1 intake 10000
    2027-01-05 load T2 intake 18000
    2027-01-06 load T3 intake 9000
    2027-01-06 move intake bay2 22000
    2027-01-07 dispose intake 6001 T2
    """

  expect ask("report - --on 2027-01-07", log)
    == refusal("line 5: pile intake holds 6,000 kg of ticket T2")
}

test "the report still shows a sample after product is added to its pile" with scenarios {
  log = """
    2027-01-04 load T1 intake 20000
    2027-01-04 crush intake type1 20000
    2027-01-04 sample S1 type1
    2027-01-05 result S1 pass
    2027-01-05 move type1 bay2 8000
    2027-01-06 sample S2 type1
    2027-01-06 move bay2 type1 1000
    """

  expect ask("report - --on 2027-01-06", log) == answer("""
    Yard on 2027-01-06
    Waste held:      0 kg of 60,000 kg
    Gate can accept: 60,000 kg
    May be sold:     bay2 (7,000 kg), type1 (13,000 kg)
    Needs sampling:  nothing

    Pile      Weight  Oldest  Status
    bay2    7,000 kg  2 days  product
    type1  13,000 kg  2 days  product, sample at the lab can only fail it

    Delivered 20,000 kg = on site 20,000 kg + sold 0 kg + disposed of 0 kg
    """)
}

test "each batch says what a sample could do to its pile, after disposals too" with scenarios {
  log = """
    2027-01-04 load T1 intake 20000
    2027-01-04 crush intake type1 20000
    2027-01-04 sample S1 type1
    2027-01-05 result S1 pass
    2027-01-06 sample S2 type1
    2027-01-06 move type1 bay2 5000
    2027-01-06 move type1 bay3 3000
    2027-01-07 load T2 type1 9000
    2027-01-07 dispose type1 9000 T2
    2027-01-08 load T3 intake 7000
    2027-01-08 crush intake bay3 4000
    2027-01-08 dispose bay3 500 T3
    2027-01-08 dispose bay3 1000
    """

  expect ask("batches - --on 2027-01-08", log) == answer("""
    Batch  Arrived        Age     Weight  Pile    Status
    T1     2027-01-04  4 days   5,000 kg  bay2    product, sample at the lab
    T1     2027-01-04  4 days   2,000 kg  bay3    waste, untested, sample at the lab can only fail it
    T1     2027-01-04  4 days  12,000 kg  type1   waste, not crushed, sample at the lab can only fail it
    T3     2027-01-08  0 days   3,500 kg  bay3    waste, untested, sample at the lab can only fail it
    T3     2027-01-08  0 days   3,000 kg  intake  waste, not crushed
    """)
}

test "a slip in a declared pile's name doesn't leave that pile on sale" with scenarios {
  log = """
    2027-01-04 pile intake
    2027-01-04 pile type1
    2027-01-04 load T1 intake 20000
    2027-01-04 crush intake type1 12000
    2027-01-04 sample S1 type1
    2027-01-05 result S1 pass
    2027-01-06 crush intake Type1 8000
    2027-01-06 sell type1 5000
    """

  expect ask("report - --on 2027-01-06", log) == refusal("line 7: pile Type1 hasn't been declared")
}

test "a declaration outlasts its pile, and an older pile can still be drawn from" with scenarios {
  log = """
    2027-01-04 load T1 old 20000
    2027-01-05 pile type1
    2027-01-05 pile spare
    2027-01-05 pile spare
    2027-01-05 crush old type1 6000
    2027-01-05 dispose type1 6000 T1
    2027-01-06 crush old type1 9000
    2027-01-06 sample S1 type1
    2027-01-07 crush old type1 1000
    """

  expect ask("report - --on 2027-01-07", log) == answer("""
    Yard on 2027-01-07
    Waste held:      14,000 kg of 60,000 kg
    Gate can accept: 46,000 kg
    May be sold:     nothing
    Needs sampling:  type1

    Pile      Weight  Oldest  Status
    old     4,000 kg  3 days  waste, not crushed
    type1  10,000 kg  3 days  waste, untested, sample at the lab can only fail it

    Delivered 20,000 kg = on site 14,000 kg + sold 0 kg + disposed of 6,000 kg
    """)
}

test "the gate goes by the piles that were declared by the end of the day" with scenarios {
  log = """
    2027-01-04 load T1 intake 20000
    2027-01-05 pile intake
    2027-01-06 pile bay2
    """

  yes = answer("Yes: there's room for 40,000 kg on a new pile called bay2")
  expect ask("gate - 9000 bay2 --on 2027-01-04", log) == never_tipped_on("bay2", "2027-01-04")
  expect ask("gate - 9000 bay2 --on 2027-01-05", log) == refusal("pile bay2 hasn't been declared")
  expect ask("gate - 9000 bay2 --on 2027-01-06", log) == yes
  expect ask("gate - 9000 --on 2027-01-05", log).stdout
    == "Yes: there's room for 40,000 kg on a pile of waste or on bare ground\n"
}

type SomePile = intake | bay2 | spare
type SomePiles = List<SomePile> where 1 <= it.size <= 3

fn example_declaring(piles: SomePiles) -> List<u8> {
  concat([example, piles.map(pile => "2027-01-08 pile {pile.name}\n").join("")])
}

test "once piles are declared, the gate refuses just those that the log would" (
  declared: SomePiles,
  pile: SomePile,
) with scenarios {
  log = example_declaring(declared)
  is_refused = not declared.has(pile)
  expect report_after_load(log, pile.name).exit_code == if is_refused { 2 } else { 0 }
  expect (ask("gate - 900 {pile.name}", log) == refusal("pile {pile.name} hasn't been declared"))
    == is_refused
}

test "a declared pile gets the answer that it would without declarations" (declared: SomePiles)
    with scenarios {
  for pile in declared {
    question = "gate - 900 {pile.name}"
    expect ask(question, example_declaring(declared))
      == ask(question, example_with_emptied("spare"))
  }
}

test "with no pile declared, the log takes a new name and the gate doesn't" with scenarios {
  expect SomePile.all.all(pile => report_after_load(example, pile.name).exit_code == 0)
  expect ask("gate yard.log 900 spare") == never_tipped_on("spare", "2027-01-08")
}

test "a pile that has come and gone doesn't change the answer for another" with scenarios {
  question = "gate - 900 {each("intake", "bay2")}"
  expect ask(question, example) == ask(question, example_with_emptied("spare"))
}

test "a period shows a morning over the limit that a pass put right" with scenarios {
  log = """
    2025-12-14 load T1 intake 30000
    2025-12-15 crush intake type1 10000
    2025-12-15 sample S1 type1
    2025-12-18 result S1 pass
    2026-01-04 load T2 intake 20000
    2026-01-05 crush intake bay2 25000
    2026-01-05 sample S2 bay2
    2026-01-08 load T3 intake 23000
    2026-01-08 result S2 pass
    2026-01-11 sell type1 8000
    2026-01-12 dispose intake 650
    2026-02-01 sell bay2 5000
    """

  expect ask("period - 2026-01-01 --on 2026-01-31", log) == answer("""
    Yard from 2026-01-01 to 2026-01-31
    Most waste held: 63,000 kg of 60,000 kg, on 2026-01-08

    Movement            Waste     Product
    At the start    20,000 kg   10,000 kg
    Delivered      +43,000 kg        0 kg
    Passed         -25,000 kg  +25,000 kg
    Back to waste        0 kg        0 kg
    Sold                 0 kg   -8,000 kg
    Disposed of       -650 kg        0 kg
    At the end      37,350 kg   27,000 kg

    Breach      From        To             Worst  Began
    over limit  2026-01-08  2026-01-08  3,000 kg  line 8
    """)
}

test "a period counts material each time that it changes" with scenarios {
  log = """
    2027-01-04 load T1 intake 40000
    2027-01-04 crush intake a 40000
    2027-01-04 sample S1 a
    2027-01-05 result S1 pass
    2027-01-06 move a b 5000
    2027-01-06 move a c 6000
    2027-01-06 move a d 7000
    2027-01-07 crush a fines 1000
    2027-01-07 move a fines 2000
    2027-01-08 load T2 b 400
    2027-01-08 dispose b 400 T2
    2027-01-11 sample S2 c
    2027-01-11 move c d 500
    2027-01-12 result S2 fail
    2027-01-13 sample S3 a
    2027-01-13 sample S4 c
    2027-01-14 result S3 pass
    2027-01-14 result S4 pass
    2027-01-15 dispose a 30
    2027-01-15 crush c c 100
    """

  expect ask("period - 2027-01-04 --on 2027-01-15", log) == answer("""
    Yard from 2027-01-04 to 2027-01-15
    Most waste held: 40,000 kg of 60,000 kg, on 2027-01-04

    Movement            Waste     Product
    At the start         0 kg        0 kg
    Delivered      +40,400 kg        0 kg
    Passed         -45,500 kg  +45,500 kg
    Back to waste  +26,500 kg  -26,500 kg
    Sold                 0 kg        0 kg
    Disposed of       -400 kg      -30 kg
    At the end      21,000 kg   18,970 kg

    No breach of the permit
    """)
}

test "a period shows waste going overdue on days with no entries" with scenarios {
  log = """
    2026-10-01 load T1 intake 18000
    2026-10-05 load T2 intake 12000
    2026-12-01 load T3 intake 9000
    """

  expect ask("period - 2026-12-01 --on 2027-01-31", log) == answer("""
    Yard from 2026-12-01 to 2027-01-31
    Most waste held: 39,000 kg of 60,000 kg, on 2026-12-01

    Movement           Waste  Product
    At the start   30,000 kg     0 kg
    Delivered      +9,000 kg     0 kg
    Passed              0 kg     0 kg
    Back to waste       0 kg     0 kg
    Sold                0 kg     0 kg
    Disposed of         0 kg     0 kg
    At the end     39,000 kg     0 kg

    Breach   From        To              Worst  Began
    overdue  2026-12-31  2027-01-31  30,000 kg  start of day
    """)
}

test "waste that passes on its 91st day has broken the permit, and so has old product that's spoiled"
    with scenarios {
  log = """
    2026-10-01 load T1 intake 18000
    2026-12-20 crush intake type1 18000
    2026-12-20 sample S1 type1
    2026-12-31 result S1 pass
    2027-01-04 sell type1 3000

    # Topping up the passed pile
    2027-01-05 load T2 intake 50000
    2027-01-06 crush intake type1 20000
    2027-01-06 sample S2 type1
    2027-01-11 result S2 pass
    """

  expect ask("period - 2026-12-01 --on 2027-01-31", log) == answer("""
    Yard from 2026-12-01 to 2027-01-31
    Most waste held: 65,000 kg of 60,000 kg, on 2027-01-06

    Movement            Waste     Product
    At the start    18,000 kg        0 kg
    Delivered      +50,000 kg        0 kg
    Passed         -53,000 kg  +53,000 kg
    Back to waste  +15,000 kg  -15,000 kg
    Sold                 0 kg   -3,000 kg
    Disposed of          0 kg        0 kg
    At the end      30,000 kg   35,000 kg

    Breach      From        To              Worst  Began
    overdue     2026-12-31  2026-12-31  18,000 kg  start of day
    over limit  2027-01-06  2027-01-11   5,000 kg  line 9
    overdue     2027-01-06  2027-01-11  15,000 kg  line 9
    """)
}

test "a period joins consecutive days over the limit, and cuts them to its own" with scenarios {
  log = """
    2025-12-28 load T1 intake 70000
    2026-01-02 dispose intake 10000
    2026-01-04 load T2 intake 500
    2026-01-04 dispose intake 500 T2
    2026-01-05 load T3 intake 10000
    2026-01-05 dispose intake 10000 T3
    2026-01-10 load T4 intake 1
    2026-01-11 load T5 intake 20000
    """

  expect ask("period - 2026-01-01 --on 2026-01-10", log) == answer("""
    Yard from 2026-01-01 to 2026-01-10
    Most waste held: 70,000 kg of 60,000 kg, on 2026-01-01

    Movement            Waste  Product
    At the start    70,000 kg     0 kg
    Delivered      +10,501 kg     0 kg
    Passed               0 kg     0 kg
    Back to waste        0 kg     0 kg
    Sold                 0 kg     0 kg
    Disposed of    -20,500 kg     0 kg
    At the end      60,001 kg     0 kg

    Breach      From        To              Worst  Began
    over limit  2026-01-01  2026-01-02  10,000 kg  start of day
    over limit  2026-01-04  2026-01-05  10,000 kg  line 3
    over limit  2026-01-10  2026-01-10       1 kg  line 7
    """)
}

test "a period before the first entry is empty" with scenarios {
  log = "2027-01-04 load T1 intake 18000"

  expect ask("period - 2027-01-03 --on 2027-01-03", log) == answer("""
    Yard from 2027-01-03 to 2027-01-03
    Most waste held: 0 kg of 60,000 kg, on 2027-01-03

    Movement       Waste  Product
    At the start    0 kg     0 kg
    Delivered       0 kg     0 kg
    Passed          0 kg     0 kg
    Back to waste   0 kg     0 kg
    Sold            0 kg     0 kg
    Disposed of     0 kg     0 kg
    At the end      0 kg     0 kg

    No breach of the permit
    """)
}

test "a FROM that isn't a date, or is after the last day, is quoted" with scenarios {
  log = "2027-01-04 load T1 intake 18000"
  expect ask("period - 2027-01-06 --on 2027-01-05", log)
    == refusal(`FROM: "2027-01-06" is after the last day, 2027-01-05`)
  expect ask("period - 2027-01-09", "a bad log")
    == refusal(`FROM: "2027-01-09" is after the last day, 2027-01-08`)
  for from in ["2027-02-30", "2027-1-4", "last week", "-1", ""] {
    expect ask("period - '{from}'", log)
      == refusal("FROM: \"{from}\" isn't a date such as 2027-01-31")
  }
}

test "a period refuses the same logs as a report" with scenarios {
  (log, on) = each(
    ("2027-01-04 load T1 intake 18000\n2027-02-01 sell intake 5000\n", "--on 2027-01-31"),
    ("2027-01-04 load T1 intake 18000\n2027-01-03 load T2 intake 1\n", ""),
    ("2027-01-09 load T1 intake 18000\n", ""),
  )

  reply = ask("period - 2027-01-01 {on}", log)
  expect reply.exit_code == 2 and reply.stdout == ""
  expect reply.stderr.contains("line 2") or reply.stderr.contains("today is 2027-01-08")
  expect reply == ask("report - {on}", log)
}

test "a period runs to the end of today, in the local time zone" with scenarios {
  (time_zone, day) = each(("UTC", "2027-01-08"), ("JST-9", "2027-01-09"))
  reply = ask("period yard.log 2027-01-01", time_zone: time_zone)
  expect reply.stdout.starts_with("Yard from 2027-01-01 to {day}\n")
  expect reply == ask("period yard.log 2027-01-01 --on {day}", time_zone: time_zone)
}

test "a crushed load on bare ground needs a sample" with scenarios {
  log = "2027-01-04 load T7 type1 18400 crushed"

  expect ask("report - --on 2027-01-05", log) == answer("""
    Yard on 2027-01-05
    Waste held:      18,400 kg of 60,000 kg
    Gate can accept: 41,600 kg
    May be sold:     nothing
    Needs sampling:  type1

    Pile      Weight  Oldest  Status
    type1  18,400 kg   1 day  waste, untested

    Delivered 18,400 kg = on site 18,400 kg + sold 0 kg + disposed of 0 kg
    """)
}

test "a crushed load is sampled and sold with the pile that it joins" with scenarios {
  log = """
    2027-01-04 load T1 intake 20000
    2027-01-05 crush intake type1 12000
    2027-01-06 load T2 type1 9000 crushed
    2027-01-06 sample S1 type1
    2027-01-08 result S1 pass
    2027-01-11 sell type1 15000
    """

  expect ask("batches - --on 2027-01-11", log) == answer("""
    Batch  Arrived        Age    Weight  Pile    Status
    T1     2027-01-04  7 days  8,000 kg  intake  waste, not crushed
    T2     2027-01-06  5 days  6,000 kg  type1   product
    """)
}

test "a crushed load leaves each pile of waste with the status it had" with scenarios {
  log = """
    2027-01-04 load T1 intake 30000
    2027-01-05 crush intake fines 8000
    2027-01-05 crush intake type1 10000
    2027-01-05 sample S1 fines
    2027-01-07 result S1 fail
    2027-01-08 load T2 intake 1000 crushed
    2027-01-08 load T3 fines 2000 crushed
    2027-01-08 load T4 type1 3000 crushed
    2027-01-11 dispose type1 500 T4
    """

  expect ask("report - --on 2027-01-11", log) == answer("""
    Yard on 2027-01-11
    Waste held:      35,500 kg of 60,000 kg
    Gate can accept: 24,500 kg
    May be sold:     nothing
    Needs sampling:  type1

    Pile       Weight  Oldest  Status
    fines   10,000 kg  7 days  waste, failed
    intake  13,000 kg  7 days  waste, not crushed
    type1   12,500 kg  7 days  waste, untested

    Delivered 36,000 kg = on site 35,500 kg + sold 0 kg + disposed of 500 kg
    """)
}

test "a period counts crushed loads as delivered, and toward both limits" with scenarios {
  log = """
    2026-10-01 load T1 type1 18000 crushed
    2026-12-30 load T2 type1 45000 crushed
    2026-12-30 sample S1 type1
    2027-01-04 result S1 pass
    2027-01-05 sell type1 20000
    """

  expect ask("period - 2026-12-01 --on 2027-01-05", log) == answer("""
    Yard from 2026-12-01 to 2027-01-05
    Most waste held: 63,000 kg of 60,000 kg, on 2026-12-30

    Movement            Waste     Product
    At the start    18,000 kg        0 kg
    Delivered      +45,000 kg        0 kg
    Passed         -63,000 kg  +63,000 kg
    Back to waste        0 kg        0 kg
    Sold                 0 kg  -20,000 kg
    Disposed of          0 kg        0 kg
    At the end           0 kg   43,000 kg

    Breach      From        To              Worst  Began
    over limit  2026-12-30  2027-01-04   3,000 kg  line 2
    overdue     2026-12-31  2027-01-04  18,000 kg  start of day
    """)
}

test "the gate counts a crushed load as waste, and warns when it's overdue" with scenarios {
  log = "2026-10-01 load T1 type1 18000 crushed"

  expect ask("gate - 42001 type1 --on 2026-12-31", log) == answer(
    """
      No: there's room for 42,000 kg on type1
      OVERDUE: 18,000 kg of waste has been held for more than 90 days
      """,
    exit_code: 1,
  )
}

test "a ticket, a pile or a comment can still say crushed" with scenarios {
  log = """
    2027-01-04 load crushed crushed 5000
    2027-01-04 load T2 bay2 6000 # crushed
    2027-01-04 load T3 bay3 7000 crushed # from the depot job
    """

  expect ask("batches - --on 2027-01-04", log) == answer("""
    Batch    Arrived        Age    Weight  Pile     Status
    crushed  2027-01-04  0 days  5,000 kg  crushed  waste, not crushed
    T2       2027-01-04  0 days  6,000 kg  bay2     waste, not crushed
    T3       2027-01-04  0 days  7,000 kg  bay3     waste, untested
    """)
}

test "a slip in the word crushed is refused, and the message shows the form" with scenarios {
  log = """
    2027-01-04 load T1 type1 18400 crushed
    2027-01-05 load T2 type1 9000 Crushed
    """

  expect ask("report - --on 2027-01-05", log)
    == refusal("line 2: expected DATE load TICKET PILE KG [crushed]")
}

test "a crushed load can't be tipped on a pile that wasn't declared" with scenarios {
  log = """
    2027-01-04 pile type1
    2027-01-04 load T1 type1 18400 crushed
    2027-01-05 load T2 Type1 9000 crushed
    """

  expect ask("report - --on 2027-01-05", log) == refusal("line 3: pile Type1 hasn't been declared")
}

// From 2026-12-31, 25,000 kg of what's left is more than 90 days old.
const aging_product = """
  2026-10-01 load T1 type1 30000 crushed
  2026-11-02 load T2 type1 20000 crushed
  2026-11-02 sample S1 type1
  2026-11-05 result S1 pass
  2026-11-06 sell type1 5000

  """

test "the gate has no room on product that a load would make overdue" with scenarios {
  expect ask("gate - 9000 type1 --on 2026-12-31", aging_product) == answer(
    "No: there's room for 0 kg on type1, where a load would turn 45,000 kg of product back into"
      + " waste, and make 25,000 kg of it overdue",
    exit_code: 1,
  )
}

test "product has room on its 90th day, and overdue waste only brings a warning" with scenarios {
  log = "2026-09-01 load T0 intake 4000\n{aging_product}"
  warning = "OVERDUE: 4,000 kg of waste has been held for more than 90 days"
  expect ask("gate - 11000 type1 --on 2026-12-30", log) == answer(
    "Yes: there's room for 11,000 kg on type1, where a load would turn 45,000 kg of product back"
      + " into waste\n{warning}"
  )

  expect ask("gate - 56000 intake --on 2026-12-31", log)
    == answer("Yes: there's room for 56,000 kg on intake\n{warning}")
}

// Each command, asked about a log on standard input.
const questions = ["report -", "batches -", "gate - 50000", "period - 2026-10-01"]

test "--on doesn't hide a load whose date was mistyped into the future" with scenarios {
  (first, slip, on) =
    each(("2027-01-04", "2027-10-05", "2027-01-08"), ("2026-12-28", "9026-12-30", "2026-12-31"))

  question = each(questions)
  log = "{first} load T1 a 5000\n{slip} load T2 a 60000\n"
  expect ask("{question} --on {on}", log)
    == refusal("today is 2027-01-08, but the log has already reached {slip}")
  expect ask("{question} --on {on}", "{log}{slip} sell a 1")
    == refusal("line 3: pile a counts as waste, so it can't be sold")
}

test "a log can run up to today or the --on day, whichever is later" with scenarios {
  (time_zone, today) = each(("UTC", 8), ("JST-9", 9))
  for last in 8..=10 {
    log = "2027-01-04 load T1 a 1\n2027-01-{last.zero_pad(2)} pile a\n\n#2030-01-01 pile b\n"
    for on in 7..=10 {
      for question in questions {
        reply = ask("{question} --on 2027-01-{on.zero_pad(2)}", log, time_zone: time_zone)
        expect reply.exit_code == if last > today and last > on { 2 } else { 0 }
      }
    }
  }
}

test "--on only needs the time zone if there's an entry after its day" with scenarios {
  expect ask("report yard.log --on 2027-01-05", time_zone: "Nowhere/Land").exit_code == 0
  expect ask("report yard.log --on 2027-01-04", time_zone: "Nowhere/Land").exit_code == 2
}

test "the gate doesn't take a stray word for a new pile" with scenarios {
  (kg, word) = each((18, "400"), (20000, "crushed"), (1, "Intake"), (1, "T1"))
  log = "2027-01-04 load T1 intake 55000\n"
  expect ask("gate - {kg} {word} --on 2027-01-05", log) == never_tipped_on(word, "2027-01-05")
}

test "the gate knows a pile from the day that anything is first tipped on it" with scenarios {
  entry = each("load T2 b 5", "load T2 b 5 crushed", "crush a b 5", "move a b 5")
  log = "2027-01-04 load T1 a 5\n2027-01-06 {entry}\n"
  expect ask("gate - 1 b --on 2027-01-05", log) == never_tipped_on("b", "2027-01-05")
  expect ask("gate - 1 b --on 2027-01-06", log).exit_code == 0
}

test "the gate calls an emptied pile new" with scenarios {
  log = "2027-01-04 load T1 intake 18000\n2027-01-05 crush intake type1 18000\n"
  expect ask("gate - 42000 intake --on 2027-01-05", log)
    == answer("Yes: there's room for 42,000 kg on a new pile called intake")
}

test "a ticket that's written as #T2 doesn't lose the OVERDUE warning" with scenarios {
  log = """
    2026-09-01 load T1 a 5000
    2027-01-04 load T2 a 5000
    2027-01-05 dispose a 5000 #T2
    """

  question = each(questions)
  expect ask("{question} --on 2027-01-05", log) == refusal(
    `line 3: "#T2" could be a ticket or a comment. Write a ticket without the #, or put a space`
      + " after the # for a comment"
  )
}

test "any other comment on a load or a disposal is still a comment" with scenarios {
  log = aging_product + """
    2026-11-09 sample S2 type1
    2026-11-10 load T3 type1 2000 crushed #returned
    2026-11-11 dispose type1 600 # T3
    2026-11-11 dispose type1 400 T3 #wet
    2026-11-12 result S2 pass
    """

  expect ask("report - --on 2026-11-11", log) == answer("""
    Yard on 2026-11-11
    Waste held:      46,000 kg of 60,000 kg
    Gate can accept: 14,000 kg
    May be sold:     nothing
    Needs sampling:  type1

    Pile      Weight   Oldest  Status
    type1  46,000 kg  41 days  waste, untested, sample at the lab can only fail it

    Delivered 52,000 kg = on site 46,000 kg + sold 5,000 kg + disposed of 1,000 kg
    """)
}

test "a log of nothing but white space is refused" with scenarios {
  log = each("", "\n", " \t\r\n\r\n", "\u{feff}", "\u{feff}\n", "\u{a0}\u{c}\u{2028}")
  for question in questions {
    for on in ["", "--on 2027-01-05"] {
      expect ask("{question} {on}", log) == refusal("the log is empty")
    }
  }
}

test "a log of only comments is an empty yard" with scenarios {
  question = each(questions)
  expect ask(question, "\n#\n").exit_code == 0
}

const mistyped_year = "2026-12-28 load T1 a 5000\n9026-12-30 load T2 a 600\n"

test "without --on, a late entry is refused, and a bad line ahead of it" with scenarios {
  question = each(questions)
  expect ask(question, mistyped_year)
    == refusal("today is 2027-01-08, but the log has already reached 9026-12-30")
  expect ask(question, "{mistyped_year}9026-12-30 sell a 1")
    == refusal("line 3: pile a counts as waste, so it can't be sold")
}

test "an --on day that's as late as the last entry gets its answer" with scenarios {
  expect ask("gate - 54400 --on 9026-12-30", mistyped_year) == answer("""
    Yes: there's room for 54,400 kg on a pile of waste or on bare ground
    OVERDUE: 5,000 kg of waste has been held for more than 90 days
    """)
}

test "a # only begins a comment at the start of a word" with scenarios {
  log = "\u{feff}# December\r\n2026-12-01\tload T1 bay#1 6000\r\n\r\n"
    + "2026-12-02 load T2 bay#2 4000 #wet\r\n2026-12-03 crush bay#1 bay#1 5999\r\n"
    + "2026-12-03 crush bay#2 bay#2 4000\r\n2026-12-03 dispose bay#2 100 #\r\n"

  expect ask("batches - --on 2026-12-03", log) == answer("""
    Batch  Arrived        Age    Weight  Pile   Status
    T1     2026-12-01  2 days  6,000 kg  bay#1  waste, not crushed
    T2     2026-12-02   1 day  3,900 kg  bay#2  waste, untested
    """)
}

test "an entry that's commented out doesn't make the log late" with scenarios {
  log = "# A new yard\n\n#9026-12-30 load T1 a 5000\n"

  expect ask("report - --on 2026-12-31", log) == answer("""
    Yard on 2026-12-31
    Waste held:      0 kg of 60,000 kg
    Gate can accept: 60,000 kg
    May be sold:     nothing
    Needs sampling:  nothing

    Delivered 0 kg = on site 0 kg + sold 0 kg + disposed of 0 kg
    """)
}

test "a fail reaches only what was sampled, and a second sample doesn't undo it" with scenarios {
  log = """
    2026-09-01 load T1 type1 20000 crushed
    2026-09-01 sample S1 type1
    2026-09-04 result S1 pass
    2026-12-01 move type1 bay2 3000
    2026-12-02 sample S2 type1
    2026-12-02 sample S3 type1
    2026-12-03 move type1 bay3 5000
    2026-12-07 result S2 fail
    2026-12-08 result S3 pass
    """

  expect ask("report - --on 2026-12-08", log) == answer("""
    Yard on 2026-12-08
    Waste held:      17,000 kg of 60,000 kg
    Gate can accept: 43,000 kg
    May be sold:     bay2 (3,000 kg)
    Needs sampling:  nothing

    Pile      Weight   Oldest  Status
    bay2    3,000 kg  98 days  product
    bay3    5,000 kg  98 days  waste, failed
    type1  12,000 kg  98 days  waste, failed

    OVERDUE: 17,000 kg of waste has been held for more than 90 days
    Batch  Arrived         Age     Weight  Pile   Status
    T1     2026-09-01  98 days   5,000 kg  bay3   waste, failed
    T1     2026-09-01  98 days  12,000 kg  type1  waste, failed

    Delivered 20,000 kg = on site 20,000 kg + sold 0 kg + disposed of 0 kg
    """)
}

test "nothing is overdue in a period under the longest permit" with scenarios {
  log = "0001-01-01 load T1 a 5000\n2026-12-30 load T2 a 600\n2026-12-30 dispose a 600\n"
  permit = "--max-kg 5000 --max-days {Int.max_value()}"

  expect ask("period - 2026-12-01 --on 2026-12-31", log, limits: permit) == answer("""
    Yard from 2026-12-01 to 2026-12-31
    Most waste held: 5,600 kg of 5,000 kg, on 2026-12-30

    Movement          Waste  Product
    At the start   5,000 kg     0 kg
    Delivered       +600 kg     0 kg
    Passed             0 kg     0 kg
    Back to waste      0 kg     0 kg
    Sold               0 kg     0 kg
    Disposed of     -600 kg     0 kg
    At the end     5,000 kg     0 kg

    Breach      From        To           Worst  Began
    over limit  2026-12-30  2026-12-30  600 kg  line 2
    """)
}

test "a reader that goes away ends the tool with 141" with scenarios {
  with_tool(() => {
    process = start_command("report yard.log {usual_limits}")
    process.close_output()
    expect process.wait_for_exit(1m) == 141
  })
}
