// These tests run the real main on a simulated machine. This file has their helpers, and what all
// of the commands share. Each command's own tests are in commands/.
import server/scenarios { CommandResult, move_clock, run_command, start_command }

pub const example: [u8] = embed "../example/yard.log"
const usual_limits = "--max-kg 60000 --max-days 90"

// The machine has the example as yard.log, and its clock starts at 23:00 UTC on 8 January 2027.
fn with_tool(time_zone: Str = "UTC", scene: fn()) {
  scenarios.run(
    main,
    autostart: false,
    settings: ["TZ={time_zone}"],
    files: [("yard.log", example)],
    () => {
      move_clock(Date { year: 2027, month: 1, day: 8 }.start_of_day() + 23h - Clock.now())
      scene()
    },
  )
}

// Runs one command, with `log` as its standard input.
pub fn ask(
  question: Str,
  log: [u8] = [],
  limits: Str = usual_limits,
  time_zone: Str = "UTC",
) -> CommandResult {
  var reply = CommandResult {}
  with_tool(time_zone, () => { reply = run_command("{question} {limits}", input: log) })
  reply
}

pub fn answer(lines: Str, exit_code: Int = 0) -> CommandResult {
  CommandResult { exit_code, stdout: "{lines}\n" }
}

pub fn refusal(message: Str) -> CommandResult {
  CommandResult { exit_code: 2, stderr: "rubble: {message}\n" }
}

// From 2026-12-31, 25,000 kg of what's left is more than 90 days old.
pub const aging_product = """
  2026-10-01 load T1 type1 30000 crushed
  2026-11-02 load T2 type1 20000 crushed
  2026-11-02 sample S1 type1
  2026-11-05 result S1 pass
  2026-11-06 sell type1 5000

  """

// Each command, asked about a log on standard input.
const questions = ["report -", "batches -", "gate - 50000", "period - 2026-10-01"]

// Input and output.

test "input that can't be used gets a reason and no answer" with scenarios {
  expect ask("report x") == refusal("\"x\": no such file or folder")
  expect ask("report -", [0xff]) == refusal("the log isn't UTF-8")
  expect ask("report -", concat([example, "2027-01-06 sell type1 1"]))
    == refusal("line 16: pile type1 counts as waste, so it can't be sold")
  expect ask("report -", "2027-01-09 load T1 a 1")
    == refusal("today is 2027-01-08, but the log has already reached 2027-01-09")
  expect ask("report yard.log", limits: "--max-kg -1 --max-days 1")
    == refusal("--max-kg must be at least 0 (see --help)")
}

test "a log of nothing but white space is refused" with scenarios {
  log = each("", "\n", " \t\r\n\r\n", "\u{feff}", "\u{feff}\n", "\u{a0}\u{c}\u{2028}")
  for question in questions {
    for on in ["", "--on 2027-01-05"] {
      expect ask("{question} {on}", log) == refusal("the log is empty")
    }
  }
}

test "a log of only comments is an empty yard" with scenarios {
  question = each(questions)
  expect ask(question, "\n#\n").exit_code == 0
}

test "a reader that goes away ends the tool with 141" with scenarios {
  with_tool(() => {
    process = start_command("report yard.log {usual_limits}")
    process.close_output()
    expect process.wait_for_exit(1m) == 141
  })
}

// Comments, and words that could be taken for one.

test "a # only begins a comment at the start of a word" with scenarios {
  log = "\u{feff}# December\r\n2026-12-01\tload T1 bay#1 6000\r\n\r\n"
    + "2026-12-02 load T2 bay#2 4000 #wet\r\n2026-12-03 crush bay#1 bay#1 5999\r\n"
    + "2026-12-03 crush bay#2 bay#2 4000\r\n2026-12-03 dispose bay#2 100 #\r\n"

  expect ask("batches - --on 2026-12-03", log) == answer("""
    Batch  Arrived        Age    Weight  Pile   Status
    T1     2026-12-01  2 days  6,000 kg  bay#1  waste, not crushed
    T2     2026-12-02   1 day  3,900 kg  bay#2  waste, untested
    """)
}

test "a ticket that's written as #T2 doesn't lose the OVERDUE warning" with scenarios {
  log = """
    2026-09-01 load T1 a 5000
    2027-01-04 load T2 a 5000
    2027-01-05 dispose a 5000 #T2
    """

  question = each(questions)
  expect ask("{question} --on 2027-01-05", log) == refusal(
    `line 3: "#T2" could be a ticket or a comment. Write a ticket without the #, or put a space`
      + " after the # for a comment"
  )
}

test "any other comment on a load or a disposal is still a comment" with scenarios {
  log = aging_product + """
    2026-11-09 sample S2 type1
    2026-11-10 load T3 type1 2000 crushed #returned
    2026-11-11 dispose type1 600 # T3
    2026-11-11 dispose type1 400 T3 #wet
    2026-11-12 result S2 pass
    """

  expect ask("report - --on 2026-11-11", log) == answer("""
    Yard on 2026-11-11
    Waste held:      46,000 kg of 60,000 kg
    Gate can accept: 14,000 kg
    May be sold:     nothing
    Needs sampling:  type1

    Pile      Weight   Oldest  Status
    type1  46,000 kg  41 days  waste, untested, sample at the lab can only fail it

    Delivered 52,000 kg = on site 46,000 kg + sold 5,000 kg + disposed of 1,000 kg
    """)
}

test "a ticket, a pile or a comment can still say crushed" with scenarios {
  log = """
    2027-01-04 load crushed crushed 5000
    2027-01-04 load T2 bay2 6000 # crushed
    2027-01-04 load T3 bay3 7000 crushed # from the depot job
    """

  expect ask("batches - --on 2027-01-04", log) == answer("""
    Batch    Arrived        Age    Weight  Pile     Status
    crushed  2027-01-04  0 days  5,000 kg  crushed  waste, not crushed
    T2       2027-01-04  0 days  6,000 kg  bay2     waste, not crushed
    T3       2027-01-04  0 days  7,000 kg  bay3     waste, untested
    """)
}

test "a slip in the word crushed is refused, and the message shows the form" with scenarios {
  log = """
    2027-01-04 load T1 type1 18400 crushed
    2027-01-05 load T2 type1 9000 Crushed
    """

  expect ask("report - --on 2027-01-05", log)
    == refusal("line 2: expected DATE load TICKET PILE KG [crushed]")
}

// The day that's asked about, and entries that are dated after it.

test "--on leaves out the next day's result, and still checks the entries after it" with scenarios {
  lines = ask("report yard.log --on 2026-11-19").stdout.lines().map(line => "{line}")
  expect lines[1] == "Waste held:      59,550 kg of 60,000 kg"
  expect lines[3] == "May be sold:     nothing"

  log = concat([example, "2027-01-06 sell type1 1"])
  expect ask("gate - 1 --on 2026-11-19", log)
    == refusal("line 16: pile type1 counts as waste, so it can't be sold")
}

const mistyped_year = "2026-12-28 load T1 a 5000\n9026-12-30 load T2 a 600\n"

test "without --on, a late entry is refused, and a bad line ahead of it" with scenarios {
  question = each(questions)
  expect ask(question, mistyped_year)
    == refusal("today is 2027-01-08, but the log has already reached 9026-12-30")
  expect ask(question, "{mistyped_year}9026-12-30 sell a 1")
    == refusal("line 3: pile a counts as waste, so it can't be sold")
}

test "--on doesn't hide a load whose date was mistyped into the future" with scenarios {
  (first, slip, on) =
    each(("2027-01-04", "2027-10-05", "2027-01-08"), ("2026-12-28", "9026-12-30", "2026-12-31"))

  question = each(questions)
  log = "{first} load T1 a 5000\n{slip} load T2 a 60000\n"
  expect ask("{question} --on {on}", log)
    == refusal("today is 2027-01-08, but the log has already reached {slip}")
  expect ask("{question} --on {on}", "{log}{slip} sell a 1")
    == refusal("line 3: pile a counts as waste, so it can't be sold")
}

test "an --on day that's as late as the last entry gets its answer" with scenarios {
  expect ask("gate - 54400 --on 9026-12-30", mistyped_year) == answer("""
    Yes: there's room for 54,400 kg on a pile of waste or on bare ground
    OVERDUE: 5,000 kg of waste has been held for more than 90 days
    """)
}

test "an entry that's commented out doesn't make the log late" with scenarios {
  log = "# A new yard\n\n#9026-12-30 load T1 a 5000\n"

  expect ask("report - --on 2026-12-31", log) == answer("""
    Yard on 2026-12-31
    Waste held:      0 kg of 60,000 kg
    Gate can accept: 60,000 kg
    May be sold:     nothing
    Needs sampling:  nothing

    Delivered 0 kg = on site 0 kg + sold 0 kg + disposed of 0 kg
    """)
}

test "a log can run up to today or the --on day, whichever is later" with scenarios {
  (time_zone, today) = each(("UTC", 8), ("JST-9", 9))
  for last in 8..=10 {
    log = "2027-01-04 load T1 a 1\n2027-01-{last.zero_pad(2)} pile a\n\n#2030-01-01 pile b\n"
    for on in 7..=10 {
      for question in questions {
        reply = ask("{question} --on 2027-01-{on.zero_pad(2)}", log, time_zone: time_zone)
        expect reply.exit_code == if last > today and last > on { 2 } else { 0 }
      }
    }
  }
}

test "--on only needs the time zone if there's an entry after its day" with scenarios {
  expect ask("report yard.log --on 2027-01-05", time_zone: "Nowhere/Land").exit_code == 0
  expect ask("report yard.log --on 2027-01-04", time_zone: "Nowhere/Land").exit_code == 2
}
