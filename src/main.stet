// The command: it replays a log under a permit, and answers one question about the yard.
import cli
import io
import system
import time { Date }
import zone
import ./events { Refusal, names_pile }
import ./logbook
import ./period { Account, Period }
import ./recorder { Ledger, Recorder }
import ./report
import ./stock { Kg, Weight }
import ./yard { Days, Permit, Yard }

// Replays a recycling yard's log, to say what counts as waste and whether a load may come in.
data Options {
  max_kg: Kg,      // the most waste that the permit allows at once
  max_days: Days,  // the most days that it allows waste to be held
  on: Date?,       // answer for the end of this day, and not for today
  command: Command,
}

type Command =
  | report(log: cli.FileOrDash)   // say what may be sold, what needs sampling and what's overdue
  | batches(log: cli.FileOrDash)  // list each batch's age, pile and status
  // say whether a load may come in, and exit with 1 if not
  | gate(log: cli.FileOrDash, kg: Weight, pile: PileName?)
  // account for the days since FROM, with every breach of the permit
  | period(log: cli.FileOrDash, from: Text)

// The gate's answer repeats this name, so a line break in it could put a "Yes" under a "No".
type Printable = Text
  where not it.chars.any(char => char.is_unsafe_to_print()), "can't have a control character in it"

// The gate would take "bay " for a new pile, though the log would tip that load on bay.
type PileName = Printable
  where logbook.is_name(it), "has to be one visible word that doesn't begin with #"

Options is cli.Cli {
  max_kg as "--max-kg KG", max_days as "--max-days DAYS", on as "--on DATE", command as "COMMAND"
}

// Each case holds the message for the user.
type Failure = bad_input(Text) | write_failed(Text)

fn today() -> Date {
  local = zone.local(system.time_zone()) catch e { fail Failure.bad_input("{e}") }
  local.to_local(Clock.now()).date
}

fn read_books(options: Options, file: cli.FileOrDash) -> Yard {
  claim if succeeds {
    is_as_asked(options, result.permit, result.today) and comes_from_log(result, options.on)
  }

  var ledger = Ledger.new(options.permit(), options.on)
  day = replay_file(edit ledger, file, options.on)
  ledger.close_on(day)
}

// FROM comes as text, since cli wouldn't quote a date that it couldn't read.
fn read_period(options: Options, file: cli.FileOrDash, from: Str) -> Period {
  claim if succeeds {
    is_as_asked(options, result.permit, result.last_day)
      and comes_from_log(result.closing_books(), result.last_day)
      and time.parsed_date(from) == result.first_day
  }

  first_day =
    Date.parse(from) else fail Failure.bad_input("FROM: \"{from}\" isn't a date such as 2027-01-31")
  last_day = options.on else today()
  if first_day > last_day {
    fail Failure.bad_input("FROM: \"{from}\" is after the last day, {last_day}")
  }

  var account = Account.new(options.permit(), first_day, last_day)
  _ = replay_file(edit account, file, last_day)
  account.close()
}

fn Options.permit(self) -> Permit { Permit { max_waste_kg: @max_kg, max_days: @max_days } }

// Replays the log for an answer about `day`, or about today if that's none. Returns that day.
fn replay_file<R: Recorder>(edit recorder: R, file: cli.FileOrDash, day: Date?) -> Date {
  proved require recorder.books().recorded().size == 0

  log = read_log(file)
  latest = logbook.replay_into(edit recorder, log) catch e { fail Failure.bad_input("{e}") }
  if day is some(asked) and latest <= asked { return asked }

  // The answer leaves out the entries after its day. One that's also after today has a mistyped
  // date, and could be a load that has already come in.
  now = today()
  if latest > now {
    fail Failure.bad_input("today is {now}, but the log has already reached {latest}")
  }

  day else now
}

fn read_log(file: cli.FileOrDash) -> Text {
  bytes = io.reader_or_stdin(file.path()).read_all() catch e { fail Failure.bad_input("{e}") }
  log = bytes.into_text() else fail Failure.bad_input("the log isn't UTF-8")

  // A copy that failed would otherwise look like an empty yard.
  if log.is_blank() { fail Failure.bad_input("the log is empty") }
  log
}

// The gate would take an unknown name for bare ground, so a slip could get a yes.
fn check_pile(books: Yard, name: Str) {
  claim succeeds == (books.may_tip_on(name) and names_pile(books.recorded(), name))

  // Once piles are declared, the log would refuse this load, even on an older pile that it knows.
  if not books.may_tip_on(name) { fail Failure.bad_input("{Refusal.not_declared(name)}") }

  // Until then the log takes any name, but at the gate a new one may be a stray word.
  if not books.knows_pile(name) {
    fail Failure.bad_input(
      "nothing had been tipped on pile {name} by the end of {books.today}."
        + " Leave PILE out for bare ground"
    )
  }
}

fn print(text: Str) {
  claim if succeeds { io.printed() == text }

  io.with_stdout(add => add(text)) catch e {
    fail Failure.write_failed("the output is incomplete: {e.text()}")
  }
}

// Returns the exit code.
fn run(options: Options) -> u8 {
  claim if succeeds {
    leaves_out_nothing_after_today(options) and reads_no_empty_log()
  }

  claim if succeeds and options.command is :period(_, from) {
    any read_period(given, _, first) returned span {
      identical(given, options)
        and first == from
        and io.printed() == report.period_summary(span)
        and result == 0
    }
  }

  claim if succeeds and options.command is not :period(_, _) {
    any read_books(given, _) returned books {
      identical(given, options) and match options.command {
        :report(_) => io.printed() == report.summary(books) and result == 0
        :batches(_) => io.printed() == report.batches(books) and result == 0
        :gate(_, kg, pile) => io.printed() == report.gate(books, kg, pile)
          and result == if kg <= books.room_for(pile) { 0 } else { 1 }
          and if pile is some(name) {
            books.may_tip_on(name) and names_pile(books.recorded(), name)
          }
        :period(_, _) => false
      }
    }
  }

  match options.command {
    :report(log) => print(report.summary(read_books(options, log)))
    :batches(log) => print(report.batches(read_books(options, log)))
    :gate(log, kg, pile) => {
      books = read_books(options, log)
      if pile is some(name) { check_pile(books, name) }
      print(report.gate(books, kg, pile))
      if not books.may_accept(kg, pile) { return 1 }
    }
    :period(log, from) => print(report.period_summary(read_period(options, log, from)))
  }

  0
}

// The claims above are in terms of these.

// Whether an answer under this permit and for this day is the one that was asked for, from a log
// that's fit to give it.
spec fn is_as_asked(options: Options, permit: Permit, day: Date) -> Bool {
  is_the_day = match options.on {
    some(asked) => day == asked
    none => any today() returned now { day == now }
  }

  is_the_day
    and permit.max_waste_kg == options.max_kg
    and permit.max_days == options.max_days
    and leaves_out_nothing_after_today(options)
    and reads_no_empty_log()
}

// Whether the books have just those entries that were read, up to any last day.
spec fn comes_from_log(books: Yard, last_day: Date?) -> Bool {
  any io.Reader.read_all returned input {
    input.utf8() is some(log) and logbook.has_replayed_to(books, log, last_day)
  }
}

// An answer takes in the entries up to the --on day, or up to today if there's none. So either it
// has them all, or none of those that it leaves out is dated after today.
spec fn leaves_out_nothing_after_today(options: Options) -> Bool {
  any io.Reader.read_all returned input {
    input.utf8() is some(log)
      and ((options.on is some(day) and logbook.ends_by(log, day))
        or any today() returned now { logbook.ends_by(log, now) })
  }
}

spec fn reads_no_empty_log() -> Bool {
  every io.Reader.read_all returned input { input.utf8() is some(log) and not log.is_blank() }
}

fn report_error(exit_code: u8, message: Str) -> u8 {
  io.report(exit_code, "rubble: {system.unquoted_line(message)}")
}

fn main() -> u8 {
  options = cli.read<Options>("rubble") catch e { return cli.report(e) }
  run(options) catch failure {
    match failure {
      :bad_input(message) => report_error(2, message)
      :write_failed(message) => report_error(3, message)
    }
  }
}
