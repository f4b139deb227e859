// Compares the yard with a slow model that follows every kilogram by itself.
import random
import time { Date }
import ./breaches { Breach, BreachKind }
import ./events { Event }
import ./gauge { Gauge }
import ./helpers { complaint }
import ./logbook
import ./movements { Split }
import ./period { Peak, Period }
import ./quality { Verdict }
import ./report
import ./yard { Permit, Yard }

const max_waste_kg = 12
const max_days = 3
const permit = Permit { max_waste_kg, max_days }
const pile_names: [Str; 3] = ["a", "b", "c"]

fn date_of(day: Int) -> Date {
  Date { year: 2028, month: 2, day: 20 }.plus_days(day) else panic("it's in 2028")
}

data Kilo {
  load: Int,
  arrived: Int,
  pile: Text,
  is_crushed: Bool = false,
  has_passed: Bool = false,
  has_failed: Bool = false,
  can_pass_by: List<Text> = [],
  can_fail_by: List<Text> = [],
}

// `kilos` is in order of arrival.
type Model {
  kilos: List<Kilo> = [],
  day: Int = 0,
  loads: Int = 0,
  at_lab: List<Text> = [],
  declared: List<Text> = [],
}

fn Model.kilos_in(self, pile: Str) -> List<Kilo> { @kilos.filter(kilo => kilo.pile == pile) }

fn Model.is_closed(self, pile: Str) -> Bool { @declared.size > 0 and not @declared.has(pile) }

// Returns whether the event can happen.
fn Model.apply(edit self, event: Event) -> Bool {
  match event {
    :load(_, pile, kg) | :load_crushed(_, pile, kg) => {
      if @is_closed(pile) { return false }
      @loads += 1
      is_crushed = event is :load_crushed(_, _, _)
      @kilos.grow_by(kg, Kilo { load: @loads, arrived: @day, pile, is_crushed })
    }
    :crush(source, target, kg) => {
      if @is_closed(target) or not @shift(source, "crusher", kg) { return false }
      for edit kilo in @kilos {
        if kilo.pile != "crusher" { continue }
        kilo = Kilo {
          ..kilo,
          pile: target,
          is_crushed: true,
          has_passed: false,
          has_failed: false,
          can_pass_by: [],
        }
      }
    }
    :move(source, target, kg) => if @is_closed(target) or not @shift(source, target, kg) {
      return false
    }
    :sample(sample, pile) => {
      if not @kilos_in(pile).any(kilo => kilo.is_crushed) { return false }
      @at_lab.push(sample)
      for edit kilo in @kilos {
        if kilo.pile != pile { continue }
        kilo.can_pass_by.push(sample)
        kilo.can_fail_by.push(sample)
      }
    }
    :lab_result(sample, verdict) => {
      if not @at_lab.has(sample) { return false }
      @at_lab.retain(other => other != sample)
      for edit kilo in @kilos {
        if verdict == :passed and kilo.can_pass_by.has(sample) {
          kilo = Kilo { ..kilo, has_passed: true, has_failed: false }
        } else if verdict == :failed and kilo.can_fail_by.has(sample) {
          kilo = Kilo { ..kilo, has_passed: false, has_failed: true, can_pass_by: [] }
        }
      }
    }
    :sell(pile, kg) => if @status(pile) != "product" or not @shift(pile, "gone", kg) {
      return false
    }
    :dispose(pile, kg) => if not @shift(pile, "gone", kg) { return false }
    :dispose_ticket(pile, kg, ticket) => if not @shift(pile, "gone", kg, ticket) { return false }
    :declare(pile) => @declared.push(pile)
  }

  @kilos.retain(kilo => kilo.pile != "gone")
  @stir()
  true
}

fn Kilo.is_wanted(self, pile: Str, ticket: Str?) -> Bool {
  @pile == pile and (ticket is none or ticket == "T{@load}")
}

fn Model.shift(edit self, source: Str, target: Str, kg: Int, ticket: Str? = none) -> Bool {
  if @kilos.count(kilo => kilo.is_wanted(source, ticket)) < kg { return false }
  var left = kg
  for edit kilo in @kilos {
    if left == 0 or not kilo.is_wanted(source, ticket) { continue }
    kilo.pile = target
    left -= 1
  }

  true
}

// Each kilogram is only as good as the worst that it lies with.
fn Model.stir(edit self) {
  for name in pile_names {
    pile = @kilos_in(name)
    for edit kilo in @kilos {
      if kilo.pile != name { continue }
      kilo.is_crushed = pile.all(other => other.is_crushed)
      kilo.has_passed = pile.all(other => other.has_passed)
      kilo.has_failed = pile.any(other => other.has_failed)
      kilo.can_pass_by = @at_lab.filter(sample => pile.all(other => other.can_pass_by.has(sample)))
      kilo.can_fail_by = @at_lab.filter(sample => pile.any(other => other.can_fail_by.has(sample)))
    }
  }
}

fn Model.status(self, pile: Str) -> Text {
  kilo = @kilos.first_where(each => each.pile == pile) else return "empty"
  if not kilo.is_crushed { return "rubble" }
  if kilo.has_passed { "product" } else if kilo.has_failed { "failed" } else { "untested" }
}

fn Model.waste_kg(self) -> Int { @kilos.count(kilo => not kilo.has_passed) }

fn Model.overdue_kg(self) -> Int {
  @kilos.count(kilo => not kilo.has_passed and @day - kilo.arrived > max_days)
}

// The waste that a load on this pile would make overdue, found by tipping one.
fn Model.kg_made_overdue(self, pile: Str) -> Int {
  var after = Model { ..self, declared: [] }
  expect after.apply(:load("T{@loads + 1}", pile, 1))
  after.overdue_kg() - @overdue_kg()
}

fn Model.room_on(self, pile: Str) -> Int {
  if @kg_made_overdue(pile) > 0 { return 0 }
  max(max_waste_kg - @kilos.count(kilo => kilo.pile == pile or not kilo.has_passed), 0)
}

fn Model.expect_matches(self, books: Yard) {
  kilos = @kilos.sorted_by(kilo => (kilo.load, kilo.pile[..]))
  expect kilos.map(kilo => "T{kilo.load} {kilo.pile} {@status(kilo.pile)} {@day - kilo.arrived}")
    == books.piles.holdings().flat_map(
      held => List.filled(
        held.kg,
        "{held.batch.ticket} {held.pile} {held.status.name} {books.days_held(held.batch)}",
      )
    )

  waste = kilos.filter(kilo => not kilo.has_passed)
  expect books.gate_room() == max(max_waste_kg - waste.size, 0)
  expect books.gate_room("a") == @room_on("a")
  expect books.overdue().sum(held => held.kg) == waste.count(kilo => @day - kilo.arrived > max_days)
  expect pile_names.all(name => books.may_tip_on(name) != @is_closed(name))
  expect books.for_sale()
    == pile_names.filter(name => @status(name) == "product").map(name => "{name}")
  expect books.needs_sampling()
    == pile_names
      .filter(name => @status(name) == "untested" and @kilos_in(name)[0].can_pass_by.is_empty())
      .map(name => "{name}")
}

// Favors whole piles and recent samples, so that piles often empty and pass.
fn Model.random_event(self, edit rng: random.Rng, step: Int) -> Event {
  source = pile_names[rng.below(3)]
  target = pile_names[rng.below(3)]
  kg = if rng.below(2) == 0 { max(@kilos_in(source).size, 1) } else { 1 + rng.below(4) }

  // The first declaration comes late and the rest soon after, so that most tips are allowed.
  if rng.below(if @is_closed(target) { 3 } else { 80 }) == 0 { return :declare(target) }

  match rng.below(13) {
    0 if rng.below(3) == 0 => :load_crushed("T{@loads + 1}", target, 1 + rng.below(8))
    0 => :load("T{@loads + 1}", target, 1 + rng.below(8))
    1 | 2 => :crush(source, target, kg)
    3 | 4 => :move(source, target, kg)
    5..=7 => :sample("S{step}", source)
    8 | 9 => :lab_result(
      rng.choice(@at_lab.last_items(3)) else "S0",
      if rng.below(4) == 0 { Verdict.failed } else { Verdict.passed },
    )
    10 => :sell(source, kg)
    11 => :dispose(source, min(kg, 2))
    else => :dispose_ticket(source, min(kg, 3), "T{@loads + 1 - rng.below(4)}")
  }
}

test "the yard agrees with the model after every event" {
  var rng = random.new(each(0..100))
  var books = Yard.new(permit), model = Model {}
  for step in 0..150 {
    if rng.below(5) == 0 { model.day += 1 }
    date = date_of(model.day)
    event = model.random_event(edit rng, step)

    var was_recorded = true
    books.record(date, event) catch _ { was_recorded = false }
    expect was_recorded == model.apply(event)
    books.advance_to(date)
    model.expect_matches(books)
  }
}

test "the running totals agree with the model after every event and every wait" {
  var rng = random.new(each(0..100))
  var gauge = Gauge.new(permit), model = Model {}
  gauge.advance_to(date_of(0))
  for step in 0..150 {
    if rng.below(5) == 0 {
      model.day += 1 + rng.below(3)
    } else {
      event = model.random_event(edit rng, step)
      var was_recorded = true
      gauge.record(event) catch _ { was_recorded = false }
      expect was_recorded == model.apply(event)
    }

    gauge.advance_to(date_of(model.day))
    expect (gauge.waste_kg(), gauge.overdue_kg()) == (model.waste_kg(), model.overdue_kg())
  }
}

fn log_words(event: Event) -> Text {
  match event {
    :load(ticket, pile, kg) => "load {ticket} {pile} {kg}"
    :load_crushed(ticket, pile, kg) => "load {ticket} {pile} {kg} crushed"
    :crush(source, target, kg) => "crush {source} {target} {kg}"
    :move(source, target, kg) => "move {source} {target} {kg}"
    :sample(sample, pile) => "sample {sample} {pile}"
    :lab_result(sample, :passed) => "result {sample} pass"
    :lab_result(sample, :failed) => "result {sample} fail"
    :sell(pile, kg) => "sell {pile} {kg}"
    :dispose(pile, kg) => "dispose {pile} {kg}"
    :dispose_ticket(pile, kg, ticket) => "dispose {pile} {kg} {ticket}"
    :declare(pile) => "pile {pile}"
  }
}

// Splits an answer into lines, without the padding of its columns.
fn unpadded(answer: Str) -> List<Text> { answer.lines().map(line => line.words().list().join(" ")) }

fn Model.age(self, kilo: Kilo) -> Text { (@day - kilo.arrived).with_noun("day") }

fn Model.wording(self, kilo: Kilo) -> Text {
  status = match @status(kilo.pile)[..] {
    "product" => "product"
    "rubble" => "waste, not crushed"
    other => "waste, {other}"
  }

  pile = @kilos_in(kilo.pile)
  reached = @at_lab.filter(sample => pile.any(other => other.can_fail_by.has(sample)))
  if reached.is_empty() { return status }
  could_pass = reached.any(sample => pile.all(other => other.can_pass_by.has(sample)))
  if could_pass {
    "{status}, sample at the lab"
  } else {
    "{status}, sample at the lab can only fail it"
  }
}

fn Model.batch_lines(self, kilos: [Kilo]) -> List<Text> {
  var lines: List<Text> = ["Batch Arrived Age Weight Pile Status"]
  for load in 1..=@loads {
    for name in pile_names {
      lot = kilos.filter(kilo => kilo.load == load and kilo.pile == name)
      kilo = lot.first() else continue
      lines.push(
        "T{load} {date_of(kilo.arrived)} {@age(kilo)} {lot.size} kg {name} {@wording(kilo)}"
      )
    }
  }

  lines
}

// Compares what the user reads with the model. The balance is left to report's claims.
fn Model.expect_words(self, books: Yard) {
  waste = @kilos.filter(kilo => not kilo.has_passed)
  late = waste.filter(kilo => @day - kilo.arrived > max_days)
  warning = "OVERDUE: {late.size} kg of waste has been held for more than {max_days} days"
  lines = unpadded(report.summary(books))

  over = waste.size - max_waste_kg
  excess = if over > 0 { ", OVER THE LIMIT by {over} kg" } else { "" }
  expect lines[..3] == [
    "Yard on {date_of(@day)}",
    "Waste held: {waste.size} kg of {max_waste_kg} kg{excess}",
    "Gate can accept: {max(-over, 0)} kg",
  ]

  var tables = List<Text>()
  if not @kilos.is_empty() { tables.append(["", "Pile Weight Oldest Status"]) }
  for name in pile_names {
    pile = @kilos_in(name)
    oldest = pile.first() else continue
    tables.push("{name} {pile.size} kg {@age(oldest)} {@wording(oldest)}")
  }

  if not late.is_empty() { tables.append(["", warning] + @batch_lines(late)) }
  expect lines[5..lines.size - 2] == tables
  expect unpadded(report.batches(books)) == @batch_lines(@kilos)

  for name in pile_names {
    room = @room_on(name)
    too_old = @kg_made_overdue(name)
    for load in [max(room, 1), room + 1] {
      answer = unpadded(report.gate(books, load, name))
      verdict = if load <= room { "Yes" } else { "No" }
      expect answer[0].starts_with("{verdict}: there's room for {room} kg on ")
      expect answer[0].ends_with(", and make {too_old} kg of it overdue") == (too_old > 0)
      expect answer[1..] == if late.is_empty() { [] } else { [warning] }
    }
  }
}

// The yard at the start of a day, or else just after the entry on a line of the log.
data Snapshot { model: Model, entry: (Int, Event)? = none }

// Draws a log with blank lines and quiet spells, and lists its moments up to a week after its end.
fn random_history(
  edit rng: random.Rng,
  steps: Int,
  may_declare: Bool = true,
) -> (Text, List<Snapshot>) {
  var model = Model {}, log = "", moments: List<Snapshot> = [Snapshot { model: Model {} }]
  for step in 0..steps {
    if rng.below(10) == 0 { log.add("\n") }
    while rng.below(5) == 0 {
      model.day += 1
      moments.push(Snapshot { model })
    }

    event = model.random_event(edit rng, step)
    if event is :declare(_) and not may_declare { continue }
    if not model.apply(event) { continue }
    log.add("{date_of(model.day)} {log_words(event)}\n")
    moments.push(Snapshot { model, entry: (log.count("\n"), event) })
  }

  for _ in 0..7 {
    model.day += 1
    moments.push(Snapshot { model })
  }

  (log, moments)
}

test "the answers from a whole log agree with the model at the end of each day" {
  var rng = random.new(each(0..40))
  (log, moments) = random_history(edit rng, 100)
  for day in moments.chunks_by(moment => moment.model.day) {
    evening = day[day.size - 1].model
    books = logbook.replay_until(log, permit, date_of(evening.day))
    evening.expect_matches(books)
    evening.expect_words(books)
  }
}

fn Model.held(self) -> Split {
  Split { waste_kg: @waste_kg(), product_kg: @kilos.count(kilo => kilo.has_passed) }
}

// Follows each kilogram through each entry, where the program goes by the totals.
fn expect_movements(period: Period, moments: [Snapshot]) {
  var delivered = 0, passed = 0, back_to_waste = 0, sold = 0
  var disposed = Split { waste_kg: 0, product_kg: 0 }
  for at in 1..moments.size {
    (_, event) = moments[at].entry else continue
    (was, now) = (moments[at - 1].model.kilos, moments[at].model.kilos)
    match event {
      :sell(_, kg) => sold += kg
      :dispose(pile, kg) | :dispose_ticket(pile, kg, _) => {
        is_product = moments[at - 1].model.status(pile) == "product"
        if is_product { disposed.product_kg += kg } else { disposed.waste_kg += kg }
      }
      else => {
        // No kilogram has left, so each is where it was in the list.
        delivered += now.size - was.size
        for place, kilo in was {
          if now[place].has_passed and not kilo.has_passed { passed += 1 }
          if kilo.has_passed and not now[place].has_passed { back_to_waste += 1 }
        }
      }
    }
  }

  moved = period.movements
  expect moved.opening == moments[0].model.held()
  expect (moved.delivered_kg, moved.sold_kg, moved.disposed) == (delivered, sold, disposed)
  expect moved.passed_kg == passed and moved.back_to_waste_kg == back_to_waste
  expect moved.closing == moments[moments.size - 1].model.held()
}

fn Snapshot.kg_in_breach(self, kind: BreachKind) -> Int {
  match kind {
    :over_limit => @model.waste_kg() - max_waste_kg
    :overdue => @model.overdue_kg()
  }
}

// Finds the days in breach first, and then looks back at each run of them.
fn breaches_in(moments: [Snapshot]) -> List<Breach> {
  var rows = List<Breach>()
  for from in moments[0].model.day..=moments[moments.size - 1].model.day {
    for kind in [BreachKind.over_limit, :overdue] {
      broken = moments.filter(moment => moment.kg_in_breach(kind) > 0)
      days = broken.map(moment => moment.model.day)
      if not days.has(from) or days.has(from - 1) { continue }

      var to = from
      while days.has(to + 1) { to += 1 }
      run = broken.filter(moment => from <= moment.model.day <= to)
      rows.push(Breach {
        kind,
        from: date_of(from),
        to: date_of(to),
        worst_kg: run.map(moment => moment.kg_in_breach(kind)).max() else panic("it has a day"),
        began: if run[0].entry is some((line, _)) { :line(line) } else { :start_of_day },
      })
    }
  }

  rows
}

fn peak_of(moments: [Snapshot]) -> Peak {
  peak = moments.sorted_by(moment => (-moment.model.waste_kg(), moment.model.day))[0].model
  Peak { kg: peak.waste_kg(), day: date_of(peak.day) }
}

test "a period agrees with the model, wherever it starts and ends" {
  var rng = random.new(each(0..60))
  (log, moments) = random_history(edit rng, 100)
  end = moments[moments.size - 1].model.day
  for first in 0..=end {
    last = if first == 0 { end } else { first + rng.below(end - first + 1) }
    within = moments.filter(moment => first <= moment.model.day <= last)
    period = logbook.replay_period(log, permit, date_of(first), date_of(last))
    expect_movements(period, within)
    expect period.most_waste == peak_of(within)
    expect period.breaches == breaches_in(within)
  }
}

// The tests from here on only use the model to draw a log that can happen.

test "sending away a ticket's material takes just that, and leaves all else as it was" {
  var rng = random.new(each(0..40))
  (log, _) = random_history(edit rng, 80, may_declare: false)
  was = logbook.replay(log, permit)
  holdings = was.piles.holdings()
  for at, sent in holdings {
    for kg in [1, sent.kg, sent.kg + 1] {
      longer = "{log}{was.today} dispose {sent.pile} {kg} {sent.batch.ticket}"
      if kg > sent.kg {
        expect logbook.replay(longer, permit) fails logbook.BadLine { problem: :refused(_), .. }
        continue
      }

      var kept = copy holdings
      if kg == sent.kg { _ = kept.remove(at) } else { kept[at].kg -= kg }
      now = logbook.replay(longer, permit)
      expect now.piles.holdings() == kept
      expect now.piles.by_name.all((name, pile) => pile.quality == was.piles.by_name[name].quality)
      expect (now.disposed_kg, now.sold_kg) == (was.disposed_kg + kg, was.sold_kg)
    }
  }
}

test "declaring piles refuses a tip on any other name, and changes nothing else" {
  var rng = random.new(each(0..100))
  (undeclared_log, moments) = random_history(edit rng, 60, may_declare: false)
  var log = "", declared = List<Text>()
  for moment in moments {
    (_, event) = moment.entry else continue
    date = date_of(moment.model.day)
    if rng.below(6) == 0 {
      name = ["a", "b", "c", "A"][rng.below(4)]
      declared.push(name)
      log.add("{date} pile {name}\n")
    }

    line = "{date} {log_words(event)}\n"
    if event is :load(_, target, _)
          | :load_crushed(_, target, _)
          | :crush(_, target, _)
          | :move(_, target, _)
        and not (declared.is_empty() or declared.has(target)) {
      expect complaint("{log}{line}{date} pile {target}")
        == "line {log.lines().size + 1}: pile {target} hasn't been declared"
      declared.push(target)
      log.add("{date} pile {target}\n")
    }

    log.add(line)
  }

  expect report.summary(logbook.replay(log, permit))
    == report.summary(logbook.replay(undeclared_log, permit))
}

test "a period ends as that day's report does, and the next one starts there" {
  var rng = random.new(each(0..40))
  (log, _) = random_history(edit rng, 80, may_declare: false)
  for day in 0..25 {
    books = logbook.replay_until(log, permit, date_of(day))
    for_sale = books.for_sale().sum(name => books.piles.kg_in(name))
    reported = Split { waste_kg: books.piles.waste_kg(), product_kg: for_sale }

    ended = logbook.replay_period(log, permit, date_of(rng.below(day + 1)), date_of(day))
    next = logbook.replay_period(log, permit, date_of(day + 1), date_of(30))
    expect ended.movements.closing == reported and next.movements.opening == reported
  }
}
