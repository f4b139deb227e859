// Puts the yard's answers into words.
import time
import unicode { Align, format_table }
import ./breaches { Breach }
import ./movements { Movements }
import ./period { Period }
import ./piles { Holding }
import ./quality { Quality, Verdict }
import ./stock { Batch, Weight }
import ./yard { Yard }

const pile_columns: [Align; 3] = [:left, :right, :right]
const batch_columns: [Align; 4] = [:left, :left, :right, :right]
const movement_columns: [Align; 3] = [:left, :right, :right]
const breach_columns: [Align; 4] = [:left, :left, :left, :right]

pub fn summary(books: Yard) -> Text {
  spec piles_part = if books.piles.by_name.is_empty() {
    ""
  } else {
    format_table(pile_rows(books), pile_columns) + "\n"
  }

  spec overdue_part = if books.overdue_kg() == 0 {
    ""
  } else {
    warning_line(books) + format_table(batch_rows(books, books.overdue()), batch_columns) + "\n"
  }

  claim result == headline_lines(books) + "\n" + piles_part + overdue_part + balance_line(books)

  var sections: List<Text> = [headlines(books)]
  if not books.piles.by_name.is_empty() {
    sections.push(format_table(pile_rows(books), pile_columns))
  }

  overdue = books.overdue()
  if not overdue.is_empty() {
    listing = format_table(batch_rows(books, overdue), batch_columns)
    sections.push("{overdue_warning(books, overdue)}\n{listing}")
  }

  sections.push(balance(books))
  sections.join("\n")
}

pub fn batches(books: Yard) -> Text {
  claim result == format_table(batch_rows(books, books.piles.holdings()), batch_columns)

  format_table(batch_rows(books, books.piles.holdings()), batch_columns)
}

pub fn gate(books: Yard, load: Weight, pile: Str?) -> Text {
  claim result
    == gate_line(books, load, pile) + if books.overdue_kg() > 0 { warning_line(books) } else { "" }

  verdict = if books.may_accept(load, pile) { "Yes" } else { "No" }
  var answer = "{verdict}: there's room for {kg(books.gate_room(pile))} {place(books, pile)}\n"
  overdue = books.overdue()
  if not overdue.is_empty() { answer.add("{overdue_warning(books, overdue)}\n") }
  answer
}

pub fn period_summary(span: Period) -> Text {
  peak = span.most_waste
  heading = "Yard from {span.first_day} to {span.last_day}\n"
    + "Most waste held: {kg(peak.kg)} of {kg(span.permit.max_waste_kg)}, on {peak.day}\n"

  verdict = if span.breaches.is_empty() {
    "No breach of the permit\n"
  } else {
    format_table(breach_rows(span.breaches), breach_columns)
  }

  "{heading}\n{format_table(movement_rows(span.movements), movement_columns)}\n{verdict}"
}

fn movement_rows(moved: Movements) -> List<List<Text>> {
  [
    ["Movement", "Waste", "Product"],
    ["At the start", kg(moved.opening.waste_kg), kg(moved.opening.product_kg)],
    ["Delivered", gain(moved.delivered_kg), kg(0)],
    ["Passed", loss(moved.passed_kg), gain(moved.passed_kg)],
    ["Back to waste", gain(moved.back_to_waste_kg), loss(moved.back_to_waste_kg)],
    ["Sold", kg(0), loss(moved.sold_kg)],
    ["Disposed of", loss(moved.disposed.waste_kg), loss(moved.disposed.product_kg)],
    ["At the end", kg(moved.closing.waste_kg), kg(moved.closing.product_kg)],
  ]
}

fn breach_rows(found: [Breach]) -> List<List<Text>> {
  var rows: List<List<Text>> = [["Breach", "From", "To", "Worst", "Began"]]
  for breach in found {
    kind = match breach.kind {
      :over_limit => "over limit"
      :overdue => "overdue"
    }

    began = match breach.began {
      :start_of_day => "start of day"
      :line(number) => "line {number}"
    }

    rows.push([kind, "{breach.from}", "{breach.to}", kg(breach.worst_kg), began])
  }

  rows
}

// Says when a pile is new, so that a misspelled pile of product gets noticed.
fn place(books: Yard, pile: Str?) -> Text {
  name = pile else return "on a pile of waste or on bare ground"
  held = books.piles.kg_in(name)
  if held == 0 { return "on a new pile called {name}" }
  if not books.piles.is_product(name) { return "on {name}" }
  old_kg = books.compute_old_product_in(name)
  overdue = if old_kg > 0 { ", and make {kg(old_kg)} of it overdue" } else { "" }
  "on {name}, where a load would turn {kg(held)} of product back into waste{overdue}"
}

fn headlines(books: Yard) -> Text {
  claim result == headline_lines(books)

  waste_kg = books.piles.waste_kg()
  limit = books.permit.max_waste_kg
  excess = if waste_kg > limit { ", OVER THE LIMIT by {kg(waste_kg - limit)}" } else { "" }
  sellable = books.for_sale().map(name => "{name} ({kg(books.piles.kg_in(name))})")

  """
    Yard on {books.today}
    Waste held:      {kg(waste_kg)} of {kg(limit)}{excess}
    Gate can accept: {kg(books.gate_room())}
    May be sold:     {list_or_nothing(sellable)}
    Needs sampling:  {list_or_nothing(books.needs_sampling())}

    """
}

fn pile_rows(books: Yard) -> List<List<Text>> {
  spec names = books.piles.names()
  claim result.size == 1 + names.size
  claim every at, name in names { is_pile_row(result[1 + at], books, name) }

  var rows: List<List<Text>> = [["Pile", "Weight", "Oldest", "Status"]]
  for name in books.piles.names() {
    pile = books.piles.by_name[name]
    oldest = pile.stock.lots()[0].batch
    rows.push([name, kg(pile.stock.kg), days(books.days_held(oldest)), describe(pile.quality)])
  }

  rows
}

fn batch_rows(books: Yard, holdings: [Holding]) -> List<List<Text>> {
  claim result.size == 1 + holdings.size
  claim every at, held in holdings { is_batch_row(result[1 + at], books, held) }

  var rows: List<List<Text>> = [["Batch", "Arrived", "Age", "Weight", "Pile", "Status"]]
  for held in holdings {
    age = days(books.days_held(held.batch))
    status = describe(books.piles.by_name[held.pile].quality)
    rows.push([held.batch.ticket, "{held.batch.arrived}", age, kg(held.kg), held.pile, status])
  }

  rows
}

fn overdue_warning(books: Yard, overdue: [Holding]) -> Text {
  claim if overdue.sum(held => held.kg) == books.overdue_kg() {
    result + "\n" == warning_line(books)
  }

  weight = kg(overdue.sum(held => held.kg))
  "OVERDUE: {weight} of waste has been held for more than {days(books.permit.max_days)}"
}

fn balance(books: Yard) -> Text {
  claim result == balance_line(books)

  on_site = books.piles.by_name.values().sum(pile => pile.stock.kg)
  "Delivered {kg(books.delivered_kg)} = on site {kg(on_site)} + sold {kg(books.sold_kg)}"
    + " + disposed of {kg(books.disposed_kg)}\n"
}

fn describe(known: Quality) -> Text {
  claim result == status_words(known)

  status = match known.status {
    :rubble => "waste, not crushed"
    :untested => "waste, untested"
    :failed => "waste, failed"
    :product => "product"
  }

  if known.is_awaiting_result() { return "{status}, sample at the lab" }
  if known.could_fail() { return "{status}, sample at the lab can only fail it" }
  status
}

// No result ever changes the status of a pile that showed no sample at the lab. A pass only changes
// one that said plainly that a sample is there.
pub proof fn no_result_is_a_surprise(books: Yard, name: Text, sample: Text, verdict: Verdict) {
  claim if books.piles.by_name.get(name) is some(pile)
      and books.piles.grade_after_result(name, sample, verdict) != books.piles.grade_of(name) {
    describe(pile.quality).contains(", sample at the lab")
      and (verdict == :failed or describe(pile.quality).ends_with(", sample at the lab"))
  }
}

fn list_or_nothing(items: [Text]) -> Text {
  if items.is_empty() { "nothing" } else { items.join(", ") }
}

fn kg(weight: Int) -> Text { "{weight.with_commas()} kg" }

fn gain(weight: i128) -> Text {
  if weight == 0 { kg(0) } else { "+{wide_number(weight)} kg" }
}

fn loss(weight: i128) -> Text {
  if weight == 0 { kg(0) } else { "-{wide_number(weight)} kg" }
}

// Only an Int has `with_commas`.
fn wide_number(number: i128) -> Text {
  if number <= Int.max_value() { return Int(number).with_commas() }
  "{wide_number(number / 1000)},{Int(number % 1000).zero_pad(3)}"
}

fn days(count: Int) -> Text { count.with_noun("day", "days") }

// The claims above are in terms of these. They work each figure out from the piles and the permit,
// and share none of the code that words it.

spec fn gate_line(books: Yard, load: Int, pile: Str?) -> [u8] {
  room = books.room_for(pile)
  verdict = if load <= room { "Yes" } else { "No" }
  verdict + ": there's room for " + in_kg(room) + " " + place_words(books, pile) + "\n"
}

spec fn place_words(books: Yard, pile: Str?) -> [u8] {
  name = pile else return "on a pile of waste or on bare ground"
  found = books.piles.by_name.get(name) else return "on a new pile called " + name
  if found.quality.status != :product { return "on " + name }
  old_kg = books.old_product_in(name)
  "on "
    + name
    + ", where a load would turn "
    + in_kg(found.stock.kg)
    + " of product back into waste"
    + if old_kg > 0 { ", and make " + in_kg(old_kg) + " of it overdue" } else { "" }
}

spec fn warning_line(books: Yard) -> [u8] {
  "OVERDUE: "
    + in_kg(books.overdue_kg())
    + " of waste has been held for more than "
    + in_days(books.permit.max_days)
    + "\n"
}

spec fn headline_lines(books: Yard) -> [u8] {
  sellable = books.for_sale().map(name => name + " (" + in_kg(books.piles.kg_in(name)) + ")")
  line("Yard on ", time.date_text(books.today))
    + line("Waste held:      ", waste_words(books))
    + line("Gate can accept: ", in_kg(books.room_for(none)))
    + line("May be sold:     ", listed(sellable))
    + line("Needs sampling:  ", listed(books.needs_sampling()))
}

spec fn waste_words(books: Yard) -> [u8] {
  held = books.waste_kg()
  limit = books.permit.max_waste_kg
  figures = in_kg(held) + " of " + in_kg(limit)
  if held <= limit { figures } else { figures + ", OVER THE LIMIT by " + in_kg(held - limit) }
}

// The weight on site is what the other three leave, so the sum that's printed always adds up.
spec fn balance_line(books: Yard) -> [u8] {
  on_site = books.delivered_kg - books.sold_kg - books.disposed_kg
  ("Delivered " + in_kg(books.delivered_kg))
    + (" = on site " + in_kg(on_site))
    + (" + sold " + in_kg(books.sold_kg))
    + line(" + disposed of ", in_kg(books.disposed_kg))
}

spec fn is_pile_row(row: [Text], books: Yard, name: Text) -> Bool {
  pile = books.piles.by_name.get(name) else return false
  oldest = pile.stock.oldest() else return false
  row == [name, in_kg(pile.stock.kg), age_words(books, oldest), status_words(pile.quality)]
}

spec fn is_batch_row(row: [Text], books: Yard, held: Holding) -> Bool {
  pile = books.piles.by_name.get(held.pile) else return false
  row == [
    held.batch.ticket,
    time.date_text(held.batch.arrived),
    age_words(books, held.batch),
    in_kg(held.kg),
    held.pile,
    status_words(pile.quality),
  ]
}

spec fn age_words(books: Yard, batch: Batch) -> [u8] {
  in_days(books.today.day_number() - batch.arrived.day_number())
}

spec fn status_words(known: Quality) -> [u8] {
  lab = match (known.covered_by.size, known.touched_by.size) {
    (0, 0) => ""
    (0, _) => ", sample at the lab can only fail it"
    else => ", sample at the lab"
  }

  match known.status {
    :rubble => "waste, not crushed" + lab
    :untested => "waste, untested" + lab
    :failed => "waste, failed" + lab
    :product => "product" + lab
  }
}

spec fn line(label: [u8], value: [u8]) -> [u8] { label + value + "\n" }

spec fn listed(items: [[u8]]) -> [u8] {
  if items.size == 0 { "nothing" } else { items.join(", ") }
}

spec fn in_kg(weight: Int) -> [u8] { decimal_with_commas(weight) + " kg" }

spec fn in_days(count: Int) -> [u8] {
  decimal_with_commas(count) + if count == 1 { " day" } else { " days" }
}
