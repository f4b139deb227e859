import unicode
import ./helpers { complaint, january }

const permit = Permit { max_waste_kg: 1000, max_days: 10 }

test "each kind of line is read" {
  (words, event) = each(
    ("load T1 intake 600", Event.load("T1", "intake", 600)),
    ("load T1 intake 600 crushed", Event.load_crushed("T1", "intake", 600)),
    ("load T1 intake 600 #crushed", Event.load("T1", "intake", 600)),
    ("load crushed crushed 600", Event.load("crushed", "crushed", 600)),
    ("load crushed crushed 600 crushed", Event.load_crushed("crushed", "crushed", 600)),
    ("crush intake fines 500", Event.crush("intake", "fines", 500)),
    ("move fines bay#2 400", Event.move("fines", "bay#2", 400)),
    ("sample S1 Süd", Event.sample("S1", "Süd")),
    ("result S1 pass", Event.lab_result("S1", :passed)),
    ("result S1 fail", Event.lab_result("S1", :failed)),
    ("sell  bay\t300  # to Ann", Event.sell("bay", 300)),
    ("dispose bay 1", Event.dispose("bay", 1)),
    ("dispose bay 1 #", Event.dispose("bay", 1)),
    ("dispose bay 1 # T1", Event.dispose("bay", 1)),
    ("dispose bay 1 #\t#T1", Event.dispose("bay", 1)),
    ("dispose bay 1 T1 #wet", Event.dispose_ticket("bay", 1, "T1")),
    ("dispose bay 1 T1", Event.dispose_ticket("bay", 1, "T1")),
    ("pile bay", Event.declare("bay")),
  )

  expect parse_line("2027-01-04 {words}") == Entry { date: january(4), event }
}

test "a replayed line leaves the yard just as recording its event does" {
  var books = Yard.new(permit)
  books.record(january(4), :load_crushed("T7", "type1", 18_400))
  expect replay("2027-01-04 load T7 type1 18400 crushed", permit) == books
}

test "blank lines, comments, CR LF and a byte-order mark are skipped" {
  books = replay("\u{feff}# January\r\n \r\n2027-01-04 load T1 intake 600\r\n", permit)
  expect books.delivered_kg == 600
}

test "a comment starts at any word that begins with #" {
  comment = each("#", "#note", "# note", "## 2027-01-04", "#2027-01-04 sell a 1", "#\u{1b}")
  expect parse_line(comment) is none
  expect parse_line("2027-01-04 sell bay#2 5 {comment}")
    == Entry { date: january(4), event: :sell("bay#2", 5) }
}

test "a comment can't swallow the entries of a log whose lines end with CR alone" {
  first_line = each("# January", "2027-01-04 load T1 a 1  # first")
  expect complaint("{first_line}\r2027-01-04 load T2 a 900\r")
    == "line 1: lines have to end with LF or CR LF, and not with CR alone or any other line break"
  expect complaint("{first_line}\r\r\n2027-01-04 load T2 a 900\r") == "accepted"
}

test "a comment can't swallow the entry after a line separator or a vertical tab" {
  line_break = each("\u{2028}", "\u{b}")
  expect complaint("# January{line_break}2027-01-04 load T1 a 900\n")
    == "line 1: lines have to end with LF or CR LF, and not with CR alone or any other line break"
}

// These are the characters that Unicode says must end a line, and CR LF.
const line_breaks = ["\n", "\r\n", "\r", "\u{b}", "\u{c}", "\u{85}", "\u{2028}", "\u{2029}"]

test "however its lines end, a log is refused or has all of its loads counted" {
  first = each("", "# January", "2027-01-04 load T1 a 1", "2027-01-04 load T1 a 1  # first")
  second = each("", "#", "2027-01-04 load T2 a 1  # second")
  lines = [first, second, "2027-01-04 load T3 a 1"]
  first_break = each(line_breaks)
  second_break = each(line_breaks)

  books = replay("{lines[0]}{first_break}{lines[1]}{second_break}{lines[2]}", permit) catch _ {
    expect not (first_break.has('\n') and second_break.has('\n'))
    return
  }

  expect books.delivered_kg == lines.count(line => line.contains("load"))
}

test "a bad line is named, with its reason" {
  expect complaint("\n2027-02-29 sell a 1") == "line 2: 2027-02-29 isn't a date such as 2027-01-31"
  expect complaint("2027-01-04 sell a") == "line 1: expected DATE sell PILE KG"
  expect complaint("2027-01-04 sell a 18 400") == "line 1: expected DATE sell PILE KG"
  expect complaint("2027-01-04 dispose a") == "line 1: expected DATE dispose PILE KG [TICKET]"
  expect complaint("2027-01-04 pile a b") == "line 1: expected DATE pile NAME"
  expect complaint("2027-01-04 result S1 ok") == "line 1: expected DATE result SAMPLE pass|fail"
  expect complaint("2027-01-04 sell a\u{1b}[2J 1") == "line 1: there's a control character in it"
  expect complaint("2027-01-04 sell a 1") == "line 1: there's nothing in pile a"
  expect complaint(each("2027-01-04", "2027-01-04 burn a 1"))
    == "line 1: after the date, expected one of: load, crush, move, sample, result, sell, dispose,"
      + " pile"
}

test "only the word crushed can follow a load's weight" {
  ending = each("1 Crushed", "1 crush", "1 rubble", "1 crushed crushed", "1 x crushed", "18 400")
  expect complaint("2027-01-04 load T1 a {ending}")
    == "line 1: expected DATE load TICKET PILE KG [crushed]"
}

test "a name that's reused, or a sample that can't be taken, is refused with the reason" {
  (words, reason) = each(
    ("load T1 a 1", "ticket T1 has already been used"),
    ("load T2 a 9223372036854775807", "the total delivered is too large to count"),
    ("load T1 a 1 crushed", "ticket T1 has already been used"),
    ("load T2 a 9223372036854775807 crushed", "the total delivered is too large to count"),
    ("sample S4 a", "pile a has uncrushed rubble in it, so it can't be sampled"),
    ("sample S1 b", "sample S1 has already been taken"),
    ("sample S2 b", "sample S2 has already been taken"),
    ("result S1 fail", "sample S1 already has a result"),
    ("result S4 pass", "sample S4 was never taken"),
    ("move a b 51", "pile a holds only 50 kg"),
    ("dispose a 51 T1", "pile a holds 50 kg of ticket T1"),
    ("dispose a 1 T2", "pile a holds 0 kg of ticket T2"),
    ("dispose d 1 T1", "pile d holds 0 kg of ticket T1"),
  )

  expect complaint("{awaiting_result}\n2027-01-05 {words}") == "line 8: {reason}"
}

test "a weight is a whole number of kilograms above zero" {
  word = each("0", "-5", "18.400", "18,400", "18t", "9223372036854775808")
  expect parse_line("2027-01-04 load T1 a {word} {each("", "crushed")}") fails :bad_weight(_)
}

const two_loads = "2027-01-04 load T1 a 600\n2027-01-06 load T2 a 300\n"

test "a comment that follows a disposal's weight needs a space after its #" {
  word = each("#T1", "#wet", "##", "#\u{a0}T1")
  expect parse_line(
    "2027-01-04 dispose bay 1 {word}{each("", " T1", " # wet")}"
  ) fails :ticket_or_comment(word)
  expect parse_line("2027-01-04 dispose bay {word}") fails :bad_form(:dispose)
  expect parse_line("#2027-01-04 dispose bay 1 {word}") is none
}

test "whatever marks are stuck to a disposal's ticket, no other batch is taken off" {
  marks = [""] + List.filled_by(94, at => "{Char('!' + u8(at))}") + ["##", "#:", "no.", "№"]
  gap = each("", " ", "\t", "  ")
  ending = each("", ",", "#", " wet", " # wet")
  for mark in marks {
    log = "{two_loads}2027-01-15 dispose a 3{gap}{mark}T2{ending}"
    books = replay(log, permit) catch _ { continue }
    expect books.overdue().map(held => (held.batch.ticket, held.kg)) == [("T1", 600)]
  }
}

test "a replay can end before, within or after the log" {
  (day, kg) = each(
    (january(3), 0),
    (january(4), 600),
    (january(5), 600),
    (january(6), 900),
    (january(31), 900),
  )
  books = replay_until(two_loads, permit, day)
  expect (books.today, books.delivered_kg) == (day, kg)
}

const awaiting_result = """
  2027-01-04 load T1 a 600
  2027-01-04 crush a b 500
  2027-01-04 sample S1 b
  2027-01-04 result S1 pass
  2027-01-04 crush a c 50
  2027-01-04 sample S2 c
  2027-01-04 sample S3 b
  """

test "an invisible character can't start a second pile that looks like the first" {
  (char, code) = each(("\u{a0}", "00A0"), ("\u{200b}", "200B"), ("\u{feff}", "FEFF"))
  expect complaint("{awaiting_result}\n2027-01-05 crush a b{char} 50\n2027-01-05 sell b 100")
    == "line 8: there's an invisible character in it, U+{code}"
}

// Lists every character that has a Unicode property.
fn chars_with(property: Str) -> List<Char> {
  ranges = unicode.property_ranges(property) else panic("Unicode has that property")
  var chars = List<Char>()
  for range in ranges.chunks(2) {
    for code in range[0]..=range[1] {
      chars.push(Char.of(u32(code)) else panic("it's a character"))
    }
  }

  chars
}

test "a line with a character that leaves no mark is refused, or means what it seems to" {
  words = each(
    "load _T1 a 1",
    "load T1 a_ 1",
    "load T1 a 1 crushed_",
    "crush _a b 1",
    "move a b_ 1",
    "sample S1_ a",
    "result _S1 pass",
    "sell a_ 1",
    "dispose _a 1",
    "dispose a 1 T1_",
    "pile a_",
  )

  as_seen = parse_line("2027-01-04 {words.replace("_", "")}")
  for char in chars_with("White_Space") + chars_with("Default_Ignorable_Code_Point") {
    entry = parse_line("2027-01-04 {words.replace("_", "{char}")}") catch _ { continue }
    expect entry == as_seen
  }
}

test "a name can be in any script, and a comment can have invisible characters" {
  name = each("Süd", "Su\u{308}d", "щебень", "砕石", "حصى", "गिट्टी", "0/32½")
  expect parse_line("2027-01-04 sell {name} 1  # 18\u{a0}t\u{200b}")
    == Entry { date: january(4), event: :sell(name, 1) }
}

test "an entry of any kind counts from its own day, and not from the day before" {
  words = each(
    "load T2 a 1",
    "load T2 a 1 crushed",
    "crush a c 1",
    "move b c 1",
    "sample S4 c",
    "result S2 pass",
    "result S3 fail",
    "sell b 1",
    "dispose a 1",
    "dispose a 1 T1",
    "pile a",
  )

  log = "{awaiting_result}\n2027-01-05 {words}"
  expect replay_until(log, permit, january(4)) == replay(awaiting_result, permit)
  expect replay_until(log, permit, january(5)) == replay(log, permit)
}

test "a mistyped year doesn't hide the entries after it" {
  expect replay_until("2072-01-03 load T0 a 1\n{two_loads}", permit, january(31)) fails BadLine {
    number: 2,
    problem: :refused(:out_of_order(_)),
  }
}

test "a bad line of any kind stops the replay, whichever day is asked about" {
  bad_line = each(
    "2027-01-32 sell b 1",
    "2027-01-06 burn b 1",
    "2027-01-06 sell b",
    "2027-01-06 sell b 0",
    "2027-01-06 sell b\u{1b} 1",
    "2027-01-06 sell b\u{a0} 1",
    "# a note\r2027-01-06 sell b 1",
    "2027-01-04 sell b 1",
    "2027-01-06 load T1 a 1",
    "2027-01-06 load T2 a 9223372036854775807",
    "2027-01-06 move d a 1",
    "2027-01-06 crush a c 51",
    "2027-01-06 sample S4 a",
    "2027-01-06 sample S1 b",
    "2027-01-06 result S4 pass",
    "2027-01-06 result S1 fail",
    "2027-01-06 sell c 1",
    "2027-01-06 dispose a 51 T1",
    "2027-01-06 dispose a 1 #T1",
  )

  before = "{awaiting_result}\n2027-01-05 sell b 1\n"
  after = "2027-01-07 sell b 1\n"
  day = january(each(3..=8))
  expect replay_until(before + after, permit, day) succeeds
  expect replay_until("{before}{bad_line}\n{after}", permit, day) fails BadLine { number: 9, .. }
}

test "a tip on an undeclared pile stops the replay, whichever day is asked about" {
  words = each(
    "load T2 b 1",
    "load T2 b 1 crushed",
    "crush a b 1",
    "move a b 1",
    "crush b b 500",
    "move d b 1",
  )
  log = "{awaiting_result}\n2027-01-05 pile a\n2027-01-06 {words}\n2027-01-06 pile b"
  expect replay_until(log, permit, january(each(3..=7))) fails BadLine {
    number: 9,
    problem: :refused(:not_declared("b")),
  }
}

test "a damaged log is replayed or refused, and never panics" (position: u16, new_byte: u8?) {
  var log = concat([
    two_loads,
    "2027-01-06 crush a b 700\n2027-01-06 move b c 50\n",
    "2027-01-06 sample S b\n2027-01-07 result S pass\n2027-01-07 sell b 9 # x\n",
  ])
  index = Int(position) % log.size
  if new_byte is some(byte) { log[index] = byte } else { log.truncate(index) }
  _ = complaint(log.utf8_lossy())
}
