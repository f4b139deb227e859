// Reads a yard's log, which has one event on each line, and replays it.
import time { Date }
import unicode
import ./events { Event, Refusal }
import ./period { Account, Period }
import ./quality { Verdict }
import ./recorder { Ledger, Recorder }
import ./stock { Weight }
import ./yard { Permit, Yard, earliest_date }

pub data Entry { date: Date, event: Event }

pub type Problem =
  | stray_line_break
  | control_character
  | invisible_character(Char)
  | bad_date(Text)
  | bad_weight(Text)
  | bad_form(Keyword)
  | unknown_event
  | ticket_or_comment(Text)
  | refused(Refusal)

pub table Keyword | operands: Str {
  load            | "TICKET PILE KG [crushed]"
  crush           | "FROM TO KG"
  move            | "FROM TO KG"
  sample          | "SAMPLE PILE"
  result          | "SAMPLE pass|fail"
  sell            | "PILE KG"
  dispose         | "PILE KG [TICKET]"
  pile            | "NAME"
}

pub data BadLine { number: Int, problem: Problem }

BadLine is Shown {
  fn text(self) -> Text {
    reason = match @problem {
      :stray_line_break =>
        "lines have to end with LF or CR LF, and not with CR alone or any other line break"
      :control_character => "there's a control character in it"
      :invisible_character(char) =>
        "there's an invisible character in it, U+{Int(char).hex(4).upper_ascii()}"
      :bad_date(word) => "{word} isn't a date such as 2027-01-31"
      :bad_weight(word) => "{word} isn't a weight in whole kilograms, such as 18400"
      :bad_form(keyword) => "expected DATE {keyword.name} {keyword.operands}"
      :unknown_event =>
        "after the date, expected one of: {Keyword.all.map(keyword => keyword.name).join(", ")}"
      :ticket_or_comment(word) =>
        "\"{word}\" could be a ticket or a comment. Write a ticket without"
          + " the #, or put a space after the # for a comment"
      :refused(refusal) => "{refusal}"
    }

    "line {@number}: {reason}"
  }
}

// Returns the yard as it stood after the log's last entry.
pub fn replay(log: Str, permit: Permit) -> Yard fails BadLine {
  claim if succeeds { result.permit == permit }
  claim if succeeds { has_replayed(result, log) and ends_by(log, result.today) }

  var ledger = Ledger.new(permit, none)
  _ = replay_into(edit ledger, log)
  ledger.close()
}

// Returns the yard as it stood at the end of `day`. Later entries are checked too, or one mistyped
// year would silently hide the rest of the log.
pub fn replay_until(log: Str, permit: Permit, day: Date) -> Yard fails BadLine {
  claim if succeeds { result.permit == permit and result.today == day }
  claim if succeeds { has_replayed_until(result, log, day) }

  // Nothing that happened afterward gets into the answer.
  claim if succeeds {
    every (date, _) in result.recorded() { date <= day }
  }

  var ledger = Ledger.new(permit, day)
  _ = replay_into(edit ledger, log)
  ledger.close_on(day)
}

// Accounts for the days from `first_day` to `last_day`. Later entries are checked too.
pub fn replay_period(log: Str, permit: Permit, first_day: Date, last_day: Date) -> Period
    fails BadLine {
  require first_day <= last_day
  claim if succeeds {
    result.permit == permit and result.first_day == first_day and result.last_day == last_day
  }

  claim if succeeds { has_replayed_until(result.closing_books(), log, last_day) }

  var account = Account.new(permit, first_day, last_day)
  _ = replay_into(edit account, log)
  account.close()
}

// Gives a new recorder each of the log's entries, and stops at the first bad line. Returns the date
// of the last entry, or the earliest date if there's none.
pub fn replay_into<R: Recorder>(edit recorder: R, log: Str) -> Date fails BadLine {
  spec scope = (old recorder).scope()
  proved require recorder.books().recorded().size == 0
  claim recorder.scope() == scope
  claim if succeeds { has_replayed_to(recorder.books(), log, scope.last_day) }
  claim if succeeds {
    every day: Date { (result <= day) == ends_by(log, day) }
  }

  var latest = earliest_date
  lines = log.lines()
  for index, line in lines {
    invariant recorder.scope() == scope
    invariant has_recorded(
      recorder.books(),
      lines[..index].filter(done => is_wanted(done, scope.last_day)),
    )

    invariant every day: Date {
      (latest > day) == any done in lines[..index] { is_entry(done) and not is_entry_by(done, day) }
    }

    number = index + 1
    parsed = parse_line(line) catch problem { fail BadLine { number, problem } }
    entry = parsed else continue
    recorder.enter(number, entry.date, entry.event) catch refusal {
      fail BadLine { number, problem: :refused(refusal) }
    }

    latest = max(latest, entry.date)
  }

  latest
}

// Returns none for a line that's blank or only a comment.
pub fn parse_line(line: Str) -> Entry? fails Problem {
  spec said = words_before_comment(line)
  claim if succeeds {
    if result is some(entry) { spells(said, entry.date, entry.event) } else { said.size == 0 }
  }

  claim if may_hide_a_ticket(line) { fails }

  // Any other well-formed line is never refused, whatever its comment says.
  spec is_plain = is_unbroken(line) and are_ascii(said) and not may_hide_a_ticket(line)

  claim if is_plain and said.size == 0 { succeeds }
  claim every entry: Entry {
    if is_plain and spells(said, entry.date, entry.event) { succeeds }
  }

  // An editor may show a line break there, and a comment would then swallow the entries after it.
  if has_line_break(line.trim()) { fail :stray_line_break }

  Words { said: words, comment } = read_words(line)
  first = try words.first()
  date = Date.parse(first) else fail :bad_date(first)
  name = words.get(1) else fail :unknown_event
  keyword = Keyword.from_name(name) else fail :unknown_event
  Entry { date, event: parse_event(keyword, words[2..], comment) }
}

// Looks for any of Unicode's line breaks but LF.
fn has_line_break(text: Str) -> Bool {
  ["\r", "\u{b}", "\u{c}", "\u{85}", "\u{2028}", "\u{2029}"].any(mark => text.contains(mark))
}

// A line's words up to any comment, and the word that begins the comment.
data Words { said: List<Str>, comment: Str? }

fn read_words(line: Str) -> Words fails Problem {
  spec said = words_before_comment(line)
  claim if succeeds {
    result.said == said and result.comment == line.word_list().get(said.size)
  }

  claim if succeeds and result.comment is some(word) { word.starts_with("#") }
  claim if are_ascii(said) { succeeds }

  var words = List<Str>()
  for word in line.words() {
    if word.starts_with("#") { return Words { said: words, comment: word } }

    for char in word.chars {
      // Names are printed, and these could hide or rewrite a part of the report.
      if char.is_unsafe_to_print() { fail :control_character }

      // With one of these, a pile or a ticket would look just like another.
      if char.is_space() or unicode.is_default_ignorable(char) { fail :invisible_character(char) }
    }

    words.push(word)
  }

  Words { said: words, comment: none }
}

// Whether a line of the log could have this as one of its names.
pub fn is_name(text: Str) -> Bool {
  words = read_words(text) catch _ { return false }
  words.said == [text]
}

fn parse_event(keyword: Keyword, operands: [Str], comment: Str?) -> Event fails Problem {
  spec may_be_ticket = keyword == :dispose and operands.size == 2 and (comment?.size else 0) > 1
  claim if may_be_ticket { fails }
  claim if succeeds { spells_event(keyword.name, operands, result) }
  claim every event: Event {
    if spells_event(keyword.name, operands, event) and not may_be_ticket { succeeds }
  }

  match (keyword, operands) {
    (:load, [ticket, pile, kg]) => :load(ticket, pile, parse_weight(kg))
    (:load, [ticket, pile, kg, "crushed"]) => :load_crushed(ticket, pile, parse_weight(kg))
    (:crush, [source, target, kg]) => :crush(source, target, parse_weight(kg))
    (:move, [source, target, kg]) => :move(source, target, parse_weight(kg))
    (:sample, [sample, pile]) => :sample(sample, pile)
    (:result, [sample, "pass"]) => :lab_result(sample, Verdict.passed)
    (:result, [sample, "fail"]) => :lab_result(sample, Verdict.failed)
    (:sell, [pile, kg]) => :sell(pile, parse_weight(kg))
    (:dispose, [pile, kg]) => {
      weight = parse_weight(kg)

      // If #T2 meant a ticket, reading it as a comment would take the oldest waste off the books.
      if comment is some(word) and word.size > 1 { fail :ticket_or_comment(word) }
      :dispose(pile, weight)
    }
    (:dispose, [pile, kg, ticket]) => :dispose_ticket(pile, parse_weight(kg), ticket)
    (:pile, [name]) => :declare(name)
    else => fail :bad_form(keyword)
  }
}

// 18.400 and 18,400 are refused, since either could mean tonnes or kilograms.
fn parse_weight(word: Str) -> Weight fails Problem {
  number = word.to_int() else fail :bad_weight(word)
  Weight.of(number) else fail :bad_weight(word)
}

// The claims above are in terms of these, which give the log's format as README.md does.

pub spec fn has_replayed(books: Yard, log: Str) -> Bool { has_replayed_to(books, log, none) }

pub spec fn has_replayed_until(books: Yard, log: Str, day: Date) -> Bool {
  has_replayed_to(books, log, day)
}

// With no last day, that's the whole log.
pub spec fn has_replayed_to(books: Yard, log: Str, last_day: Date?) -> Bool {
  has_recorded(books, log.lines().filter(line => is_wanted(line, last_day)))
}

// Whether the log has no entry that's dated after `day`.
pub spec fn ends_by(log: Str, day: Date) -> Bool {
  every line in log.lines() {
    if is_entry(line) { is_entry_by(line, day) }
  }
}

// Whether the yard has recorded what each of these lines says, once and in order, and nothing else.
spec fn has_recorded(books: Yard, lines: [[u8]]) -> Bool {
  books.recorded().size == lines.size and every at, recorded in books.recorded() {
    spells(words_before_comment(lines[at]), recorded.0, recorded.1)
  }
}

spec fn is_entry(line: [u8]) -> Bool { words_before_comment(line).size > 0 }

spec fn is_wanted(line: [u8], last_day: Date?) -> Bool {
  if last_day is some(day) { is_entry_by(line, day) } else { is_entry(line) }
}

// Whether the line is an entry, and isn't dated after `day`.
spec fn is_entry_by(line: [u8], day: Date) -> Bool {
  first = words_before_comment(line).first() else return false
  not (time.parsed_date(first) is some(date) and date > day)
}

spec fn words_before_comment(line: [u8]) -> [[u8]] {
  words = line.word_list()
  words[..words.find_where(word => word.starts_with("#")) else words.size]
}

// Whether it's a disposal whose weight is followed by a word that begins with # and has more to it.
spec fn may_hide_a_ticket(line: [u8]) -> Bool {
  words = line.word_list()
  words_before_comment(line).size == 4
    and words[1] == "dispose"
    and words.size > 4
    and words[4].starts_with("#")
    and words[4].size > 1
}

spec fn is_unbroken(line: [u8]) -> Bool {
  every byte in line { not (0x0b <= byte <= 0x0d) }
    and not (line.contains("\u{85}") or line.contains("\u{2028}") or line.contains("\u{2029}"))
}

spec fn are_ascii(words: [[u8]]) -> Bool {
  every word in words {
    every byte in word { '!' <= byte <= '~' }
  }
}

spec fn spells(words: [[u8]], date: Date, event: Event) -> Bool {
  words.size >= 2
    and time.parsed_date(words[0]) == date
    and spells_event(words[1], words[2..], event)
}

spec fn spells_event(verb: [u8], rest: [[u8]], event: Event) -> Bool {
  match event {
    :load(ticket, pile, kg) => verb == "load" and are_names_and_weight(rest, [ticket, pile], kg)
    :load_crushed(ticket, pile, kg) => verb == "load"
      and rest.size == 4
      and are_names_and_weight(rest[..3], [ticket, pile], kg)
      and rest[3] == "crushed"
    :crush(source, target, kg) =>
      verb == "crush" and are_names_and_weight(rest, [source, target], kg)
    :move(source, target, kg) => verb == "move" and are_names_and_weight(rest, [source, target], kg)
    :sample(sample, pile) => verb == "sample" and rest == [sample, pile]
    :lab_result(sample, :passed) => verb == "result" and rest == [sample, "pass"]
    :lab_result(sample, :failed) => verb == "result" and rest == [sample, "fail"]
    :sell(pile, kg) => verb == "sell" and are_names_and_weight(rest, [pile], kg)
    :dispose(pile, kg) => verb == "dispose" and are_names_and_weight(rest, [pile], kg)
    :dispose_ticket(pile, kg, ticket) => verb == "dispose"
      and rest.size == 3
      and are_names_and_weight(rest[..2], [pile], kg)
      and rest[2] == ticket
    :declare(pile) => verb == "pile" and rest == [pile]
  }
}

spec fn are_names_and_weight(words: [[u8]], names: [[u8]], kg: Int) -> Bool {
  words.size == names.size + 1
    and words[..names.size] == names
    and parsed_int(words[names.size]) == kg
}
