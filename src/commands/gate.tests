// Tests of `rubble gate`.
import server/scenarios { CommandResult }
import ../main { aging_product, answer, ask, example, refusal }

fn never_tipped_on(pile: Str, day: Str) -> CommandResult {
  refusal(
    "nothing had been tipped on pile {pile} by the end of {day}. Leave PILE out for bare ground"
  )
}

// The example, after a pile of this name has come and gone.
fn example_with_emptied(pile: Str) -> List<u8> {
  concat([example, "2027-01-08 load T8 {pile} 1\n2027-01-08 dispose {pile} 1\n"])
}

fn report_after_load(log: [u8], pile: Str) -> CommandResult {
  ask("report -", concat([log, "2027-01-08 load T9 {pile} 900"]))
}

// How much room there is.

test "the gate says yes or no, and warns of overdue waste" with scenarios {
  (load, exit_code, verdict) = each(
    ("950", 0, "Yes: there's room for 950 kg on a pile of waste or on bare ground"),
    ("951", 1, "No: there's room for 950 kg on a pile of waste or on bare ground"),
    ("950 intake", 0, "Yes: there's room for 950 kg on intake"),
    (
      "1 bay2",
      1,
      "No: there's room for 0 kg on bay2, where a load would turn 8,000 kg of product back into"
        + " waste, and make 8,000 kg of it overdue",
    ),
  )

  warning = "OVERDUE: 19,000 kg of waste has been held for more than 90 days"
  expect ask("gate yard.log {load}") == answer("{verdict}\n{warning}", exit_code)
}

test "the gate's exit code allows for the product that a load would spoil" with scenarios {
  (load, exit_code, verdict) = each((950, 0, "Yes"), (951, 1, "No"))
  expect ask("gate yard.log {load} type1 --on 2026-12-20") == answer(
    "{verdict}: there's room for 950 kg on type1, where a load would turn 10,000 kg of product back"
      + " into waste",
    exit_code,
  )
}

test "the gate counts a crushed load as waste, and warns when it's overdue" with scenarios {
  log = "2026-10-01 load T1 type1 18000 crushed"

  expect ask("gate - 42001 type1 --on 2026-12-31", log) == answer(
    """
      No: there's room for 42,000 kg on type1
      OVERDUE: 18,000 kg of waste has been held for more than 90 days
      """,
    exit_code: 1,
  )
}

test "the gate has no room on product that a load would make overdue" with scenarios {
  expect ask("gate - 9000 type1 --on 2026-12-31", aging_product) == answer(
    "No: there's room for 0 kg on type1, where a load would turn 45,000 kg of product back into"
      + " waste, and make 25,000 kg of it overdue",
    exit_code: 1,
  )
}

test "product has room on its 90th day, and overdue waste only brings a warning" with scenarios {
  log = "2026-09-01 load T0 intake 4000\n{aging_product}"
  warning = "OVERDUE: 4,000 kg of waste has been held for more than 90 days"
  expect ask("gate - 11000 type1 --on 2026-12-30", log) == answer(
    "Yes: there's room for 11,000 kg on type1, where a load would turn 45,000 kg of product back"
      + " into waste\n{warning}"
  )

  expect ask("gate - 56000 intake --on 2026-12-31", log)
    == answer("Yes: there's room for 56,000 kg on intake\n{warning}")
}

test "the gate calls an emptied pile new" with scenarios {
  log = "2027-01-04 load T1 intake 18000\n2027-01-05 crush intake type1 18000\n"
  expect ask("gate - 42000 intake --on 2027-01-05", log)
    == answer("Yes: there's room for 42,000 kg on a new pile called intake")
}

test "a pile that has come and gone doesn't change the answer for another" with scenarios {
  question = "gate - 900 {each("intake", "bay2")}"
  expect ask(question, example) == ask(question, example_with_emptied("spare"))
}

// Which names it takes for PILE.

test "a PILE that's misspelled, or has a line break in it, gets no answer" with scenarios {
  expect ask("gate yard.log 950 Bay2") == never_tipped_on("Bay2", "2027-01-08")
  expect ask("gate yard.log 951 'a\nYes'")
    == refusal("PILE: can't have a control character in it (see --help)")
}

test "a stray space doesn't make the gate take a pile of product for a new pile" with scenarios {
  pile = each("type1 ", " type1")
  expect ask("gate yard.log 9000 '{pile}' --on 2026-12-20")
    == refusal("PILE: has to be one visible word that doesn't begin with # (see --help)")
}

test "the gate doesn't take a stray word for a new pile" with scenarios {
  (kg, word) = each((18, "400"), (20000, "crushed"), (1, "Intake"), (1, "T1"))
  log = "2027-01-04 load T1 intake 55000\n"
  expect ask("gate - {kg} {word} --on 2027-01-05", log) == never_tipped_on(word, "2027-01-05")
}

test "the gate knows a pile from the day that anything is first tipped on it" with scenarios {
  entry = each("load T2 b 5", "load T2 b 5 crushed", "crush a b 5", "move a b 5")
  log = "2027-01-04 load T1 a 5\n2027-01-06 {entry}\n"
  expect ask("gate - 1 b --on 2027-01-05", log) == never_tipped_on("b", "2027-01-05")
  expect ask("gate - 1 b --on 2027-01-06", log).exit_code == 0
}

type NamePiece = product | waste | letter | accent | space | tab | no_break_space | hash
type NamePieces = List<NamePiece> where it.size <= 3

table spelling(piece: NamePiece) -> Str {
  :product        => "bay2"
  :waste          => "intake"
  :letter         => "x"
  :accent         => "ü"
  :space          => " "
  :tab            => "\t"
  :no_break_space => "\u{a0}"
  :hash           => "#"
}

fn name_of(pieces: NamePieces) -> Text { pieces.map(piece => spelling(piece)).join("") }

fn is_in_example(pile: Str) -> Bool { pile == "bay2" or pile == "intake" }

fn can_be_logged(pile: Str) -> Bool {
  pile.words().list() == [pile] and report_after_load(example, pile).exit_code == 0
}

test "the gate refuses a name that the log couldn't have" (pieces: NamePieces) with scenarios {
  pile = name_of(pieces)
  if can_be_logged(pile) { return }
  expect ask("gate yard.log 900 '{pile}'").exit_code == 2
}

test "the gate refuses a name that the log hasn't used yet" (pieces: NamePieces) with scenarios {
  pile = name_of(pieces)
  if is_in_example(pile) or not can_be_logged(pile) { return }
  expect ask("gate yard.log 900 '{pile}'") == never_tipped_on(pile, "2027-01-08")
}

test "the gate's answer comes true when the load is logged" (pieces: NamePieces) with scenarios {
  pile = name_of(pieces)
  if not can_be_logged(pile) { return }
  log = if is_in_example(pile) { copy example } else { example_with_emptied(pile) }
  is_over = report_after_load(log, pile).stdout.contains("OVER THE LIMIT")
  expect ask("gate - 900 '{pile}'", log).exit_code == if is_over { 1 } else { 0 }
}

// Declared piles.

test "the gate goes by the piles that were declared by the end of the day" with scenarios {
  log = """
    2027-01-04 load T1 intake 20000
    2027-01-05 pile intake
    2027-01-06 pile bay2
    """

  yes = answer("Yes: there's room for 40,000 kg on a new pile called bay2")
  expect ask("gate - 9000 bay2 --on 2027-01-04", log) == never_tipped_on("bay2", "2027-01-04")
  expect ask("gate - 9000 bay2 --on 2027-01-05", log) == refusal("pile bay2 hasn't been declared")
  expect ask("gate - 9000 bay2 --on 2027-01-06", log) == yes
  expect ask("gate - 9000 --on 2027-01-05", log).stdout
    == "Yes: there's room for 40,000 kg on a pile of waste or on bare ground\n"
}

type SomePile = intake | bay2 | spare
type SomePiles = List<SomePile> where 1 <= it.size <= 3

fn example_declaring(piles: SomePiles) -> List<u8> {
  concat([example, piles.map(pile => "2027-01-08 pile {pile.name}\n").join("")])
}

test "with no pile declared, the log takes a new name and the gate doesn't" with scenarios {
  expect SomePile.all.all(pile => report_after_load(example, pile.name).exit_code == 0)
  expect ask("gate yard.log 900 spare") == never_tipped_on("spare", "2027-01-08")
}

test "once piles are declared, the gate refuses just those that the log would" (
  declared: SomePiles,
  pile: SomePile,
) with scenarios {
  log = example_declaring(declared)
  is_refused = not declared.has(pile)
  expect report_after_load(log, pile.name).exit_code == if is_refused { 2 } else { 0 }
  expect (ask("gate - 900 {pile.name}", log) == refusal("pile {pile.name} hasn't been declared"))
    == is_refused
}

test "a declared pile gets the answer that it would without declarations" (declared: SomePiles)
    with scenarios {
  for pile in declared {
    question = "gate - 900 {pile.name}"
    expect ask(question, example_declaring(declared))
      == ask(question, example_with_emptied("spare"))
  }
}
