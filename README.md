# From Rubble to Product

Crushed rubble counts as waste until a test shows that it's a usable product, and a recycling yard's
permit limits how much waste it may hold and for how long. This project is a library, and a command
called `rubble`, that replay the yard's log of loads, crushing, moves and tests. They say which
piles count as waste, what may be sold, what needs sampling and whether another load may come in.

The books keep three rules, and each of them is proved:
1. Weight is conserved to the kilogram through every move.
2. Moving or crushing waste never restarts its storage clock.
3. Adding untested material to a passed pile blocks sales from it until it passes again.

## An example
Build the command with `stet release -o out/rubble`. In the example's log, three loads come in, and
some of the rubble is crushed, passes its test and is sold. To get a report, give the command that
log and the permit's two limits: how much waste may be held at once, and for how many days.

```console
$ head -8 example/yard.log
# Two demolition jobs, crushed for road base. Weights are in kilograms.
2026-10-01 load T101 intake 18400
2026-10-02 load T102 intake 21250
2026-11-16 load T103 intake 19900
2026-11-17 crush intake type1 30000
2026-11-17 sample S1 type1
2026-11-20 result S1 pass
2026-11-23 sell type1 12000
$ out/rubble report example/yard.log --max-kg 60000 --max-days 90 --on 2026-11-23
Yard on 2026-11-23
Waste held:      29,550 kg of 60,000 kg
Gate can accept: 30,450 kg
May be sold:     type1 (18,000 kg)
Needs sampling:  nothing

Pile       Weight   Oldest  Status
intake  29,550 kg  52 days  waste, not crushed
type1   18,000 kg  53 days  product

Delivered 59,550 kg = on site 47,550 kg + sold 12,000 kg + disposed of 0 kg
```

## The commands
| Command | What it says |
|-|-|
| `report LOG` | The state of the yard, as above, and any waste that's overdue |
| `batches LOG` | Where each batch is, with its age and status |
| `gate LOG KG [PILE]` | Whether a load may come in, to be tipped on that pile |
| `period LOG FROM` | What came and went from the start of FROM, and when the permit was broken |

A LOG of `-` is standard input. The answer is for the end of the `--on` day, or else for today in
the local time zone. The exit code is 1 if the gate says no, 2 for a mistake in the options or the
log, 3 if output was lost, 141 if it went to a pipe that was closed, and otherwise 0.

In every table, a status ends with `, sample at the lab` if a sample there could pass the pile. If
none could, but one was taken from material that has reached the pile, it ends with
`, sample at the lab can only fail it`.

### The gate
**Without PILE, the gate's answer is only for a load that's tipped on waste or on bare ground.** A
load turns a pile of product back into waste, so name the pile if it may be one.

```console
$ out/rubble gate example/yard.log 20000 --max-kg 60000 --max-days 90 --on 2026-11-23
Yes: there's room for 30,450 kg on a pile of waste or on bare ground
$ out/rubble gate example/yard.log 20000 type1 --max-kg 60000 --max-days 90 --on 2026-11-23
No: there's room for 12,450 kg on type1, where a load would turn 18,000 kg of product back into waste
```

Product that becomes waste is timed from its delivery. So **a pile of product has no room if any of
it is older than the permit allows** on the day that's asked about, and the gate's no ends with that
weight, as in `, and make 8,000 kg of it overdue`. Waste that's already overdue doesn't close the
gate, which only warns of it.

PILE has to be one that was declared or tipped on by the end of the day that's asked about. Any
other word is refused, since it may be a slip, so leave PILE out for bare ground.

### A period
A report describes the end of one day. To see earlier breaches of the permit, ask for a period.

```console
$ out/rubble period example/yard.log 2026-11-01 --max-kg 59000 --max-days 90 --on 2027-01-09
Yard from 2026-11-01 to 2027-01-09
Most waste held: 59,550 kg of 59,000 kg, on 2026-11-16

Movement            Waste     Product
At the start    39,650 kg        0 kg
Delivered      +40,050 kg        0 kg
Passed         -30,000 kg  +30,000 kg
Back to waste  +10,000 kg  -10,000 kg
Sold                 0 kg  -12,000 kg
Disposed of       -650 kg        0 kg
At the end      59,050 kg    8,000 kg

Breach      From        To              Worst  Began
over limit  2026-11-16  2026-11-20     550 kg  line 4
overdue     2027-01-01  2027-01-09  19,000 kg  start of day
over limit  2027-01-04  2027-01-09      50 kg  line 13
```

The period runs to the end of the `--on` day, or of today. The exit code is 0, breach or not.

- **Passed** is waste that a pass made product. **Back to waste** is product that failed, was
  crushed, was moved onto waste or had waste tipped on it. Material counts each time that it
  changes. A disposal counts under what its pile was.
- **The yard is judged at the start of every day, and again after each entry.** So a morning over
  the limit counts, and so does waste that passes on its 91st day under a 90-day permit. A future
  `--on` shows when waste will go overdue if nothing is done.
- **Consecutive days with one kind of breach make one row,** which is cut to the period. Worst is
  the most that the yard was over by, or the most that was overdue at once. Began is the row's first
  moment in breach.

## The log
Each line is a date and one event, in the order that they happened. Names are single words, weights
are whole kilograms, and a word that starts with `#` begins a comment.

| Line | What happened |
|-|-|
| `2027-01-04 load T1 intake 18400` | Rubble came in on ticket T1 and was tipped on `intake`. Each load is a batch |
| `2027-01-04 load T7 type1 18400 crushed` | The same, but the load was already crushed |
| `2027-01-05 crush intake type1 12000` | Some of `intake` went through the crusher onto `type1` |
| `2027-01-05 move type1 bay2 4000` | Some of one pile was moved to another |
| `2027-01-05 sample S1 type1` | Sample S1 was taken from `type1` |
| `2027-01-08 result S1 pass` | The lab's result came back, as `pass` or `fail` |
| `2027-01-09 sell type1 5000` | Product was sold |
| `2027-01-09 dispose intake 650` | Something left the yard without being sold as product |
| `2027-01-09 dispose intake 650 T1` | The same, but it was all from ticket T1's batch in that pile |
| `2027-01-09 pile bay2` | The yard declared that it has a pile called `bay2` |

A pile counts as waste until all of it has been crushed and a sample of it has passed. Adding
anything but product to it makes all of it waste again. NOTES.md has the finer rules.

**A crushed load is untested waste.** On bare ground it starts a pile that's ready for a sample, and
a pile of waste keeps the status that it had. A passed pile becomes `waste, untested`, and is off
sale until it passes again, even if the load is the yard's own road base coming back. A sample that
was taken before the load came can only fail the pile, so take a new one.

**A fail names no earlier sales,** and doesn't undo them. It only changes the piles that are still
in the yard, so look through the log yourself for what was sold from the sampled material.

**A log that's cut short may go unnoticed.** Unless it's empty or ends in a bad line, what's left is
taken for the whole log. A last line that's cut inside its weight is read as a lighter one.

**Every command refuses a log whose last entry is dated after today,** unless the `--on` day is at
least as late. Such a date is probably a slip, and the answer would leave that entry out. A log of
nothing but white space is refused too, so start a new yard's log with a comment.

The oldest batches leave a pile first, unless a disposal names a ticket. **Name the ticket whenever
you know which load left,** as when a bad one is sent back. Otherwise the books take off older waste
that's still there, and may lose its OVERDUE warning. What stays keeps its status and its samples,
so taking a bad load off a passed pile doesn't restore the pass.

`dispose a 5000 #T2` is refused, since `#T2` could be a ticket or a comment. Write `T2` for the
ticket. A comment straight after a disposal's weight needs a space after its `#`, as in `# wet`.

**Declare your piles.** From a log's first `pile` line on, a load, crush or move is refused unless
the pile that it tips on was declared on an earlier line. If any pile was declared by the end of the
day that's asked about, the gate refuses a PILE that wasn't, with exit code 2 and no answer. A log
that declares nothing takes any name, so a slip such as `Type1` for `type1` starts a new pile, and
can leave the real one on sale after it has been spoiled.

## The library
Add it to your project with `stet add DIR yards/rubble`, where DIR is this folder. A `Yard` takes
events and answers questions, and `rubble.replay` and `rubble.replay_until` make one from a log's
text. None of them reads a file or the clock, so they take entries of any date, and empty text is an
empty yard. This is a whole program:

```stet
import time { Date }
import yards/rubble { Permit, Yard }

fn main() {
  day = Date { year: 2027, month: 1, day: 4 }
  var books = Yard.new(Permit { max_waste_kg: 50_000, max_days: 90 })
  books.record(day, :load("T1", "intake", 18_400))
  books.record(day, :crush("intake", "type1", 12_000))
  Console.print("{books.needs_sampling()[0]} needs a sample")  // type1 needs a sample

  books.record(day, :sample("S1", "type1"))
  books.record(day, :lab_result("S1", :passed))
  Console.print("{books.gate_room()} kg may come in")  // 43600 kg may come in
}
```

`record` fails with a `Refusal` that says why. Call `advance_to(date)` before `overdue()`,
`gate_room(pile)` or `may_accept(kg, pile)`, since ages are counted to the latest date that the yard
has been given.

`:load_crushed(ticket, pile, kg)` is a load that arrives already crushed.
`:dispose_ticket(pile, kg, ticket)` is a disposal that names its ticket, and `:declare(pile)`
declares a pile. `may_tip_on(pile)` says whether a pile may be tipped on. Ask it beside `gate_room`
or `may_accept`, which go by the permit alone, and take a name that they don't know for bare ground.
`knows_pile(pile)` says whether a pile has ever been declared or tipped on.

`rubble.replay_period(log, permit, first_day, last_day)` returns a `Period`, with the command's
figures in `most_waste`, `movements` and `breaches`. It panics if `first_day` is after `last_day`.

## What's proved, and what's only tested
The three rules at the top are proved for every yard and every event. They come first among the
claims of `Yard.record`, in src/yard/recording.stet. These are proved too:
- **The books.** An event moves just the weight that it says, oldest batches first unless it names
  a ticket. One that's refused changes nothing. A pile has the status of its worst part, and waste
  is never sold. A pass only counts for a pile that was all there to be sampled, and a fail follows
  the sampled material. Once piles are declared, nothing is tipped on any other name.
- **The permit.** The gate allows just those loads that leave the yard within its weight limit and
  make no waste overdue at once. That's for a load tipped that day on PILE, or without PILE, on
  waste or bare ground. The overdue list has all the waste that's too old, and no other.
- **The log.** If a log is accepted, each of its entries up to the day that's asked about is
  recorded once, in order and as it's written.
- **A period.** The days and weights of its breaches and of its most waste held are exact. Each
  column adds up from what the yard held at the start to what it held at the end.
- **The answers.** When a command answers, it's for the log, the limits and the days that were
  given, and leaves out no entry that's dated after today. The figures, statuses and warnings that
  `report`, `batches` and `gate` print are those of the books, and so is the gate's yes or no.

These are only tested:
- A good log is accepted and gets its answer, and a bad line is refused with the right message, even
  after the `--on` day. That includes a name with a control character or an invisible one in it,
  which the library's `record` doesn't check.
- The gate's PILE means the same pile as it would in the log.
- The tables have the right headings and layout, and list batches in order.
- A period is printed correctly, and refuses the same logs and ends on the same weights as a report.
  Its rows from Delivered to Disposed of, and its line numbers, are right.
- The options, the file and today's date are read correctly, and `main` ends with the right code.

The tests also compare the library and the answers with a model that follows each kilogram.
Overflow, indexes and internal preconditions are checked at run time, and the proofs say nothing
about a run that fails such a check. To check everything, run `stet prove --thorough` and then
`stet test --thorough --scripts`.

## Size and speed
A report on a million ordinary entries takes about a second and 100 MB. It takes more when a lot is
still on site: a million overdue loads take about 700 MB in one pile, and 4 seconds and 1 GB if each
has a pile of its own. A period takes up to about three times as long as a report.

An event takes longer the more batches it moves, and the more samples of that material still have no
result. A result takes longer the more piles there are. If one of those keeps growing, the time
grows with the square of the log's length.
