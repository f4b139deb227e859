# From Rubble to Product

A library, and a command called `rubble`, that replay a recycling yard's log. They say which piles
still count as waste, what may be sold, what needs sampling and how much more the gate can accept.
They also account for a period, with every breach of the permit.

## The command
Build it with `stet release -o out/rubble`. Give it a log, or `-` for standard input, and the
permit's two limits: how much waste may be held at once, and for how many days.

```console
$ out/rubble report example/yard.log --max-kg 60000 --max-days 90 --on 2026-12-20
Yard on 2026-12-20
Waste held:      49,050 kg of 60,000 kg
Gate can accept: 10,950 kg
May be sold:     bay2 (8,000 kg), type1 (10,000 kg)
Needs sampling:  nothing

Pile       Weight   Oldest  Status
bay2     8,000 kg  80 days  product
intake  49,050 kg  79 days  waste, not crushed
type1   10,000 kg  79 days  product

Delivered 79,700 kg = on site 67,050 kg + sold 12,000 kg + disposed of 650 kg
$ out/rubble gate example/yard.log 9000 type1 --max-kg 60000 --max-days 90 --on 2026-12-20
No: there's room for 950 kg on type1, where a load would turn 10,000 kg of product back into waste
```

| Command | What it says |
|-|-|
| `report LOG` | The state of the yard, as above, and any waste that's overdue |
| `batches LOG` | Where each batch is, with its age and status |
| `gate LOG KG [PILE]` | Whether a load may come in, to be tipped on that pile |
| `period LOG FROM` | What came and went from the start of FROM, and when the permit was broken |

Without `--on`, the answer is for today in the local time zone. The exit code is 1 if the gate says
no, 2 for a mistake in the options or the log, 3 if output was lost, 141 if it went to a pipe that
was closed, and otherwise 0.

A report describes the end of one day, so earlier breaches are only in a period. Waste that's
already overdue doesn't close the gate, which only warns of it.

Every command refuses a log whose last entry is dated after today, unless the `--on` day is at least
as late. Such a date is probably a slip, and the answer would leave that entry out.

Every command also refuses a log of nothing but white space. Start a new yard's log with a comment.

The gate's PILE has to be one that was declared or tipped on by the end of the day that's asked
about. Any other word is refused, since it may be a slip, so leave PILE out for bare ground. A pile
that has been emptied is called new.

A load turns a pile of product back into waste, which is timed from its delivery. So **a pile of
product has no room if any of it is older than the permit allows** on the day that's asked about,
and the gate's no ends with that weight, as in `, and make 8,000 kg of it overdue`.

In every table, a status ends with `, sample at the lab` if a sample there could pass the pile. If
none could, but one was taken from material that has reached the pile, it ends with
`, sample at the lab can only fail it`.

### A period
```console
$ out/rubble period example/yard.log 2026-11-01 --max-kg 59000 --max-days 90 --on 2027-01-09
Yard from 2026-11-01 to 2027-01-09
Most waste held: 59,550 kg of 59,000 kg, on 2026-11-16

Movement            Waste     Product
At the start    39,650 kg        0 kg
Delivered      +40,050 kg        0 kg
Passed         -30,000 kg  +30,000 kg
Back to waste  +10,000 kg  -10,000 kg
Sold                 0 kg  -12,000 kg
Disposed of       -650 kg        0 kg
At the end      59,050 kg    8,000 kg

Breach      From        To              Worst  Began
over limit  2026-11-16  2026-11-20     550 kg  line 4
overdue     2027-01-01  2027-01-09  19,000 kg  start of day
over limit  2027-01-04  2027-01-09      50 kg  line 13
```

The period runs to the end of the `--on` day, or of today. The exit code is 0, breach or not.

- **Passed** is waste that a pass made product. **Back to waste** is product that failed, was
  crushed, was moved onto waste or had waste tipped on it. Material counts each time that it
  changes. A disposal counts under what its pile was.
- **The yard is judged at the start of every day, and again after each entry.** So a morning over
  the limit counts, and so does waste that passes on its 91st day under a 90-day permit. A future
  `--on` shows when waste will go overdue if nothing is done.
- **Consecutive days with one kind of breach make one row,** which is cut to the period. Worst is
  the most that the yard was over by, or the most that was overdue at once. Began is the row's first
  moment in breach.

## The log
Each line is a date and one event, in the order that they happened. Names are single words, weights
are whole kilograms, and a word that starts with `#` begins a comment.

| Line | What happened |
|-|-|
| `2027-01-04 load T1 intake 18400` | Rubble came in on ticket T1 and was tipped on `intake`. Each load is a batch |
| `2027-01-04 load T7 type1 18400 crushed` | The same, but the load was already crushed |
| `2027-01-05 crush intake type1 12000` | Some of `intake` went through the crusher onto `type1` |
| `2027-01-05 move type1 bay2 4000` | Some of one pile was moved to another |
| `2027-01-05 sample S1 type1` | Sample S1 was taken from `type1` |
| `2027-01-08 result S1 pass` | The lab's result came back, as `pass` or `fail` |
| `2027-01-09 sell type1 5000` | Product was sold |
| `2027-01-09 dispose intake 650` | Something left the yard without being sold as product |
| `2027-01-09 dispose intake 650 T1` | The same, but it was all from ticket T1's batch in that pile |
| `2027-01-09 pile bay2` | The yard declared that it has a pile called `bay2` |

A pile counts as waste until all of it has been crushed and a sample of it has passed. Adding
anything but product to it makes all of it waste again. NOTES.md has the finer rules.

**A crushed load is untested waste.** On bare ground it starts a pile that's ready for a sample, and
a pile of waste keeps the status that it had. A passed pile becomes `waste, untested`, and is off
sale until it passes again, even if the load is the yard's own road base coming back. A sample that
was taken before the load came can only fail the pile, so take a new one.

**A fail names no earlier sales,** and doesn't undo them. It only changes the piles that are still
in the yard, so look through the log yourself for what was sold from the sampled material.

**A log that's cut short may go unnoticed.** Unless it's empty or ends in a bad line, what's left is
taken for the whole log. A last line that's cut inside its weight is read as a lighter one.

The oldest batches leave a pile first, unless a disposal names a ticket. **Name the ticket whenever
you know which load left,** as when a bad one is sent back. Otherwise the books take off older waste
that's still there, and may lose its OVERDUE warning. What stays keeps its status and its samples,
so taking a bad load off a passed pile doesn't restore the pass.

`dispose a 5000 #T2` is refused, since `#T2` could be a ticket or a comment. Write `T2` for the
ticket. A comment straight after a disposal's weight needs a space after its `#`, as in `# wet`.

**Declare your piles.** From a log's first `pile` line on, a load, crush or move is refused unless
the pile that it tips on was declared on an earlier line. If any pile was declared by the end of the
day that's asked about, the gate refuses a PILE that wasn't, with exit code 2 and no answer. A log
that declares nothing takes any name, so a slip such as `Type1` for `type1` starts a new pile, and
can leave the real one on sale after it has been spoiled.

## The library
Add it to your project with `stet add DIR yards/rubble`, where DIR is this folder. A `Yard` takes
events and answers questions, and `rubble.replay` and `rubble.replay_until` make one from a log's
text. None of them reads a file or the clock, so they take entries of any date, and empty text is an
empty yard. This is a whole program:

```stet
import time { Date }
import yards/rubble { Permit, Yard }

fn main() {
  day = Date { year: 2027, month: 1, day: 4 }
  var books = Yard.new(Permit { max_waste_kg: 50_000, max_days: 90 })
  books.record(day, :load("T1", "intake", 18_400))
  books.record(day, :crush("intake", "type1", 12_000))
  Console.print("{books.needs_sampling()[0]} needs a sample")  // type1 needs a sample

  books.record(day, :sample("S1", "type1"))
  books.record(day, :lab_result("S1", :passed))
  Console.print("{books.gate_room()} kg may come in")  // 43600 kg may come in
}
```

`record` fails with a `Refusal` that says why. Call `advance_to(date)` before `overdue()`,
`gate_room(pile)` or `may_accept(kg, pile)`, since ages are counted to the latest date that the yard
has been given.

`:load_crushed(ticket, pile, kg)` is a load that arrives already crushed.
`:dispose_ticket(pile, kg, ticket)` is a disposal that names its ticket, and `:declare(pile)`
declares a pile. `may_tip_on(pile)` says whether a pile may be tipped on. Ask it beside `gate_room`
or `may_accept`, which go by the permit alone, and take a name that they don't know for bare ground.
`knows_pile(pile)` says whether a pile has ever been declared or tipped on.

`rubble.replay_period(log, permit, first_day, last_day)` returns a `Period`, with the command's
figures in `most_waste`, `movements` and `breaches`. It panics if `first_day` is after `last_day`.

## What's proved, and what's tested
These are proved of the library, for every yard and event:
- All that was delivered is in a pile, was sold or was disposed of. Each pile gains or loses just
  the weight that an event says, and its oldest batches leave first unless a ticket is named. A
  batch only leaves the pile that an event draws from, and only joins the one that it tips on.
- A disposal that names a ticket is refused if the pile holds too little of it. It changes no other
  batch's weight, age or place, and what stays in the pile keeps its status and its samples.
- Moving, crushing and testing leave the weight and arrival date of every batch as they were. The
  waste in a batch only goes down by a pass or a disposal.
- Product can be sold, and waste can't. Adding waste to a pile of product makes it waste, and it's
  only product again after a pass, or once it has been emptied and refilled with product.
- When material is mixed, the pile takes the worse status. From worst to best, they are not crushed,
  failed, untested and product. A pile that's not crushed can't be sampled.
- A crushed load never stops a pile from being sampled. A pile of waste keeps its status, though an
  earlier sample can no longer pass it. The whole load counts as waste, from the day it arrived.
- A pass only counts for a pile if all of it was there to be sampled. A fail makes waste of every
  pile that the sampled material has reached, and only a sample taken after that can pass them.
- Once piles are declared, nothing is tipped on any other name, and a declaration lasts.
- The gate allows just those loads that leave the yard within its weight limit and make no waste
  overdue at once, and its room is the heaviest of them. That's for a load tipped that day on the
  pile that you name, or, if you name none, on waste or bare ground.
- The overdue list has all the waste that's older than the permit allows, with the pile that it's
  in, and nothing else. The lists of batches and of what may be sold are exact too.
- A pile is listed as needing a sample just when it's untested and no sample at the lab could pass
  it. So a failed pile isn't listed.
- An event is only refused for the reasons in NOTES.md, for coming out of order, or for naming a
  sample or a weight that isn't there. One that's refused changes nothing. The rules on what a name
  may contain apply only to a log and to the gate's PILE, and `record` doesn't check them.

These are proved of a log, whenever it's accepted:
- Each line is read as the event that it spells out, up to its first word that starts with `#`.
  If that word follows a disposal's weight, it's a `#` by itself.
- The yard has recorded each entry once and in order. With `--on`, it has those up to the end of
  that day, and none from after it.

These are proved of a period's figures before they're printed, whenever its log is accepted:
- The yard is judged at the start of each of its days, and after each of its entries. A day is
  listed under a kind of breach just when the permit was broken in that way at one of those moments.
- Consecutive days with one kind of breach make one row, and the rows are in order. Worst is the
  row's largest breach at any moment, and Began is its first moment in breach.
- Most waste held is the most at any moment, on the earliest day to reach it.
- Each column adds up from start to end. The start is what the yard held after all the entries
  before the first day, and the end is what it held after those up to the end of the last.

These are proved of what the command prints, whenever it gets as far as an answer:
- The answer is for the log that was read, the two limits and the days that were asked about. It
  leaves out no entry that's dated after today, and the log wasn't empty or all white space.
- The gate's answer is right word for word. Its figure is the room on the pile that was named, and
  the command ends with 0 for yes and 1 for no. It never answers for a pile that the log hadn't
  declared or tipped on by that day, nor for an undeclared one if any pile has been declared.
- The report and the gate both say OVERDUE just when some waste is overdue, and give its whole
  weight, however full the yard is.
- The report says OVER THE LIMIT just when the waste is more than the limit, and by how much. Its
  other headlines are right, and its balance adds up.
- `report` has a row for each pile and each overdue part of a batch, and `batches` has one for each
  part of a batch. A row gives the right weight, age and status, and says what a sample at the lab
  could do. No result changes the status of a pile that showed no sample at the lab.

The proofs stop at these, which are only tested:
- That a whole log is accepted just when all of its lines are good, even those after the `--on` day.
  A single well-formed line is proved to be read if its names are in ASCII and it has no line break.
- That a command does answer when the log isn't empty or dated too late, and that a bad line is
  reported ahead of a late date.
- The refusal of control characters, invisible ones and stray line breaks, that the gate's PILE
  means the same pile as it would in the log, and the wording and figures of every error.
- The order in which batches are listed, and the tables' headings and layout.
- A period's rows from Delivered to Disposed of, since only their sum is proved. Also the line
  number in Began, the printing of a period, and that `period` and `report` refuse the same logs and
  end on the same weights.
- Reading the options and the file, finding today's date, and `main`, which passes on the exit code
  or turns a failure into 2 or 3.

The library, and what `report`, `batches` and `gate` print, are also compared with a model that
follows each kilogram. Overflow, indexes and the library's internal preconditions are checked at run
time, and the proofs say nothing about a run that fails such a check.

A log of a million entries takes about a second and 100 MB, or up to two seconds and 700 MB if
they're all loads that are still on site. An event takes longer the more batches it moves, and the
more samples of that material still have no result. A result takes longer the more piles there are.
A period takes up to about three times as long as a report, or a quarter of a second for ten years
and 200,000 entries.
