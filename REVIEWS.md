# Reviews

## 2027-01-09, after crushed loads were added
No bug was found.

### What was tried
- 4,000 random logs with every kind of entry, through all four commands, against a model written for
  this review. Every figure, status, breach and refused line agreed.
- The word `crushed` misspelled, doubled, out of place and as a name. CR LF, tabs, a byte order
  mark, NUL, Latin-1, an empty log, the same log twice, and a report piped back in.
- A link, a pipe, a folder and a missing file as the log, a full disk, and ten values of TZ.
- Limits of 0 and 2^63 - 1, a period from year 0 to 9999, and a million crushed loads.
- README.md's program and some odd events, from another project that added the library.

### For the owner to decide
These look deliberate, or follow from a gap that README.md or NOTES.md names, but could hurt a user.
The permit is 60,000 kg and 90 days, and the day is 2027-01-09. In 1 to 4, the log starts with:

```
2026-09-01 load T1 type1 50000 crushed
2026-09-01 sample S1 type1
2026-09-04 result S1 pass
```

1. **The gate says yes to a load that makes old product overdue at once.** `gate LOG 9000 type1`
   exits with 0. It says that 50,000 kg would turn back into waste, but not that all of that would
   be overdue, as the report shows once the load is logged. Crushed loads make this likelier, since
   they belong on such piles. See also the open question in NOTES.md.
2. **Without PILE, the gate supposes that no product is spoiled.** `gate LOG 20000` says yes, "on a
   pile of waste or on bare ground". Tipped on `type1`, that load puts the yard 10,000 kg over.
3. **A slip in a pile's name leaves a spoiled pile on sale,** unless piles are declared. After
   `load T2 Type1 9000 crushed`, `type1` may still be sold. The same goes for `type1` followed by
   U+2800, which prints as a blank but isn't refused as invisible. The library's `record` checks no
   name at all: it takes `"type1 "`, an empty ticket, and a pile with a line break in its name.
4. **A fail of material that was already sold shows nowhere.** Take sample S2 of `type1`, sell all
   of it, and log `result S2 fail`. The report is silent, and a period says "No breach".
5. **A failed pile can be sampled until it passes,** with nothing done to it. Sample, fail, sample
   and pass gives plain `product`, with no trace of the fail.
6. **A disposal without a ticket can hide overdue waste.** With 5,000 kg from 2026-09-01 and 5,000
   kg of T2 from 2027-01-04 in pile `a`, `dispose a 5000` clears the OVERDUE warning, even if it
   was T2 that left. So does `dispose a 5000 #T2`, where the ticket is read as a comment.
7. **Any load wastes a sample that's at the lab, and the gate doesn't warn of it.** After 10 kg of
   crushed material joins a sampled pile of 5,000 kg, the pass leaves it `waste, untested`.
8. **A log that's cut short inside its last weight is accepted.** `load T1 a 184`, with no line end,
   counts as 184 kg and not 18,400, and the gate then says yes to 50,000 kg.
9. **The slow cases that README.md names grow with the square of the log.** Over ten years and about
   180,000 entries, moving one ever-growing heap onto each day's new loads took 38 s for a report
   and 77 s for a period. Three samples a day that never get a result took 7 s and 14 s. Neither is
   likely in a real yard, and 200,000 ordinary entries took 0.1 s at most.

Also, another project can't compare two `Yard`s with `==`, though src/library.tests does so and says
that it sees only what another project would. README.md doesn't promise it.
