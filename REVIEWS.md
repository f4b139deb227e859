# Reviews

## 2027-01-09, after crushed loads were added
No bug was found.

### What was tried
- 4,000 random logs with every kind of entry, through all four commands, against a model written for
  this review. Every figure, status, breach and refused line agreed.
- The word `crushed` misspelled, doubled, out of place and as a name. CR LF, tabs, a byte order
  mark, NUL, Latin-1, an empty log, the same log twice, and a report piped back in.
- A link, a pipe, a folder and a missing file as the log, a full disk, and ten values of TZ.
- Limits of 0 and 2^63 - 1, a period from year 0 to 9999, and a million crushed loads.
- README.md's program and some odd events, from another project that added the library.

### For the owner to decide
These look deliberate, or follow from a gap that README.md or NOTES.md names, but could hurt a user.
The permit is 60,000 kg and 90 days, and the day is 2027-01-09. In 1 to 4, the log starts with:

```
2026-09-01 load T1 type1 50000 crushed
2026-09-01 sample S1 type1
2026-09-04 result S1 pass
```

1. **The gate says yes to a load that makes old product overdue at once.** `gate LOG 9000 type1`
   exits with 0. It says that 50,000 kg would turn back into waste, but not that all of that would
   be overdue, as the report shows once the load is logged. Crushed loads make this likelier, since
   they belong on such piles. See also the open question in NOTES.md.
2. **Without PILE, the gate supposes that no product is spoiled.** `gate LOG 20000` says yes, "on a
   pile of waste or on bare ground". Tipped on `type1`, that load puts the yard 10,000 kg over.
3. **A slip in a pile's name leaves a spoiled pile on sale,** unless piles are declared. After
   `load T2 Type1 9000 crushed`, `type1` may still be sold. The same goes for `type1` followed by
   U+2800, which prints as a blank but isn't refused as invisible. The library's `record` checks no
   name at all: it takes `"type1 "`, an empty ticket, and a pile with a line break in its name.
4. **A fail of material that was already sold shows nowhere.** Take sample S2 of `type1`, sell all
   of it, and log `result S2 fail`. The report is silent, and a period says "No breach".
5. **A failed pile can be sampled until it passes,** with nothing done to it. Sample, fail, sample
   and pass gives plain `product`, with no trace of the fail.
6. **A disposal without a ticket can hide overdue waste.** With 5,000 kg from 2026-09-01 and 5,000
   kg of T2 from 2027-01-04 in pile `a`, `dispose a 5000` clears the OVERDUE warning, even if it
   was T2 that left. So does `dispose a 5000 #T2`, where the ticket is read as a comment.
7. **Any load wastes a sample that's at the lab, and the gate doesn't warn of it.** After 10 kg of
   crushed material joins a sampled pile of 5,000 kg, the pass leaves it `waste, untested`.
8. **A log that's cut short inside its last weight is accepted.** `load T1 a 184`, with no line end,
   counts as 184 kg and not 18,400, and the gate then says yes to 50,000 kg.
9. **The slow cases that README.md names grow with the square of the log.** Over ten years and about
   180,000 entries, moving one ever-growing heap onto each day's new loads took 38 s for a report
   and 77 s for a period. Three samples a day that never get a result took 7 s and 14 s. Neither is
   likely in a real yard, and 200,000 ordinary entries took 0.1 s at most.

Also, another project can't compare two `Yard`s with `==`, though src/library.tests does so and says
that it sees only what another project would. README.md doesn't promise it.

## 2027-01-09, a second review of the same code
No bug was found.

### What was tried
This review looked where the one above didn't.
- The command line: options repeated, empty or cut short, odd weights and dates, pile names that
  look like options or units, and arguments that aren't UTF-8.
- Closed, slow and non-blocking input and output, a limit on the output's size, and a 4.4 GB log.
- Slips that still make a valid line, logs joined end to end, and names in other scripts.
- Deep piles, in the released program: 120 random logs of 8,000 entries, with up to 3,300 batches in
  a pile and dates around 1900, 1970, 2000, 2038 and 2100. `batches` agreed with a new model, and so
  did the start, end, peak and breaches of 360 periods.
- Time and memory for nine shapes of large log, and README.md's commands word for word.
- The library from another project: copies of a yard, going on after a refusal, printing errors,
  a byte order mark, and asking the gate after each of 300,000 loads.

### For the owner to decide
These are new, so their numbers go on from those above. Each follows the rules as they're written,
but could hurt a user. The permit and the day are as above, and dates that don't matter are left
out.

10. **With `--on`, a mistyped date at the end of the log hides a load without warning.** The log is
    `2027-01-04 load T1 a 5000` and `2027-10-05 load T2 a 60000`, a slip for 01-05. Without `--on`,
    it's refused. With `--on 2027-01-09`, which is today, `gate LOG 50000` says yes and a period
    says "No breach", though the yard is 5,000 kg over.
11. **The gate takes a stray word for a new pile,** unless piles are declared. With room for 5,000
    kg, `gate LOG 18 400` and `gate LOG 18 t` both say yes, to 18 kg, and the answer doesn't repeat
    the weight. On the log of 1 to 4, `gate LOG 20000 crushed`, written like the log's new line,
    says yes where `type1` would get a no. Each does say "on a new pile called", but exits with 0.
    So does a PILE of `-h`, which prints the help.
12. **Sending a load of rubble back leaves the pile "not crushed".** After `load T1 a 5000 crushed`,
    `load T2 a 10` and `dispose a 10 T2`, a sample is refused because the pile "has uncrushed rubble
    in it", though `batches` shows only T1. The way out is to log a crushing run, which is what the
    crushed-load ticket set out to avoid.
13. **A fail doesn't reach what left the pile just before the sample.** Pass 5,000 kg of T1 in `a`,
    move 4,999 kg to `b`, then sample `a` and fail it. `b` stays on sale, with no sign that its only
    batch has failed.
14. **A fail is hidden by any rubble.** Tip 10 kg of rubble on a failed pile, before or after the
    result comes, and it shows only `waste, not crushed`. Once it's crushed, it's `waste, untested`.
15. **A few kilograms left on the books make a breach.** Pass 5,000 kg from 2026-09-01 and sell it
    all, weighed out as 4,980 kg. A load on that bay on 2027-01-05 makes 20 kg overdue at once, and
    the period lists it. Weighed out as 5,020 kg, the sale is refused, and no command answers. The
    log has no entry for a difference in weighing, such as from rain, other than `dispose` or
    `load`.
16. **A space in a disposal's weight can be read as a ticket.** If `a` holds ticket `400`, then
    `dispose a 18 400` takes off 18 kg of it, and not 18,400 kg.
17. **A load can be lost on the way in.** If a log ends in a comment with no line end, the next line
    that's appended to it, as by `cat one two`, is part of that comment. An empty log is an empty
    yard, so `cat missing | rubble gate - 18400` says yes and exits with 0.
18. **Many piles cost more than README.md's figures.** It says that a result slows with the number
    of piles. Over ten years and 200,000 entries, giving each load its own pile and leaving 20 kg of
    each unsold took 4 s for a report and 11 s for a period. A million loads in a pile each took 3 s
    and 960 MB, against "up to two seconds and 700 MB". Neither is likely in a real yard.
