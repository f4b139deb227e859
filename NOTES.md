# Notes

## Open questions about the spec
None.

## Rules that must always hold
1. No kilogram appears or vanishes. All that came in is in a pile, was sold or was sent away.
2. Moving or crushing waste never restarts its storage clock.
3. Waste is never sold. Adding untested material to a passed pile blocks sales from it until it
   passes again.
4. A pass only counts for material that was there to be sampled, and a fail follows the sampled
   material wherever it has gone.
5. A load that the gate allows never puts the yard over its weight limit, or makes any waste overdue
   at once.
6. Waste that has been held too long is always reported.
7. A log entry that's refused changes nothing.
8. Sending away one ticket's material never changes another batch's weight, age or place.
9. No result ever changes the status of a pile that showed no sample at the lab.
10. Once piles are declared, nothing is tipped on any other name.
11. A period lists a day under a kind of breach just when the permit was broken in that way at some
    moment of it, however briefly.
12. Each column of a period adds up from start to end, to the kilogram. The end agrees with that
    day's report, and is the start of the period that follows.
13. A crushed load never stops a pile from being sampled.
14. For as long as it's waste, a crushed load counts toward both of the permit's limits, timed from
    the day that it arrived.
15. No command's answer leaves out an entry that's dated after today.
16. The gate never answers for a pile that the log hasn't named.

## Other rules
- A load that broke the permit is still recorded, and the report shows how far over the yard is on
  the day that's asked about. A sale of waste is refused, so if one really happened, log it as
  `dispose`.
- The first bad line stops the replay with no answer, even if it's after the `--on` day. It's
  reported ahead of a last entry that's dated too late.
- A log's lines end with LF or CR LF. Any other line break in the middle of a line, such as a CR, a
  form feed or U+2028, is refused, even in a comment.
- Both limits are inclusive. With 90 days, waste is overdue on the 91st day after it arrived.
- Waste that's already overdue doesn't close the gate, which only warns of it.
- A report describes the end of one day. Earlier breaches are only in a period.
- A period's start is the yard before any entry of its first day. A breach that was already under
  way then began at `start of day`, and its Worst leaves out the days before.
- An entry is one moment, so material isn't judged or counted on its way between two piles.
- When product becomes waste, Back to waste counts the whole pile that was spoiled, even if only
  part of it was crushed where it lies.
- Passed and Back to waste have no upper limit, since the same material can be counted many times.
- If both FROM and the log are wrong, the message is about FROM.
- A pile has one status, which is that of its worst part: not crushed, failed, untested, product.
- Passed material that's mixed with waste is waste again, since it can't be unmixed. Its batches are
  timed from their delivery, so old product can be overdue at once.
- A pile with uncrushed rubble in it can't be sampled, even if it was a passed pile that one load of
  rubble was tipped on.
- A pile that failed may be sampled again, but it isn't listed as needing a sample until it has been
  crushed again. A crushed load that's tipped on it doesn't count as that.
- Whatever comes out of the crusher is untested, even if it was product. To crush a pile where it
  lies, crush all of it onto itself in one line.
- Material that's moved takes its pile's status and its outstanding samples with it.
- Adding anything that a sample didn't cover, even product, stops that sample from passing the pile.
  It can still fail it, even after crushing.
- After a fail, the pile's other samples at the lab can only fail it, so it takes a later sample to
  pass it.
- Product stays on sale while a sample is at the lab.
- A disposal that names a ticket is refused if the pile holds less of that ticket, and the message
  says how much it holds. That's 0 kg if the ticket or the pile is unknown.
- A pile exists from when something is tipped on it until it's empty, and then its name starts
  afresh.
- Names that only look alike are different: `Bay2` and `bay2` are two piles, and so are two
  spellings of `ü` that print the same.
- A declaration lasts after its pile is emptied, and may be repeated. A declared pile with nothing
  in it isn't listed, and the gate calls it new.
- The gate goes by the log up to the end of the day that's asked about. So it refuses a PILE that's
  only declared, or first tipped on, after that day.
- An older pile that was never declared can still be drawn from and sampled. It has to be declared
  before it's crushed where it lies, since that tips on it.
- A name can't have a control character in it, or an invisible one, such as a no-break space, a soft
  hyphen or a zero-width joiner. The gate's PILE has to be a name that the log could have, so it's
  also refused if it's empty, has a space in it or begins with `#`.
- A ticket or a sample's name can be used only once, and a sample has one result.
- A load is refused if the total ever delivered would pass 2^63 - 1 kg.
