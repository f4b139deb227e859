# Notes

## Rules that must always hold
1. No kilogram appears or vanishes. All that came in is in a pile, was sold or was sent away.
2. Waste counts toward both of the permit's limits, even if it arrived crushed, and is always
   reported once it has been held too long. It's timed from its delivery, even if it has been
   product since, and moving or crushing it never restarts that clock.
3. Waste is never sold. A pile has the status of its worst part, and from worst to best those are
   not crushed, failed, untested and product. So adding untested material to a passed pile blocks
   sales from it until it passes again. Any uncrushed rubble stops a pile from being sampled, and a
   crushed load never does.
4. Material takes its status and its samples with it when it's moved. A pass only counts for a pile
   if all of it was there to be sampled, and a fail follows the sampled material wherever it has
   gone, even through the crusher. No result changes a pile that showed no sample at the lab.
5. A load that the gate allows never puts the yard over its weight limit, or makes any waste overdue
   at once. The gate never answers for a pile that the log hasn't named.
6. A log entry that's refused changes nothing.
7. Sending away one ticket's material never changes another batch's weight, age or place.
8. Once piles are declared, nothing is tipped on any other name.
9. A period lists a day under a kind of breach just when the permit was broken in that way at some
   moment of it, however briefly.
10. Each column of a period adds up from start to end, to the kilogram. The end agrees with that
    day's report, and is the start of the period that follows.
11. No command's answer leaves out an entry that's dated after today.

## Other rules

### The permit
- Both limits are inclusive. With 90 days, waste is overdue on the 91st day after it arrived.
- A load that broke the permit is still recorded, and the report shows how far over the yard is. A
  sale of waste is refused, so if one really happened, log it as `dispose`.

### Crushing and samples
- Whatever comes out of the crusher is untested, even if it was product. To crush a pile where it
  lies, crush all of it onto itself in one line.
- A sample at the lab can no longer pass a pile once the pile has been crushed, has failed another
  sample, or has gained anything that the sample didn't cover, even product.
- Product stays on sale while a sample is at the lab.
- A pile is listed as needing a sample when it's untested and no sample at the lab could pass it. So
  one that failed isn't listed until it has been crushed again, though it may be sampled.

### Piles and names
- A pile exists from when something is tipped on it until it's empty, and then its name starts
  afresh. Its declaration lasts, and may be repeated. An empty pile isn't listed, and the gate calls
  it new.
- An older pile that was never declared can still be drawn from and sampled. It has to be declared
  before it's crushed where it lies, since that tips on it.
- Names that only look alike are different: `Bay2` and `bay2` are two piles, and so are two
  spellings of `ü` that print the same.
- A name can't have a control character in it, or an invisible one, such as a no-break space, a soft
  hyphen or a zero-width joiner. The gate's PILE has to be a name that the log could have, so it's
  also refused if it's empty, has a space in it or begins with `#`.

### Refusals
- The first bad line stops the replay with no answer, even if it's after the `--on` day. A bad FROM
  is reported ahead of it, and a last entry that's dated too late after it.
- A log's lines end with LF or CR LF. Any other line break in the middle of a line, such as a CR, a
  form feed or U+2028, is refused, even in a comment.
- An entry is refused if it's dated before the one above it, or names a sample or a weight that
  isn't there.
- A ticket or a sample's name can be used only once, and a sample has one result.
- A disposal that names a ticket is refused if the pile holds less of that ticket, and the message
  says how much it holds. That's 0 kg if the ticket or the pile is unknown.
- A load is refused if the total ever delivered would pass 2^63 - 1 kg.

### Periods
- A period's start is the yard before any entry of its first day. A breach that was already under
  way then began at `start of day`, and its Worst leaves out the days before.
- Most waste held is the most at any moment, on the earliest day to reach it.
- An entry is one moment, so material isn't judged or counted on its way between two piles.
- When product becomes waste, Back to waste counts the whole pile that was spoiled, even if only
  part of it was crushed where it lies.
- Passed and Back to waste have no upper limit, since the same material can be counted many times.
