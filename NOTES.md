# Notes

## Open questions about the spec
The spec is a short brief. Where it's silent, the program takes the reading given here.

- **When untested material joins a passed pile, does the passed part count as waste again?** The
  spec only says that sales stop. Here the whole pile is waste again, since it can't be unmixed. Its
  batches are timed from their delivery, so old product can be overdue at once.
- **Which batches leave when part of a pile is taken?** Here the oldest leave first. That's only
  true on the ground if the yard works each pile from its oldest face.
- **Does overdue waste close the gate?** Here it doesn't. The gate goes by weight alone, and its
  answer warns of overdue waste.
- **Can a pile with uncrushed rubble in it pass?** Here it can't be sampled until all of it has been
  crushed, even if it was a passed pile that one load was tipped on.
- **May a pile that failed be sampled again without being reworked?** Here it may, but it isn't
  listed as needing a sample until it has been crushed again.

## Rules that must always hold
1. No kilogram appears or vanishes. All that came in is in a pile, was sold or was sent away.
2. Moving or crushing waste never restarts its storage clock.
3. Waste is never sold. Adding untested material to a passed pile blocks sales from it until it
   passes again.
4. A pass only counts for material that was there to be sampled, and a fail follows the sampled
   material wherever it has gone.
5. The gate never says yes to a load that would put the yard over its weight limit.
6. Waste that has been held too long is always reported.
7. A log entry that's refused changes nothing.

## Other rules
