# Notes

## Open questions
- **What are axles detected from?** The spec doesn't say. Axles overlap in the main gauge's signal, so
  they can't be counted there reliably. A recording has two more channels instead, from an axle
  detector at each end of the bridge. Those also give the truck's speed and direction.
- **What is "heavier than those tested"?** We take the cautious reading: a greater gross weight than
  every tested truck, *or* an axle heavier than every tested axle. An equal weight isn't heavier.
- **How is "the disagreement between crossings" measured?** Each crossing is also solved alone, and
  the disagreement is the widest gap between those lines' strains as the trailer passes.

## Rules that must always hold
1. A crossing whose detected axle count differs from its truck's declared count is rejected, and has
   no effect on the answer.
2. I never get a prediction from a single crossing, even if I list the same recording twice.
3. A load heavier than those tested is labeled an extrapolation, whatever its strain. A truck whose
   crossings were all rejected wasn't tested.
4. There's no position, in either direction, where the trailer strains the recovered line more than
   the reported peak, and the reported position gives that peak.
5. The recovered line is the smoothed least-squares fit, so good recordings give back the bridge's
   real line, whatever the truck's speed or direction.
