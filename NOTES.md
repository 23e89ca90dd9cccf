# Notes

## Open questions
- **What should happen after dates are flagged?** The spec doesn't say. For now the program names
  them, makes its output with no ages in it, and exits with 3. It never guesses which date is wrong.
- **What does "most similar" mean?** For now it's CONISS (Grimm 1987), the usual method for pollen,
  on the square roots of the proportions of all the plants in the base count.
- **How many zones?** For now, the number that's furthest ahead of the broken-stick model
  (Bennett 1996), unless the lab gives one.

## Rules that must always hold
1. Only the plant groups that we chose enter a sample's base count, and every percentage is a count
   over that base.
2. Every zone is an unbroken run of depths, and every sample is in exactly one zone.
3. Each merge joins the two neighbors that are most alike.
4. All silhouettes use the same width per percent, and none is cut off or runs into the next.
5. Dates that run backward with depth are flagged, and no age is ever worked out from them.
6. A mistake in our files is reported, and never drawn as if it were data.
