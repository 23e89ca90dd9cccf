# Notes

## Rules that must always hold
1. Only the groups that the lab chose enter a sample's base count, and every percentage is a count over
   that base.
2. Every zone is an unbroken run of depths, and every sample is in exactly one zone.
3. Each merge joins the shallowest of the neighboring pairs that tie for the lowest cost.
4. All silhouettes, pools and bands use the same width per percent, and none is cut off or runs into the
   next.
5. Dates that run backward with depth are flagged, and no age is ever worked out from them.
6. A mistake in the lab's files is reported, and never used as data. That includes a doubtful count, and
   a doubtful depth between semicolons.
7. No line of an accepted file is ever read as a part of another row.
8. Before any output is made, the lab is told of every group that's outside the base count, of every
   sample whose base count is under 100, and of a header whose depths neither all rise nor all fall. It's
   never told any of these falsely.
9. Every grain in a sample's base count is in exactly one silhouette, its taxon's own or its group's
   pool, and in exactly one band of any summary.
10. Neither choosing what's drawn nor `--subzones` ever moves a line between pieces, or changes a base
    count, a percentage, an age, the tree or a piece's name. Choosing what's drawn never changes a zone.
11. A piece's name follows from its unrounded mean percentages, with ties in the file's order, and all
    the subzones of a zone have the same name.
12. No two pieces have the same number and letter, and the diagram and the table agree on them.

## Other rules
- A core needs two depths, and a dates file needs two dates that aren't rejected.
- A depth, a taxon or a date's label that's listed twice is refused. When the names of taxa or groups
  are compared, in the file or from an option, case is ignored, and any run of white space (no-break
  spaces too) counts as one space. Neither holds for labels.
- A name is shown as the file first spells it.
- The line that names the groups outside the base count keeps the file's order.
- A run whose save fails has already printed its warnings.
- A file that isn't UTF-8 counts as one that can't be read. If an option that takes one value is
  repeated, the last is used.
- A file's separator is the one with which its header begins with the required columns, whatever its
  other cells hold.
- A line break is an LF or a CR. Unicode's other separators end no row, and count as white space. A quote
  that's never closed gets the same message as one that's closed on a later line.
- A header that lacks the required columns is reported before any row of the wrong length.
- Counts have at most 2 decimal places and depths 3. No count, depth or age is beyond a billion.
- A doubtful depth between semicolons is refused even in a date that's rejected.
- Two dates at one depth are refused unless one is rejected. Equal ages at different depths are fine.
- A reversal of even one year is flagged, whatever errors the dates file gives.
- A flagged date is paired with the oldest date above it. If it's only too old, and no pair names
  it yet, it's paired with the youngest below it. Other backward pairs aren't listed.
- A date above or below all the samples gives ages, but has no marker.
- Groups in the base count are drawn first. Otherwise groups and taxa keep the file's order.
- A panel widens to fit its taxon, even past 100%. If a taxon that's never found has its own curve, as
  it does at `--min 0`, its panel is empty.
- A name that's given to both `--show` and `--hide` is refused before any file is read, so it exits
  with 2 even if it's also unknown.
- `--min` is 0 to 100, with at most four places. Exactly 2% reaches 2, and 1.996% doesn't.
- A pool that has grains is drawn even if its percentages all round to 0.
- A group with nothing to draw is left out of the diagram, and every other group keeps its color.
- If any taxon lacks its own curve, a caption counts those that have one. It includes the taxa outside
  the base count, and has the same wording for any number.
- A group of the base count that's never found still has its `Total` column and its line in the key.
- The summary's key is under its panel, and lists the bands in order. The colors repeat after eight
  groups, for bands as for silhouettes.
- "Most similar" means CONISS (Grimm 1987), on the square roots of the proportions of all the taxa in
  the base count. A merge's cost comes from percentages that are cut to 4 places.
- Unless the lab gives one, the number of pieces is the one that's furthest ahead of the broken-stick
  model (Bennett 1996). Only a part of the stick that's longer than the mean can add one.
- In naming a piece, a mean ties with the highest if it falls short by no more than a billionth of it.
- After subzone `z` come `aa`, `ab` and so on.
- Each piece has its own label, but the shading changes only from zone to zone. If there are subzones, a
  caption explains their dotted lines.
- The column of zone labels is as wide as its longest, so letters can shift the whole tree sideways.
- A zone line is halfway between two samples. The zone table gives the first and last samples instead.
- The depth axis has at least two numbers, no finer than 0.001 cm. A percent axis that reaches no
  round number is numbered at its end, and an age axis with fewer than two is numbered at both ends.
- Labels that would overlap are left out. A flagged date wins over a sound one, a sound one over a
  rejected one, and a thicker piece over a thinner. At one depth, a date in use hides a rejected one.
- Tables round percentages to 2 places, with halves going up.
- Tables put `'` before a name that a spreadsheet would run. In the percentages and curves tables, such
  a name or a negative number is quoted, and so is every later cell of its row. In the zones table, the
  whole row is quoted.
