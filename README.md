# pollen

Draws a pollen diagram as SVG: a silhouette of each plant's percentages down a sediment core, with
magnified outlines for rare ones, an age axis, zones of similar vegetation, and the merging tree that
the zones were cut from.

    stet build -o tmp/pollen
    tmp/pollen example/counts.csv -s Trees -s Shrubs -s Herbs \
      --dates example/dates.csv --reject HM-8 --title "Heron Mere" -o tmp/diagram.svg

Each `-s` names a group that enters the base count (the pollen sum). Other groups are drawn as
percentages of that same base, and don't affect the zones. The example is made up.

If any groups are left out, one line on standard error names them first. It doesn't change the output
or the exit code. Check it for a mistyped group, which would change every percentage.

    pollen: outside the base count: "Spores" (2 taxa), "Aquatics" (2 taxa)

`--make percentages` and `--make zones` give the numbers as CSV instead:

    $ tmp/pollen example/counts.csv -s Trees -s Shrubs -s Herbs -d example/dates.csv --reject HM-8 --make zones
    zone,top depth,bottom depth,top age,bottom age,samples,leading taxa
    "4","0","136","-70","2683","18","Poaceae–Quercus"
    3,144,312,2861,7723,22,Alnus glutinosa–Quercus
    2,320,408,7958,10539,12,Corylus avellana–Pinus
    1,416,528,10791,14400,15,Betula–Poaceae

The tables have no byte-order mark, so import them into a spreadsheet as UTF-8.

Zones are found by CONISS on square-root proportions, and a broken-stick test chooses how many unless
you give `--zones N`. That test can split mere noise into zones when fewer than about five plants
vary, so give `--zones` for such a core.

`--help` lists the options for size, scale and magnification.

## The files
Both are UTF-8, with commas, semicolons or tabs between cells, and a point in decimals.

The **counts** have a row for each plant type, and a column for each depth in cm. A blank is zero,
and a broken grain may count as a fraction.

    taxon,group,0,8,16
    Pinus,Trees,71.5,40,12
    Poaceae,Herbs,,160,201

The **dates** are optional. Ages are whole years before the present, already calibrated.

    label,depth,age
    Top,0,-70
    HM-1,62,1040

A number such as `1.200` is **doubtful**, since its point may mark thousands. That's any number that,
after any sign, has one to three digits that don't start with 0, a point, and exactly three digits.
- A doubtful count is refused in any file. Write `1200` or `1.2`.
- A doubtful depth is refused in a counts or dates file that has semicolons between its cells. For
  `1.125`, write `1125` or `1.1250`.
- With commas or tabs, a doubtful depth stays a decimal, so `1.000` is read as 1 cm with no warning.
  Save such files without thousands marks.

If a date is younger than one above it, both are named on standard error and in red on the diagram,
and no ages are given. Leave the bad one out with `--reject LABEL`. To see this, run the example
without its `--reject`.

| Exit code | Meaning |
|-|-|
| 0 | Done |
| 1 | A file has a mistake, or lacks a group or date that you named. Nothing is made |
| 2 | An option is wrong, or a file can't be read or written |
| 3 | Dates run backward. The output is made without ages |

## What's proved
- **Reading.** If a file is accepted, every count, depth and age is the number in its cell, and stays
  with its own plant or label. No count in it is doubtful, and nor is a depth between semicolons.
  Telling which numbers are doubtful, finding a file's separator, splitting it into cells and
  accepting a sound file are only tested.
- **The base count.** The groups that you name are chosen, and no others. An unknown name is
  refused. A sample's base count is the total of the chosen groups, whatever the other groups hold.
  Each percentage is its count over that base, rounded down to four places. That names match
  whatever their case and spacing is only tested.
- **Groups left out.** Exactly the groups outside the base count are found, each with its number of
  taxa. They're reported before any reversed dates or output, and there's no report if there are none.
  The line's wording and order, and that it reaches standard error, are only tested.
- **The tree.** Each merge joins the shallowest pair of neighbors whose cost is within a billionth of
  the lowest, judged by the chosen groups' plants alone. The cost is the formula in src/coniss.stet,
  with its floating-point rounding. That this is the rise in the sum of squares is only tested, and so
  is that costs which are equal on paper tie.
- **The zones** are the clusters that are left when the tree's last merges are undone. They're
  unbroken runs of samples, there are as many as were asked for, and each sample is in exactly one.
- **The panels.** Each plant has exactly one, in its own group. The width worked out for every
  silhouette is its percentage times the one scale. A plant has an outline exactly when it rises
  above 0% and stays below the `--rare` limit. That's its silhouette times the magnification, and
  neither is wider than its panel. The proof stops at those widths, before they're drawn.
- **Reversed dates.** Among the dates that you haven't rejected, every one that's younger than a date
  above it or older than one below is in a flagged pair, and every such pair really runs backward.
  Then there's no age model to take ages from, and each pair is reported before any output is printed
  or saved. The report's wording, and that it reaches standard error, are only tested.
- **Ages.** A sample has an age exactly when it's within the dated depths. That's within half a year
  of the straight line between the dates on either side, and never younger than a date above it or
  older than one below. The age axis's ticks are placed by other code, which is only tested.

## What's only tested
Besides what's named above:
- That the command hands your options, and each step's result, to the next step.
- The broken-stick choice of how many zones, which is compared with a plain version on generated
  cores, and the zones' names.
- The messages for mistakes, the exit codes and the CSV tables.
- All of the drawing. Tests measure the finished SVG: the widths and the depth, percent and age ticks
  on generated cores, scales, heights and dates, and the names, group bars, zones, tree and date
  markers on examples. Room for text is estimated, and checked against one font's Latin, Greek and
  Cyrillic letters.

Indexes and arithmetic that aren't proved safe are checked at run time. A core of 10,000 samples
and 300 plant types takes about 2 seconds and 320 MB. The time to build the tree grows with the square
of the number of samples.
