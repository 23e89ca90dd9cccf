# pollen

Draws a pollen diagram as SVG: a silhouette of each plant's percentages down a sediment core, with
magnified outlines for rare ones, an age axis, zones of similar vegetation, and the merging tree that
the zones were cut from.

    stet build -o tmp/pollen
    tmp/pollen example/counts.csv -s Trees -s Shrubs -s Herbs \
      --dates example/dates.csv --reject HM-8 --title "Heron Mere" -o tmp/diagram.svg

Each `-s` names a group that enters the base count (the pollen sum). Other groups are drawn as
percentages of that same base, and don't affect the zones. The example is made up.

Read what's printed on standard error, which "Warnings" below explains.

`--make percentages` and `--make zones` give the numbers as CSV instead:

    $ tmp/pollen example/counts.csv -s Trees -s Shrubs -s Herbs -d example/dates.csv --reject HM-8 --make zones
    zone,top depth,bottom depth,top age,bottom age,samples,leading taxa
    "4","0","136","-70","2683","18","Poaceae–Quercus"
    3,144,312,2861,7723,22,Alnus glutinosa–Quercus
    2,320,408,7958,10539,12,Corylus avellana–Pinus
    1,416,528,10791,14400,15,Betula–Poaceae

The tables have no byte-order mark, so import them into a spreadsheet as UTF-8.

Zones are found by CONISS on square-root proportions, and a broken-stick test chooses how many unless
you give `--zones N`. That test can split mere noise into zones when fewer than about five plants
vary, so give `--zones` for such a core.

A zone is named for two taxa of the base count. The first has the highest mean of its unrounded
percentages there. A mean that falls short by no more than a billionth of the highest ties with it, and
the tied taxon that's earliest in the file wins. The second is chosen from the rest in the same way. A
taxon with no grains there is never named.

`--help` lists the options for size, scale and magnification.

## Warnings
Whatever is being made, these lines go to standard error where they apply. They come in this order,
before any reversed dates or output. They don't change the output or the exit code, and a refused run
prints none.

    pollen: outside the base count: "Spores" (2 taxa), "Aquatics" (2 taxa)
    pollen: under 100 grains in the base count: 10 cm (2), 30 cm (99.5)
    pollen: depths out of order in the header: 56, 640, 72

- **Groups left out.** Check them for a mistyped group, which would change every percentage.
- **Thin samples** are all named, from the top, with their base counts. They're still used, and a few
  grains can make a spike or a zone. A sample with less than one grain is refused.
- **Depths out of order.** If the header's depths neither all rise nor all fall, the first three
  neighbors among which the direction turns are named, in the file's order. The samples are still sorted
  and used. A typo that keeps the order goes unnoticed. Dates may come in any order, without a warning.

## Subzones
The core is cut into pieces, and each is normally a zone. With `--subzones`, neighboring pieces that
have the same name are the subzones of one zone. `--zones N` still counts the pieces:

    $ tmp/pollen example/counts.csv -s Trees -s Shrubs -s Herbs --zones 6 --subzones --make zones
    zone,top depth,bottom depth,top age,bottom age,samples,leading taxa
    5,0,136,,,18,Poaceae–Quercus
    4b,144,240,,,13,Alnus glutinosa–Quercus
    4a,248,312,,,9,Alnus glutinosa–Quercus
    3,320,368,,,7,Corylus avellana–Pinus
    2,376,408,,,5,Corylus avellana–Betula
    1,416,528,,,15,Betula–Poaceae

Numbers and letters both run from the bottom, and after `z` come `aa`, `ab` and so on. A zone of one
piece has no letter. `Pinus–Betula`, `Betula–Pinus` and `Pinus` are three different names. A name that
comes back after another starts a new zone, since a zone is always an unbroken run of depths.

On the diagram, each piece keeps its own label, where there's room. Lines are dotted between subzones,
as a caption says, and dashed between zones. The shading changes only from zone to zone. The option
moves no line, and changes no name, percentage or age, nor the tree's shape or the other two tables.

## Fitting a page
The diagram above is 2,049 pixels wide. Don't delete rows to narrow it, since that changes the
percentages and the zones. Choose what's drawn instead, which changes neither. This one is 1,071 by 745
pixels, and an A4 page on its side is 1,123 by 794:

    tmp/pollen example/counts.csv -s Trees -s Shrubs -s Herbs -d example/dates.csv --reject HM-8 \
      --summary --min 20 --show Cerealia-type --hide-group Spores --hide-group Aquatics \
      --scale 0.6 --height 400 -o tmp/page.svg

The first of these that applies decides whether a taxon gets its own curve:
1. `--show TAXON` gives it one.
2. `--hide TAXON` or `--hide-group GROUP` denies it one.
3. It gets one if it reaches `--min N` percent in some sample. N is 0 to 100, with at most four places,
   and 0 by default. Exactly 2% reaches 2, and 1.996% doesn't.

The options that take names can be repeated, and ignore case and spacing as `-s` does.

In each group of the base count, the taxa without curves are pooled into a last silhouette, such as
`Other Herbs (4 taxa)`. It's drawn whatever `--min` says, unless it has no grains. Outside the base
count nothing is pooled, and a group with nothing to draw is left out. Every group keeps its color, and
a caption says how many taxa have their own curves.

`--summary` opens the diagram with a panel from 0 to 100%. Each group of the base count is a band across
it, which shows the whole group, whatever is hidden.

`--make curves` gives the numbers behind the picture as CSV, with a column for each silhouette. With
`--summary`, a column such as `Total Trees` for each band comes first.

## The files
Both are UTF-8, with commas, semicolons, tabs or bars (`|`) between cells, and a point in decimals. A
file's separator is the one with which its header begins with the columns below, whatever its other
cells hold.

Each row is one line. A file is refused if any cell holds a line break, even a properly quoted cell in a
column that's ignored. So write a word out in place of a ditto mark (`"`), which opens a quote.

The **counts** have a row for each plant type, and a column for each depth in cm. A blank is zero,
and a broken grain may count as a fraction.

    taxon,group,0,8,16
    Pinus,Trees,71.5,40,12
    Poaceae,Herbs,,160,201

The **dates** are optional. Ages are whole years before the present, already calibrated.

    label,depth,age
    Top,0,-70
    HM-1,62,1040

A number such as `1.200` is **doubtful**, since its point may mark thousands. That's any number that,
after any sign, has one to three digits that don't start with 0, a point, and exactly three digits.
- A doubtful count is refused in any file. Write `1200` or `1.2`.
- A doubtful depth is refused in a counts or dates file that has semicolons between its cells. For
  `1.125`, write `1125` or `1.1250`.
- With commas, tabs or bars, a doubtful depth stays a decimal, so `1.000` is read as 1 cm. Save such files
  without thousands marks.

If a date is younger than one above it, both are named on standard error and in red on the diagram,
and no ages are given. Leave the bad one out with `--reject LABEL`. To see this, run the example
without its `--reject`.

| Exit code | Meaning |
|-|-|
| 0 | Done |
| 1 | A file has a mistake, or lacks a taxon, group or date that you named. Nothing is made |
| 2 | An option is wrong, a taxon is both shown and hidden, or a file can't be read or written |
| 3 | Dates run backward. The output is made without ages |

## What's proved
Each step below is proved by itself. That the command hands your options and each step's result to the
next, and that the diagram and the tables show those results, is only tested.

- **Rows.** If a file is accepted, each row is read from its own line alone, and every line with a cell
  that isn't blank gives a row. Finding the separator, splitting a line into cells and refusing a line
  break are only tested.
- **Reading.** If a file is accepted, every count, depth and age is the number in its cell, and stays
  with its own plant or label. No count in it is doubtful, and nor is a depth between semicolons.
  Telling which numbers are doubtful and accepting a sound file are only tested.
- **The base count.** The groups that you name are chosen, and no others. An unknown name is
  refused. A sample's base count is the total of the chosen groups, whatever the other groups hold.
  Each percentage is its count over that base, rounded down to four places.
- **Groups left out.** Exactly the groups outside the base count are found, each with its number of
  taxa. They're reported before any reversed dates or output, and there's no report if there are none.
- **Thin samples.** Exactly the samples whose base count is under 100 are found. They're reported after
  the groups and before any output, and there's no report if there are none.
- **Depths out of order.** The header is reported exactly when its depths, in the file's order, neither
  all rise nor all fall, and the three that are found are its first turn. That comes after the thin
  samples, and before any reversed dates or output.
- **The tree.** Each merge joins the most similar neighbors, judged by the chosen groups' plants alone.
  That's the pair with the lowest cost, by the formula in src/coniss.stet. Costs within a billionth of
  the lowest tie with it, and the shallowest such pair goes first. That the formula gives CONISS's rise
  in the sum of squares is only tested, and so is that costs which are equal on paper tie.
- **The pieces** are what's left when the tree's last merges are undone. They're unbroken runs of
  samples, there are as many as were asked for, and each sample is in exactly one.
- **The zones** hold just those pieces, unchanged and in order, and are unbroken too. Without
  `--subzones`, each has one piece. With it, two neighbors are in one zone exactly when they have the
  same name.
- **A piece's leading taxa** are the first in the file that ties for the highest mean percentage, and
  then the same among the rest. Both are in the base count and have grains in the piece. That's proved of
  means that are cut to 25 places, with two units in the last place allowed toward a tie. That this gives
  the same names as exact fractions do is only tested.
- **Numbers and letters.** Zones are numbered, and their subzones lettered, from the bottom with none
  skipped. A zone of one piece has no letter, and no two pieces get the same number and letter.
- **Which taxa get curves** follows the three rules under "Fitting a page". A name in those options is
  found to be wrong exactly when it's unknown, or both shown and hidden. That the run then stops is only
  tested.
- **The curves.** A taxon that gets a curve has exactly one, in its own group, under its own name and
  with its own percentages. A group has a pool exactly when it's in the base count and its taxa without
  curves have grains, and the pool holds just those taxa. So every grain of the base count is in exactly
  one curve. The order within a group, and a pool's heading, are only tested.
- **The widths.** Each curve has one panel. Its percentage is its taxa's total count over the base
  count, rounded down to four places, and every silhouette has the same width per percent. A curve has
  an outline exactly when it rises above 0% and stays below the `--rare` limit. The outline is
  `--magnify` times as wide as the silhouette, and neither is wider than the panel.
- **The summary.** Every grain of the base count is in exactly one chosen group. When those groups are
  stacked as bands, each band ends at the percentage of its own grains and all those to its left, and
  the last ends at exactly 100%.
- **Reversed dates.** Among the dates that you haven't rejected, every one that's younger than a date
  above it or older than one below is in a flagged pair, and every such pair really runs backward.
  Those dates then give no ages, and each pair is reported before any output is printed or saved.
- **Ages** come from the dates that you haven't rejected. If those are in order, a sample has an age
  exactly when it's within their depths. The age is within half a year of the straight line between the
  dates on either side, and never younger than a date above it or older than one below. The age axis's
  ticks are placed by other code, which is only tested.

## What's only tested
Besides what's named above:
- That the names of taxa and groups match whatever their case and spacing.
- The broken-stick choice of how many pieces, which is compared with a plain version on generated
  cores.
- That choosing what's drawn leaves the other tables, the ages, the zones, the tree and the colors alone.
  That's tried on generated cores and choices, where the silhouettes, the bands and the curves table
  are also compared with a plain version.
- That `--subzones` leaves the drawn lines where they were, and the ages, the silhouettes and the tree
  alone, which is tried on generated cores. The other two tables are tried on an example.
- The wording of every message, the order of the groups left out and of the thin samples, that messages
  reach standard error, and that a refused run prints no warning.
- The exit codes and the CSV tables, which round percentages to two places.
- All of the drawing. Tests measure the finished SVG: the widths and the depth, percent and age ticks
  on generated cores, scales, heights and dates, and the names, group bars, key, captions, zones, tree
  and date markers on examples. Room for text is estimated, and checked against one font's Latin, Greek
  and Cyrillic letters.

Indexes and arithmetic that aren't proved safe are checked at run time. A core of 10,000 samples
and 300 plant types takes about 2 seconds and 340 MB. The time to build the tree grows with the square
of the number of samples.
