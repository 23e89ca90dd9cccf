# pollen

A pollen lab counts the grains of each **taxon**, or type of plant, at many depths in a sediment core.
This program turns those counts into a pollen diagram, which it writes as SVG. The diagram has a
silhouette of each taxon's percentages down the core, with magnified outlines for the rare taxa. It also
has an age axis, zones of similar vegetation, and the merging tree that the zones were cut from.

## Drawing a diagram
The **counts file** has a row for each taxon, which names its group. It has a column for each sample,
headed by its depth in cm. A blank cell is zero, and a broken grain may count as a fraction.

    taxon,group,0,8,16
    Pinus,Trees,71.5,40,12
    Poaceae,Herbs,,160,201

The **dates file** gives the age axis, and you can do without it. Its ages are whole years before the
present, already calibrated. Any columns after `age` are ignored.

    label,depth,age
    Top,0,-70
    HM-1,62,1040

You choose groups with `-s`. A sample's **base count**, or pollen sum, is its total of grains in those
groups, and every percentage is a count over that base. The other groups are drawn too, but they don't
affect the zones.

These commands build the program, and draw the made-up core in example/ without its bad date, HM-8:

    stet build -o tmp/pollen
    tmp/pollen example/counts.csv -s Trees -s Shrubs -s Herbs \
      --dates example/dates.csv --reject HM-8 --title "Heron Mere" -o tmp/diagram.svg

The diagram is saved as tmp/diagram.svg, and would be printed if there were no `-o`. The run also prints
this warning on standard error, so that you can check which groups were left out:

    pollen: outside the base count: "Spores" (2 taxa), "Aquatics" (2 taxa)

## Other options
`--help` lists every option, including those for size, scale and magnification. The options that name a
taxon or a group can be repeated, and they ignore case and extra spaces.

### Zones and subzones
The program merges the most similar neighboring samples again and again, by the method called CONISS. It
then undoes the last merges, which cuts the core into unbroken runs of samples called **pieces**. A
broken-stick test chooses how many pieces there are, unless you give `--zones N`. That test can split
mere noise when fewer than about five taxa vary, so give `--zones` for such a core.

Each piece is named for the two taxa of the base count that have the highest mean percentages in it, and
is normally a zone by itself. With `--subzones`, neighboring pieces that have the same name become the
subzones of one zone, and `--zones N` still counts the pieces. `Pinus–Betula`, `Betula–Pinus` and `Pinus`
are three different names. A name that comes back after another starts a new zone.

Zones are numbered and subzones are lettered from the bottom, as in 1, 2a, 2b and 3. On the diagram,
lines are dashed between zones and dotted between subzones.

### Tables
`--make percentages`, `--make zones` and `--make curves` each give a CSV table in place of the diagram.
The first has a column for each taxon, the second a row for each piece, and the third a column for each
silhouette. The tables have no byte-order mark, so import them into a spreadsheet as UTF-8.

    tmp/pollen example/counts.csv -s Trees -s Shrubs -s Herbs --zones 6 --subzones --make zones

After the same warning as above, that command prints this table:

    zone,top depth,bottom depth,top age,bottom age,samples,leading taxa
    5,0,136,,,18,Poaceae–Quercus
    4b,144,240,,,13,Alnus glutinosa–Quercus
    4a,248,312,,,9,Alnus glutinosa–Quercus
    3,320,368,,,7,Corylus avellana–Pinus
    2,376,408,,,5,Corylus avellana–Betula
    1,416,528,,,15,Betula–Poaceae

### Fitting a page
The first diagram is 2,049 pixels wide. Don't delete rows to narrow it, since that changes the
percentages and the zones. Choose what's drawn instead, which changes neither. This diagram is 1,071 by
745 pixels, and an A4 page on its side is 1,123 by 794:

    tmp/pollen example/counts.csv -s Trees -s Shrubs -s Herbs -d example/dates.csv --reject HM-8 \
      --summary --min 20 --show Cerealia-type --hide-group Spores --hide-group Aquatics \
      --scale 0.6 --height 400 -o tmp/page.svg

The first of these rules that applies decides whether a taxon gets its own silhouette, or curve:
1. `--show TAXON` gives it one.
2. `--hide TAXON` or `--hide-group GROUP` denies it one.
3. It gets one if it reaches `--min N` percent in some sample. N is 0 unless you give it.

In each group of the base count, the taxa without curves share a last silhouette called a pool, such as
`Other Herbs (4 taxa)`. A pool is drawn whatever `--min` says, unless it has no grains. Nothing is pooled
outside the base count.

`--summary` opens the diagram with a panel from 0 to 100%. Each group of the base count is a band across
it, which shows the whole group, whatever is hidden. In the curves table, a column such as `Total Trees`
for each band then comes before the silhouettes.

## Warnings
Whatever is being made, these lines go to standard error where they apply. They come in this order,
before anything else, and they change neither the output nor the exit code. A refused run prints none.

    pollen: outside the base count: "Spores" (2 taxa), "Aquatics" (2 taxa)
    pollen: under 100 grains in the base count: 10 cm (2), 30 cm (99.5)
    pollen: depths out of order in the header: 56, 640, 72

- The first names the groups that were left out. Check it for a mistyped group, which would change every
  percentage.
- The second names each thin sample, from the top, with its base count. Those samples are still used,
  and a few grains can make a spike or a zone.
- The third appears if the header's depths neither all rise nor all fall. It names the first three
  neighbors among which the direction turns. The samples are still sorted and used. A typo that keeps the
  order goes unnoticed. Dates may come in any order, without a warning.

If a date is younger than one above it, both are named next on standard error, and in red on the diagram.
No ages are then given, and the exit code is 3. Leave the bad date out with `--reject LABEL`. To see
this, run the first example without its `--reject`.

## Limits
Both files have to be UTF-8, with commas, semicolons, tabs or bars (`|`) between their cells, and a point
in their decimals. Every sample needs a base count of at least one grain.

Each row has to be one line. A file is refused if any cell holds a line break, even a properly quoted
cell in a column that's ignored. So write a word out in place of a ditto mark (`"`), which opens a quote.

A number such as `1.200` is **doubtful**, since its point may mark thousands. That's any number that,
after any sign, has one to three digits that don't start with 0, a point, and exactly three digits.
- A doubtful count is refused in any file. Write `1200` or `1.2`.
- A doubtful depth is refused in a counts or dates file that has semicolons between its cells. For
  `1.125`, write `1125` or `1.1250`.
- With commas, tabs or bars, a doubtful depth stays a decimal, so `1.000` is read as 1 cm. Save such files
  without thousands marks.

A core of 10,000 samples and 300 taxa takes about 2 seconds and 340 MB. The time to build the tree grows
with the square of the number of samples.

## Exit codes
| Code | Meaning |
|-|-|
| 0 | The output was made. |
| 1 | A file has a mistake, or lacks a taxon, group or date that you named. Nothing is made. |
| 2 | An option is wrong, a taxon is both shown and hidden, or a file can't be read or written. |
| 3 | The dates run backward, so the output was made without ages. |

## What's proved
`stet prove` proves each of these steps by itself, for every input.

- **Reading.** If a file is accepted, each line with a cell that isn't blank gives a row, which is read
  from that line alone. Every count, depth and age is the number in its cell, and stays with its own
  taxon or label. No count is doubtful, and nor is a depth between semicolons.
- **Percentages.** Just the groups that you name are chosen, and an unknown name is refused. A base
  count is the total of the chosen groups, and each percentage is its count over that, rounded down to
  four places.
- **Warnings.** Each of the three is given exactly when it applies, in the order above, and before any
  reversed dates or output. Exactly the right groups, samples and depths are found for them.
- **The tree.** Each merge joins the neighbors with the lowest cost, by the formula in src/coniss.stet,
  which looks only at the chosen groups. Costs within a billionth of the lowest tie with it, and the
  shallowest such pair goes first.
- **Zones.** The pieces are what's left when the last merges are undone. They're unbroken, there are as
  many as were asked for, and each sample is in exactly one. The zones hold just those pieces, in order.
  Two neighbors share a zone exactly when `--subzones` is given and they have the same name.
- **Names.** A piece's leading taxa are the first in the file that ties for the highest mean percentage,
  and then the same among the rest. Both are in the base count, and have grains in the piece. The means
  are cut to 25 places, with two units in the last place allowed toward a tie.
- **Numbers and letters.** Both run from the bottom with none skipped. A zone of one piece has no
  letter, and no two pieces get the same number and letter.
- **Curves.** The three rules under "Fitting a page" decide which taxa get curves, and a name in those
  options is found to be wrong exactly when it's unknown, or both shown and hidden. A taxon that gets a
  curve has just one, in its own group and under its own name. The pools hold the rest, as described
  there, so every grain of the base count is in exactly one silhouette.
- **Widths.** A silhouette shows its taxa's total count over the base count, rounded down to four
  places, and all have the same width per percent. One has an outline exactly when it rises above 0% and
  stays below `--rare`. The outline is `--magnify` times as wide, and both fit their panel.
- **The summary.** Every grain of the base count is in exactly one chosen group. When those groups are
  stacked as bands, each ends at the percentage of its own grains and all those to its left, and the
  last ends at exactly 100%.
- **Reversed dates.** Among the dates that you haven't rejected, every one that's younger than a date
  above it or older than one below is in a flagged pair, and every such pair really runs backward. Those
  dates then give no ages, and each pair is reported before any output.
- **Ages.** If the dates that you haven't rejected are in order, a sample has an age exactly when it's
  within their depths. That age is within half a year of the straight line between the dates on either
  side, and is never younger than a date above it or older than one below.

## What's only tested
`stet test --scripts` checks the rest, on examples and on generated inputs. Indexes and arithmetic that
aren't proved safe are checked as the program runs.

- **The whole command.** Tests check that your options and each step's result reach the next step, and
  that the diagram and the tables show those results. They check the exit codes, and the tables'
  rounding and quoting.
- **Reading.** Tests cover finding the separator, splitting a line into cells, refusing a line break,
  telling which numbers are doubtful, matching names in any case and spacing, and accepting a sound
  file.
- **Messages.** Tests check their wording, the order of the groups and thin samples in them, and that
  they reach standard error. They check that a wrong name stops the run, and that a refused run gives no
  warning.
- **Zones.** The costs are compared with CONISS's rise in the sum of squares, tied costs and pieces'
  names with exact arithmetic, and the broken-stick test with a plain version.
- **Options.** Tests check that choosing what's drawn leaves the percentages and zones tables, the ages,
  the zones, the tree and the colors alone. They check that `--subzones` leaves the lines' places, the
  ages, the silhouettes, the tree and the percentages and curves tables alone.
- **Drawing.** Tests measure the finished SVG, from its widths and axes to its curves' order, its
  headings and its captions. The age axis's ticks are placed by other code than the proved ages. Room
  for text is estimated, and is checked against one font's Latin, Greek and Cyrillic letters.
