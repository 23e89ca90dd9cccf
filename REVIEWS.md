# Reviews

## 2027-01-08, at c78348f
Two bugs, both small and rare. Neither changes a percentage, an age or where a line is drawn.

### What I tried
- 1,000 random cores with dates, `--subzones`, `--min` and `--summary`, against a model of my own.
  Percentages, ages, pieces and letters agreed, as did the SVG's widths, lines, labels and age ticks.
  One name in 10,078 differed, which led to bug 1. I looked at three pictures.
- Odd numbers, separators, quotes, encodings and line ends; markup and control characters in names; a
  file doubled or cut short; a table piped back in; and `--out` through links to an input.
- Dates that are equal, far apart, or reversed below the core, and the extreme counts, depths and scale.
- 10,000 samples by 300 taxa, in 10,000 pieces at the greatest height: 2 seconds. Nothing panicked.

### Bugs
**1. Rounding can decide a piece's name, and so which pieces are subzones.**
Run with `-s Trees -z 1 --make zones`:

    taxon,group,0,10,20
    Alnus,Trees,201,199,203
    Pinus,Trees,50,50,50
    Betula,Trees,49,52,49

NOTES.md names a piece for its two most abundant taxa. Pinus and Betula have 150 grains each, and Pinus
has the higher mean percentage (16.611418 to 16.611415), so the name should be `Alnus–Pinus`. The
program gives `Alnus–Betula`.

A lab that counts to a fixed sum can meet this as an exact tie. Run with
`-s Trees -z 2 --subzones --make zones`:

    taxon,group,0,10,20,30
    Pinus,Trees,120,120,121,119
    Betula,Trees,120,120,120,120
    Alnus,Trees,60,60,0,0
    Ulmus,Trees,0,0,59,61

Every base count is 300, and in each piece Pinus and Betula both average exactly 40%. So the pieces
should share a name, and be 1b and 1a. The program gives `2, Pinus–Betula` and `1, Betula–Pinus`. It
does give 1b and 1a if the first two taxa's rows are swapped, or if Pinus ends `123,117` and Ulmus
`57,63`, which leaves every total the same. No document says which of two tied taxa comes first.

**2. A sound dates file is refused if an ignored column is full of commas.**
Give this to `--dates`, with any counts:

    label;depth;age;lab, material, method, error, year
    A;0;100;Poz, wood, AMS, 30, 2019
    B;10;900;Poz, seed, AMS, 40, 2020

It should give ages of 100 and 900, since README.md allows semicolons and NOTES.md says that columns
after `age` are ignored. The program exits with 1 and `expected the columns label, depth and age`,
which the file has. Tabs do the same. With `, year` taken out of the heading, it's accepted.

### For the owner to decide
I saw each of these. None is a clear breach of a rule, and README.md or NOTES.md names the first five.
1. **Should `1.000` as a depth be flagged between tabs and commas too?** Tabbed depths of `980`, `990`,
   `1.000` and `1.010` put the two deepest samples at the top of the core, with no warning and exit 0.
2. **Should the automatic number of zones be more cautious?** Of 50 cores of pure noise (60 samples of
   300 grains), it split 49 with two plants, 27 with three, 1 with five and none with eight.
3. **Should a name that comes back be the same zone?** This is the open question in NOTES.md. The
   example at `-z 8 --subzones` has `Betula–Poaceae` as zones 1 and 3. That follows SPEC.md, and I'd keep it.
4. **Should a label that's left out be mentioned?** The example at `-z 14 --subzones --height 400` shows
   4b but no 4a, and says nothing. The ticket has each piece keep its own label.
5. **Are eight colors enough?** With nine groups in the base count, the first and last have the same
   color in the summary and its key. If the groups between are absent, the two look like one band.
6. **Should the age axis be numbered all the way down?** Date the example 50 at 0 cm, 4800 at 500 cm and
   42000 at 528 cm, as for a core with a hiatus near its base. The axis reads only 5000, 20000 and 35000,
   all below 500 cm. They're in the right places, but 95% of the axis has no tick.
7. **Should a line break in a group's name be refused?** With hand-typed ditto marks, the rows
   `Betula,",30,40` and `Alnus,",50,60` are valid CSV for one row. Alnus vanishes, Betula gets its counts,
   and the exit code is 0. The only warning is an odd group named as outside the base count.
8. **Should a file with no final line end get a warning?** One that's cut short just after its last
   comma is accepted, and the lost count is read as zero.

## 2027-01-08, at db0feba
A second look at the same code, where the review above didn't look. I found no new bug. Its two bugs
are still open.

### What I tried
- 1,500 random cores against a model of my own, with `--show`, `--hide`, `--hide-group`, `--rare`,
  `--magnify` and reversed or rejected dates. The curves table, the outlines, the tree's branches and
  axis, the automatic number of zones, the flagged dates and their markers all agreed.
- 400 of those diagrams, measured in Chromium, with long, capital, Cyrillic and Chinese names. No text
  overlapped other text, and nothing was cut off.
- 120 kills during a save, three runs saving to one file, and a save that hit a size limit. The file
  was always whole, old or new. A kill, even by Ctrl-C, leaves a hidden `.saving~` file beside it.
- Input from pipes, closed and full output streams, and malformed options.
- 40,000 samples, 52,800 dates, 20,000 groups outside the base count, and 20,000 reversed dates with a
  slow reader. No warning was lost or came after the output, and no run took much over 2 seconds.
- 3,000 dates files with other separators, quotes and line breaks in their notes. All were accepted.

Whoever fixes bug 2 above should try a counts file with a tab after every comma too, such as
`taxon,⇥group,⇥0,⇥10` and `Pinus,⇥Trees,⇥1,⇥2` (⇥ is a tab). It's refused with `expected the columns
taxon and group`. It's accepted with spaces for the tabs, or with tabs before the numbers alone.

### For the owner to decide
I saw each of these, and the likeliest to hurt are first. "The example" is run with
`-s Trees -s Shrubs -s Herbs`. The first five exit with 0, and give no warning of the trouble.
1. **Should a sample with very few grains be flagged?** NOTES.md refuses only one with less than one
   grain. In the example, leave just one Pinus and one Tilia at 200 cm, as for a barren layer. Both spike
   to 50%, that sample becomes a zone named `Pinus–Tilia`, and four zones become six. Neither the diagram
   nor the zones table shows a base count.
2. **Should ditto marks be able to swallow a date?** This is like question 7 above, but leaves no sign,
   and refusing line breaks in names wouldn't catch it. Give these dates to the example:

       label,depth,age,material
       A,0,100,wood
       B,200,6000,"
       C,300,5000,"
       D,528,14000,seed

   That's valid CSV in which C is a part of B's ignored note. So C vanishes, its reversal isn't flagged,
   and an age axis is drawn that puts 304 cm at 8537. With `wood` for both marks, the run exits with 3.
3. **Should a date that gives ages always be shown?** NOTES.md gives no marker to one beyond the
   samples. Mistype HM-7's depth as `5280` for `528` in the example, with `--reject HM-8`. The bottom age
   falls from 14400 to 12085, and HM-7 is named nowhere in the diagram or on standard error.
4. **Should a depth that's out of order be mentioned?** NOTES.md allows any order. Mistype `64` as `640`
   in the example's header. That young sample moves to the bottom of the core and joins zone 1, which
   then runs from 416 to 640 cm. Every other depth in the header is in order.
5. **Should a gap in the core be drawn as a gap?** Take the samples from 144 to 408 cm out of the
   example. Every silhouette runs solid across the 280 cm with no samples, so Betula seems to change
   steadily there. Only the tips of the tree show where the samples are.
6. **Should these harmless files be accepted?** Each is refused with exit code 1 and the right line:
   - Counts with empty columns after the last depth, as a spreadsheet may save them. The message is
     `"" isn't a depth`.
   - Dates in which a row leaves off an ignored column, such as `Top,0,-70` under `label,depth,age,note`.
   - A whole age that's written `9000.0`, though `1.50` passes for a `--scale` of one decimal place.
   - A tabbed file with quotes inside a name, such as `Pinus "haploxylon"`.
