# Reviews

## 2027-01-08, at c78348f
Two bugs, both small and rare. Neither changes a percentage, an age or where a line is drawn.

### What I tried
- 1,000 random cores with dates, `--subzones`, `--min` and `--summary`, against a model of my own.
  Percentages, ages, pieces and letters agreed, as did the SVG's widths, lines, labels and age ticks.
  One name in 10,078 differed, which led to bug 1. I looked at three pictures.
- Odd numbers, separators, quotes, encodings and line ends; markup and control characters in names; a
  file doubled or cut short; a table piped back in; and `--out` through links to an input.
- Dates that are equal, far apart, or reversed below the core, and the extreme counts, depths and scale.
- 10,000 samples by 300 taxa, in 10,000 pieces at the greatest height: 2 seconds. Nothing panicked.

### Bugs
**1. Rounding can decide a piece's name, and so which pieces are subzones.**
Run with `-s Trees -z 1 --make zones`:

    taxon,group,0,10,20
    Alnus,Trees,201,199,203
    Pinus,Trees,50,50,50
    Betula,Trees,49,52,49

NOTES.md names a piece for its two most abundant taxa. Pinus and Betula have 150 grains each, and Pinus
has the higher mean percentage (16.611418 to 16.611415), so the name should be `Alnus–Pinus`. The
program gives `Alnus–Betula`.

A lab that counts to a fixed sum can meet this as an exact tie. Run with
`-s Trees -z 2 --subzones --make zones`:

    taxon,group,0,10,20,30
    Pinus,Trees,120,120,121,119
    Betula,Trees,120,120,120,120
    Alnus,Trees,60,60,0,0
    Ulmus,Trees,0,0,59,61

Every base count is 300, and in each piece Pinus and Betula both average exactly 40%. So the pieces
should share a name, and be 1b and 1a. The program gives `2, Pinus–Betula` and `1, Betula–Pinus`. It
does give 1b and 1a if the first two taxa's rows are swapped, or if Pinus ends `123,117` and Ulmus
`57,63`, which leaves every total the same. No document says which of two tied taxa comes first.

**2. A sound dates file is refused if an ignored column is full of commas.**
Give this to `--dates`, with any counts:

    label;depth;age;lab, material, method, error, year
    A;0;100;Poz, wood, AMS, 30, 2019
    B;10;900;Poz, seed, AMS, 40, 2020

It should give ages of 100 and 900, since README.md allows semicolons and NOTES.md says that columns
after `age` are ignored. The program exits with 1 and `expected the columns label, depth and age`,
which the file has. Tabs do the same. With `, year` taken out of the heading, it's accepted.

### For the owner to decide
I saw each of these. None is a clear breach of a rule, and README.md or NOTES.md names the first five.
1. **Should `1.000` as a depth be flagged between tabs and commas too?** Tabbed depths of `980`, `990`,
   `1.000` and `1.010` put the two deepest samples at the top of the core, with no warning and exit 0.
2. **Should the automatic number of zones be more cautious?** Of 50 cores of pure noise (60 samples of
   300 grains), it split 49 with two plants, 27 with three, 1 with five and none with eight.
3. **Should a name that comes back be the same zone?** This is the open question in NOTES.md. The
   example at `-z 8 --subzones` has `Betula–Poaceae` as zones 1 and 3. That follows SPEC.md, and I'd keep it.
4. **Should a label that's left out be mentioned?** The example at `-z 14 --subzones --height 400` shows
   4b but no 4a, and says nothing. The ticket has each piece keep its own label.
5. **Are eight colors enough?** With nine groups in the base count, the first and last have the same
   color in the summary and its key. If the groups between are absent, the two look like one band.
6. **Should the age axis be numbered all the way down?** Date the example 50 at 0 cm, 4800 at 500 cm and
   42000 at 528 cm, as for a core with a hiatus near its base. The axis reads only 5000, 20000 and 35000,
   all below 500 cm. They're in the right places, but 95% of the axis has no tick.
7. **Should a line break in a group's name be refused?** With hand-typed ditto marks, the rows
   `Betula,",30,40` and `Alnus,",50,60` are valid CSV for one row. Alnus vanishes, Betula gets its counts,
   and the exit code is 0. The only warning is an odd group named as outside the base count.
8. **Should a file with no final line end get a warning?** One that's cut short just after its last
   comma is accepted, and the lost count is read as zero.
