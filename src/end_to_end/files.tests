// Which files are accepted, and how the others are refused.
import server/scenarios
import ./command { Ended, refusal, run, thin_note }
import ./cores { pine_and_birch, pond, pond_dates }

with scenarios

const doubt = "is doubtful, since the point may mark thousands"
const open_quote = "a quote isn't closed on its line, and a cell can't hold a line break"

test "a mistake in a file is reported, and nothing is saved" {
  bad = "taxon,group,1,2\nPinus,,1,1"
  expect run(bad, "-s Trees -o out") == refusal(1, "c.csv:2: Pinus has no group")
  expect run(pond, "-s Tres -o out")
    == refusal(1, "c.csv: there's no group \"Tres\", only Trees, Aquatics, Herbs")
  expect run(pond, "-s Trees -s Herbs -o out", dates: bad)
    == refusal(1, "d.csv:1: expected the columns label, depth and age")
}

test "a title above the header is refused as a wrong header" {
  text = "Heron Mere, core 2\n{pine_and_birch([90, 80, 20, 10])}\n"
  expect run(text, "-s Trees --make percentages")
    == refusal(1, "c.csv:1: expected the columns taxon and group, and then one for each depth")
}

test "a base count of under one grain is refused, whatever the other groups hold" {
  text = "taxon,group,0,10,20\nPinus,Trees,1,0.99,200\nTypha,Aquatics,5,300,5\n"
  expect run(text, "-s Trees --make percentages")
    == refusal(1, "c.csv: the chosen groups have less than one grain at 10 cm")
}

test "a byte-order mark, blank rows, quotes and padding are all accepted" {
  text = "\u{feff}|||\r\n\"Taxon\"|\"GROUP\"|0|2.50\r\n\r\n Tilia |Trees|1|1\r\n\"\"|||\r\n"
    + "\"Pinus, cf. mugo\"|Trees|799|799.01\r\n"
  expected = """
    depth,age,base count,Tilia,"Pinus, cf. mugo"
    0,,800,0.13,99.88
    2.5,,800.01,0.12,99.88

    """
  expect run(text, "-s trees --make percentages") == Ended { stdout: expected }
}

test "commas in an ignored column, or a tab after every comma, don't hide the separator" {
  text = "taxon,group,0,10\nPinus,Trees,90,10\nBetula,Trees,10,90\n".replace(",", each(",", ",\t"))
  dates = """
    label;depth;age;lab, material, method, error, year
    A;0;100;Poz, wood, AMS, 30, 2019
    B;10;900;Poz, seed, AMS, 40, 2020

    """.replace(";", each(";", "\t", "|"))
  expected = "depth,age,base count,Pinus,Betula\n0,100,100,90,10\n10,900,100,10,90\n"
  expect run(text, "-s Trees --make percentages", dates) == Ended { stdout: expected }
}

test "ditto marks don't swallow a date" {
  text = "taxon,group,0,304\nPinus,Trees,90,10\nBetula,Trees,10,90\n"
  dates = "label,depth,age,material\nA,0,100,wood\nB,200,6000,\"\nC,300,5000,\"\nD,528,14000,seed\n"
  expect run(text, "-s Trees --make percentages", dates) == refusal(1, "d.csv:3: {open_quote}")
}

test "ditto marks don't give one taxon another's counts" {
  text = "taxon,group,0,10\nPinus,Trees,10,20\nBetula,\",30,40\nAlnus,\",50,60\n"
  expect run(text, "-s Trees --make percentages") == refusal(1, "c.csv:3: {open_quote}")
}

test "a doubled or no-break space doesn't take a row out of its group" {
  meadow = """
    taxon,group,0,8
    Pinus,Trees,50,20
    Poaceae,Upland herbs,25,100
    Rumex,Upland  herbs,15,50
    Artemisia,Upland\u{a0}herbs,10,30
    """
  expected = """
    depth,age,base count,Pinus,Poaceae,Rumex,Artemisia
    0,,100,50,25,15,10
    8,,200,10,50,25,15

    """
  group = each("Upland herbs", "upland   herbs")
  expect run(meadow, "-s Trees -s '{group}' --make percentages") == Ended { stdout: expected }
}

test "two taxa that differ only in their spaces are listed twice" {
  text = "taxon,group,0,8\nPinus sylvestris,Trees,50,20\nPinus  sylvestris,Trees,50,80\n"
  expect run(text, "-s Trees --make percentages")
    == refusal(1, "c.csv:3: Pinus  sylvestris is listed twice")
}

test "a count whose point may mark thousands is refused in any file" {
  text = "taxon_group_0_8\nPinus_Trees_1.200_900\nBetula_Trees_300_100\n"
  separator = each(",", ";", "\t", "|")
  advice = "write 1200 if it does, and otherwise at most 2 places, as in 1.20"
  expect run(text.replace("_", separator), "-s Trees --make percentages")
    == refusal(1, "c.csv:2: \"1.200\" {doubt}: {advice}")
}

test "a depth whose point may mark thousands is refused between semicolons" {
  text = "taxon;group;980;990;1.000;1.010\nPinus;Trees;90;80;20;10\nBetula;Trees;10;20;80;90\n"
  expect run(text, "-s Trees --make percentages -o out")
    == refusal(1, "c.csv:1: \"1.000\" {doubt}: write 1000 if it does, and otherwise 1.0000")
}

test "a date's doubtful depth is refused too, even if the date is rejected" {
  options = each("", "--reject Base")
  text = "taxon,group,0,1000\nPinus,Trees,90,10\nBetula,Trees,10,90\n"
  dates = "label;depth;age\nTop;0;0\nBase;1.050;10500\n"
  expect run(text, "-s Trees --make percentages {options}", dates)
    == refusal(1, "d.csv:3: \"1.050\" {doubt}: write 1050 if it does, and otherwise 1.0500")
}

test "other points are decimal points, and an ignored column isn't judged" {
  expected = """
    depth,age,base count,Pinus,Betula
    0.125,100,2,25,75
    1.125,200,4,30,70
    2.125,300,1500,80,20

    """
  text = "taxon,group,0.125,1.125,2.125\nPinus,Trees,0.500,1.20,1200\nBetula,Trees,1.5,2.8,300\n"
  dates = "label;depth;age;error\nA;0.125;100;20\nB;2.1250;300;30\nC;1000.125;40000;1.200\n"
  expect run(text, "-s Trees --make percentages", dates)
    == Ended { stdout: expected, stderr: thin_note("0.125 cm (2), 1.125 cm (4)") }
}

test "a damaged file is drawn or refused, and never causes a crash" (position: u8, new_byte: u8?) {
  var files = [copy pond.bytes, copy pond_dates.bytes]
  edit damaged = files[each(0, 1)]
  at = Int(position) % damaged.size
  if new_byte is some(byte) { damaged[at] = byte } else { damaged.truncate(at) }

  ended = run(files[0], "-s Trees -s Herbs", dates: files[1])
  expect ended.exit_code <= 3
  expect ended.stdout.ends_with("</svg>\n") == (ended.exit_code is 0 | 3)

  // Only a run that makes its output may give these notes, and a clean run says nothing else.
  lines = ended.stderr.lines()
  var notes = 0
  for subject in [
    "outside the base count",
    "under 100 grains in the base count",
    "depths out of order in the header",
  ] {
    times = lines.count(line => line.starts_with("pollen: {subject}: "))
    expect times <= if ended.exit_code is 0 | 3 { 1 } else { 0 }
    notes += times
  }

  expect (lines.size == notes) == (ended.exit_code == 0)
}
