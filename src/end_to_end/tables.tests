// How the tables write their numbers and names.
import server/scenarios
import ./command { Ended, run }
import ./cores { pine_and_birch }

with scenarios

test "a table rounds a half upward" {
  text = "taxon,group,1,2\nTilia,Trees,1,1\nPinus,Trees,799,799.01"
  expect run(text, "-s Trees --make percentages").stdout.lines()[1..]
    == ["1,,800,0.13,99.88", "2,,800.01,0.12,99.88"]
}

test "a negative age is quoted with the rest of its row, or in the zones table with all of it" {
  text = pine_and_birch([90, 80, 20, 10])
  dates = "label,depth,age\nC,25,1002\nA,0,-50\nB,10,5000\n"
  expected = """
    depth,age,base count,Pinus,Betula
    0,"-50","100","90","10"
    10,371,100,80,20
    20,792,100,20,80
    30,,100,10,90

    """
  make = each("percentages", "curves")
  expect run(text, "-s Trees --reject B --make {make}", dates) == Ended { stdout: expected }
  expect run(text, "-s Trees --reject B -z 2 --make zones", dates).stdout.lines()[1]
    == `"2","0","10","-50","371","2","Pinus–Betula"`
}

test "a name that a spreadsheet would run is marked and quoted, but the cells before it aren't" {
  text = "taxon,group,0,10\n+Lycopodium,Marker,250,50\nPinus,Trees,100,200\n"
  expected = """
    depth,age,base count,Pinus,"'+Lycopodium"
    0,,100,100,250
    10,,200,100,25

    """
  expect run(text, "-s Trees --make curves")
    == Ended { stdout: expected, stderr: "pollen: outside the base count: \"Marker\" (1 taxon)\n" }
}
