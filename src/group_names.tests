import ./percentages { Percentages }

test "groups are chosen in any case and order, and count once" {
  core =
    counts.parse("taxon,group,10,20\nPinus,Trees,30,1\nTypha,Aquatics,100,0\nPoaceae,Herbs,10,2")
  expect choose_groups(core, ["herbs", "TREES", "Trees"]) == ["Trees", "Herbs"]
  expect choose_groups(core, ["Trees", "Herb"]) fails Mistake {
    message: "there's no group \"Herb\", only Trees, Aquatics, Herbs",
    ..,
  }
}

test "a group is chosen however its rows spell it, and never by part of its name" {
  core = counts.parse("taxon,group,1,2\na,Bäume,1,1\nb,Bäume 2,10,10\nc,BÄUME,2,3\nd,Baume,20,20")
  percentages = Percentages(core, choose_groups(core, ["bäume"]))
  expect percentages.taxa_in_base() == [0, 2]
  expect percentages.spectra.map(spectrum => spectrum.base) == [3, 4]
}

// All of Unicode's white space but LF and CR, which no cell may hold.
const spaces: List<Char> = (
  " \t\u{b}\u{c}\u{85}\u{a0}\u{1680}\u{2028}\u{2029}\u{202f}\u{205f}\u{3000}"
    + "\u{2000}\u{2001}\u{2002}\u{2003}\u{2004}\u{2005}\u{2006}\u{2007}\u{2008}\u{2009}\u{200a}"
).char_list()

type Gap = List<u8> where it.size >= 1

// These names differ only in where their words break, which is marked by _.
table Name    | pattern: Str {
  one_word    | "drylandherbs"
  early_break | "dry_landherbs"
  late_break  | "dryland_herbs"
  three_words | "dry_land_herbs"
}

data Spelling { name: Name, gap: Gap, is_upper: Bool }

fn Spelling.typed(self) -> Text {
  gap = @gap.map(choice => "{spaces[Int(choice) % spaces.size]}").join("")
  text = @name.pattern.replace("_", gap)
  if @is_upper { text.upper_ascii() } else { text }
}

test "groups are the same exactly when their words are, and keep their first spelling" (
  first: Spelling,
  second: Spelling,
  option_gap: Gap,
) {
  core = counts.parse("taxon,group,1,2\na,\"{first.typed()}\",1,1\nb,\"{second.typed()}\",2,2")
  chosen = choose_groups(core, [Spelling { ..first, gap: option_gap }.typed()])
  expect chosen == [first.typed()]
  expect Percentages(core, chosen).spectra[0].base == if first.name == second.name { 3 } else { 1 }
}

test "taxa are the same exactly when their words are" (first: Spelling, second: Spelling) {
  text = "taxon,group,1,2\n\"{first.typed()}\",In,1,1\n\"{second.typed()}\",In,2,2"
  if first.name == second.name {
    expect counts.parse(text) fails Mistake { message, .. } and message.ends_with("listed twice")
  } else {
    expect counts.parse(text).taxa.map(taxon => taxon.name) == [first.typed(), second.typed()]
  }
}
