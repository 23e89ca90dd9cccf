import ./counts

// A core in which each sample has this much pine, and grass makes up the rest of 255 grains.
fn pine_core(pine: [u8]) -> Percentages {
  depths = List.filled_by(pine.size, i => "{i}").join(",")
  pines = pine.map(count => "{count}").join(",")
  grasses = pine.map(count => "{255 - count}").join(",")
  Percentages(counts.parse("taxon,group,{depths}\nPine,In,{pines}\nGrass,In,{grasses}"), ["In"])
}

test "vegetation that comes back gets a new zone" {
  tree = Tree(pine_core([200, 205, 198, 202, 20, 25, 22, 18, 201, 199, 204, 200]))
  expect broken_stick_count(tree) == 3
  expect cut(tree, 3).map(zone => (zone.start, zone.end)) == [(0, 4), (4, 8), (8, 12)]
}

test "a core that doesn't change is one zone" {
  expect broken_stick_count(Tree(pine_core([77; 30]))) == 1
  expect broken_stick_count(Tree(pine_core([90, 110, 95, 95, 108, 92, 105, 91, 109, 94]))) == 1
}

test "asking for one more zone splits one, and moves no boundary" {
  tree = Tree(pine_core([3, 250, 250, 9, 100, 100, 100, 40]))
  zone_count = each(1..8)
  finer = cut(tree, zone_count + 1).map(zone => zone.start)
  expect cut(tree, zone_count).all(zone => finer.has(zone.start))
}

test "a zone is named for what grew in it" {
  percentages = pine_core([255, 100, 0])
  expect Piece { start: 0, end: 1 }.name(percentages) == "Pine"
  expect Piece { start: 1, end: 3 }.name(percentages) == "Grass–Pine"
}

// How far `zone_count` zones are ahead of the broken stick, with each part worked out afresh.
fn lead_over_stick(tree: Tree, zone_count: Int) -> F64 {
  costs = tree.merges.map(merge => merge.cost)
  var share = 0.0
  for part in 1..zone_count {
    for i in part..=costs.size { share += 1.0 / F64(i * costs.size) }
  }

  costs.last_items(zone_count - 1).sum() - share * costs.sum()
}

type PineCounts = List<u8> where 2 <= it.size <= 60  // The model takes cubic time.

test "the number of zones is the one that's furthest ahead of the broken stick" (pine: PineCounts) {
  tree = Tree(pine_core(pine))
  part_count = tree.merges.size

  // Only the parts that are longer than the mean can add a zone.
  long_parts = List
    .filled_by(part_count, i => i + 1)
    .count(part => List.filled_by(part_count - part + 1, i => 1.0 / F64(part + i)).sum() > 1.0)

  chosen = broken_stick_count(tree)
  expect chosen <= long_parts + 1
  for other in 1..=long_parts + 1 {
    expect lead_over_stick(tree, other) <= lead_over_stick(tree, chosen) + 1e-9
  }
}

const tree_names: List<Text> = ["Pinus", "Alnus", "Ulmus", "Betula"]

// Names a piece with these counts of the four trees. It lies between two other samples, and a taxon
// outside the base count outnumbers the trees.
fn name_of(samples: [List<Int>]) -> Text {
  depths = List.filled_by(samples.size + 2, i => "{i}").join(",")
  var text = "taxon,group,{depths}\nTypha,Out{",1e9".repeat(samples.size + 2)}"
  for i, name in tree_names {
    text.add("\n{name},In,{i},{samples.map(sample => "{sample[i]}").join(",")},{i}")
  }

  Piece { start: 1, end: samples.size + 1 }.name(Percentages(counts.parse(text), ["In"]))
}

// The rule in exact fractions. The means share a denominator, so only their numerators are kept.
fn exact_name(samples: [List<Int>]) -> Text {
  var denominator: i128 = 1
  for sample in samples { denominator *= sample.sum() }
  var means = List.filled_by(4, i => samples.sum(sample => denominator / sample.sum() * sample[i]))

  var names = List<Text>()
  while names.size < 2 and means.max() is some(highest) and highest > 0 {
    winner = means.find_where(mean => (highest - mean) * 1_000_000_000 <= highest)
      else panic("the highest ties with itself")
    names.push(tree_names[winner])
    means[winner] = 0
  }

  names.join("–")
}

// Counts are a few grains short of one of these, or are zero, so that means often tie or nearly do.
table Level | grains: Int {
  sparse    | 4
  usual     | 120
  huge      | 1_000_000_000
}

type Shortfall = Int where 0 <= it <= 3

data Race { level: Level, shortfalls: [Shortfall?; 4] }
  where shortfalls.any(shortfall => shortfall is not none)

type Races = List<Race> where 1 <= it.size <= 3  // More would overflow the exact fractions.

test "a piece's name follows from its exact mean percentages" (races: Races) {
  samples = races.map(race => race.shortfalls.map(shortfall => {
    if shortfall is some(grains) { race.level.grains - grains } else { 0 }
  }))

  expect name_of(samples) == exact_name(samples)
}

test "a tie reaches exactly a billionth below the highest mean" {
  billion = 1_000_000_000
  expect name_of([[billion - 1, billion, 0, 0]]) == "Pinus–Alnus"
  expect name_of([[billion - 2, billion - 1, 0, 0]]) == "Alnus–Pinus"

  // Being close to a mean that ties isn't enough, and the second is judged by the highest that's
  // left.
  expect name_of([[billion - 2, billion - 1, billion, 0]]) == "Alnus–Ulmus"
  expect name_of([[billion - 3, billion - 2, billion, 0]]) == "Ulmus–Alnus"

  // It makes no difference how the fractions round.
  rest = each(0..30)
  expect name_of([[billion, billion, rest, 0], [billion - 2, billion, rest + 2, 0]])
    == "Pinus–Alnus"
}

test "a taxon can be named however few its grains, but not if it has none" {
  expect name_of([[0, 1, 1_000_000_000, 2]]) == "Ulmus–Betula"
  expect name_of([[0, 0, 1_000_000_000, 0]]) == "Ulmus"
}
