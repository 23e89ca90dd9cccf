import ./counts
import ./zones { Piece }

const tree_names: List<Text> = ["Pinus", "Alnus", "Ulmus", "Betula"]

// Names a piece with these counts of the four trees. It lies between two other samples, and a taxon
// outside the base count outnumbers the trees.
fn name_of(samples: [List<Int>]) -> Text {
  depths = List.filled_by(samples.size + 2, i => "{i}").join(",")
  var text = "taxon,group,{depths}\nTypha,Out{",1e9".repeat(samples.size + 2)}"
  for i, name in tree_names {
    text.add("\n{name},In,{i},{samples.map(sample => "{sample[i]}").join(",")},{i}")
  }

  Piece { start: 1, end: samples.size + 1 }.name(Percentages(counts.parse(text), ["In"]))
}

// The rule in exact fractions. The means share a denominator, so only their numerators are kept.
fn exact_name(samples: [List<Int>]) -> Text {
  var denominator: i128 = 1
  for sample in samples { denominator *= sample.sum() }
  var means = List.filled_by(4, i => samples.sum(sample => denominator / sample.sum() * sample[i]))

  var names = List<Text>()
  while names.size < 2 and means.max() is some(highest) and highest > 0 {
    winner = means.find_where(mean => (highest - mean) * 1_000_000_000 <= highest)
      else panic("the highest ties with itself")
    names.push(tree_names[winner])
    means[winner] = 0
  }

  names.join("–")
}

// Counts are a few grains short of one of these, or are zero, so that means often tie or nearly do.
table Level | grains: Int {
  sparse    | 4
  usual     | 120
  huge      | 1_000_000_000
}

type Shortfall = Int where 0 <= it <= 3

data Race { level: Level, shortfalls: [Shortfall?; 4] }
  where shortfalls.any(shortfall => shortfall is not none)

type Races = List<Race> where 1 <= it.size <= 3  // More would overflow the exact fractions.

test "a piece's name follows from its exact mean percentages" (races: Races) {
  samples = races.map(race => race.shortfalls.map(shortfall => {
    if shortfall is some(grains) { race.level.grains - grains } else { 0 }
  }))

  expect name_of(samples) == exact_name(samples)
}

test "a tie reaches exactly a billionth below the highest mean" {
  billion = 1_000_000_000
  expect name_of([[billion - 1, billion, 0, 0]]) == "Pinus–Alnus"
  expect name_of([[billion - 2, billion - 1, 0, 0]]) == "Alnus–Pinus"

  // Being close to a mean that ties isn't enough, and the second is judged by the highest that's
  // left.
  expect name_of([[billion - 2, billion - 1, billion, 0]]) == "Alnus–Ulmus"
  expect name_of([[billion - 3, billion - 2, billion, 0]]) == "Ulmus–Alnus"

  // It makes no difference how the fractions round.
  rest = each(0..30)
  expect name_of([[billion, billion, rest, 0], [billion - 2, billion, rest + 2, 0]])
    == "Pinus–Alnus"
}

test "a taxon can be named however few its grains, but not if it has none" {
  expect name_of([[0, 1, 1_000_000_000, 2]]) == "Ulmus–Betula"
  expect name_of([[0, 0, 1_000_000_000, 0]]) == "Ulmus"
}
