import ./counts

// A core in which each sample has this much pine, and grass makes up the rest of 255 grains.
fn pine_core(pine: [u8]) -> Percentages {
  depths = List.filled_by(pine.size, i => "{i}").join(",")
  pines = pine.map(count => "{count}").join(",")
  grasses = pine.map(count => "{255 - count}").join(",")
  Percentages(counts.parse("taxon,group,{depths}\nPine,In,{pines}\nGrass,In,{grasses}"), ["In"])
}

test "vegetation that comes back gets a new piece" {
  tree = Tree(pine_core([200, 205, 198, 202, 20, 25, 22, 18, 201, 199, 204, 200]))
  expect broken_stick_count(tree) == 3
  expect cut(tree, 3).map(piece => (piece.start, piece.end)) == [(0, 4), (4, 8), (8, 12)]
}

test "a core that doesn't change is one piece" {
  expect broken_stick_count(Tree(pine_core([77; 30]))) == 1
  expect broken_stick_count(Tree(pine_core([90, 110, 95, 95, 108, 92, 105, 91, 109, 94]))) == 1
}

test "asking for one more piece splits one, and moves no boundary" {
  tree = Tree(pine_core([3, 250, 250, 9, 100, 100, 100, 40]))
  piece_count = each(1..8)
  finer = cut(tree, piece_count + 1).map(piece => piece.start)
  expect cut(tree, piece_count).all(piece => finer.has(piece.start))
}

test "a piece is named for what grew in it" {
  percentages = pine_core([255, 100, 0])
  expect Piece { start: 0, end: 1 }.name(percentages) == "Pine"
  expect Piece { start: 1, end: 3 }.name(percentages) == "Grass–Pine"
}

// How far `piece_count` pieces are ahead of the broken stick, with each part worked out afresh.
fn lead_over_stick(tree: Tree, piece_count: Int) -> F64 {
  costs = tree.merges.map(merge => merge.cost)
  var share = 0.0
  for part in 1..piece_count {
    for i in part..=costs.size { share += 1.0 / F64(i * costs.size) }
  }

  costs.last_items(piece_count - 1).sum() - share * costs.sum()
}

type PineCounts = List<u8> where 2 <= it.size <= 60  // The model takes cubic time.

test "the number of pieces is the one that's furthest ahead of the broken stick" (
  pine: PineCounts,
) {
  tree = Tree(pine_core(pine))
  part_count = tree.merges.size

  // Only the parts that are longer than the mean can add a piece.
  long_parts = List
    .filled_by(part_count, i => i + 1)
    .count(part => List.filled_by(part_count - part + 1, i => 1.0 / F64(part + i)).sum() > 1.0)

  chosen = broken_stick_count(tree)
  expect chosen <= long_parts + 1
  for other in 1..=long_parts + 1 {
    expect lead_over_stick(tree, other) <= lead_over_stick(tree, chosen) + 1e-9
  }
}
