import ./counts

test "samples that are alike aren't merged across one that's different" {
  expect merge_neighbors([[0.0], [6.0], [0.0]]).merges
    == [Merge { upper: 0, cost: 18.0 }, Merge { upper: 0, cost: 6.0 }]
}

test "identical samples cost exactly nothing to merge" {
  expect merge_neighbors(List.filled(50, [0.1, 0.7])).total_cost() == 0.0
}

test "samples are compared by the square roots of the chosen taxa alone" {
  core = counts.parse("taxon,group,1,2,3\na,In,36,64,0\nb,Out,0,900,900\nc,In,64,36,7")
  merges = Tree(Percentages(core, ["In"])).merges
  expect merges[0].upper == 0
  expect (merges[0].cost - 0.04).abs() < 1e-12  // From (0.6, 0.8) and (0.8, 0.6).
}

// The sum of squares by its definition, with no running means.
fn sum_of_squares(points: [List<F64>]) -> F64 {
  var total = 0.0
  for axis in 0..points[0].size {
    mean = points.sum(point => point[axis]) / F64(points.size)
    total += points.sum(point => (point[axis] - mean) * (point[axis] - mean))
  }

  total
}

test "each merge is the cheapest between neighbors" (first: [u8; 3], rest: List<[u8; 3]>) {
  var points = rest.map(point => point.map(value => F64(value)))
  points.insert(0, first.map(value => F64(value)))

  var runs: List<List<List<F64>>> = points.map(point => [point])
  for merge in merge_neighbors(points).merges {
    increases = List.filled_by(runs.size - 1, i => {
      sum_of_squares(runs[i] + runs[i + 1]) - sum_of_squares(runs[i]) - sum_of_squares(runs[i + 1])
    })

    expect (merge.cost - increases[merge.upper]).abs() < 1e-6
    expect increases.all(increase => merge.cost < increase + 1e-6)
    lower = runs.remove(merge.upper + 1)
    runs[merge.upper].append(lower)
  }

  expect runs == [points]
}
