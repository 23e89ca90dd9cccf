import ./counts

test "samples that are alike aren't merged across one that's different" {
  expect merge_neighbors([[0.0], [6.0], [0.0]]).merges
    == [Merge { upper: 0, cost: 18.0 }, Merge { upper: 0, cost: 6.0 }]
}

test "identical samples cost exactly nothing to merge" {
  expect merge_neighbors(List.filled(50, [0.1, 0.7])).total_cost() == 0.0
}

test "samples are compared by the square roots of the chosen taxa alone" {
  core = counts.parse("taxon,group,1,2,3\na,In,36,64,0\nb,Out,0,900,900\nc,In,64,36,7")
  merges = Tree(Percentages(core, ["In"])).merges
  expect merges[0].upper == 0
  expect (merges[0].cost - 0.04).abs() < 1e-12  // From (0.6, 0.8) and (0.8, 0.6).
}

// The sum of squares by its definition, with no running means.
fn sum_of_squares(points: [List<F64>]) -> F64 {
  var total = 0.0
  for axis in 0..points[0].size {
    mean = points.sum(point => point[axis]) / F64(points.size)
    total += points.sum(point => (point[axis] - mean) * (point[axis] - mean))
  }

  total
}

test "each merge is the cheapest between neighbors" (first: [u8; 3], rest: List<[u8; 3]>) {
  var points = rest.map(point => point.map(value => F64(value)))
  points.insert(0, first.map(value => F64(value)))

  var runs: List<List<List<F64>>> = points.map(point => [point])
  for merge in merge_neighbors(points).merges {
    increases = List.filled_by(runs.size - 1, i => {
      sum_of_squares(runs[i] + runs[i + 1]) - sum_of_squares(runs[i]) - sum_of_squares(runs[i + 1])
    })

    expect (merge.cost - increases[merge.upper]).abs() < 1e-6
    expect increases.all(increase => merge.cost < increase * 1.000000001 + 1e-6)
    lower = runs.remove(merge.upper + 1)
    runs[merge.upper].append(lower)
  }

  expect runs == [points]
}

// Returns the first merge of samples on a line, whose neighbors cost these amounts to join.
fn first_merge(costs: [F64], unit: F64) -> Int {
  var points: List<List<F64>> = [[0.0]]
  for i, cost in costs { points.push([points[i][0] + (2.0 * cost * unit).sqrt()]) }
  merge_neighbors(points).merges[0].upper
}

test "a tie reaches a billionth above the lowest cost, however small that is" {
  unit = each(1e-13, 1.0, 1e4)
  expect first_merge([1.0 + 0.99e-9, 1.0], unit) == 0
  expect first_merge([1.0 + 1.01e-9, 1.0], unit) == 1
  expect first_merge([1.0, 0.0, 0.0], unit) == 1

  // Being close to a cost that ties isn't enough.
  expect first_merge([1.0 + 1.6e-9, 1.0 + 0.8e-9, 5.0, 1.0], unit) == 1
}

// With so few values, many merges tie.
type Tenths = Int where 0 <= it <= 3
type GridPoints = List<[Tenths; 3]> where 1 <= it.size <= 60

// Ward's cost, in whole numbers up to one last division, so that equal costs come out equal.
fn exact_cost(a: [[Tenths; 3]], b: [[Tenths; 3]]) -> F64 {
  var total = 0
  for axis in 0..3 {
    total += (b.size * a.sum(point => point[axis]) - a.size * b.sum(point => point[axis])).pow(2)
  }

  F64(total) / F64(a.size * b.size * (a.size + b.size))
}

test "rounding never decides between merges that tie" (grid: GridPoints) {
  points = grid.map(point => point.map(tenths => F64(tenths) / 10.0))
  var runs: List<List<[Tenths; 3]>> = grid.map(point => [point])
  for merge in merge_neighbors(points).merges {
    costs = List.filled_by(runs.size - 1, i => exact_cost(runs[i], runs[i + 1]))
    lowest = costs.min() else panic("a merge has two runs to join")
    expect costs.find_where(cost => cost <= lowest * 1.000000001) == merge.upper
    lower = runs.remove(merge.upper + 1)
    runs[merge.upper].append(lower)
  }
}
