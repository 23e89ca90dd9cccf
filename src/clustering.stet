// Builds the merging tree by CONISS (Grimm 1987). Each sample starts as a cluster of its own, and
// the two neighbors whose merge adds least to the sum of squares within clusters are merged, until
// one cluster is left.
import ./coniss { Run, chosen_roots, cost_of, is_coniss, joined, runs_after, squared_distance_of }
import ./percentages { Percentages }

// Joins the clusters at `upper` and `upper + 1`, counting those that are left from the top of the
// core. So there's no way to write a merge of clusters that aren't neighbors. `cost` is what it
// adds to the sum of squares.
pub data Merge { upper: Size, cost: F64 }

pub type Tree { pub readonly merges: List<Merge> }
  // Both clusters of each merge exist when its turn comes.
  claim every step, merge in @merges { merge.upper < @merges.size - step }

pub fn Tree.sample_count(self) -> Int { @merges.size + 1 }

pub fn Tree.total_cost(self) -> F64 { @merges.sum(merge => merge.cost) }

type Cluster { sample_count: F64, mean: List<F64> }

spec fn Cluster.run(self) -> Run { Run { sample_count: @sample_count, mean: @mean } }

fn merge_cost(a: Cluster, b: Cluster) -> F64 {
  claim identical(result, cost_of(a.run(), b.run()))

  var squared_distance = 0.0
  for i, value in a.mean {
    invariant identical(squared_distance, squared_distance_of(a.mean[..i], b.mean))

    squared_distance += (value - b.mean[i]).powi(2)
  }

  squared_distance * a.sample_count * b.sample_count / (a.sample_count + b.sample_count)
}

// Moving the mean by a difference leaves no rounding error when samples are identical. Such an
// error would look like a change in vegetation in a core that has no other.
fn Cluster.absorb(edit self, other: Cluster) {
  claim identical(@run(), joined((old self).run(), other.run()))

  @sample_count += other.sample_count
  weight = other.sample_count / @sample_count
  for i, value in other.mean { @mean[i] += (value - @mean[i]) * weight }
}

// Returns the shallowest pair whose cost is within a billionth of the lowest. Costs that are equal
// on paper can differ by their rounding.
fn next_pair(costs: [F64]) -> Int? {
  claim if result is some(upper) {
    coniss.is_shallowest_tie(upper, costs)
  } else {
    costs.is_empty()
  }

  lowest = try costs.min()
  costs.find_where(cost => cost - lowest <= lowest / 1e9) else panic("the lowest ties with itself")
}

// `points` has the coordinates of each sample, from the top down.
fn merge_neighbors(points: [List<F64>]) -> Tree {
  require not points.is_empty()
  claim result.sample_count() == points.size
  claim is_coniss(result.merges, points)

  var clusters = points.map(point => Cluster { sample_count: 1.0, mean: point })
  var costs = List.filled_by(points.size - 1, i => merge_cost(clusters[i], clusters[i + 1]))
  var merges = List<Merge>()
  while next_pair(costs) is some(upper) {
    invariant merges.size + costs.size == points.size - 1
    invariant every step, merge in merges { merge.upper < points.size - 1 - step }
    invariant clusters.size == costs.size + 1
    invariant identical(clusters.map(cluster => cluster.run()), runs_after(points, merges))
    invariant every i, cost in costs {
      identical(cost, cost_of(clusters[i].run(), clusters[i + 1].run()))
    }

    invariant is_coniss(merges, points)

    merges.push(Merge { upper, cost: costs.remove(upper) })
    lower = clusters.remove(upper + 1)
    clusters[upper].absorb(lower)
    if upper > 0 {
      costs[upper - 1] = merge_cost(clusters[upper - 1], clusters[upper])
    }

    if upper < costs.size {
      costs[upper] = merge_cost(clusters[upper], clusters[upper + 1])
    }
  }

  Tree { merges }
}

// Compares samples by the taxa in the base count. Taking square roots keeps the few abundant taxa
// from drowning out the rest.
pub fn Tree.new(percentages: Percentages) -> Tree {
  claim result.sample_count() == percentages.spectra.size
  claim is_coniss(result.merges, chosen_roots(percentages))

  taxa = percentages.taxa_in_base()
  points = percentages.spectra.map(spectrum => {
    taxa.map(taxon => (F64(spectrum.percents[taxon]) / 100.0).sqrt())
  })

  prove every i, point in points { identical(point, chosen_roots(percentages)[i]) }
  merge_neighbors(points)
}
