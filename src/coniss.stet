// A plain statement of CONISS, which the claims in clustering.stet hold that code to. It keeps no
// costs between merges. Its floats round as the code's do, so the two have to agree exactly.
import ./clustering { Merge }
import ./percentages { Percentages }

// Neighboring samples that have been merged.
pub spec data Run { sample_count: F64, mean: List<F64> }

// Each sample's square-root proportions, for the taxa of the chosen groups alone.
pub spec fn chosen_roots(percentages: Percentages) -> [List<F64>] {
  percentages.spectra.map(spectrum => percentages.chosen_positions()
    .map(i => { (F64(spectrum.percents.get(i) else 0) / 100.0).sqrt() }))
}

pub spec fn squared_distance_of(a: [F64], b: [F64]) -> F64 {
  last = a.last() else return 0.0
  squared_distance_of(a[..a.size - 1], b) + (last - (b.get(a.size - 1) else 0.0)).powi(2)
}

// What joining two runs adds to the sum of squares, by Ward's formula.
pub spec fn cost_of(a: Run, b: Run) -> F64 {
  squared_distance_of(a.mean, b.mean) * a.sample_count * b.sample_count
    / (a.sample_count + b.sample_count)
}

pub spec fn joined(a: Run, b: Run) -> Run {
  sample_count = a.sample_count + b.sample_count
  weight = b.sample_count / sample_count
  mean = range_list(0, a.mean.size).map(i => {
    own = a.mean.get(i) else 0.0
    if b.mean.get(i) is some(other) { own + (other - own) * weight } else { own }
  })

  Run { sample_count, mean }
}

// The runs that are left after these merges, from the top down.
pub spec fn runs_after(points: [List<F64>], merges: [Merge]) -> [Run] {
  last = merges.last() else return points.map(point => Run { sample_count: 1.0, mean: point })
  runs = runs_after(points, merges[..merges.size - 1])
  at: Int = last.upper
  if at + 1 >= runs.size { return runs }
  runs.without(at + 1).with_item_at(at, joined(runs[at], runs[at + 1]))
}

// What it would cost to join each run to the one below it.
spec fn pair_costs(runs: [Run]) -> [F64] {
  range_list(0, runs.size - 1).map(i => cost_of(runs[i], runs[i + 1]))
}

// Whether a cost is the lowest, or exceeds it by no more than a billionth of it.
spec fn ties(cost: F64, lowest: F64) -> Bool {
  identical(cost, lowest) or cost - lowest <= lowest / 1e9
}

// Whether the pair at `upper` ties for the lowest cost, and no pair above it does.
pub spec fn is_shallowest_tie(upper: Int, costs: [F64]) -> Bool {
  0 <= upper < costs.size and any lowest in costs {
    (every cost in costs { not (cost < lowest) })
      and ties(costs[upper], lowest)
      and every cost in costs[..upper] { not ties(cost, lowest) }
  }
}

spec fn is_next(merge: Merge, runs: [Run]) -> Bool {
  costs = pair_costs(runs)
  is_shallowest_tie(merge.upper, costs) and identical(merge.cost, costs[merge.upper])
}

pub spec fn is_coniss(merges: [Merge], points: [List<F64>]) -> Bool {
  every step, merge in merges { is_next(merge, runs_after(points, merges[..step])) }
}
