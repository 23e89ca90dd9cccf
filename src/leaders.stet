// Finds the two taxa that a piece of the core is named for.
import ./percentages { Percentages, Spectrum }

// Means are worked out from the counts, in units of which this is 100%. A Percent is far too coarse
// to tell whether two means are within a billionth, and at the very edge so is a float.
const whole: i128 = 1_000_000_000_000_000_000_000_000_000

// A mean loses less than this to its divisions. Allowing for it keeps every tie that's exact.
const rounding_allowance = 2

spec fn mean_of(spectra: [Spectrum], taxon: Int) -> Int {
  total = spectra.sum(spectrum => {
    count = spectrum.counts.get(taxon) else 0
    if spectrum.base > 0 { count.units * whole / spectrum.base.units } else { 0 }
  })

  if spectra.is_empty() { 0 } else { total / spectra.size }
}

fn mean_share(spectra: [Spectrum], taxon: Int) -> i128 {
  require every spectrum in spectra { spectrum.base > 0 }
  claim result == mean_of(spectra, taxon)

  spectra.sum(spectrum => spectrum.counts[taxon].units * whole / spectrum.base.units) / spectra.size
}

spec fn ties(mean: Int, highest: Int) -> Bool {
  mean > 0 and (highest - mean - 2) * 1_000_000_000 <= highest
}

// Whether the mean at `leader` is the first that ties with the highest.
spec fn is_leader(leader: Int, means: [i128]) -> Bool {
  0 <= leader < means.size and any highest in means {
    (every mean in means { mean <= highest })
      and ties(means[leader], highest)
      and every mean in means[..leader] { not ties(mean, highest) }
  }
}

fn find_leader(means: [i128]) -> Int? {
  claim if result is some(leader) {
    is_leader(leader, means)
  } else {
    every mean in means { mean <= 0 }
  }

  highest = try means.max()
  reach = highest / 1_000_000_000 + rounding_allowance
  means.find_where(mean => mean > 0 and highest - mean <= reach)
}

// Gives each taxon's mean in these samples. Those outside the base count get 0, so they can't lead.
fn means_in_base(percentages: Percentages, spectra: [Spectrum]) -> List<i128> {
  claim result.size == percentages.taxa.size and every i, taxon in percentages.taxa {
    result[i] == if percentages.chosen_groups.has(taxon.group) { mean_of(spectra, i) } else { 0 }
  }

  taxa = percentages.taxa_in_base()
  var means = List.filled(percentages.taxa.size, i128(0))
  for done, taxon in taxa {
    invariant every i, mean in means {
      mean == if taxa[..done].has(i) { mean_of(spectra, i) } else { 0 }
    }

    means[taxon] = mean_share(spectra, taxon)
  }

  means
}

// Returns positions in the taxa: the leader in these samples, and then any leader of the rest.
pub fn leading_taxa(percentages: Percentages, spectra: [Spectrum]) -> List<Int> {
  spec all = means_in_base(percentages, spectra)
  claim match result {
    [] => every mean in all { mean <= 0 }
    [a] => is_leader(a, all) and every mean in all.with_item_at(a, 0) { mean <= 0 }
    [a, b] => is_leader(a, all) and is_leader(b, all.with_item_at(a, 0))
    else => false
  }

  // No piece is named for a plant that's outside the base count, or that wasn't found in it.
  claim every i in result {
    percentages.chosen_groups.has(percentages.taxa[i].group)
      and any spectrum in spectra { spectrum.counts.get(i) is some(count) and count > 0 }
  }

  var means = means_in_base(percentages, spectra)
  first = find_leader(means) else return []
  means[first] = 0
  second = find_leader(means) else return [first]
  [first, second]
}
