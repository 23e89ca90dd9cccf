// Turns counts into percentages of each sample's base count.
part joint_percentages

import ./base_count { base_count_of, chosen_total, is_under_one_grain }
import ./counts { Core, Taxon }
import ./quantities { Count, Depth, Grains, depth_text }
import ./sheet { Mistake }

pub type Percent = Decimal(4)

// One depth's counts and percentages, in the order of the taxa.
pub data Spectrum { depth: Depth, base: Grains, counts: List<Count>, percents: List<Percent> }

pub data Percentages { taxa: List<Taxon>, chosen_groups: List<Text>, spectra: List<Spectrum> }

// Whether `percent` is 100 * count / base, rounded down to its last place.
spec fn is_share(percent: Percent, count: Count, base: Grains) -> Bool {
  percent.units * base.units <= count.units * 1_000_000 < (percent.units + 1) * base.units
}

// This rounds down, so that rounding the result to fewer places is as good as rounding just once.
fn percent_of(count: Count, base: Grains) -> Percent {
  require base >= 1
  claim is_share(result, count, base)

  Percent.units(count.units * 1_000_000 / base.units)
}

fn spectrum_of(taxa: [Taxon], chosen_groups: [Text], sample: counts.Sample) -> Spectrum {
  require sample.counts.size == taxa.size
  claim fails == is_under_one_grain(taxa, chosen_groups, sample.counts)
  claim if succeeds { is_spectrum_of(result, taxa, chosen_groups, sample) }

  base = base_count_of(taxa, chosen_groups, sample.counts)
  if base < 1 {
    fail Mistake {
      message: "the chosen groups have less than one grain at {depth_text(sample.depth)} cm",
    }
  }

  Spectrum {
    depth: sample.depth,
    base,
    counts: sample.counts,
    percents: sample.counts.map(count => percent_of(count, base)),
  }
}

pub spec fn is_spectrum_of(
  spectrum: Spectrum,
  taxa: [Taxon],
  chosen_groups: [Text],
  sample: counts.Sample,
) -> Bool {
  spectrum.depth == sample.depth
    and spectrum.base.units == chosen_total(taxa, chosen_groups, sample.counts)
    and spectrum.counts == sample.counts
    and spectrum.percents.size == sample.counts.size
    and every i, count in sample.counts { is_share(spectrum.percents[i], count, spectrum.base) }
}

pub fn Percentages.new(core: Core, chosen_groups: [Text]) -> Percentages {
  claim fails
    == any sample in core.samples { is_under_one_grain(core.taxa, chosen_groups, sample.counts) }
  claim if succeeds {
    result.taxa == core.taxa and result.chosen_groups == chosen_groups
  }

  claim if succeeds {
    result.spectra.size == core.samples.size and every i, sample in core.samples {
      is_spectrum_of(result.spectra[i], core.taxa, chosen_groups, sample)
    }
  }

  spectra = core.samples.map(sample => spectrum_of(core.taxa, chosen_groups, sample))
  Percentages { taxa: core.taxa, chosen_groups, spectra }
}

pub spec fn Percentages.chosen_positions(self) -> [Int] {
  range_list(0, @taxa.size)
    .filter(i => @taxa.get(i) is some(taxon) and @chosen_groups.has(taxon.group))
}

// Returns positions in `taxa`.
pub fn Percentages.taxa_in_base(self) -> List<Int> {
  claim result == @chosen_positions()
  claim every i in result { 0 <= i < @taxa.size }
  claim every i, taxon in @taxa {
    result.count_of(i) == if @chosen_groups.has(taxon.group) { 1 } else { 0 }
  }

  positions = List.filled_by(@taxa.size, i => i)
  prove positions == range_list(0, @taxa.size)
  positions.filter(i => @chosen_groups.has(@taxa[i].group))
}
