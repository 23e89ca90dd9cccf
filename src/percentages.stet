// Turns counts into percentages of each sample's base count, which labs call the pollen sum.
import ./counts { Core, Taxon }
import ./quantities { Count, Depth, Grains, depth_text }
import ./sheet { Mistake }

pub type Percent = Decimal(4)

// One depth's counts and percentages, in the order of the taxa.
pub data Spectrum { depth: Depth, base: Grains, counts: List<Count>, percents: List<Percent> }

pub data Percentages { taxa: List<Taxon>, chosen_groups: List<Text>, spectra: List<Spectrum> }

// The base count as the spec words it, in hundredths of a grain.
spec fn chosen_total(taxa: [Taxon], chosen_groups: [Text], counts: [Count]) -> Int {
  last = counts.last() else return 0
  is_chosen = taxa.get(counts.size - 1) is some(taxon) and chosen_groups.has(taxon.group)
  chosen_total(taxa, chosen_groups, counts[..counts.size - 1])
    + if is_chosen { last.units } else { 0 }
}

// Whether `percent` is 100 * count / base, rounded down to its last place.
spec fn is_share(percent: Percent, count: Count, base: Grains) -> Bool {
  percent.units * base.units <= count.units * 1_000_000 < (percent.units + 1) * base.units
}

// However many grains of the other groups are found, the base count stays the same.
pub proof fn other_groups_are_ignored(
  taxa: [Taxon],
  chosen_groups: [Text],
  a: [Count],
  b: [Count],
) {
  require a.size == b.size <= taxa.size
  require every i in 0..a.size {
    if chosen_groups.has(taxa[i].group) { a[i] == b[i] }
  }

  claim chosen_total(taxa, chosen_groups, a) == chosen_total(taxa, chosen_groups, b)

  if a.size > 0 {
    other_groups_are_ignored(taxa, chosen_groups, a[..a.size - 1], b[..b.size - 1])
  }
}

fn base_count(taxa: [Taxon], chosen_groups: [Text], counts: [Count]) -> Grains {
  require counts.size == taxa.size
  claim result.units == chosen_total(taxa, chosen_groups, counts)

  var base: Grains = 0
  for i, count in counts {
    if chosen_groups.has(taxa[i].group) { base += count }
  }

  base
}

// This rounds down, so that rounding the result to fewer places is as good as rounding just once.
fn percent_of(count: Count, base: Grains) -> Percent {
  require base >= 1
  claim is_share(result, count, base)

  Percent.units(count.units * 1_000_000 / base.units)
}

fn spectrum_of(taxa: [Taxon], chosen_groups: [Text], sample: counts.Sample) -> Spectrum {
  require sample.counts.size == taxa.size
  claim fails == (chosen_total(taxa, chosen_groups, sample.counts) < 100)
  claim if succeeds { is_spectrum_of(result, taxa, chosen_groups, sample) }

  base = base_count(taxa, chosen_groups, sample.counts)
  if base < 1 {
    fail Mistake {
      message: "the chosen groups have less than one grain at {depth_text(sample.depth)} cm",
    }
  }

  Spectrum {
    depth: sample.depth,
    base,
    counts: sample.counts,
    percents: sample.counts.map(count => percent_of(count, base)),
  }
}

pub spec fn is_spectrum_of(
  spectrum: Spectrum,
  taxa: [Taxon],
  chosen_groups: [Text],
  sample: counts.Sample,
) -> Bool {
  spectrum.depth == sample.depth
    and spectrum.base.units == chosen_total(taxa, chosen_groups, sample.counts)
    and spectrum.counts == sample.counts
    and spectrum.percents.size == sample.counts.size
    and every i, count in sample.counts { is_share(spectrum.percents[i], count, spectrum.base) }
}

pub fn Percentages.new(core: Core, chosen_groups: [Text]) -> Percentages {
  claim fails
    == any sample in core.samples { chosen_total(core.taxa, chosen_groups, sample.counts) < 100 }
  claim if succeeds {
    result.taxa == core.taxa and result.chosen_groups == chosen_groups
  }

  claim if succeeds {
    result.spectra.size == core.samples.size and every i, sample in core.samples {
      is_spectrum_of(result.spectra[i], core.taxa, chosen_groups, sample)
    }
  }

  spectra = core.samples.map(sample => spectrum_of(core.taxa, chosen_groups, sample))
  Percentages { taxa: core.taxa, chosen_groups, spectra }
}

// The total count of the taxa at these positions, in hundredths of a grain.
pub spec fn total_of(counts: [Count], taxa: [Int]) -> Int {
  taxa.sum(taxon => if counts.get(taxon) is some(count) { count.units } else { 0 })
}

// The taxa of the chosen groups add up to the base count, in whatever order they're listed.
pub proof fn base_is_the_whole(
  taxa: [Taxon],
  chosen_groups: [Text],
  counts: [Count],
  positions: [Int],
) {
  require counts.size <= taxa.size
  require every i in 0..counts.size {
    positions.count_of(i) == if chosen_groups.has(taxa[i].group) { 1 } else { 0 }
  }

  claim total_of(counts, positions) == chosen_total(taxa, chosen_groups, counts)

  if counts.size > 0 {
    base_is_the_whole(taxa, chosen_groups, counts[..counts.size - 1], positions)
    total_without_last(counts, positions)
  }
}

proof fn total_without_last(counts: [Count], taxa: [Int]) {
  require counts.size > 0

  spec last = counts.size - 1
  claim total_of(counts, taxa)
    == total_of(counts[..last], taxa) + taxa.count_of(last) * counts[last].units

  if taxa.size > 0 { total_without_last(counts, taxa[..taxa.size - 1]) }
}

// The total count of these taxa over the base count, rounded down to a Percent's units.
pub spec fn Spectrum.share_of(self, taxa: [Int]) -> Int {
  if @base > 0 { total_of(@counts, taxa) * 1_000_000 / @base.units } else { 0 }
}

// Adds up the counts before dividing, since a sum of rounded percentages would fall short.
pub fn Spectrum.joint_percent(self, taxa: [Int]) -> Percent {
  require @base > 0
  claim result.units == @share_of(taxa)

  total = taxa.sum(taxon => @counts[taxon].units)
  units = total.mul_div(1_000_000, @base.units, :down)
  Percent.units(units else panic("a total is one count, or a part of the base count"))
}

// A curve of one taxon shows the very percentage that the percentages table and the zones use.
pub proof fn lone_taxon_keeps_its_percent(
  spectrum: Spectrum,
  taxa: [Taxon],
  chosen_groups: [Text],
  sample: counts.Sample,
) {
  require is_spectrum_of(spectrum, taxa, chosen_groups, sample)
  claim every i, percent in spectrum.percents { spectrum.share_of([i]) == percent.units }
}

pub spec fn Percentages.chosen_positions(self) -> [Int] {
  range_list(0, @taxa.size)
    .filter(i => @taxa.get(i) is some(taxon) and @chosen_groups.has(taxon.group))
}

// Returns positions in `taxa`.
pub fn Percentages.taxa_in_base(self) -> List<Int> {
  claim result == @chosen_positions()
  claim every i in result { 0 <= i < @taxa.size }
  claim every i, taxon in @taxa {
    result.count_of(i) == if @chosen_groups.has(taxon.group) { 1 } else { 0 }
  }

  positions = List.filled_by(@taxa.size, i => i)
  prove positions == range_list(0, @taxa.size)
  positions.filter(i => @chosen_groups.has(@taxa[i].group))
}
