// The percentage that several taxa have together, as in a pool or a band of the summary.
part of percentages

// The total count of the taxa at these positions, in hundredths of a grain.
pub spec fn total_of(counts: [Count], taxa: [Int]) -> Int {
  taxa.sum(taxon => if counts.get(taxon) is some(count) { count.units } else { 0 })
}

// The total count of these taxa over the base count, rounded down to a Percent's units.
pub spec fn Spectrum.share_of(self, taxa: [Int]) -> Int {
  if @base > 0 { total_of(@counts, taxa) * 1_000_000 / @base.units } else { 0 }
}

// Adds up the counts before dividing, since a sum of rounded percentages would fall short.
pub fn Spectrum.joint_percent(self, taxa: [Int]) -> Percent {
  require @base > 0
  claim result.units == @share_of(taxa)

  total = taxa.sum(taxon => @counts[taxon].units)
  units = total.mul_div(1_000_000, @base.units, :down)
  Percent.units(units else panic("a total is one count, or a part of the base count"))
}

// A curve of one taxon shows the very percentage that the percentages table and the zones use.
pub proof fn lone_taxon_keeps_its_percent(
  spectrum: Spectrum,
  taxa: [Taxon],
  chosen_groups: [Text],
  sample: counts.Sample,
) {
  require is_spectrum_of(spectrum, taxa, chosen_groups, sample)
  claim every i, percent in spectrum.percents { spectrum.share_of([i]) == percent.units }
}

// The taxa of the chosen groups add up to the base count, in whatever order they're listed.
pub proof fn base_is_the_whole(
  taxa: [Taxon],
  chosen_groups: [Text],
  counts: [Count],
  positions: [Int],
) {
  require counts.size <= taxa.size
  require every i in 0..counts.size {
    positions.count_of(i) == if chosen_groups.has(taxa[i].group) { 1 } else { 0 }
  }

  claim total_of(counts, positions) == chosen_total(taxa, chosen_groups, counts)

  if counts.size > 0 {
    base_is_the_whole(taxa, chosen_groups, counts[..counts.size - 1], positions)
    total_without_last(counts, positions)
  }
}

proof fn total_without_last(counts: [Count], taxa: [Int]) {
  require counts.size > 0

  spec last = counts.size - 1
  claim total_of(counts, taxa)
    == total_of(counts[..last], taxa) + taxa.count_of(last) * counts[last].units

  if taxa.size > 0 { total_without_last(counts, taxa[..taxa.size - 1]) }
}
