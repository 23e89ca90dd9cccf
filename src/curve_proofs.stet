// What the claims in curves.stet mean, and why no grain is then lost or drawn twice.
part of curves

// How many of these curves a taxon's grains are counted in.
spec fn times_in(curves: [Curve], taxon: Int) -> Int {
  curves.sum(curve => curve.taxa.count_of(taxon))
}

proof fn lone_curves(curves: [Curve], taxa: [Int]) {
  require curves.size == taxa.size, every i, curve in curves { curve.taxa == [taxa[i]] }
  claim every taxon: Int { times_in(curves, taxon) == taxa.count_of(taxon) }

  if taxa.size > 0 {
    lone_curves(curves[..curves.size - 1], taxa[..taxa.size - 1])
  }
}

spec fn Group.times_drawn(self, taxon: Int) -> Int {
  times_in(@own_curves, taxon) + if @pool is some(pool) { pool.taxa.count_of(taxon) } else { 0 }
}

spec fn has_grains(percentages: Percentages, taxon: Int) -> Bool {
  any spectrum in percentages.spectra { spectrum.counts.get(taxon) is some(count) and count > 0 }
}

// Whether `taxa` has each taxon of the named group once, and nothing else.
spec fn is_whole_group(taxa: [Int], percentages: Percentages, name: Str) -> Bool {
  (every i in taxa { 0 <= i < percentages.taxa.size }) and every i, taxon in percentages.taxa {
    taxa.count_of(i) == if taxon.group == name { 1 } else { 0 }
  }
}

// Whether each of the group's taxa that was given a curve has one to itself, under its own name.
spec fn Group.has_right_curves(self, percentages: Percentages, has_curve: [Bool]) -> Bool {
  (every curve in @own_curves {
    curve.taxa.size == 1
      and percentages.taxa.get(curve.taxa[0]) is some(taxon)
      and curve.heading == taxon.name
  })
    and every i, is_own in has_curve {
      times_in(@own_curves, i) == if is_own { @taxa.count_of(i) } else { 0 }
    }
}

// Whether the rest are pooled exactly when they have grains in the base count.
spec fn Group.has_right_pool(self, percentages: Percentages, has_curve: [Bool]) -> Bool {
  is_needed = @is_in_base
    and any i in @taxa { has_curve.get(i) == false and has_grains(percentages, i) }
  pool = @pool else return not is_needed
  is_needed and every i, is_own in has_curve {
    pool.taxa.count_of(i) == if is_own { 0 } else { @taxa.count_of(i) }
  }
}

spec fn Group.is_right(self, percentages: Percentages, has_curve: [Bool]) -> Bool {
  @is_in_base == percentages.chosen_groups.has(@name)
    and is_whole_group(@taxa, percentages, @name)
    and @has_right_curves(percentages, has_curve)
    and @has_right_pool(percentages, has_curve)
}

// Whether each group of the counts file is listed once, with the right curves and pool.
spec fn is_arranged(groups: [Group], percentages: Percentages, has_curve: [Bool]) -> Bool {
  has_curve.size == percentages.taxa.size
    and (every group in groups { group.is_right(percentages, has_curve) })
    and every taxon in percentages.taxa { groups.count(group => group.name == taxon.group) == 1 }
}

// No grain of the base count is left out of the silhouettes or the summary, or drawn twice in
// either.
pub proof fn each_grain_is_drawn_once(
  groups: [Group],
  percentages: Percentages,
  has_curve: [Bool],
  taxon: Int,
) {
  require is_arranged(groups, percentages, has_curve), 0 <= taxon < percentages.taxa.size

  spec is_in_base = percentages.chosen_groups.has(percentages.taxa[taxon].group)
  claim if has_curve[taxon] or (is_in_base and has_grains(percentages, taxon)) {
    groups.sum(group => group.times_drawn(taxon)) == 1
  }

  claim groups.filter(group => group.is_in_base).flat_map(band => band.taxa).count_of(taxon)
    == if is_in_base { 1 } else { 0 }

  times_in_bands(groups, percentages, taxon)
  if has_curve[taxon] or (is_in_base and has_grains(percentages, taxon)) {
    times_in_silhouettes(groups, percentages, has_curve, taxon)
  }
}

proof fn times_in_silhouettes(
  groups: [Group],
  percentages: Percentages,
  has_curve: [Bool],
  taxon: Int,
) {
  require 0 <= taxon < percentages.taxa.size, has_curve.size == percentages.taxa.size
  require every group in groups { group.is_right(percentages, has_curve) }
  require has_curve[taxon]
    or (percentages.chosen_groups.has(percentages.taxa[taxon].group)
      and has_grains(percentages, taxon))

  claim groups.sum(group => group.times_drawn(taxon))
    == groups.count(group => group.name == percentages.taxa[taxon].group)

  if groups.size > 0 {
    times_in_silhouettes(groups[..groups.size - 1], percentages, has_curve, taxon)
  }
}

proof fn times_in_bands(groups: [Group], percentages: Percentages, taxon: Int) {
  require 0 <= taxon < percentages.taxa.size
  require every group in groups {
    group.is_in_base == percentages.chosen_groups.has(group.name)
      and is_whole_group(group.taxa, percentages, group.name)
  }

  spec name = percentages.taxa[taxon].group
  claim groups.filter(group => group.is_in_base).flat_map(band => band.taxa).count_of(taxon)
    == if percentages.chosen_groups.has(name) {
      groups.count(group => group.name == name)
    } else {
      0
    }

  if groups.size > 0 {
    times_in_bands(groups[..groups.size - 1], percentages, taxon)
  }
}

// At every sample, the last band ends at exactly 100%.
pub proof fn bands_fill_the_summary(
  groups: [Group],
  percentages: Percentages,
  has_curve: [Bool],
  spectrum: Spectrum,
  sample: counts.Sample,
) {
  require is_arranged(groups, percentages, has_curve), sample.counts.size == percentages.taxa.size
  require is_spectrum_of(spectrum, percentages.taxa, percentages.chosen_groups, sample),
    spectrum.base > 0

  spec stacked = groups.filter(group => group.is_in_base).flat_map(band => band.taxa)
  claim spectrum.share_of(stacked) == 1_000_000

  prove every i in 0..percentages.taxa.size {
    stacked.count_of(i)
      == if percentages.chosen_groups.has(percentages.taxa[i].group) { 1 } else { 0 }
  } by {
    each_grain_is_drawn_once(groups, percentages, has_curve, i)
  }

  base_is_the_whole(percentages.taxa, percentages.chosen_groups, sample.counts, stacked)
}
