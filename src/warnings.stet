// Finds what's suspicious in a counts file that's accepted. A warning changes no output.
import ./counts { taxa_text }
import ./quantities { Depth, Grains, depth_text, grains_text }
import ./percentages { Percentages, Spectrum }

pub type Warning =
  | outside_groups(Map<Text, Int>)    // A mistyped group looks like any other that wasn't chosen.
  | thin_samples(List<ThinSample>)    // A few grains can make a spike or a zone.
  | depths_out_of_order(List<Depth>)  // Sorting the samples would hide a mistyped depth.

pub data ThinSample { depth: Depth, base: Grains }

const thin_below: Grains = 100

pub fn Warning.describe(self) -> Text {
  (subject, entries) = match self {
    :outside_groups(groups) =>
      ("outside the base count", groups.map((name, size) => "\"{name}\" ({taxa_text(size)})"))
    :thin_samples(samples) => (
      "under {grains_text(thin_below)} grains in the base count",
      samples.map(sample => "{depth_text(sample.depth)} cm ({grains_text(sample.base)})"),
    )
    :depths_out_of_order(depths) =>
      ("depths out of order in the header", depths.map(depth => depth_text(depth)))
  }

  "{subject}: {entries.join(", ")}"
}

// Lists the warnings in the order that they're given. `depths` is in the header's order.
pub fn find(percentages: Percentages, depths: [Depth]) -> List<Warning> {
  spec all_chosen = every taxon in percentages.taxa { percentages.chosen_groups.has(taxon.group) }
  spec of_groups = if all_chosen {
    []
  } else {
    [Warning.outside_groups(outside_groups(percentages))]
  }

  spec of_samples = if any spectrum in percentages.spectra { is_thin(spectrum) } {
    [Warning.thin_samples(thin_samples(percentages))]
  } else {
    []
  }

  spec of_depths = if find_turn(depths) is some(start) {
    [Warning.depths_out_of_order(depths[start..start + 3])]
  } else {
    []
  }

  claim identical(result, of_groups + of_samples + of_depths)

  var warnings = List<Warning>()
  groups = outside_groups(percentages)
  if not groups.is_empty() { warnings.push(:outside_groups(groups)) }

  samples = thin_samples(percentages)
  if not samples.is_empty() { warnings.push(:thin_samples(samples)) }

  if find_turn(depths) is some(start) {
    warnings.push(:depths_out_of_order(depths[start..start + 3]))
  }

  warnings
}

// Counts the taxa of each group that isn't chosen, in the order that the file first names them.
fn outside_groups(percentages: Percentages) -> Map<Text, Int> {
  claim every taxon in percentages.taxa {
    result.has(taxon.group) == not percentages.chosen_groups.has(taxon.group)
  }

  claim every group, size in result {
    not percentages.chosen_groups.has(group)
      and size >= 1
      and size == percentages.taxa.count(taxon => taxon.group == group)
  }

  var sizes = Map<Text, Int>()
  for taxon in percentages.taxa {
    if not percentages.chosen_groups.has(taxon.group) { sizes.increment(taxon.group) }
  }

  sizes
}

// The claims state the limit for themselves, so that a slip in `thin_below` breaks them.
spec fn is_thin(spectrum: Spectrum) -> Bool {
  hundred_grains: Grains = 100
  spectrum.base < hundred_grains
}

// Lists them from the top down.
fn thin_samples(percentages: Percentages) -> List<ThinSample> {
  claim every spectrum in percentages.spectra {
    result.has(ThinSample { depth: spectrum.depth, base: spectrum.base }) == is_thin(spectrum)
  }

  claim every thin in result {
    any spectrum in percentages.spectra {
      spectrum.depth == thin.depth and spectrum.base == thin.base
    }
  }

  percentages.spectra
    .map(spectrum => ThinSample { depth: spectrum.depth, base: spectrum.base })
    .filter(sample => sample.base < thin_below)
}

// Whether the depths all rise or all fall, given that none is listed twice.
spec fn are_in_order(depths: [Depth]) -> Bool {
  (every i in 1..depths.size { depths[i - 1] < depths[i] })
    or every i in 1..depths.size { depths[i - 1] >= depths[i] }
}

// Finds the first three neighbors among which the direction turns, and returns where they start.
fn find_turn(depths: [Depth]) -> Int? {
  claim (result is none) == are_in_order(depths)
  claim if result is some(start) {
    0 <= start <= depths.size - 3
      and are_in_order(depths[..start + 2])
      and not are_in_order(depths[start..start + 3])
  }

  for i in 2..depths.size {
    if (depths[i - 1] < depths[i]) != (depths[0] < depths[1]) { return i - 2 }
  }

  none
}
