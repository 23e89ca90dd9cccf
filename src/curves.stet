// Decides what each silhouette shows, and their order.
part curve_proofs

import ./counts { taxa_text }
import ./percentages { Percentages, Spectrum, base_is_the_whole, is_spectrum_of }

// The joint percentage of some taxa down the core. `taxa` has their positions in the counts file.
pub data Curve { heading: Text, taxa: List<Int> }

// `taxa` has the positions of all the group's taxa, whether or not they're drawn.
pub data Group {
  name: Text,
  is_in_base: Bool,
  taxa: List<Int>,
  own_curves: List<Curve>,
  pool: Curve?,
}

// The group's silhouettes, from left to right.
pub fn Group.curves(self) -> List<Curve> {
  claim every taxon: Int { times_in(result, taxon) == @times_drawn(taxon) }

  if @pool is some(pool) { @own_curves + [pool] } else { @own_curves }
}

// This goes by the count, since a few grains can be less than the last place of a percentage.
fn is_found(percentages: Percentages, taxon: Int) -> Bool {
  percentages.spectra.any(spectrum => spectrum.counts[taxon] > 0)
}

fn Group.new(percentages: Percentages, has_curve: [Bool], name: Str, taxa: [Int]) -> Group {
  claim result.name == name
  claim if is_whole_group(taxa, percentages, name) { result.is_right(percentages, has_curve) }

  is_in_base = percentages.chosen_groups.has(name)
  own_curves = taxa
    .filter(taxon => has_curve[taxon])
    .map(taxon => Curve { heading: percentages.taxa[taxon].name, taxa: [taxon] })

  proof lone_curves(own_curves, taxa.filter(taxon => has_curve[taxon]))
  rest = taxa.filter(taxon => not has_curve[taxon])
  pool: Curve? = if is_in_base and rest.any(taxon => is_found(percentages, taxon)) {
    Curve { heading: "Other {name} ({taxa_text(rest.size)})", taxa: rest }
  } else {
    none
  }

  Group { name, is_in_base, taxa, own_curves, pool }
}

// Gathers the curves by group. The groups in the base count come first, and otherwise everything
// keeps the order of the counts file. A group is listed even if it has nothing to draw.
pub fn arrange(percentages: Percentages, has_curve: [Bool]) -> List<Group> {
  require has_curve.size == percentages.taxa.size

  claim is_arranged(result, percentages, has_curve)
  claim every j in 0..result.size {
    every i in 0..j { result[i].name != result[j].name }
  }

  claim every i in 1..result.size {
    if result[i].is_in_base { result[i - 1].is_in_base }
  }

  positions = List.filled_by(percentages.taxa.size, i => i)
  members = positions.group_by(taxon => percentages.taxa[taxon].group)
  prove every name, taxa in members { is_whole_group(taxa, percentages, name) }
  prove every i, taxon in percentages.taxa { positions[i] == i and members.has(taxon.group) }
  groups = members.map((name, taxa) => Group(percentages, has_curve, name, taxa))
  prove every taxon in percentages.taxa { groups.count(group => group.name == taxon.group) == 1 }
  groups.sorted_by(group => not group.is_in_base)
}

// The groups that a summary stacks as bands, from left to right. A band has all its group's taxa.
pub fn bands_of(groups: [Group]) -> List<Group> { groups.filter(group => group.is_in_base) }
