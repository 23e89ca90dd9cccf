// Decides what each silhouette shows, and their order.
import ./counts { taxa_text }
import ./percentages { Percentages }

// The joint percentage of some taxa down the core. `taxa` has their positions in the counts file.
pub data Curve { heading: Text, taxa: List<Int> }

// `taxa` has the positions of all the group's taxa, whether or not they're drawn.
pub data Group {
  name: Text,
  is_in_base: Bool,
  taxa: List<Int>,
  own_curves: List<Curve>,
  pool: Curve?,
}

// The group's silhouettes, from left to right.
pub fn Group.curves(self) -> List<Curve> {
  if @pool is some(pool) { @own_curves + [pool] } else { @own_curves }
}

// This goes by the count, since a few grains can be less than the last place of a percentage.
fn is_found(percentages: Percentages, taxon: Int) -> Bool {
  percentages.spectra.any(spectrum => spectrum.counts[taxon] > 0)
}

fn Group.new(percentages: Percentages, has_curve: [Bool], name: Str, taxa: [Int]) -> Group {
  is_in_base = percentages.chosen_groups.has(name)
  own_curves = taxa
    .filter(taxon => has_curve[taxon])
    .map(taxon => Curve { heading: percentages.taxa[taxon].name, taxa: [taxon] })

  rest = taxa.filter(taxon => not has_curve[taxon])
  pool: Curve? = if is_in_base and rest.any(taxon => is_found(percentages, taxon)) {
    Curve { heading: "Other {name} ({taxa_text(rest.size)})", taxa: rest }
  } else {
    none
  }

  Group { name, is_in_base, taxa, own_curves, pool }
}

// Whether a group is rightly marked, and has only its own taxa.
spec fn Group.is_right(self, percentages: Percentages) -> Bool {
  @is_in_base == percentages.chosen_groups.has(@name) and every curve in @curves() {
    every i in curve.taxa {
      percentages.taxa.get(i) is some(taxon) and taxon.group == @name
    }
  }
}

// Gathers the curves by group. The groups in the base count come first, and otherwise everything
// keeps the order of the counts file. A group is listed even if it has nothing to draw.
pub fn arrange(percentages: Percentages, has_curve: [Bool]) -> List<Group> {
  require has_curve.size == percentages.taxa.size

  // A taxon has one curve of its own if it was given one, and otherwise none.
  claim every taxon in 0..percentages.taxa.size {
    result.sum(group => group.own_curves.sum(curve => curve.taxa.count_of(taxon)))
      == if has_curve[taxon] { 1 } else { 0 }
  }

  claim every group in result { group.is_right(percentages) }
  claim every j in 0..result.size {
    every i in 0..j { result[i].name != result[j].name }
  }

  claim every i in 1..result.size {
    if result[i].is_in_base { result[i - 1].is_in_base }
  }

  List
    .filled_by(percentages.taxa.size, i => i)
    .group_by(taxon => percentages.taxa[taxon].group)
    .map((name, taxa) => Group(percentages, has_curve, name, taxa))
    .sorted_by(group => not group.is_in_base)
}

// Lists all that's drawn, from left to right. A summary's band has every taxon of its group.
pub fn all_drawn(groups: [Group], has_summary: Bool) -> List<Curve> {
  bands = groups
    .filter(group => has_summary and group.is_in_base)
    .map(group => Curve { heading: "Total {group.name}", taxa: group.taxa })
  bands + groups.flat_map(group => group.curves())
}
