// Decides what each silhouette shows, and their order.
import ./percentages { Percentages }

// The joint percentage of some taxa down the core. `taxa` has their positions in the counts file.
pub data Curve { heading: Text, taxa: List<Int> }

// `taxa` has the positions of all the group's taxa.
pub data Group { name: Text, is_in_base: Bool, taxa: List<Int>, curves: List<Curve> }

fn Group.new(percentages: Percentages, name: Str, taxa: [Int]) -> Group {
  curves = taxa.map(taxon => Curve { heading: percentages.taxa[taxon].name, taxa: [taxon] })
  Group { name, is_in_base: percentages.chosen_groups.has(name), taxa, curves }
}

// Whether a group is rightly marked, and has only its own taxa.
spec fn Group.is_right(self, percentages: Percentages) -> Bool {
  @is_in_base == percentages.chosen_groups.has(@name) and every curve in @curves {
    every i in curve.taxa {
      percentages.taxa.get(i) is some(taxon) and taxon.group == @name
    }
  }
}

// Gathers the curves by group. The groups in the base count come first, and otherwise everything
// keeps the order of the counts file.
pub fn arrange(percentages: Percentages) -> List<Group> {
  // Each taxon is in exactly one curve.
  claim every taxon in 0..percentages.taxa.size {
    result.sum(group => group.curves.sum(curve => curve.taxa.count_of(taxon))) == 1
  }

  claim every group in result { group.is_right(percentages) }
  claim every j in 0..result.size {
    every i in 0..j { result[i].name != result[j].name }
  }

  claim every i in 1..result.size {
    if result[i].is_in_base { result[i - 1].is_in_base }
  }

  List
    .filled_by(percentages.taxa.size, i => i)
    .group_by(taxon => percentages.taxa[taxon].group)
    .map((name, taxa) => Group(percentages, name, taxa))
    .sorted_by(group => not group.is_in_base)
}
