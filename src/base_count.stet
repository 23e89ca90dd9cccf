// Adds up a sample's base count, which labs call the pollen sum.
import ./counts { Taxon }
import ./quantities { Count, Grains }

// The base count as the spec words it, in hundredths of a grain.
pub spec fn chosen_total(taxa: [Taxon], chosen_groups: [Text], counts: [Count]) -> Int {
  last = counts.last() else return 0
  is_chosen = taxa.get(counts.size - 1) is some(taxon) and chosen_groups.has(taxon.group)
  chosen_total(taxa, chosen_groups, counts[..counts.size - 1])
    + if is_chosen { last.units } else { 0 }
}

pub spec fn is_under_one_grain(taxa: [Taxon], chosen_groups: [Text], counts: [Count]) -> Bool {
  hundredths_in_a_grain = 100
  chosen_total(taxa, chosen_groups, counts) < hundredths_in_a_grain
}

pub fn base_count_of(taxa: [Taxon], chosen_groups: [Text], counts: [Count]) -> Grains {
  require counts.size == taxa.size
  claim result.units == chosen_total(taxa, chosen_groups, counts)

  var base: Grains = 0
  for i, count in counts {
    if chosen_groups.has(taxa[i].group) { base += count }
  }

  base
}

// However many grains of the other groups are found, the base count stays the same.
pub proof fn other_groups_are_ignored(
  taxa: [Taxon],
  chosen_groups: [Text],
  a: [Count],
  b: [Count],
) {
  require a.size == b.size <= taxa.size
  require every i in 0..a.size {
    if chosen_groups.has(taxa[i].group) { a[i] == b[i] }
  }

  claim chosen_total(taxa, chosen_groups, a) == chosen_total(taxa, chosen_groups, b)

  if a.size > 0 {
    other_groups_are_ignored(taxa, chosen_groups, a[..a.size - 1], b[..b.size - 1])
  }
}
