// Decides which taxa get their own curves.
import ./counts { Core, name_key }
import ./group_names { check_groups }
import ./percentages { Percent, Percentages }
import ./sheet { Mistake }

pub type Minimum = Percent where 0 <= it <= 100

// The names are as the lab typed them.
pub data Choice {
  shown: List<Text> = [],
  hidden: List<Text> = [],
  hidden_groups: List<Text> = [],
  minimum: Minimum = 0,
}

spec fn is_among(name: Str, names: [Text]) -> Bool {
  any other in names { name_key(other) == name_key(name) }
}

fn keys_of(names: [Text]) -> Set<Text> { Set.of(names.map(name => name_key(name))) }

// Returns a name that's both shown and hidden.
pub fn Choice.contradiction(self) -> Text? {
  claim (result is none) == every name in @shown { not is_among(name, @hidden) }

  hidden = keys_of(@hidden)
  @shown.first_where(name => hidden.has(name_key(name)))
}

pub fn Choice.check_names(self, core: Core) {
  claim succeeds
    == ((every name in @shown + @hidden {
      any taxon in core.taxa { name_key(taxon.name) == name_key(name) }
    })
      and every name in @hidden_groups {
        any taxon in core.taxa { name_key(taxon.group) == name_key(name) }
      })

  known = Set.of(core.taxa.map(taxon => name_key(taxon.name)))
  for name in @shown + @hidden {
    if not known.has(name_key(name)) { fail Mistake { message: "there's no taxon \"{name}\"" } }
  }

  check_groups(core, @hidden_groups)
}

spec fn Choice.gives_curve(self, percentages: Percentages, position: Int) -> Bool {
  taxon = percentages.taxa.get(position) else return false
  if is_among(taxon.name, @shown) { return true }
  if is_among(taxon.name, @hidden) or is_among(taxon.group, @hidden_groups) { return false }
  any spectrum in percentages.spectra {
    spectrum.percents.get(position) is some(percent) and percent >= @minimum
  }
}

// Returns whether each taxon gets its own curve.
pub fn Choice.decide(self, percentages: Percentages) -> List<Bool> {
  claim result.size == percentages.taxa.size
  claim every i, has_curve in result { has_curve == @gives_curve(percentages, i) }

  shown = keys_of(@shown)
  hidden = keys_of(@hidden)
  hidden_groups = keys_of(@hidden_groups)
  List.filled_by(percentages.taxa.size, i => {
    taxon = percentages.taxa[i]
    key = name_key(taxon.name)
    if shown.has(key) { return true }
    if hidden.has(key) or hidden_groups.has(name_key(taxon.group)) { return false }

    // A percentage is rounded down to as many places as the minimum has, so this test is exact.
    percentages.spectra.any(spectrum => spectrum.percents[i] >= @minimum)
  })
}
