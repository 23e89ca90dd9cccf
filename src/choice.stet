// Decides which taxa get their own curves.
import ./percentages { Percent, Percentages }

pub type Minimum = Percent where 0 <= it <= 100

pub data Choice { minimum: Minimum = 0 }

spec fn Choice.gives_curve(self, percentages: Percentages, position: Int) -> Bool {
  any spectrum in percentages.spectra {
    spectrum.percents.get(position) is some(percent) and percent >= @minimum
  }
}

// Returns whether each taxon gets its own curve.
pub fn Choice.decide(self, percentages: Percentages) -> List<Bool> {
  claim result.size == percentages.taxa.size
  claim every i, has_curve in result { has_curve == @gives_curve(percentages, i) }

  // A percentage is rounded down to as many places as the minimum has, so comparing them is exact.
  List.filled_by(percentages.taxa.size, i => {
    percentages.spectra.any(spectrum => spectrum.percents[i] >= @minimum)
  })
}
