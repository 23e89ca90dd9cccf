// Works out how wide everything is in each taxon's panel. The arithmetic is exact.
import ./percentages { Percent, Percentages }

pub type Pixels = Decimal(5)
pub type Tenths = Decimal(1)
pub type PixelsPerPercent = Tenths where 0.1 <= it <= 100
pub type RareLimit = Percent where 0 <= it <= 100
pub type Magnification = Int where 2 <= it <= 100

// One of these serves the whole diagram.
pub data Scale {
  pixels_per_percent: PixelsPerPercent,
  rare_below: RareLimit,
  magnification: Magnification,
}

// `silhouette` has a width for each sample. So does `outline` if the taxon is rare, and otherwise
// it's empty.
pub data Panel { taxon: Int, silhouette: List<Pixels>, outline: List<Pixels>, width: Pixels }

const axis_step: Percent = 5  // A panel's axis ends at a multiple of this.

fn Scale.width_of(self, percent: Percent) -> Pixels {
  Pixels.units(percent.units * @pixels_per_percent.units)
}

pub fn Panel.new(percentages: Percentages, taxon: Int, scale: Scale) -> Panel {
  // The width per percent doesn't depend on the taxon or the sample.
  claim result.silhouette.size == percentages.spectra.size
  claim every i, spectrum in percentages.spectra {
    result.silhouette[i].units == spectrum.percents[taxon].units * scale.pixels_per_percent.units
  }

  claim every i, width in result.outline {
    width.units == result.silhouette[i].units * scale.magnification
  }

  // Nothing sticks out of its panel.
  claim every width in result.silhouette { width <= result.width }
  claim every width in result.outline { width <= result.width }

  silhouette = percentages.spectra.map(spectrum => scale.width_of(spectrum.percents[taxon]))
  peak = silhouette.max() else panic("a core has samples")
  is_rare = 0 < peak < scale.width_of(scale.rare_below)
  outline: List<Pixels> = if is_rare {
    silhouette.map(width => width * scale.magnification)
  } else {
    []
  }

  widest = outline.max() else peak
  step = scale.width_of(axis_step)
  Panel {
    taxon,
    silhouette,
    outline,
    width: max(step, Pixels.units(widest.units.round_up(step.units))),
  }
}

pub data Group { name: Text, is_in_base: Bool, panels: List<Panel> }

// Gathers the panels by group. The groups in the base count come first, and otherwise everything
// keeps the order of the counts file.
pub fn arrange(percentages: Percentages, scale: Scale) -> List<Group> {
  var groups = Map<Text, Group>()
  for index, taxon in percentages.taxa {
    name = taxon.group
    is_in_base = percentages.chosen_groups.has(name)
    edit group = groups.get_or_insert(name, Group { name, is_in_base, panels: [] })
    group.panels.push(Panel(percentages, index, scale))
  }

  groups.values().sorted_by(group => not group.is_in_base)
}
