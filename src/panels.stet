// Works out how wide everything is in each taxon's panel. The arithmetic is exact.
import ./percentages { Percent, Percentages }

pub type Pixels = Decimal(5)
pub type Tenths = Decimal(1)
pub type PixelsPerPercent = Tenths where 0.1 <= it <= 100
pub type RareLimit = Percent where 0 <= it <= 100
pub type Magnification = Int where 2 <= it <= 100

// One of these serves the whole diagram.
pub data Scale {
  pixels_per_percent: PixelsPerPercent,
  rare_below: RareLimit,
  magnification: Magnification,
}

// `silhouette` has a width for each sample. So does `outline` if the taxon is rare, and otherwise
// it's empty.
pub data Panel { taxon: Int, silhouette: List<Pixels>, outline: List<Pixels>, width: Pixels }

const axis_step: Percent = 5  // A panel's axis ends at a multiple of this.

fn Scale.width_of(self, percent: Percent) -> Pixels {
  Pixels.units(percent.units * @pixels_per_percent.units)
}

// Whether the silhouette has the scale's width per percent at every sample.
spec fn Panel.is_to_scale(self, percentages: Percentages, scale: Scale) -> Bool {
  @silhouette.size == percentages.spectra.size and every i, spectrum in percentages.spectra {
    spectrum.percents.get(@taxon) is some(percent)
      and @silhouette[i].units == percent.units * scale.pixels_per_percent.units
  }
}

// Whether a taxon is found somewhere in the core, and stays below the limit all the way down it.
spec fn is_rare_taxon(percentages: Percentages, taxon: Int, limit: RareLimit) -> Bool {
  (any spectrum in percentages.spectra {
    spectrum.percents.get(taxon) is some(percent) and percent > 0
  })
    and every spectrum in percentages.spectra {
      spectrum.percents.get(taxon) is some(percent) and percent < limit
    }
}

// Whether a rare taxon has its whole silhouette magnified, and any other has no outline.
spec fn Panel.has_right_outline(self, percentages: Percentages, scale: Scale) -> Bool {
  if not is_rare_taxon(percentages, @taxon, scale.rare_below) { return @outline.is_empty() }
  @outline.size == @silhouette.size
    and every i, width in @outline { width.units == @silhouette[i].units * scale.magnification }
}

spec fn Panel.holds_its_shapes(self) -> Bool {
  (every width in @silhouette { width <= @width }) and every width in @outline { width <= @width }
}

pub fn Panel.new(percentages: Percentages, taxon: Int, scale: Scale) -> Panel {
  claim result.taxon == taxon
  claim result.is_to_scale(percentages, scale)
  claim result.has_right_outline(percentages, scale)
  claim result.holds_its_shapes()

  silhouette = percentages.spectra.map(spectrum => scale.width_of(spectrum.percents[taxon]))
  peak = silhouette.max() else panic("a core has samples")
  is_rare = 0 < peak < scale.width_of(scale.rare_below)
  outline: List<Pixels> = if is_rare {
    silhouette.map(width => width * scale.magnification)
  } else {
    []
  }

  widest = outline.max() else peak
  step = scale.width_of(axis_step)
  Panel {
    taxon,
    silhouette,
    outline,
    width: max(step, Pixels.units(widest.units.round_up(step.units))),
  }
}

pub data Group { name: Text, is_in_base: Bool, panels: List<Panel> }

// Whether a group is rightly marked, and has only its own taxa, each drawn to this scale.
spec fn Group.is_right(self, percentages: Percentages, scale: Scale) -> Bool {
  @is_in_base == percentages.chosen_groups.has(@name) and every panel in @panels {
    percentages.taxa.get(panel.taxon) is some(taxon)
      and taxon.group == @name
      and panel.is_to_scale(percentages, scale)
      and panel.has_right_outline(percentages, scale)
      and panel.holds_its_shapes()
  }
}

// Gathers the panels by group. The groups in the base count come first, and otherwise everything
// keeps the order of the counts file.
pub fn arrange(percentages: Percentages, scale: Scale) -> List<Group> {
  // Each taxon has exactly one panel.
  claim every taxon in 0..percentages.taxa.size {
    result.sum(group => group.panels.count(panel => panel.taxon == taxon)) == 1
  }

  claim every group in result { group.is_right(percentages, scale) }
  claim every j in 0..result.size {
    every i in 0..j { result[i].name != result[j].name }
  }

  claim every i in 1..result.size {
    if result[i].is_in_base { result[i - 1].is_in_base }
  }

  var groups = Map<Text, Group>()
  for index, taxon in percentages.taxa {
    invariant every key, value in groups {
      value.name == key and value.is_right(percentages, scale)
    }

    invariant every i in 0..percentages.taxa.size {
      groups.values().sum(each => each.panels.count(panel => panel.taxon == i))
        == if i < index { 1 } else { 0 }
    }

    name = taxon.group
    is_in_base = percentages.chosen_groups.has(name)
    edit group = groups.get_or_insert(name, Group { name, is_in_base, panels: [] })
    group.panels.push(Panel(percentages, index, scale))
  }

  groups.values().sorted_by(group => not group.is_in_base)
}
