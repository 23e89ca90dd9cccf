// Works out how wide everything is in each panel. The arithmetic is exact.
import ./curves { Group }
import ./percentages { Percent, Percentages, Spectrum }

pub type Pixels = Decimal(5)
pub type Tenths = Decimal(1)
pub type PixelsPerPercent = Tenths where 0.1 <= it <= 100
pub type RareLimit = Percent where 0 <= it <= 100
pub type Magnification = Int where 2 <= it <= 100

// One of these serves the whole diagram.
pub data Scale {
  pixels_per_percent: PixelsPerPercent,
  rare_below: RareLimit,
  magnification: Magnification,
}

// `silhouette` has a width for each sample. So does `outline` if the curve is rare, and otherwise
// it's empty.
pub data Panel { silhouette: List<Pixels>, outline: List<Pixels>, width: Pixels }

const axis_step: Percent = 5  // A panel's axis ends at a multiple of this.

pub fn Scale.width_of(self, percent: Percent) -> Pixels {
  Pixels.units(percent.units * @pixels_per_percent.units)
}

// Whether the silhouette has the scale's width per percent at every sample.
spec fn Panel.is_to_scale(self, percentages: Percentages, taxa: [Int], scale: Scale) -> Bool {
  @silhouette.size == percentages.spectra.size and every i, spectrum in percentages.spectra {
    @silhouette[i].units == spectrum.share_of(taxa) * scale.pixels_per_percent.units
  }
}

// Whether a curve rises above 0% somewhere in the core, and stays below the limit all the way down.
spec fn is_rare_curve(percentages: Percentages, taxa: [Int], limit: RareLimit) -> Bool {
  (any spectrum in percentages.spectra { spectrum.share_of(taxa) > 0 })
    and every spectrum in percentages.spectra { spectrum.share_of(taxa) < limit.units }
}

// Whether a rare curve has its whole silhouette magnified, and any other has no outline.
spec fn Panel.has_right_outline(self, percentages: Percentages, taxa: [Int], scale: Scale) -> Bool {
  if not is_rare_curve(percentages, taxa, scale.rare_below) { return @outline.is_empty() }
  @outline.size == @silhouette.size
    and every i, width in @outline { width.units == @silhouette[i].units * scale.magnification }
}

spec fn Panel.holds_its_shapes(self) -> Bool {
  (every width in @silhouette { width <= @width }) and every width in @outline { width <= @width }
}

pub fn Panel.new(percentages: Percentages, taxa: [Int], scale: Scale) -> Panel {
  claim result.is_to_scale(percentages, taxa, scale)
  claim result.has_right_outline(percentages, taxa, scale)
  claim result.holds_its_shapes()

  silhouette = percentages.spectra.map(spectrum => scale.width_of(spectrum.joint_percent(taxa)))
  peak = silhouette.max() else panic("a core has samples")
  is_rare = 0 < peak < scale.width_of(scale.rare_below)
  outline: List<Pixels> = if is_rare {
    silhouette.map(width => width * scale.magnification)
  } else {
    []
  }

  widest = outline.max() else peak
  step = scale.width_of(axis_step)
  Panel { silhouette, outline, width: max(step, Pixels.units(widest.units.round_up(step.units))) }
}

// Returns each group's panels, one for each of its curves.
pub fn lay_out(percentages: Percentages, groups: [Group], scale: Scale) -> List<List<Panel>> {
  claim result.size == groups.size and every g, group in groups {
    result[g].size == group.curves().size and every i, curve in group.curves() {
      result[g][i].is_to_scale(percentages, curve.taxa, scale)
        and result[g][i].has_right_outline(percentages, curve.taxa, scale)
        and result[g][i].holds_its_shapes()
    }
  }

  groups.map(group => group.curves().map(curve => Panel(percentages, curve.taxa, scale)))
}

// Returns where each band of the summary starts at one sample, and then where the last ends. An
// edge comes from all the counts to its left, so that roundings don't add up to a gap.
pub fn band_edges(spectrum: Spectrum, bands: [Group], scale: Scale) -> List<Pixels> {
  claim result.size == bands.size + 1 and every i, edge in result {
    edge.units
      == spectrum.share_of(bands[..i].flat_map(band => band.taxa)) * scale.pixels_per_percent.units
  }

  var edges: List<Pixels> = [0], taxa = List<Int>()
  for band in bands {
    taxa.extend(band.taxa)
    edges.push(scale.width_of(spectrum.joint_percent(taxa)))
  }

  edges
}
