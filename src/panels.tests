import ./counts
import ./fixtures { bog }

const scale = Scale { pixels_per_percent: 2, rare_below: 5, magnification: 10 }

test "a panel grows to fit its taxon, even past 100%" {
  expect Panel(bog(), [0], scale) == Panel { silhouette: [600, 0], outline: [], width: 600 }
  expect Panel(bog(), [1], scale) == Panel { silhouette: [182, 198], outline: [], width: 200 }
}

test "only a taxon that's found, and stays below the limit, is magnified" {
  expect Panel(bog(), [2], scale).outline.is_empty()
  expect Panel(bog(), [3], scale) == Panel { silhouette: [8, 2], outline: [80, 20], width: 80 }
  expect Panel(bog(), [4], scale) == Panel { silhouette: [0, 0], outline: [], width: 10 }
}

fn magnified_taxa(rare_below: RareLimit) -> List<Int> {
  [0, 1, 2, 3, 4].filter(
    taxon => not Panel(bog(), [taxon], Scale { ..scale, rare_below }).outline.is_empty()
  )
}

expect magnified_taxa(0).is_empty()
expect magnified_taxa(5.0001) == [2, 3]
expect magnified_taxa(100) == [1, 2, 3]

test "the largest percentage fits at the largest scale" {
  flood = Percentages(counts.parse("taxon,group,1,2\na,In,1,1\nb,Out,1e9,0"), ["In"])
  expect Panel(flood, [1], Scale { ..scale, pixels_per_percent: 100 }).width == 10_000_000_000_000
}

test "three thirds fill the summary" {
  thirds = Percentages(counts.parse("taxon,group,1,2\na,A,1,1\nb,B,1,1\nc,C,1,1"), ["A", "B", "C"])
  bands = curves.arrange(thirds, [true, false, true])
  expect band_edges(thirds.spectra[0], bands, scale) == [0, 66.6666, 133.3332, 200]
}
