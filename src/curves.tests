import ./counts
import ./fixtures { bog }

fn describe(group: Group) -> Text {
  "{group.name}: {group.curves().map(curve => "{curve.heading} {curve.taxa}").join(", ")}"
}

fn bog_without(taxa: [Int]) -> List<Text> {
  arrange(bog(), List.filled_by(5, i => not taxa.has(i))).map(describe)
}

test "groups stay together, and those outside the base count go last" {
  expect bog_without([])
    == ["Trees: Pinus [1], Tilia [3], Fagus [4]", "Herbs: Poaceae [2]", "Mosses: Sphagnum [0]"]
}

test "a pool ends each group of the base count, and includes taxa that were never found" {
  expect bog_without([0, 1, 2, 4]) == [
    "Trees: Tilia [3], Other Trees (2 taxa) [1, 4]",
    "Herbs: Other Herbs (1 taxon) [2]",
    "Mosses: ",
  ]
}

test "a pool is left out only if it has no grains" {
  expect bog_without([4])[0] == "Trees: Pinus [1], Tilia [3]"

  speck = Percentages(counts.parse("taxon,group,1,2\na,In,1e9,1e9\nb,In,0,0.01"), ["In"])
  expect speck.spectra[1].joint_percent([1]) == 0
  expect arrange(speck, [true, false]).map(describe) == ["In: a [0], Other In (1 taxon) [1]"]
}
