import ./counts

fn bog() -> Percentages {
  core = counts.parse("""
    taxon,group,1,2
    Sphagnum,Mosses,300,0
    Pinus,Trees,91,99
    Poaceae,Herbs,5,0
    Tilia,Trees,4,1
    Fagus,Trees,0,0
    """)
  Percentages(core, ["Trees", "Herbs"])
}

fn describe(group: Group) -> Text {
  "{group.name}: {group.curves.map(curve => "{curve.heading} {curve.taxa}").join(", ")}"
}

test "groups stay together, and those outside the base count go last" {
  expect arrange(bog()).map(describe)
    == ["Trees: Pinus [1], Tilia [3], Fagus [4]", "Herbs: Poaceae [2]", "Mosses: Sphagnum [0]"]
}
