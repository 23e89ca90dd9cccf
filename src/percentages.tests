const pond = """
  taxon,group,10,20
  Pinus,Trees,30,1
  Typha,Aquatics,100,0
  Poaceae,Herbs,10,2
  """

test "a taxon outside the base count is a percentage of it too, and may pass 100" {
  expect Percentages(counts.parse(pond), ["Trees", "Herbs"]).spectra == [
    Spectrum { depth: 10, base: 40, counts: [30, 100, 10], percents: [75, 250, 25] },
    Spectrum { depth: 20, base: 3, counts: [1, 0, 2], percents: [33.3333, 0, 66.6666] },
  ]
}

test "a sample with nothing to divide by is refused" {
  expect Percentages(counts.parse(pond), ["Aquatics"]) fails Mistake {
    message: "the chosen groups have less than one grain at 20 cm",
    ..,
  }
}

test "the chosen taxa add up to 100%" (pine: Count, grass: Count, cattail: Count) {
  core = counts.parse("taxon,group,1,2\na,In,{pine},1\nb,Out,{cattail},1\nc,In,{grass},1\nd,In,1,1")
  percents = Percentages(core, ["In"]).spectra[0].percents
  expect 99.9998 <= percents[0] + percents[2] + percents[3] <= 100
}

expect percent_of(1_000_000_000, 1) == 100_000_000_000

test "counts are added up before they're divided" {
  thirds = Percentages(counts.parse(pond), ["Trees", "Herbs"]).spectra[1]
  expect thirds.joint_percent([]) == 0
  expect thirds.joint_percent([2]) == 66.6666
  expect thirds.joint_percent([0, 2]) == 100
}

test "hundreds of the largest counts can be added up" {
  rows = List.filled_by(400, i => "Taxon {i},In,1e9,1").join("\n")
  flood = Percentages(counts.parse("taxon,group,1,2\n{rows}"), ["In"]).spectra[0]
  expect flood.joint_percent(List.filled_by(300, i => i)) == 75
}
