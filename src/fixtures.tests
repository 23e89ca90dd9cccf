// Data that the tests of several modules share.
import ./counts
import ./percentages { Percentages }

// Each base count is 100, and leaves out the mosses.
pub fn bog() -> Percentages {
  core = counts.parse("""
    taxon,group,1,2
    Sphagnum,Mosses,300,0
    Pinus,Trees,91,99
    Poaceae,Herbs,5,0
    Tilia,Trees,4,1
    Fagus,Trees,0,0
    """)
  Percentages(core, ["Trees", "Herbs"])
}
