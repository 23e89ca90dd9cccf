// The cores that several files of tests use.
import ./command { aquatics_note, no_ages_note, thin_note }

pub const pond = """
  taxon,group,10,20,30,40
  Pinus,Trees,90,80,20,1
  Typha,Aquatics,0,2,0,6
  Poaceae,Herbs,10,20,80,2
  """

// The pond's warnings, when its trees and herbs are the base count.
pub const pond_notes = aquatics_note + thin_note("40 cm (3)")

// The date B is too old.
pub const pond_dates = """
  label,depth,age
  A,10,1000
  B,20,5000
  C,35,3500
  """

pub const pond_reversal =
  "pollen: C (age 3500 at 35 cm) is younger than B (age 5000 at 20 cm) above it\n" + no_ages_note

// A core with a sample every 10 cm, in which birch makes up the rest of 100 grains.
pub fn pine_and_birch(pine: [Int]) -> Text {
  """
    taxon,group,{List.filled_by(pine.size, i => "{10 * i}").join(",")}
    Pinus,Trees,{pine.map(count => "{count}").join(",")}
    Betula,Trees,{pine.map(count => "{100 - count}").join(",")}
    """
}

// The groups of generated cores. `tree` stands for a mistyped one.
pub type GroupName = trees | tree | herbs | aquatics
