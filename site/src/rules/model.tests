// A slow and obvious way to fill in gaps, for the tests to compare with.
import ./charge { Material }
import ./choices { Choices }

pub type Strip = List<Material?> where it.size <= 7
pub type ChoiceStrip = List<Choices> where it.size <= 7
pub type Walk = List<Material> where it.size <= 7

pub fn fillings(strip: [Material?]) -> List<List<Material>> {
  var walks: List<List<Material>> = [[]]
  for tile in strip {
    choices = Material.all.filter(material => (tile else material) == material)
    walks = walks.flat_map(walk => choices.map(material => walk + [material]))
  }

  walks
}

// Every walk that takes one of each tile's choices.
pub fn picks(strip: [Choices]) -> List<List<Material>> {
  fillings(List.filled(strip.size, none)).filter(walk => {
    List.filled_by(walk.size, at => at).all(at => {
      [strip[at].carpet, strip[at].wood, strip[at].metal][Int(walk[at])]
    })
  })
}
