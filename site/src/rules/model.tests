// A slow and obvious way to fill in gaps, for the tests to compare with.
import ./charge { Material }

pub type Strip = List<Material?> where it.size <= 7
pub type Walk = List<Material> where it.size <= 7

pub fn fillings(strip: [Material?]) -> List<List<Material>> {
  var walks: List<List<Material>> = [[]]
  for tile in strip {
    choices = Material.all.filter(material => (tile else material) == material)
    walks = walks.flat_map(walk => choices.map(material => walk + [material]))
  }

  walks
}
