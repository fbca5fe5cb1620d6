// The materials that a search may put on a tile. A laid tile has one, and a gap has up to three.
import ./charge { Material }

pub data Choices { carpet: Bool, wood: Bool, metal: Bool } where carpet or wood or metal

// The choices that the flooring leaves: what's laid, or anything at all on a gap.
pub fn Choices.new(tile: Material?) -> Choices {
  claim every material in Material.all {
    result.allows(material) == (tile is none or tile == some(material))
  }

  match tile {
    some(:carpet) => Choices { carpet: true, wood: false, metal: false }
    some(:wood) => Choices { carpet: false, wood: true, metal: false }
    some(:metal) => Choices { carpet: false, wood: false, metal: true }
    none => Choices { carpet: true, wood: true, metal: true }
  }
}

pub fn Choices.allows(self, material: Material) -> Bool {
  match material {
    :carpet => @carpet
    :wood => @wood
    :metal => @metal
  }
}

// Whether each step of `walk` is one of its tile's choices.
pub spec fn picks_from(walk: [Material], strip: [Choices]) -> Bool {
  walk.size == strip.size and every at in 0..walk.size { strip[at].allows(walk[at]) }
}
