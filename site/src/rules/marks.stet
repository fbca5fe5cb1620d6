// The player's pencil marks. A Board knows nothing of them, so they can't change how it's judged.
import json { Json }
import ./charge { Material }
import ./choices { Choices }

// This material has been struck off this tile.
pub data Mark { tile: Int, material: Material }
pub Mark is Json

pub type Marks { pub readonly struck: List<Mark> = [] }
  // Every tile has a material left.
  // allow(slow-guard): the largest floor has room for fewer than a hundred marks.
  claim every mark in @struck {
    any material in Material.all { not @struck.has(Mark { tile: mark.tile, material }) }
  }

pub Marks is Json

pub fn Marks.new() -> Marks {
  claim result.struck.is_empty()

  Marks {}
}

pub fn Marks.has(self, tile: Int, material: Material) -> Bool {
  @struck.has(Mark { tile, material })
}

// Laying a tile hides its marks, which have no effect until it's lifted.
pub fn Marks.shows(self, floor: [Material?], tile: Int, material: Material) -> Bool {
  require 0 <= tile < floor.size

  floor[tile] is none and @has(tile, material)
}

pub fn Marks.shown_on(self, floor: [Material?], tile: Int) -> List<Material> {
  Material.all.filter(material => @shows(floor, tile, material))
}

// What's laid on a tile, or else the materials that haven't been struck off it.
pub fn Marks.choices_on(self, floor: [Material?], tile: Int) -> Choices {
  require 0 <= tile < floor.size

  if floor[tile] is not none { return Choices(floor[tile]) }
  Choices {
    carpet: not @has(tile, :carpet),
    wood: not @has(tile, :wood),
    metal: not @has(tile, :metal),
  }
}

pub type Refusal = tile_is_laid | last_material(Material)

// Strikes a material off a gap, or restores it.
pub fn Marks.toggle(edit self, floor: [Material?], tile: Int, material: Material) -> Refusal? {
  require 0 <= tile < floor.size
  spec is_last = every other in Material.all { other == material or old @has(tile, other) }
  claim (result is none) == (floor[tile] is none and not is_last)
  claim (result == some(Refusal.tile_is_laid)) == (floor[tile] is not none)
  claim if result is not none { identical(self, old self) }

  // Just that one mark changes.
  claim if result is none {
    every mark: Mark {
      (@struck.has(mark) != old @struck.has(mark)) == (mark == Mark { tile, material })
    }
  }

  if floor[tile] is not none { return :tile_is_laid }
  if Material.all.all(other => other == material or @has(tile, other)) {
    return :last_material(material)
  }

  toggled = Mark { tile, material }
  if @struck.has(toggled) { @struck.retain(mark => mark != toggled) } else { @struck.push(toggled) }
  none
}

test "a material is struck or restored, but not a gap's last, nor any on a laid tile" {
  floor: List<Material?> = [none, :wood]
  var marks = Marks()
  expect marks.toggle(floor, 0, :metal) is none and marks.toggle(floor, 0, :carpet) is none
  expect marks.toggle(floor, 0, :wood) is some(:last_material(:wood))
  expect marks.toggle(floor, 1, :metal) is some(:tile_is_laid)
  expect marks.toggle(floor, 0, :metal) is none
  expect marks.struck == [Mark { tile: 0, material: :carpet }]
  expect marks.shows(floor, 0, :carpet) and not marks.shows([:wood, :wood], 0, :carpet)
}
