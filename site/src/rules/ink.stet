// Inking in lays what the player's marks have settled. It's never given the lists or the answer.
import ./charge { Material }
import ./marks { Mark, Marks }

// Whether both of the other materials are struck off this tile.
spec fn is_left_alone(marks: Marks, tile: Int, material: Material) -> Bool {
  every other in Material.all {
    other == material or marks.struck.has(Mark { tile, material: other })
  }
}

// The floor, with each gap that has one material left laid with it.
pub fn inked(floor: [Material?], marks: Marks) -> List<Material?> {
  claim result.size == floor.size
  claim every tile in 0..floor.size {
    if floor[tile] is none {
      every material in Material.all {
        (result[tile] == some(material)) == is_left_alone(marks, tile, material)
      }
    } else {
      result[tile] == floor[tile]
    }
  }

  // Nobody is given a material that they struck off, so right marks never lay a wrong tile.
  claim every mark in marks.struck {
    if 0 <= mark.tile < floor.size and floor[mark.tile] is none {
      result[mark.tile] != some(mark.material)
    }
  }

  claim every tile in 0..floor.size {
    every right in Material.all {
      if floor[tile] is none and not marks.struck.has(Mark { tile, material: right }) {
        result[tile] is none or result[tile] == some(right)
      }
    }
  }

  List.filled_by(floor.size, tile => if floor[tile] is none {
    only_left(marks, tile)
  } else {
    floor[tile]
  })
}

fn only_left(marks: Marks, tile: Int) -> Material? {
  match (marks.has(tile, :carpet), marks.has(tile, :wood), marks.has(tile, :metal)) {
    (false, true, true) => :carpet
    (true, false, true) => :wood
    (true, true, false) => :metal
    else => none
  }
}

test "only a gap with two materials struck is inked, and with the third" {
  var marks = Marks()
  struck: List<(Int, Material)> = [
    (0, :wood), (0, :metal), (1, :carpet), (1, :metal), (2, :carpet), (2, :wood), (3, :wood),
    (5, :wood), (5, :metal),
  ]
  for (tile, material) in struck {
    expect marks.toggle([none, none, none, none, none, none], tile, material) is none
  }

  expect inked([none, none, none, none, none, :metal], marks)
    == [:carpet, :wood, :metal, none, none, :metal]
}
