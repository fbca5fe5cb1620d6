// What happens to someone who walks their route on the floor as it's laid now.
import ./charge { Material, fills }
import ./outlook { charge_at }

// The charge that someone leaves a place with, and the spark that they felt there, or 0.
pub data Footfall { charge: Int = 0, spark: Int = 0 }

// The step after a walk's last tile is the doorknob.
pub spec fn Footfall.is_step_of(self, walk: [Material], step: Int) -> Bool {
  is_released = (walk.get(step - 1) else Material.metal) == :metal
  @charge == charge_at(walk, step)
    and @spark == if is_released { charge_at(walk, step - 1) } else { 0 }
}

// Begins in the corridor, and ends at the doorknob or just before the first gap.
pub fn rehearse(strip: [Material?]) -> List<Footfall> {
  claim result.size == (strip.find(none) else (strip.size + 1)) + 1
  claim result[0] == Footfall {}
  claim every walk: List<Material> {
    if fills(walk, strip) {
      every at in 1..result.size { result[at].is_step_of(walk, at) }
    }
  }

  var footfalls: List<Footfall> = [Footfall {}]
  var carried = 0
  for done, tile in strip {
    invariant footfalls.size == done + 1 and footfalls[0] == Footfall {}
    invariant every walk: List<Material> {
      if fills(walk, strip) {
        carried == charge_at(walk, done)
          and every at in 1..=done { footfalls[at].is_step_of(walk, at) }
      }
    }

    material = tile else return footfalls
    spark = if material == :metal { carried } else { 0 }
    carried = material.charge_after(carried)
    footfalls.push(Footfall { charge: carried, spark })
  }

  footfalls + [Footfall { spark: carried }]
}

test "a walk stops at the first gap" {
  expect rehearse([:carpet, :carpet, none, :metal]).map(footfall => footfall.charge) == [0, 1, 2]
}

test "a whole walk has the sparks that would be listed" (walk: List<Material>) {
  sparks = rehearse(walk.map(material => some(material))).map(footfall => footfall.spark)
  expect sparks.filter(spark => spark > 0) == charge.sparks_of(walk)
}
