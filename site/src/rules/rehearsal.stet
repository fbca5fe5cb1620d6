// What happens to someone who walks their route on the floor as it's laid now.
import ./charge { Material }

// The charge that someone leaves a place with, and the spark that they felt there, or 0.
pub data Footfall { charge: Int = 0, spark: Int = 0 }

// Begins in the corridor, and ends at the doorknob or just before the first gap.
pub fn rehearse(strip: [Material?]) -> List<Footfall> {
  var footfalls: List<Footfall> = [Footfall {}]
  var carried = 0
  for tile in strip {
    material = tile else return footfalls
    spark = if material == :metal { carried } else { 0 }
    carried = material.charge_after(carried)
    footfalls.push(Footfall { charge: carried, spark })
  }

  footfalls + [Footfall { spark: carried }]
}

test "a walk stops at the first gap" {
  expect rehearse([:carpet, :carpet, none, :metal]).map(footfall => footfall.charge) == [0, 1, 2]
}

test "a whole walk has the sparks that would be listed" (walk: List<Material>) {
  sparks = rehearse(walk.map(material => some(material))).map(footfall => footfall.spark)
  expect sparks.filter(spark => spark > 0) == charge.sparks_of(walk)
}
