// How a walk across the floor turns into sparks. Everything else is judged by this file.

pub table Material | label: Str | effect: Str {
  carpet           | "Carpet"   | "adds one charge"
  wood             | "Wood"     | "changes nothing"
  metal            | "Metal"    | "releases it all"
}

// The charge that someone has after stepping on this material.
pub fn Material.charge_after(self, charge: Int) -> Int {
  match self {
    :carpet => charge + 1
    :wood => charge
    :metal => 0
  }
}

// The brief's rule: the sparks felt by someone who has `charge`, crosses `walk` and then touches
// the doorknob. Releasing no charge makes no spark.
pub spec fn sparks_from(charge: Int, walk: [Material]) -> [Int] {
  material = walk.first() else return if charge > 0 { [charge] } else { [] }
  match material {
    :carpet => sparks_from(charge + 1, walk[1..])
    :wood => sparks_from(charge, walk[1..])
    :metal if charge > 0 => [charge] + sparks_from(0, walk[1..])
    :metal => sparks_from(0, walk[1..])
  }
}

// The list that someone would write after this walk.
pub fn sparks_of(walk: [Material]) -> List<Int> {
  claim result == sparks_from(0, walk)

  // No spark is empty, and no charge is lost or made up.
  claim every spark in result { spark > 0 }
  claim result.sum() == walk.count(material => material == :carpet)

  var sparks = List<Int>(), charge = 0
  for material in walk {
    if material == :metal and charge > 0 { sparks.push(charge) }
    charge = material.charge_after(charge)
  }

  if charge > 0 { sparks.push(charge) }
  sparks
}

// Whether `full` is `partial` with its gaps filled in.
pub spec fn fills(full: [Material], partial: [Material?]) -> Bool {
  full.size == partial.size
    and every at in 0..full.size { partial[at] is none or partial[at] == some(full[at]) }
}

// Whether `later` has all that's laid on `earlier`, and perhaps more.
pub spec fn builds_on(later: [Material?], earlier: [Material?]) -> Bool {
  later.size == earlier.size
    and every at in 0..later.size { earlier[at] is none or earlier[at] == later[at] }
}
